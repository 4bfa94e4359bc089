import ./samples { booking, export_diagram }
import ./script

// The summary of a general shipment's run, with single spaces between its columns.
fn summary_of(cues: Str) -> Text {
  export = export_diagram()
  var simulation = Simulation.new(export, script.parse(booking("general") + cues, export))
  while not simulation.is_over { _ = simulation.advance() }

  summary = Summary.new(simulation)
  expect summary.is_released() == summary.text().contains("\nRELEASED")
  summary.text().lines().map(line => line.words().list().join(" ")).join("\n")
}

test "a wait is traced to the desk that's down" {
  text = summary_of("at 0 crash hazmat")
  expect text.contains("dg_declaration r1 hazmat waits, since hazmat is down\n")
  expect text.contains("release r1 final waits, since dg_approval is still coming\n")
  expect text.ends_with("NOT RELEASED: r1 is held up. At the end, hazmat is down.")
}

test "a skip whose notice never came is told apart from a paper that's still coming" {
  text = summary_of("at 0 lose 1 notice from carrier to final\nat 4 crash carrier")
  expect text.contains("dg_approval r1 carrier is skipped, since dg_declaration was skipped\n")
  expect text.contains("since the notice of dg_approval can't get here, as carrier is down\n")
}

test "a handover that's stuck is named" {
  expect summary_of("at 0 crash night\nat 5 reassign release to night")
    .contains("waits, since its handover from final to night is stuck while night is down")
  expect summary_of("at 20 crash final\nat 20 reassign release to night")
    .contains("(it can't reach night, since final is down)\n\nRELEASED: r1.")
}

test "a release doesn't count if an amendment has reopened it, or has yet to be entered" {
  expect summary_of("at 20 lose 1 bulletin to final\nat 20 amend weight=1\nat 21 crash office")
    .contains("release r2 final waits, since final hasn't had bulletin 2, and the office is down")
  expect summary_of("at 20 crash office\nat 21 amend weight=1").contains("NOT RELEASED as amended")
}

test "a release stands if an amendment reopens nothing" {
  expect summary_of("at 20 amend mode=air").contains("RELEASED: r1, which stands for r2")
}
