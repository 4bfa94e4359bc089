// These tests run the real main on a simulated machine. This file has the way to run it, and tests
// its options and exit codes. Each other subject has a file in src/command/.
import server/scenarios { CommandResult, run_command }
import ./command/diagrams { small_booking, small_diagram }
import ./samples { export_text }

// Runs the command on a machine that has these two files, which are named diagram and script.
pub fn run_files(
  diagram: Str,
  script_text: Str,
  arguments: Str = "diagram script",
) -> CommandResult {
  var result = CommandResult {}
  files = [("diagram", diagram.bytes), ("script", script_text.bytes)]
  scenarios.run(main, autostart: false, files: files, () => { result = run_command(arguments) })
  result
}

// What the command gives for a mistake, whose words begin with its file and line.
pub fn refusal(words: Str) -> CommandResult {
  CommandResult { exit_code: 2, stderr: "papers: {words}\n" }
}

const readme: [u8] = embed "../README.md"
const first_diagram: [u8] = embed "../examples/first.diagram"
const first_script: [u8] = embed "../examples/first.script"

test "the first run in README.md goes as it's shown" with scenarios {
  (diagram, script_text) = (first_diagram.utf8_lossy(), first_script.utf8_lossy())
  result = run_files(diagram, script_text)
  expect result.exit_code == 0 and result.stderr.is_empty()
  for block in [diagram, script_text, result.stdout] { expect readme.contains("```\n{block}```\n") }
}

test "--verbose shows each notice that's filed" with scenarios {
  expect run_files(small_diagram, small_booking, "-v diagram script").stdout
    .contains("release files the notice of dg r1\n")
}

test "--verbose shows each bulletin that's acknowledged" with scenarios {
  expect run_files(small_diagram, small_booking + "at 1 amend weight=1", "-v diagram script").stdout
    .contains("3  office  night has acknowledged bulletin 2\n")
}

test "a shipment that isn't released exits with 1" with scenarios {
  expect run_files(small_diagram, small_booking + "at 0 crash hazmat").exit_code == 1
}

test "bad input exits with 2, and says where it is" with scenarios {
  expect run_files("desks d\nstep a at e", small_booking) == refusal("diagram:2: there's no desk e")
  expect run_files(small_diagram, "") == refusal("script: there's no shipment")
  expect run_files(small_diagram, small_booking, "diagram x")
    == refusal("x: no such file or folder")
}

const eventful_script: [u8] = embed "../examples/eventful.script"

// Drops one word of an example, or swaps it for another of its words.
fn damaged(text: Str, position: Int, replacement: Int?) -> Text {
  var words = text.replace("\n", " \n ").split(' ').map(word => copy word)
  word = if replacement is some(other) { copy words[other % words.size] } else { "" }
  at = position % words.size
  words[at] = word
  words.join(" ")
}

test "a damaged diagram or script is run or refused, and never crashes the program" (
  is_diagram: Bool,
  position: u16,
  replacement: u16?,
) with scenarios {
  diagram = export_text()
  cues = eventful_script.utf8_lossy()
  result = if is_diagram {
    run_files(damaged(diagram, position, replacement), cues)
  } else {
    run_files(diagram, damaged(cues, position, replacement))
  }

  expect result.exit_code == match result.stdout.lines().last() {
    none => 2
    some(verdict) => if verdict.starts_with("RELEASED") { 0 } else { 1 }
  }
}
