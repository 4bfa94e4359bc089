import random
import ./history { History }
import ./model { Model }
import ./network { Fault }
import ./office { Order }
import ./random_cases {
  Case, each_kind_of_case, horizon, no_line, random_case, random_desk, with_write_offs,
}
import ./report { Report }
import ./runs { export_simulation, run_to_end, simulation_of }
import ./script { Cue }

// The summary of a general shipment's run, with single spaces between its columns.
fn summary_of(cues: Str) -> Text {
  var simulation = export_simulation("general", cues)
  _ = run_to_end(edit simulation)

  summary = Summary.new(simulation)
  expect summary.is_released() == summary.text().contains("\nRELEASED")
  single_spaced(summary).join("\n")
}

fn single_spaced(summary: Summary) -> List<Text> {
  summary.text().lines().map(line => line.words().list().join(" "))
}

test "a wait is traced to the desk that's down" {
  text = summary_of("at 0 crash hazmat")
  expect text.contains("dg_declaration r1 hazmat waits, since hazmat is down\n")
  expect text.contains("release r1 final waits, since dg_approval is still coming\n")
  expect text.ends_with("NOT RELEASED: r1 is held up. At the end, hazmat is down.")
}

test "a skip whose notice never came is told apart from a paper that's still coming" {
  text = summary_of("at 0 lose 1 notice from carrier to final\nat 4 crash carrier")
  expect text.contains("dg_approval r1 carrier is skipped, since dg_declaration was skipped\n")
  expect text.contains("since the notice of dg_approval can't get here, as carrier is down\n")
}

test "every missing paper is named, each with its own reason" {
  expect summary_of(
    "at 0 lose 1 notice from carrier to final\nat 4 crash carrier\nat 9 crash customs"
  )
    .contains(
      "release r1 final waits, since the notice of dg_approval can't get here, as carrier is down; "
        + "export_permit is still coming\n"
    )
}

test "a notice may be held up at the end that waits for it" {
  cues = "at 6 lose 1 bulletin to final\nat 6 reassign release to night\nat 7 crash office"
  expect summary_of(cues).contains(
    "the notice of export_permit can't get here, as final hasn't had bulletin 2, and the office is "
      + "down (it's assigned to night)\n"
  )
}

test "a notice isn't said to be held up by a bulletin that has nothing to do with it" {
  // customs has heard that release is moving, and final hasn't. Bulletin 3 reopens nothing.
  cues = """
    at 6 lose 2 bulletins to final
    at 6 reassign release to night
    at 8 lose 1 bulletin to customs
    at 8 amend mode=air
    at 9 crash office
    """

  expect summary_of(cues).contains(
    "the notice of export_permit can't get here, as final hasn't had bulletin 3, and the office is "
      + "down (it's assigned to night)\n"
  )
}

test "a handover that's stuck is named" {
  expect summary_of("at 0 crash night\nat 5 reassign release to night")
    .contains("waits, since its handover from final to night is stuck while night is down")
  expect summary_of("at 20 crash final\nat 20 reassign release to night")
    .contains("(it can't reach night, since final is down)\n\nRELEASED: r1.")
}

test "a release doesn't count if an amendment has reopened it, or has yet to be entered" {
  expect summary_of("at 20 lose 1 bulletin to final\nat 20 amend weight=1\nat 21 crash office")
    .contains("release r2 final waits, since final hasn't had bulletin 2, and the office is down")
  expect summary_of("at 20 crash office\nat 21 amend weight=1").contains("NOT RELEASED as amended")
}

test "a release stands if an amendment reopens nothing" {
  expect summary_of("at 20 amend mode=air").contains("RELEASED: r1, which stands for r2")
}

test "a rebuild waits for the office if that's down, or else for each desk that hasn't answered" {
  cues = "at 0 crash night\nat 0 crash hazmat\nat 0 crash sales\nat 1 write off hazmat for final\n"
  row = "dg_declaration r1 hazmat waits, since hazmat is written off, and the rebuild waits for "
  expect summary_of(cues).contains(row + "sales and night (it's assigned to final)\n")
  expect summary_of(cues + "at 9 crash office").contains(row + "office (it's assigned to final)\n")
}

test "a desk whose write-off is still waiting for the office is just down" {
  expect summary_of("at 0 crash office\nat 0 crash hazmat\nat 1 write off hazmat for final")
    .contains("dg_declaration r1 hazmat waits, since hazmat is down\n")
}

test "a folder that's being handed to a written-off desk is lost, but its release stands" {
  cues = """
    at 20 crash night
    at 20 crash sales
    at 20 reassign release to night
    at 30 write off night for hazmat
    """

  expect summary_of(cues).ends_with(
    "release r1 final RELEASES the shipment (it can't reach hazmat, since night is written off, "
      + "and the rebuild waits for sales)\n\nRELEASED: r1."
  )
}

test "a wait after a rebuild is traced to the desk that hasn't heard of it" {
  (desk, reason) = each(
    ("night", "night hasn't had bulletin 3"),
    ("carrier", "the notice of dg_approval can't get here, as carrier hasn't had bulletin 3"),
  )

  cues = "at 20 crash final\nat 20 write off final for night\nat 22 lose 1 bulletin to {desk}\n"
  expect summary_of(cues + "at 23 crash office")
    .contains("release r2 night waits, since {reason}, and the office is down\n")
}

fn down_words(nodes: [Text]) -> Text {
  expect not nodes.is_empty()
  nodes.join(" and ") + if nodes.size == 1 { " is down" } else { " are down" }
}

// What keeps the step's folder from a running desk that has heard everything, if anything does.
fn obstacle_words(history: History, id: Int) -> Text? {
  if history.lost_with(id) is some(desk) {
    left = history.unanswered else panic("there's a roll call")
    awaited = if history.down.has("office") { "office" } else { left.keys().sorted().join(" and ") }
    return "{desk} is written off, and the rebuild waits for {awaited}"
  }

  step = history.steps[id]
  if step.bound_for is some(to) {
    down = [step.desk, to].filter(desk => history.down.has(desk))
    return "its handover from {step.desk} to {to} is stuck while {down_words(down)}"
  }

  if history.down.has(step.desk) { return "{step.desk} is down" }

  latest = history.model.decisions.size
  if history.bulletin_at(step.desk) == latest { return none }
  expect history.down.has("office")
  "{step.desk} hasn't had bulletin {latest}, and the office is down"
}

fn due_in_the_end(history: History, id: Int) -> Int {
  history.model.due(history.model.latest().revision, id)
}

fn is_done(history: History, id: Int) -> Bool {
  history.steps[id].fired_for == due_in_the_end(history, id)
}

fn wait_reasons(history: History, id: Int) -> List<Text> {
  step = history.steps[id]
  can_act = step.bound_for is none
    and not history.down.has(step.desk)
    and history.known_to(step.desk).revision >= due_in_the_end(history, id)
  if not can_act {
    return [obstacle_words(history, id) else panic("something stops it")]
  }

  history.model.branches(id).filter_map(from => {
    if step.filed.get(from) == due_in_the_end(history, from) { return none }
    if not is_done(history, from) { return "s{from} is still coming" }

    sender = history.steps[from].desk
    is_sent_astray = history.known_to(sender).desks[id] != history.model.latest().desks[id]
    is_thought_told = history.steps[from].told.get(id) == history.known_to(sender).folder_number(id)
    is_unsent = history.down.has(sender) or not history.holds(sender, from) or is_thought_told
    obstacle = obstacle_words(history, if is_sent_astray or is_unsent { from } else { id })
      else panic("something stops it")
    "the notice of s{from} can't get here, as {obstacle}"
  })
}

fn expected_row(history: History, id: Int) -> Text {
  due = due_in_the_end(history, id)
  heading = "s{id} r{due} {history.steps[id].desk}"
  assigned = history.model.latest().desks[id]
  if not is_done(history, id) {
    is_there = history.steps[id].desk == assigned and history.steps[id].bound_for is none
    note = if is_there { "" } else { " (it's assigned to {assigned})" }
    return "{heading} waits, since {wait_reasons(history, id).join("; ")}{note}"
  }

  row = "{heading} {history.model.outcome(due, id)}"
  if history.holds(assigned, id) { return row }

  obstacle = obstacle_words(history, id) else panic("something stops it")
  "{row} (it can't reach {assigned}, since {obstacle})"
}

fn expected_verdict(history: History, down: [Text]) -> Text {
  model = history.model
  latest = model.latest().revision
  released = history.steps[model.final_step()].fired_for
  if not is_done(history, model.final_step()) {
    but = match history.releases.last() {
      none => ""
      some((revision, tick)) => ", but r{revision} was released at tick {tick}"
    }

    "NOT RELEASED: r{latest} is held up{but}. At the end, {down_words(down)}."
  } else if model.waiting.any(order => order is :amend(_)) {
    state = if released < latest {
      "r{released} is released and stands for r{latest}"
    } else {
      "r{latest} is released"
    }

    "NOT RELEASED as amended: {state}, but an amendment is waiting for the office, which is down."
  } else if released < latest {
    "RELEASED: r{released}, which stands for r{latest}, as no step used what has changed since."
  } else {
    "RELEASED: r{latest}."
  }
}

test "the closing table and the verdict say what happened, over random runs" {
  set_time_limit(120s)
  case = each_kind_of_case(each(0..3000))
  var simulation = simulation_of(case), history = History.new(case)
  for entry in run_to_end(edit simulation) { history.add(entry) }
  history.check_against(simulation)

  // The verdict may name these in any order.
  down = simulation.down.keys()
  expect Set.of(down) == history.model.down

  rows = List.filled_by(case.papers.size, id => expected_row(history, id))
  expect single_spaced(Summary.new(simulation)).join("\n")
    == "Where each step stands:\n{rows.join("\n")}\n\n{expected_verdict(history, down)}"
}

const punctuation = ascii_set(".,")

// Each revision that the verdict names, except one that's held up or that another stands for.
fn called_released(verdict: Str) -> List<Text> {
  words = verdict.replace("stands for r", "").words().map(word => copy word.trim_chars(punctuation))
  words.filter(
    word => word.strip_prefix("r")?.to_int() is not none
      and not verdict.contains("{word} is held up")
  )
}

test "a verdict names the timeline's last release, and calls no other revision released" {
  set_time_limit(120s)
  var simulation = simulation_of(each_kind_of_case(each(0..3000))), releases = List<Text>()
  timeline = Report.new(simulation.diagram, is_verbose: false)
  for entry in run_to_end(edit simulation) {
    line = timeline.line(entry) else continue
    if line.words().list() is [_, _, _, revision, "RELEASES", ..] { releases.push(revision) }
  }

  verdict = single_spaced(Summary.new(simulation)).last() else panic("there's a verdict")
  expect called_released(verdict) == releases.last_items(1)
  expect verdict.contains("is held up") or not releases.is_empty()
}

fn bulletins_lost(at: Int, count: Int, to: Text) -> Cue {
  Cue { at, action: :fault(Fault { line: no_line, harm: :lose, count, kind: :bulletin, to }) }
}

// The office moves steps about and then goes down for good, and desks miss its last few bulletins.
fn with_desks_left_behind(case: Case, seed: Int) -> Case {
  var rng = random.new(seed)
  end = 2 + rng.below(horizon / 4)
  var cues = case.cues.filter(cue => match cue.action {
    :crash(node) | :restart(node) => node != "office"
    else => cue.at <= end
  })

  for _ in 0..6 {
    cues.push(bulletins_lost(rng.below(end), 10, random_desk(edit rng)))
    order = Order.reassign(rng.below(case.papers.size), random_desk(edit rng))
    cues.push(Cue { at: rng.below(end), action: :order(order) })
  }

  case.with_cues(cues + [Cue { at: end, action: :crash("office") }])
}

// Goes on with a run that has ended, with the obstacle left in place and others taken away.
fn history_with_only(obstacle: Str, case: Case, end: Int) -> History {
  words = obstacle.words().list()
  behind = if obstacle.contains("hasn't had bulletin") { copy words[0] } else { none }
  model = Model.of(case)

  // An order that's still waiting for the office would change the plan, so those are left out.
  var cues = case.cues
  for _ in model.waiting {
    _ = cues.remove(cues.find_last_where(cue => cue.action is :order(_)) else panic("it waits"))
  }

  if behind is some(desk) {
    cues += [bulletins_lost(end, 1000, desk), Cue { at: end, action: :restart("office") }]
  } else {
    blamed = (obstacle.cut_text(" while ").1 else obstacle).words().list()
    for node in model.down.difference(model.latest().written_off) {
      if not blamed.has(node) { cues.push(Cue { at: end, action: :restart(node) }) }
    }
  }

  continued = case.with_cues(cues)
  var simulation = simulation_of(continued), history = History.new(continued)
  while not simulation.is_over {
    for entry in simulation.advance() {
      // Another desk may pass the news on, and then the obstacle is gone.
      has_heard = entry.at >= end and entry.event is :heard(_, _, _) and behind == entry.node
      if has_heard or entry.at > end + 3 * horizon { return history }
      history.add(entry)
    }
  }

  history
}

test "whatever the closing table blames for a wait is enough to cause it" {
  set_time_limit(120s)
  seed = each(0..2000)
  behind = with_desks_left_behind(random_case(seed), seed)
  case = each(behind, with_write_offs(behind, seed), with_write_offs(random_case(seed), seed))
  var simulation = simulation_of(case), history = History.new(case), end = 0
  for entry in run_to_end(edit simulation) {
    history.add(entry)
    end = entry.at + 2 * horizon  // Any message that's delayed has come by then.
  }

  for id, row in single_spaced(Summary.new(simulation))[1..=case.papers.size] {
    reasons = row.cut_text("waits, since ").1 else continue
    for reason in reasons.cut_text(" (").0.split_text("; ") {
      if reason.cut_text(" can't get here, as ") is (notice, some(obstacle)) {
        from = notice.trim_prefix("the notice of s").to_int() else panic("it names a step")
        expect history_with_only(obstacle, case, end).steps[id].filed.get(from)
          != due_in_the_end(history, from)
      } else if not reason.ends_with("is still coming") {
        expect not is_done(history_with_only(reason, case, end), id)
      }
    }
  }
}
