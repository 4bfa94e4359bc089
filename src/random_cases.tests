// Random diagrams and scripts. They're small and busy, so that faults often land on each other.
import random

// Fields, desks and steps are numbers here, and f0, d0 and s0 in the files. A field is 0, 1 or 2.
pub data Test { field: Int, values: List<Int>, is_negated: Bool }

pub data Paper {
  desk: Text,
  ticks: Int,
  after: List<Int> = [],
  needs: List<Int> = [],
  tests: List<Test> = [],
  fields: List<Int> = [],
}

pub data Case { papers: List<Paper>, diagram: Text, script: Text }

pub const field_count = 3
const desk_count = 4
const horizon = 40

pub fn random_case(seed: Int) -> Case {
  var rng = random.new(seed)
  papers = random_papers(edit rng)
  Case {
    papers,
    diagram: diagram_text(papers, edit rng),
    script: script_text(papers.size, edit rng),
  }
}

fn random_papers(edit rng: random.Rng) -> List<Paper> {
  count = 1 + rng.below(7)
  var papers = List<Paper>()
  for id in 0..count {
    is_last = id == count - 1
    var paper = Paper { desk: random_desk(edit rng), ticks: rng.below(4) }
    for from in 0..id {
      is_loose = papers.all(other => not other.after.has(from) and not other.needs.has(from))
      if not (is_last and is_loose) and not rng.chance(0.4) { continue }
      if not is_last and rng.chance(0.4) { paper.needs.push(from) } else { paper.after.push(from) }
    }

    for field in 0..field_count {
      if rng.chance(0.25) { paper.fields.push(field) }
      while not is_last and rng.chance(0.2) { paper.tests.push(random_test(field, edit rng)) }
    }

    papers.push(paper)
  }

  papers
}

fn random_test(field: Int, edit rng: random.Rng) -> Test {
  var values: List<Int> = [0, 1, 2]
  rng.shuffle(edit values)
  values.truncate([1, 1, 1, 2, 2, 3][rng.below(6)])

  // Most tests pass for most values, or few steps would have a paper.
  Test { field, values, is_negated: rng.chance(if values.size == 1 { 0.6 } else { 0.3 }) }
}

fn diagram_text(papers: [Paper], edit rng: random.Rng) -> Text {
  var text = list_lines("desks", List.filled_by(desk_count, desk => "d{desk}"), edit rng)
  for field in 0..field_count { text += "field f{field} 0 1 2\n" }
  for id, paper in papers {
    text += "step s{id} at {paper.desk}\ntakes {paper.ticks}\n"
    text += list_lines("after", paper.after.map(from => "s{from}"), edit rng)
    text += list_lines("needs", paper.needs.map(from => "s{from}"), edit rng)
    text += list_lines("uses", paper.fields.map(field => "f{field}"), edit rng)
    for each in paper.tests {
      values = each.values.map(value => "{value}").join(" ")
      text += "when f{each.field} is {if each.is_negated { "not" } else { "" }} {values}\n"
    }
  }

  text
}

// A list may be on one line, or spread over several.
fn list_lines(keyword: Str, names: [Text], edit rng: random.Rng) -> Text {
  var text = ""
  for line in names.chunks(1 + rng.below(4)) { text += "{keyword} {line.join(" ")}\n" }
  text
}

// The shipment starts with every field at 0.
fn script_text(step_count: Int, edit rng: random.Rng) -> Text {
  var text = "shipment f0=0 f1=0 f2=0\n"
  for _ in 0..rng.below(25) {
    text += "at {rng.below(horizon)} {random_action(step_count, edit rng)}\n"
  }

  may_stay_down = rng.chance(0.4)
  for node in ["office", "d0", "d1", "d2", "d3"] {
    var tick = 0
    for _ in 0..rng.below(3) {
      tick += rng.below(horizon / 2)
      text += "at {tick} crash {node}\n"
      if may_stay_down and rng.chance(0.3) { break }
      tick += rng.below(if rng.chance(0.1) { 100 } else { 10 })
      text += "at {tick} restart {node}\n"
    }
  }

  text
}

fn random_action(step_count: Int, edit rng: random.Rng) -> Text {
  field = rng.below(field_count)
  desk = rng.below(desk_count)
  match rng.below(10) {
    0 | 1 => "amend f{field}={rng.below(3)}"
    2 => "amend f{field}={rng.below(3)} f{(field + 1) % field_count}={rng.below(3)}"
    3 | 4 => "reassign s{rng.below(step_count)} to d{desk}"
    5 => "replace d{desk} with d{(desk + 1) % desk_count}"
    6 | 7 => "lose {random_messages(edit rng)}"
    else => "delay {random_messages(edit rng)} by {1 + rng.below(horizon)}"
  }
}

fn random_messages(edit rng: random.Rng) -> Text {
  kind = ["messages", "notices", "bulletins", "handovers", "acks"][rng.below(5)]
  var text = "{1 + rng.below(6)} {kind}"
  if rng.chance(0.3) { text += " from {random_desk(edit rng)}" }
  if rng.chance(0.3) { text += " to {random_desk(edit rng)}" }
  text
}

fn random_desk(edit rng: random.Rng) -> Text { "d{rng.below(desk_count)}" }
