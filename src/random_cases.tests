// Random diagrams and scripts. They're small and busy, so that faults often land on each other.
import random

// Fields, desks and steps are numbers here, and f0, d0 and s0 in the files. A field is 0, 1 or 2.
pub data Test { field: Int, value: Int, is_negated: Bool }
pub data Paper { after: List<Int>, needs: List<Int>, tests: List<Test>, fields: List<Int> }
pub data Case { papers: List<Paper>, diagram: Text, script: Text }

pub const field_count = 3
const desk_count = 4
const horizon = 40

pub fn random_case(seed: Int) -> Case {
  var rng = random.new(seed)
  papers = random_papers(edit rng)
  Case {
    papers,
    diagram: diagram_text(papers, edit rng),
    script: script_text(papers.size, edit rng),
  }
}

fn random_papers(edit rng: random.Rng) -> List<Paper> {
  count = 1 + rng.below(7)
  var papers = List<Paper>()
  for id in 0..count {
    is_last = id == count - 1
    var paper = Paper { after: [], needs: [], tests: [], fields: [] }
    for from in 0..id {
      is_loose = papers.all(other => not other.after.has(from) and not other.needs.has(from))
      if not (is_last and is_loose) and not rng.chance(0.4) { continue }
      if not is_last and rng.chance(0.4) { paper.needs.push(from) } else { paper.after.push(from) }
    }

    for field in 0..field_count {
      if rng.chance(0.25) { paper.fields.push(field) }
      if not is_last and rng.chance(0.2) {
        paper.tests.push(Test { field, value: rng.below(3), is_negated: rng.chance(0.6) })
      }
    }

    papers.push(paper)
  }

  papers
}

fn diagram_text(papers: [Paper], edit rng: random.Rng) -> Text {
  var text = ""
  for desk in 0..desk_count { text += "desks d{desk}\n" }
  for field in 0..field_count { text += "field f{field} 0 1 2\n" }
  for id, paper in papers {
    text += "step s{id} at {random_desk(edit rng)}\ntakes {rng.below(4)}\n"
    for from in paper.after { text += "after s{from}\n" }
    for from in paper.needs { text += "needs s{from}\n" }
    for field in paper.fields { text += "uses f{field}\n" }
    for each in paper.tests {
      text += "when f{each.field} is {if each.is_negated { "not" } else { "" }} {each.value}\n"
    }
  }

  text
}

// The shipment starts with every field at 0.
fn script_text(step_count: Int, edit rng: random.Rng) -> Text {
  var text = "shipment f0=0 f1=0 f2=0\n"
  for _ in 0..rng.below(25) {
    text += "at {rng.below(horizon)} {random_action(step_count, edit rng)}\n"
  }

  may_stay_down = rng.chance(0.4)
  for node in ["office", "d0", "d1", "d2", "d3"] {
    var tick = 0
    for _ in 0..rng.below(3) {
      tick += rng.below(horizon / 2)
      text += "at {tick} crash {node}\n"
      if may_stay_down and rng.chance(0.3) { break }
      tick += rng.below(if rng.chance(0.1) { 100 } else { 10 })
      text += "at {tick} restart {node}\n"
    }
  }

  text
}

fn random_action(step_count: Int, edit rng: random.Rng) -> Text {
  field = rng.below(field_count)
  desk = rng.below(desk_count)
  match rng.below(10) {
    0 | 1 => "amend f{field}={rng.below(3)}"
    2 => "amend f{field}={rng.below(3)} f{(field + 1) % field_count}={rng.below(3)}"
    3 | 4 => "reassign s{rng.below(step_count)} to d{desk}"
    5 => "replace d{desk} with d{(desk + 1) % desk_count}"
    6 | 7 => "lose {random_messages(edit rng)}"
    else => "delay {random_messages(edit rng)} by {1 + rng.below(horizon)}"
  }
}

fn random_messages(edit rng: random.Rng) -> Text {
  kind = ["messages", "notices", "bulletins", "handovers", "acks"][rng.below(5)]
  var text = "{1 + rng.below(6)} {kind}"
  if rng.chance(0.3) { text += " from {random_desk(edit rng)}" }
  if rng.chance(0.3) { text += " to {random_desk(edit rng)}" }
  text
}

fn random_desk(edit rng: random.Rng) -> Text { "d{rng.below(desk_count)}" }
