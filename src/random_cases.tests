// Random diagrams and scripts. They're small and busy, so that faults often land on each other.
import random
import ./diagram { Values }
import ./model { Model }
import ./network { Fault, Harm, Kind }
import ./script { Action, Cue }

// Fields, desks and steps are numbers here, and f0, d0 and s0 in the files. A field is 0, 1 or 2.
pub data Test { field: Int, values: List<Int>, is_negated: Bool }

pub data Paper {
  desk: Text,
  ticks: Int,
  after: List<Int> = [],
  needs: List<Int> = [],
  tests: List<Test> = [],
  fields: List<Int> = [],
}

// The two files are written from the rest, so that a test needn't trust the program to read them.
pub data Case {
  papers: List<Paper>,
  defaults: Map<Text, Text> = Map(),
  shipment: Values,
  cues: List<Cue>,  // In order of time.
  diagram: Text,
  script: Text,
}

pub const field_count = 3
const desk_count = 4
const nodes: List<Text> = ["office", "d0", "d1", "d2", "d3"]
pub const horizon = 40
pub const no_line = 0  // A fault has this until it's put in a Case.

pub fn random_case(seed: Int) -> Case {
  var rng = random.new(seed)
  papers = random_papers(edit rng)
  shipment = random_values(field_count, edit rng)
  cues = random_cues(papers.size, edit rng)
  Case {
    papers,
    shipment,
    cues: as_read(cues),
    diagram: diagram_text(papers, edit rng),
    script: script_text(shipment, cues),
  }
}

// The same shipment, with another script. The cues needn't be in order of time.
pub fn Case.with_cues(self, cues: [Cue]) -> Case {
  Case { ..self, cues: as_read(cues), script: script_text(@shipment, cues) }
}

// Gives each fault its line in `script_text`, and puts the cues in order of time.
fn as_read(cues: [Cue]) -> List<Cue> {
  var numbered = copy cues
  for index, edit cue in numbered {
    if edit cue.action is :fault(fault) { fault.line = index + 2 }
  }

  numbered.sorted_by(cue => cue.at)
}

// Adds faults that never run out. Some messages are slow for good, and a node that stays down may
// be cut off too.
pub fn with_endless_faults(case: Case, seed: Int) -> Case {
  endless = 1_000_000_000
  var rng = random.new(seed), cues = case.cues
  for _ in 0..3 {
    fault = Fault { ..random_fault(:delay(1 + rng.below(horizon)), edit rng), count: endless }
    cues.push(Cue { at: rng.below(horizon), action: :fault(fault) })
  }

  for node in Model.of(case).down {
    crash = case.cues.last_where(cue => cue.action == :crash(node)) else panic("it's down")
    fault = Fault { line: no_line, harm: :lose, count: endless, kind: :message, to: node }
    if rng.chance(0.5) { cues.push(Cue { at: crash.at, action: :fault(fault) }) }
  }

  case.with_cues(cues)
}

// Adds write-offs, often of a desk that's in the middle of a handover, and leaves out any line that
// they make a mistake.
pub fn with_write_offs(case: Case, seed: Int) -> Case {
  var rng = random.new(seed), cues = case.cues, at = 0
  for _ in 0..1 + rng.below(4) {
    desk = random_desk(edit rng)
    at += rng.below(horizon / 3)
    for _ in 0..rng.below(4) {
      to = if rng.chance(0.5) { copy desk } else { random_desk(edit rng) }
      cues.push(Cue { at, action: :order(:reassign(rng.below(case.papers.size), to)) })
      cues.push(Cue { at, action: :fault(random_fault(:delay(1 + rng.below(12)), edit rng)) })
      at += rng.below(3)
    }

    cues.push(Cue { at, action: :crash(desk) })
    at += rng.below(4)
    cues.push(Cue { at, action: :order(:write_off(desk, random_desk(edit rng))) })
  }

  case.with_cues(without_mistakes(cues.sorted_by(cue => cue.at)))
}

// Adds `default` lines anywhere below the fields, and leaves most of their fields out of the
// shipment.
pub fn with_default_lines(case: Case, seed: Int) -> Case {
  var rng = random.new(seed), changed = case, lines = case.diagram.lines().map(line => copy line)
  last_field = lines.find_last_where(line => line.starts_with("field")) else panic("it has fields")
  for number in 1..field_count {
    if rng.chance(0.15) { continue }

    (field, other) = ("f{number}", "f{rng.below(number)}")
    changed.defaults[field] = other
    lines.insert(last_field + 1 + rng.below(lines.size - last_field), "default {field} to {other}")
    if rng.chance(0.8) { _ = changed.shipment.swap_remove(field) }
  }

  changed.diagram = lines.join("\n")
  changed.with_cues(case.cues)
}

// The test runs three times: on this seed's case as it is, with write-offs, and with defaults. The
// last also has write-offs if the seed is even.
pub fn each_kind_of_case(seed: Int) -> Case {
  (has_write_offs, has_defaults) = each((false, false), (true, false), (seed % 2 == 0, true))
  var case = random_case(seed)
  if has_write_offs { case = with_write_offs(case, seed) }
  if has_defaults { with_default_lines(case, seed) } else { case }
}

fn without_mistakes(cues: [Cue]) -> List<Cue> {
  var down = Set<Text>(), gone = Set<Text>(), kept = List<Cue>()
  for cue in cues {
    match cue.action {
      :crash(node) => {
        if down.has(node) { continue }
        down.add(node)
      }
      :restart(node) => if gone.has(node) or not down.swap_remove(node) { continue }
      :order(:reassign(_, to) | :leave(_, to)) => if gone.has(to) { continue }
      :order(:write_off(desk, to)) => {
        if not down.has(desk) or desk == to or gone.has_any(Set.of([desk, to])) { continue }
        gone.add(desk)
      }
      :order(:amend(_)) | :fault(_) => {}
    }

    kept.push(cue)
  }

  kept
}

fn random_papers(edit rng: random.Rng) -> List<Paper> {
  count = 1 + rng.below(7)
  var papers = List<Paper>()
  for id in 0..count {
    is_last = id == count - 1
    ticks = rng.below(if rng.chance(0.15) { horizon } else { 4 })  // A long one leaves quiet time.
    var paper = Paper { desk: random_desk(edit rng), ticks }
    for from in 0..id {
      is_loose = papers.all(other => not other.after.has(from) and not other.needs.has(from))
      if not (is_last and is_loose) and not rng.chance(0.4) { continue }
      if not is_last and rng.chance(0.4) { paper.needs.push(from) } else { paper.after.push(from) }
    }

    for field in 0..field_count {
      if rng.chance(0.25) { paper.fields.push(field) }
      while not is_last and rng.chance(0.2) { paper.tests.push(random_test(field, edit rng)) }
    }

    papers.push(paper)
  }

  papers
}

fn random_test(field: Int, edit rng: random.Rng) -> Test {
  var values: List<Int> = [0, 1, 2]
  rng.shuffle(edit values)
  values.truncate([1, 1, 1, 2, 2, 3][rng.below(6)])

  // Most tests pass for most values, or few steps would have a paper.
  Test { field, values, is_negated: rng.chance(if values.size == 1 { 0.6 } else { 0.3 }) }
}

fn diagram_text(papers: [Paper], edit rng: random.Rng) -> Text {
  var text = list_lines("desks", List.filled_by(desk_count, desk => "d{desk}"), edit rng)
  for field in 0..field_count { text += "field f{field} 0 1 2\n" }
  for id, paper in papers {
    text += "step s{id} at {paper.desk}\ntakes {paper.ticks}\n"
    text += list_lines("after", paper.after.map(from => "s{from}"), edit rng)
    text += list_lines("needs", paper.needs.map(from => "s{from}"), edit rng)
    text += list_lines("uses", paper.fields.map(field => "f{field}"), edit rng)
    for each in paper.tests {
      values = each.values.map(value => "{value}").join(" ")
      text += "when f{each.field} is {if each.is_negated { "not" } else { "" }} {values}\n"
    }
  }

  text
}

// A list may be on one line, or spread over several.
fn list_lines(keyword: Str, names: [Text], edit rng: random.Rng) -> Text {
  var text = ""
  for line in names.chunks(1 + rng.below(4)) { text += "{keyword} {line.join(" ")}\n" }
  text
}

// The cues are in the file's order, which isn't that of time.
fn random_cues(step_count: Int, edit rng: random.Rng) -> List<Cue> {
  var cues = List<Cue>()
  for _ in 0..rng.below(25) {
    cues.push(Cue { at: rng.below(horizon), action: random_action(step_count, edit rng) })
  }

  may_stay_down = rng.chance(0.4)
  for node in nodes {
    var at = 0
    for _ in 0..rng.below(3) {
      at += rng.below(horizon / 2)
      cues.push(Cue { at, action: :crash(node) })
      if may_stay_down and rng.chance(0.3) { break }
      at += rng.below(if rng.chance(0.1) { 100 } else { 10 })
      cues.push(Cue { at, action: :restart(node) })
    }
  }

  cues
}

fn random_action(step_count: Int, edit rng: random.Rng) -> Action {
  desk = rng.below(desk_count)
  match rng.below(10) {
    0 | 1 => :order(:amend(random_values(1, edit rng)))
    2 => :order(:amend(random_values(2 + rng.below(2), edit rng)))
    3 | 4 => :order(:reassign(rng.below(step_count), "d{desk}"))
    5 => :order(:leave("d{desk}", "d{(desk + 1) % desk_count}"))
    6 | 7 => :fault(random_fault(:lose, edit rng))
    else => :fault(random_fault(:delay(1 + rng.below(horizon)), edit rng))
  }
}

fn random_values(count: Int, edit rng: random.Rng) -> Values {
  var fields = List.filled_by(field_count, field => "f{field}"), values: Values = Map()
  rng.shuffle(edit fields)
  for field in fields[..count] { values[field] = "{rng.below(3)}" }
  values
}

pub fn random_fault(harm: Harm, edit rng: random.Rng) -> Fault {
  var fault = Fault {
    line: no_line,
    harm,
    count: 1 + rng.below(6),
    kind: Kind.all[rng.below(Kind.all.size)],
  }

  if rng.chance(0.3) { fault.from = random_node(edit rng) }
  if rng.chance(0.3) { fault.to = random_node(edit rng) }
  fault
}

pub fn random_node(edit rng: random.Rng) -> Text { nodes[rng.below(nodes.size)] }

pub fn desks() -> Set<Text> { Set.of(nodes[1..]) }

pub fn random_desk(edit rng: random.Rng) -> Text { "d{rng.below(desk_count)}" }

fn script_text(shipment: Values, cues: [Cue]) -> Text {
  "shipment {values_text(shipment)}\n"
    + cues.map(cue => "at {cue.at} {action_text(cue.action)}\n").join("")
}

fn action_text(action: Action) -> Text {
  match action {
    :order(:amend(changes)) => "amend {values_text(changes)}"
    :order(:reassign(step, to)) => "reassign s{step} to {to}"
    :order(:leave(desk, successor)) => "replace {desk} with {successor}"
    :order(:write_off(desk, successor)) => "write off {desk} for {successor}"
    :crash(node) => "crash {node}"
    :restart(node) => "restart {node}"
    :fault(fault) => {
      var messages = "{fault.count} {fault.kind.name}s"
      if fault.from is some(node) { messages += " from {node}" }
      if fault.to is some(node) { messages += " to {node}" }
      if fault.harm is :delay(ticks) { "delay {messages} by {ticks}" } else { "lose {messages}" }
    }
  }
}

fn values_text(values: Values) -> Text { values.map((field, value) => "{field}={value}").join(" ") }
