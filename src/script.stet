// Reads a script: a shipment, and what happens to it. README.md describes the format.
import ./diagram { Diagram, Values, office_name }
import ./diagram_file { value_for }
import ./lines { Line, Mistake }
import ./network { Fault, Harm, Kind }
import ./office { Order }

pub type Action = order(Order) | fault(Fault) | crash(node: Text) | restart(node: Text)

pub data Cue { at: Int, action: Action }

// The shipment has just the values that its line gives. The cues are in order of time, and those in
// one tick keep the file's order.
pub data Script { shipment: Values, cues: List<Cue> }

pub fn parse(text: Str, diagram: Diagram) -> Script {
  var booked: Values? = none, cues = List<(Line, Cue)>()
  for line in lines.split(text) {
    match line.words {
      ["shipment", ..] => {
        if booked is not none { fail line.mistake("there's already a shipment") }
        booked = parse_shipment(line, diagram)
      }
      ["at", tick, _, ..] => cues.push(
        (line, Cue { at: line.number_from(tick, 0), action: parse_action(line, diagram) })
      )
      else => fail line.mistake("expected: shipment FIELD=VALUE..., or: at TICK ACTION")
    }
  }

  shipment = booked else fail Mistake { line: none, message: "there's no shipment" }
  cues.sort_by(((_, cue)) => cue.at)
  check_crashes_and_write_offs(cues)
  Script { shipment, cues: cues.map(((_, cue)) => cue) }
}

// Each node has to crash and restart by turns. A desk is written off while it's down, and for good.
fn check_crashes_and_write_offs(cues: [(Line, Cue)]) {
  var down = Set<Text>(), written_off = Set<Text>()
  for (line, cue) in cues {
    if node_to_work(cue.action) is some(node) and written_off.has(node) {
      fail line.mistake("{node} is written off by tick {cue.at}")
    }

    if cue.action is :crash(node) {
      if down.has(node) { fail line.mistake("{node} is already down at tick {cue.at}") }
      down.add(node)
    } else if cue.action is :restart(node) {
      if not down.has(node) { fail line.mistake("{node} isn't down at tick {cue.at}") }
      _ = down.swap_remove(node)
    } else if cue.action is :order(:write_off(desk, _)) {
      if not down.has(desk) { fail line.mistake("{desk} isn't down at tick {cue.at}") }
      if written_off.has(desk) {
        fail line.mistake("{desk} is already written off at tick {cue.at}")
      }

      written_off.add(desk)
    }
  }
}

// The node that this restarts, or names to receive steps.
fn node_to_work(action: Action) -> Text? {
  match action {
    :restart(node) | :order(:reassign(_, node) | :leave(_, node) | :write_off(_, node)) => node
    :order(:amend(_)) | :fault(_) | :crash(_) => none
  }
}

fn parse_action(line: Line, diagram: Diagram) -> Action {
  words = line.words[2..]
  match words {
    ["amend", _, ..] => :order(:amend(parse_values(line, words[1..], diagram)))
    ["reassign", name, "to", desk] => {
      step = diagram.steps.first_where(each => each.name == name)
        else fail line.mistake("there's no step {name}")
      :order(:reassign(step.id, parse_desk(line, desk, diagram)))
    }
    ["replace", desk, "with", successor] => {
      if desk == successor { fail line.mistake("a desk can't replace itself") }
      :order(:leave(parse_desk(line, desk, diagram), parse_desk(line, successor, diagram)))
    }
    ["write", "off", desk, "for", successor] => {
      if desk == successor { fail line.mistake("a desk can't be written off for itself") }
      :order(:write_off(parse_desk(line, desk, diagram), parse_desk(line, successor, diagram)))
    }
    ["crash", node] => :crash(parse_node(line, node, diagram))
    ["restart", node] => :restart(parse_node(line, node, diagram))
    ["lose", _, _, ..] => :fault(parse_fault(line, words[1..], :lose, diagram))
    ["delay", _, _, ..] if words.last_items(2) is ["by", ticks] and words.size >= 5 => {
      harm = Harm.delay(line.number_from(ticks, 1))
      :fault(parse_fault(line, words[1..words.size - 2], harm, diagram))
    }
    else => fail line.mistake(expected_form(words[0]))
  }
}

table expected_form(action: Str) -> Str {
  "amend"    => "expected: amend FIELD=VALUE..."
  "reassign" => "expected: reassign STEP to DESK"
  "replace"  => "expected: replace DESK with DESK"
  "write"    => "expected: write off DESK for DESK"
  "crash"    => "expected: crash NODE"
  "restart"  => "expected: restart NODE"
  "lose"     => "expected: lose COUNT KIND [from NODE] [to NODE]"
  "delay"    => "expected: delay COUNT KIND [from NODE] [to NODE] by TICKS"
  else       => "expected amend, reassign, replace, write off, crash, restart, lose or delay"
}

// Reads COUNT KIND [from NODE] [to NODE].
fn parse_fault(line: Line, words: [Text], harm: Harm, diagram: Diagram) -> Fault {
  kind = Kind.from_name(words[1].trim_suffix("s"))
    else fail line.mistake("expected one of {Kind.all.map(each => "{each.name}s").join(", ")}")

  var fault = Fault { line: line.number, harm, count: line.number_from(words[0], 1), kind }
  for pair in words[2..].chunks(2) {
    match pair {
      ["from", node] if fault.from is none => fault.from = parse_node(line, node, diagram)
      ["to", node] if fault.to is none => fault.to = parse_node(line, node, diagram)
      else => fail line.mistake(expected_form(line.words[2]))
    }
  }

  fault
}

fn parse_node(line: Line, name: Str, diagram: Diagram) -> Text {
  if name == office_name { name } else { parse_desk(line, name, diagram) }
}

fn parse_desk(line: Line, name: Str, diagram: Diagram) -> Text {
  if not diagram.desks.has(name) { fail line.mistake("there's no desk {name}") }
  name
}

fn parse_shipment(line: Line, diagram: Diagram) -> Values {
  values = parse_values(line, line.words[1..], diagram)
  for field, _ in diagram.fields {
    if not values.has(field) and not diagram.defaults.has(field) {
      fail line.mistake("the shipment has no {field}")
    }
  }

  values
}

fn parse_values(line: Line, words: [Text], diagram: Diagram) -> Values {
  var values: Values = Map()
  for word in words {
    (field, rest) = word.cut('=')
    value = rest else ""
    if value.is_empty() { fail line.mistake("expected FIELD=VALUE, but found {word}") }
    if values.has(field) { fail line.mistake("{field} is given twice") }
    values[field] = value_for(diagram.fields, line, field, value)
  }

  values
}
