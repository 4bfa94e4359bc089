// Reads a script: a shipment, and what happens to it. README.md describes the format.
import ./diagram { Diagram, Values }
import ./diagram_file { check_value }
import ./lines { Line, Mistake }

pub data Script { shipment: Values }

pub fn parse(text: Str, diagram: Diagram) -> Script {
  var shipment: Values? = none
  for line in lines.split(text) {
    match line.words {
      ["shipment", ..] => {
        if shipment is not none { fail line.mistake("there's already a shipment") }
        shipment = parse_shipment(line, diagram)
      }
      else => fail line.mistake("expected shipment")
    }
  }

  Script { shipment: shipment else fail Mistake { line: none, message: "there's no shipment" } }
}

fn parse_shipment(line: Line, diagram: Diagram) -> Values {
  values = parse_values(line, line.words[1..], diagram)
  for field, _ in diagram.fields {
    if not values.has(field) { fail line.mistake("the shipment has no {field}") }
  }

  values
}

fn parse_values(line: Line, words: [Text], diagram: Diagram) -> Values {
  var values: Values = Map()
  for word in words {
    (field, rest) = word.cut('=')
    value = rest else ""
    if value.is_empty() { fail line.mistake("expected FIELD=VALUE, but found {word}") }
    if values.has(field) { fail line.mistake("{field} is given twice") }
    check_value(diagram.fields, line, field, value)
    values[field] = value
  }

  values
}
