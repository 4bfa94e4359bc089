import ./diagram_file
import ./random_cases { each_kind_of_case }
import ./samples { booking, export_diagram, release, shipment }

fn complaint(text: Str) -> Text {
  _ = parse(text, export_diagram()) catch mistake { return mistake.message }
  "accepted"
}

expect parse(booking("chilled"), export_diagram()).shipment == shipment("chilled")

test "a shipment gives each field once, with a value that it may have" {
  expect complaint("") == "there's no shipment"
  expect complaint(booking("general").repeat(2)) == "there's already a shipment"
  expect complaint("shipment cargo=general") == "the shipment has no mode"
  expect complaint("shipment mode=sea mode=air") == "mode is given twice"
  expect complaint("shipment mode=rail") == "mode can't be rail, only sea, air"
  expect complaint("shipment color=red") == "there's no field color"
  expect complaint("shipment weight=") == "expected FIELD=VALUE, but found weight="
}

fn cues(text: Str) -> List<Cue> { parse(booking("general") + text, export_diagram()).cues }

test "faults are read, and put in order of time" {
  expect cues("at 9 lose 2 acks to final\nat 3 delay 1 message from sales to night by 7") == [
    Cue {
      at: 3,
      action: :fault(Fault {
        line: 3,
        harm: :delay(7),
        count: 1,
        kind: :message,
        from: "sales",
        to: "night",
      }),
    },
    Cue {
      at: 9,
      action: :fault(Fault { line: 2, harm: :lose, count: 2, kind: :ack, to: "final" }),
    },
  ]
}

test "a mistake in a fault is named" {
  expect complaint("at 1 lose 0 acks") == "expected a number from 1 to 1,000,000,000, but found 0"
  expect complaint("at 1000000001 lose 1 ack").starts_with("expected a number from 0 to")
  expect complaint("at 1 lose 1 letter").starts_with("expected one of messages, notices")
  expect complaint("at 1 lose 1 ack to nobody") == "there's no desk nobody"
  expect complaint("at 1 lose 1 ack to final to sales").starts_with("expected: lose")
  expect complaint("at 1 delay {each("1 ack", "by 3", "1 by 3")}").starts_with("expected: delay")
}

test "a node crashes and restarts by turns" {
  start = booking("general")
  expect cues("at 5 restart final\nat 2 crash final").map(cue => cue.action)
    == [:crash("final"), :restart("final")]
  expect complaint(start + "at 2 restart final") == "final isn't down at tick 2"
  expect complaint(start + "at 2 crash final\nat 3 crash final")
    == "final is already down at tick 3"
}

test "an amendment is checked as a shipment is" {
  expect cues("at 1 amend mode=air")[0].action == :order(:amend(Map.of_pairs([("mode", "air")])))
  expect complaint("at 1 amend mode=rail") == "mode can't be rail, only sea, air"
  expect complaint("at 1 amend") == "expected: amend FIELD=VALUE..."
}

test "whatever joins two changes, the amendment makes both or is a mistake" {
  joint = "{Char(u8(each(0..256)))}{each("", " ")}"
  played = cues("at 5 amend consignee=Lim{joint}cargo=hazardous") catch mistake {
    expect mistake.line == if joint.has('\n') or joint.has('\r') { 3 } else { 2 }
    return
  }

  expect played[0].action is :order(:amend(changes)) and changes.get("cargo") == "hazardous"
}

// The line of the first mistake in these files, if they have one.
fn mistaken_line(diagram: Str, text: Str) -> Int? {
  _ = parse(text, diagram_file.parse(diagram)) catch mistake { return mistake.line else 0 }
  none
}

test "on every kind of line, a value is good unless it has = or a comma that's not in a number" {
  var word = ""
  for _ in 0..each(1..=4) { word += each("a", "0", "9", "\u{663}", ",", "=") }

  shape = word.replace("0", "9").replace("9", "<>").replace(">,<", "")
  is_good = not shape.has(',') and not shape.has('=')
  diagram = "desks d\nfield x\nstep a at d\n"
  (described, text, line) = each(
    (diagram, "shipment x={word}", 1),
    (diagram, "shipment x=1\nat 1 amend x={word}", 2),
    (diagram + "field y 1 {word}", "shipment x=1 y=1", 4),
    (diagram + "when x is {word}\nstep b at d\nafter a", "shipment x=1", 4),
    (diagram + "when x is not {word}\nstep b at d\nafter a", "shipment x=1", 4),
  )

  expect mistaken_line(described, text) == if is_good { none } else { line }
}

test "a step can only be given to a desk" {
  expect cues("at 1 reassign release to night\nat 2 replace sales with night")
      .map(cue => cue.action)
    == [:order(:reassign(release, "night")), :order(:leave("sales", "night"))]
  expect complaint("at 1 reassign release to office") == "there's no desk office"
  expect complaint("at 1 reassign lunch to night") == "there's no step lunch"
  expect complaint("at 1 replace sales with sales") == "a desk can't replace itself"
}

test "a desk is written off once, while it's down, and for another desk" {
  start = booking("general") + "at 2 crash sales\n"
  expect cues("at 2 crash sales\nat 2 write off sales for night")[1].action
    == :order(:write_off("sales", "night"))
  expect complaint(start + "at 1 write off sales for night") == "sales isn't down at tick 1"
  expect complaint(start + "at 3 restart sales\nat 3 write off sales for night")
    == "sales isn't down at tick 3"
  expect complaint(start + "at 3 write off sales for night\nat 4 write off sales for final")
    == "sales is already written off at tick 4"
  expect complaint("at 3 write off sales for sales") == "a desk can't be written off for itself"
  expect complaint("at 3 write off {each("office for night", "sales for office")}")
    == "there's no desk office"
  expect complaint("at 3 write off sales") == "expected: write off DESK for DESK"
}

test "no later line may restart a written-off desk or give it steps, even if the order waits" {
  start = booking("general")
    + each("", "at 0 crash office\n")
    + "at 2 crash sales\nat 2 crash final\nat 5 write off sales for night\n"
  action =
    each("reassign release to sales", "replace night with sales", "write off final for sales")
  expect complaint(start + "at 4 {action}") == "accepted"
  expect complaint(start + "at 5 {action}") == "sales is written off by tick 5"
  expect complaint(start + "at 9 restart sales") == "sales is written off by tick 9"
  expect complaint(start + "at 9 replace sales with night\nat 9 lose 1 ack to sales") == "accepted"
}

test "a random script reads back as it was written" {
  case = each_kind_of_case(each(0..300))
  expect parse(case.script, diagram_file.parse(case.diagram))
    == Script { shipment: case.shipment, cues: case.cues }
}
