import ./samples { booking, export_diagram, shipment }

fn complaint(text: Str) -> Text {
  _ = parse(text, export_diagram()) catch mistake { return mistake.message }
  "accepted"
}

expect parse(booking("chilled"), export_diagram()).shipment == shipment("chilled")

test "a shipment gives each field once, with a value that it may have" {
  expect complaint("") == "there's no shipment"
  expect complaint(booking("general").repeat(2)) == "there's already a shipment"
  expect complaint("shipment cargo=general") == "the shipment has no mode"
  expect complaint("shipment mode=sea mode=air") == "mode is given twice"
  expect complaint("shipment mode=rail") == "mode can't be rail, only sea, air"
  expect complaint("shipment color=red") == "there's no field color"
  expect complaint("shipment weight=") == "expected FIELD=VALUE, but found weight="
}
