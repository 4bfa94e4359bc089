// The example diagram, for the tests of several modules.
import ./diagram { Diagram, Values }
import ./diagram_file

const export_file: [u8] = embed "../examples/export.diagram"

pub fn export_text() -> Text { export_file.utf8_lossy() }

pub fn export_diagram() -> Diagram { diagram_file.parse(export_text()) }

pub fn shipment(cargo: Str) -> Values {
  Map.of_pairs([
    ("cargo", cargo),
    ("mode", "sea"),
    ("destination", "AU"),
    ("weight", "900"),
    ("consignee", "Tan"),
  ])
}

// The same shipment, as the first line of a script.
pub fn booking(cargo: Str) -> Text {
  "shipment cargo={cargo} mode=sea destination=AU weight=900 consignee=Tan\n"
}
