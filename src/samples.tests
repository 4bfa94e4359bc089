// The example diagram, for the tests of several modules.
import ./diagram { Diagram, StepId, Values }
import ./diagram_file

const export_file: [u8] = embed "../examples/export.diagram"

// The ids of its steps, which come after booking.
pub const invoice: StepId = 1
pub const dg_declaration: StepId = 2
pub const dg_approval: StepId = 3
pub const health_cert: StepId = 4
pub const origin_cert: StepId = 5
pub const export_permit: StepId = 6
pub const release: StepId = 7

pub fn export_text() -> Text { export_file.utf8_lossy() }

pub fn export_diagram() -> Diagram { diagram_file.parse(export_text()) }

pub fn shipment(cargo: Str) -> Values {
  Map.of_pairs([
    ("cargo", cargo),
    ("mode", "sea"),
    ("destination", "AU"),
    ("weight", "900"),
    ("consignee", "Tan"),
  ])
}

// The same shipment, as the first line of a script.
pub fn booking(cargo: Str) -> Text {
  "shipment cargo={cargo} mode=sea destination=AU weight=900 consignee=Tan\n"
}
