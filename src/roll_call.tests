import ./samples { dg_declaration, export_diagram, release, shipment }
import ./slot { Move }

// dg_declaration is the only step that begins at hazmat.
fn without_hazmat() -> Bulletin {
  Bulletin {
    ..Bulletin.first(export_diagram(), shipment("general")),
    written_off: Set.of(["hazmat"]),
  }
}

// The lost steps, if these desks each know of one move of this step.
fn lost_after(step: StepId, seen: [(Text, Int, Text)]) -> Set<StepId> {
  answers =
    Map.of(seen, ((desk, number, to)) => (desk, Map.of_pairs([(step, Move { number, to })])))
  RollCall { bulletin: 2, answers }.lost(export_diagram(), without_hazmat())
}

test "a folder that began at a written-off desk is lost, unless a remaining desk took it" {
  expect lost_after(dg_declaration, []) == Set.of([dg_declaration])
  expect lost_after(dg_declaration, [("night", 1, "night")]).is_empty()
}

test "the latest move decides, whichever answer came first" {
  sent = ("final", 1, "hazmat")
  taken = ("night", 2, "night")
  expect lost_after(release, [sent]).has(release)
  expect not lost_after(release, each([sent, taken], [taken, sent])).has(release)
}

test "a folder isn't lost just because nobody held it as they answered" {
  expect not lost_after(release, [("final", 1, "night")]).has(release)
}

test "the roll call waits for each remaining desk" {
  roll_call = RollCall { bulletin: 2, answers: Map.of_pairs([("final", Map())]) }
  expect roll_call.unanswered(export_diagram(), without_hazmat())
    == ["sales", "customs", "carrier", "night"]
}
