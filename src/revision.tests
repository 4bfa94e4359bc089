import ./samples {
  dg_approval, dg_declaration, export_diagram, export_permit, origin_cert, release, shipment,
}

fn change(field: Str, value: Str) -> Values { Map.of_pairs([(field, value)]) }

// The names of the steps that one change reopens.
fn reopened(cargo: Str, field: Str, value: Str) -> Text {
  export = export_diagram()
  amendment = Revision.first(export, shipment(cargo)).amend(export, change(field, value))
    else return "no revision"
  export.steps.filter(step => amendment.revision.due[step.id] == 2).map(step => step.name).join(" ")
}

test "a skip passes along needs, and stops at after" {
  expect outcomes(export_diagram(), shipment("general")) == [
    :finished,
    :finished,
    :not_needed("cargo", "general"),
    :skipped_with(dg_declaration),
    :not_needed("cargo", "general"),
    :finished,
    :finished,
    :finished,
  ]
}

test "an amendment reopens the steps that used the field, and those after them" {
  expect reopened("hazardous", "mode", "air") == "dg_approval release"
  expect reopened("hazardous", "weight", "1") == "dg_declaration dg_approval export_permit release"
  expect reopened("general", "destination", "US") == "invoice origin_cert export_permit release"
}

test "a skipped step used only the fields that decided the skip" {
  expect reopened("general", "weight", "1") == "export_permit release"
  expect reopened("general", "mode", "air") == ""
  expect reopened("general", "cargo", "chilled")
    == "dg_declaration dg_approval health_cert export_permit release"
}

expect reopened("general", "cargo", "general") == "no revision"

test "a step that stands keeps the revision that last opened it" {
  export = export_diagram()
  first = Revision.first(export, shipment("hazardous"))
  second = first.amend(export, change("weight", "1")) else panic("the weight changed")
  third = second.revision.amend(export, change("mode", "air")) else panic("the mode changed")
  expect third.revision.due == [1, 1, 2, 3, 1, 1, 2, 3]
  expect third.causes[dg_approval] == :used("mode")
  expect third.causes[release] == :depends_on(dg_approval)
}

test "a rebuild reopens the lost steps and those after them, with the same values" {
  export = export_diagram()
  first = Revision.first(export, shipment("general"))
  (second, why) = first.rebuild(export, Set.of([dg_declaration, origin_cert]))
  expect second == Revision { ..first, number: 2, due: [1, 1, 2, 2, 1, 2, 1, 2] }
  expect why
    == [none, none, :lost, :depends_on(dg_declaration), none, :lost, none, :depends_on(dg_approval)]
}

test "a lost step's cause is that it's lost, even if a branch is too" {
  export = export_diagram()
  lost = Set.of([export_permit, release])
  (_, why) = Revision.first(export, shipment("general")).rebuild(export, lost)
  expect why[export_permit..] == [:lost, :lost]
}
