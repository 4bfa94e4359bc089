import ./samples { export_diagram, export_permit, health_cert, invoice, release, shipment }

// This step joins invoice and health_cert, and leads to release.
fn permit() -> Step { export_diagram().steps[export_permit] }

fn first() -> Revision { Revision.first(export_diagram(), shipment("general")) }

// The invoice and the permit are reopened, and health_cert stands.
fn second() -> Revision {
  Revision { ..first(), number: 2, due: [1, 2, 1, 1, 1, 2, 2, 2] }
}

fn finished(revision: Int) -> Notice { Notice { revision, outcome: :finished } }

fn skip() -> Notice {
  Notice { revision: 1, outcome: :not_needed("cargo", "general") }
}

fn full_folder() -> Folder {
  var folder = Folder.new()
  expect folder.file(invoice, finished(1)) and folder.file(health_cert, skip())
  folder
}

test "a join waits for the skip notice of a paper that isn't needed" {
  var folder = Folder.new()
  expect folder.file(invoice, finished(1))
  expect folder.standing(health_cert, first()) == :coming
  expect folder.fire(permit(), first()) is none

  expect folder.file(health_cert, skip())
  expect folder.standing(health_cert, first()) == :skipped
  expect folder.fire(permit(), first()) == finished(1)
}

test "a repeated notice doesn't fire it again" {
  var folder = full_folder()
  expect folder.fire(permit(), first()) == finished(1)
  expect not folder.file(invoice, finished(1))
  expect folder.fire(permit(), first()) is none
}

test "after an amendment, it waits only for the branches that were reopened" {
  var folder = full_folder()
  expect folder.fire(permit(), first()) == finished(1)
  expect folder.standing(invoice, second()) == :outdated
  expect folder.fire(permit(), second()) is none

  expect folder.file(invoice, finished(2)) and not folder.file(invoice, finished(1))
  expect folder.fire(permit(), second()) == finished(2)
}

test "a notice that overtakes its amendment doesn't count for the old revision" {
  var folder = full_folder()
  expect folder.file(invoice, finished(2))
  expect folder.standing(invoice, first()) == :ahead
  expect folder.fire(permit(), first()) is none
}

test "a join fires even if every branch was skipped" {
  var folder = Folder.new()
  expect folder.file(invoice, skip()) and folder.file(health_cert, skip())
  expect folder.fire(permit(), first()) == finished(1)
}

test "an old acknowledgment doesn't count for a new notice" {
  var folder = full_folder()
  expect folder.file(invoice, finished(2)) and folder.fire(permit(), second()) == finished(2)
  expect not folder.acknowledge(release, 1) and folder.unacknowledged.has(release)
  expect folder.acknowledge(release, 2) and folder.unacknowledged.is_empty()
}
