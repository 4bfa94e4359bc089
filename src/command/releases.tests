// The flags on a release that is or may be out of date, and what the verdict says was released.
import server/scenarios { CommandResult }
import /src/main { run_files }
import /src/samples { booking, export_text }
import ./diagrams {
  approval_booking, approval_diagram, chain_booking, chain_diagram, chain_table, chain_timeline,
  depot_booking, depot_diagram,
}

test "a release is flagged if an amendment is waiting, even one that would change nothing"
    with scenarios {
  (cargo, verdict) = each(("hazardous", "RELEASED: r2."), ("general", "RELEASED: r1."))
  cues = "at 3 crash office\nat 4 amend cargo={cargo}\nat 40 restart office\n"
  result = run_files(export_text(), booking("general") + cues)
  expect result.stdout.contains(
    "  13  final    that release of r1 may be OUT OF DATE, as an amendment is waiting for the "
      + "office\n"
  )
  expect result.exit_code == 0 and result.stdout.ends_with("\n{verdict}\n")
}

test "an amendment that waits flags a release, and another order doesn't" with scenarios {
  cues = """
    at 1 crash office
    at 3 amend cargo=hazardous
    at 6 restart office
    at 8 crash office
    at 8 reassign invoice to night
    """

  expected = """
       0  sales   invoice r1 is under way, until tick 1
       0  hazmat  declaration r1 is skipped, since cargo is general
       0  final   release r1 waits [still coming: declaration, invoice]
       1  office  CRASHES
       1  sales   invoice r1 is finished [used: consignee=Tan]
       1  final   release r1 waits [still coming: invoice; not needed: declaration]
       2  final   release r1 is under way, until tick 3
       3  office  is down, so an order waits for it
       3  final   release r1 RELEASES the shipment [in hand: invoice r1; not needed: declaration r1 (cargo is general)]
       3  final   that release of r1 may be OUT OF DATE, as an amendment is waiting for the office
       6  office  restarts from what it had saved
       6  office  AMENDS the shipment to r2: cargo=hazardous [reopens: declaration (used cargo), release (after declaration)]
       7  hazmat  hears of r2, in bulletin 2 [reopens: declaration]
       7  final   hears of r2, in bulletin 2 [reopens: release]
       7  hazmat  declaration r2 is under way, until tick 9
       7  final   release r2 waits [being redone: declaration; in hand: invoice]
       8  office  CRASHES
       8  office  is down, so an order waits for it
       8  office  is down, and misses the acknowledgment of bulletin 2
       8  office  is down, and misses the acknowledgment of bulletin 2
       8  office  is down, and misses the acknowledgment of bulletin 2
       8  office  is down, and misses the acknowledgment of bulletin 2
       9  hazmat  declaration r2 is finished [used: weight=900]
      10  final   release r2 is under way, until tick 11
      11  final   release r2 RELEASES the shipment [in hand: declaration r2, invoice r1]

    Where each step stands:
      declaration r2  hazmat  is finished
      invoice r1      sales   is finished
      release r2      final   RELEASES the shipment

    RELEASED: r2.

    """

  expect run_files(depot_diagram, depot_booking + cues) == CommandResult { stdout: expected }
}

test "an amendment that waits means no release, even if it would change nothing" with scenarios {
  timeline =
    chain_timeline + "  15  office  CRASHES\n  16  office  is down, so an order waits for it\n"
  verdict = "NOT RELEASED as amended: r1 is released, but an amendment is waiting for the "
    + "office, which is down.\n"
  expect run_files(chain_diagram, chain_booking + "at 15 crash office\nat 16 amend weight=900\n")
    == CommandResult { exit_code: 1, stdout: timeline + chain_table + verdict }
}

test "while an amendment waits, the verdict names the revision that was released" with scenarios {
  cues = "at 10 amend weight=950\nat 15 crash office\nat 16 amend cargo=hazardous\n"
  timeline = chain_timeline
    + "  10  office  AMENDS the shipment to r2: weight=950 [no step used that]\n"
    + "  15  office  CRASHES\n"
    + "  16  office  is down, so an order waits for it\n"
  verdict = "NOT RELEASED as amended: r1 is released and stands for r2, but an amendment is "
    + "waiting for the office, which is down.\n"
  expect run_files(chain_diagram, chain_booking + cues)
    == CommandResult { exit_code: 1, stdout: timeline + chain_table + verdict }

  export_cues = "at 20 amend mode=air\nat 25 crash office\nat 26 amend weight=901\n"
  expect run_files(export_text(), booking("general") + export_cues).stdout.ends_with("\n{verdict}")
}

test "a skip whose notice never comes holds up the release" with scenarios {
  cues = """
    at 0 lose 1 notice from carrier to final
    at 3 crash carrier
    """

  expected = """
       0  sales    invoice r1 is under way, until tick 5
       0  hazmat   declaration r1 is skipped, since cargo is general
       0  carrier  approval r1 waits [still coming: declaration]
       0  final    release r1 waits [still coming: invoice, approval]
       1  carrier  approval r1 is skipped, since declaration was skipped
       1  carrier  LOST on the way to final: the notice of approval r1 for release
       3  carrier  CRASHES
       5  sales    invoice r1 is finished [used: consignee=Tan]
       6  final    release r1 waits [still coming: approval; in hand: invoice]

    Where each step stands:
      invoice r1      sales    is finished
      declaration r1  hazmat   is skipped, since cargo is general
      approval r1     carrier  is skipped, since declaration was skipped
      release r1      final    waits, since the notice of approval can't get here, as carrier is down

    NOT RELEASED: r1 is held up. At the end, carrier is down.

    """

  expect run_files(approval_diagram, approval_booking + cues)
    == CommandResult { exit_code: 1, stdout: expected }
}

test "a verdict that holds a revision up names the earlier release" with scenarios {
  cues = "at 20 crash hazmat\nat 21 amend cargo=hazardous\n"
  expect run_files(export_text(), booking("general") + cues).stdout.ends_with(
    "\nNOT RELEASED: r2 is held up, but r1 was released at tick 13. At the end, hazmat is down.\n"
  )
}

test "the verdict names the last release, even if it was flagged" with scenarios {
  cues = """
    at 1 crash hazmat
    at 3 amend cargo=hazardous
    at 3 crash office
    at 3 amend weight=950
    """

  expected = """
       0  sales   invoice r1 is under way, until tick 1
       0  hazmat  declaration r1 is skipped, since cargo is general
       0  final   release r1 waits [still coming: declaration, invoice]
       1  hazmat  CRASHES
       1  sales   invoice r1 is finished [used: consignee=Tan]
       1  final   release r1 waits [still coming: invoice; not needed: declaration]
       2  hazmat  is down, and misses the acknowledgment of the notice of declaration r1 for release
       2  final   release r1 is under way, until tick 3
       3  office  AMENDS the shipment to r2: cargo=hazardous [reopens: declaration (used cargo), release (after declaration)]
       3  office  CRASHES
       3  office  is down, so an order waits for it
       3  final   release r1 RELEASES the shipment [in hand: invoice r1; not needed: declaration r1 (cargo is general)]
       3  final   that release of r1 is OUT OF DATE, as word of r2 hadn't reached this desk

    Where each step stands:
      declaration r2  hazmat  waits, since hazmat is down
      invoice r1      sales   is finished
      release r2      final   waits, since final hasn't had bulletin 2, and the office is down

    NOT RELEASED: r2 is held up, but r1 was released at tick 3. At the end, hazmat and office are down.

    """

  expect run_files(depot_diagram, depot_booking + cues)
    == CommandResult { exit_code: 1, stdout: expected }
}

test "the verdict names the last release, even if its folder was lost" with scenarios {
  cues = """
    at 5 amend consignee=Lim
    at 12 crash final
    at 12 write off final for night
    at 14 crash night
    """

  expected = """
       0  sales   invoice r1 is under way, until tick 1
       0  hazmat  declaration r1 is skipped, since cargo is general
       0  final   release r1 waits [still coming: declaration, invoice]
       1  sales   invoice r1 is finished [used: consignee=Tan]
       1  final   release r1 waits [still coming: invoice; not needed: declaration]
       2  final   release r1 is under way, until tick 3
       3  final   release r1 RELEASES the shipment [in hand: invoice r1; not needed: declaration r1 (cargo is general)]
       5  office  AMENDS the shipment to r2: consignee=Lim [reopens: invoice (used consignee), release (after invoice)]
       6  sales   hears of r2, in bulletin 2 [reopens: invoice]
       6  final   hears of r2, in bulletin 2 [reopens: release]
       6  sales   invoice r2 is under way, until tick 7
       6  final   release r2 waits [being redone: invoice; not needed: declaration]
       7  sales   invoice r2 is finished [used: consignee=Lim]
       8  final   release r2 is under way, until tick 9
       9  final   release r2 RELEASES the shipment [in hand: invoice r2; not needed: declaration r1 (cargo is general)]
      12  final   CRASHES
      12  office  WRITES OFF final
      12  office  REASSIGNS release to night, as final is leaving
      14  night   CRASHES
      14  office  REBUILDS the lost folders as r3 [reopens: release (lost)]
      15  night   is down, and misses bulletin 4
      16  night   is down, and misses the notice of invoice r2 for release
      16  night   is down, and misses the notice of declaration r1 for release

    Where each step stands:
      declaration r1  hazmat  is skipped, since cargo is general
      invoice r2      sales   is finished
      release r3      night   waits, since night is down

    NOT RELEASED: r3 is held up, but r2 was released at tick 9. At the end, final and night are down.

    """

  expect run_files(depot_diagram, depot_booking + cues)
    == CommandResult { exit_code: 1, stdout: expected }
}
