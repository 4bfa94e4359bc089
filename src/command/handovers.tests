// Reassigning a step, and handing its folder over.
import server/scenarios { CommandResult }
import /src/main { run_files }
import ./diagrams { approval_booking, approval_diagram, pair_diagram, small_booking, small_diagram }

test "a handover is reported, with the notices that it keeps" with scenarios {
  cues = "at 1 replace final with night"
  text = run_files(small_diagram, small_booking + cues).stdout
  expect text.contains("1  office  REASSIGNS release to night, as final is leaving\n")
  expect text.contains("2  final   hands release over to night [notices kept: dg r1]\n")
  expect text.contains("3  night   takes release over from final [notices kept: dg r1]\n")
  expect text.contains("5  night   release r1 RELEASES the shipment")
}

test "a paper that's under way starts again at its new desk" with scenarios {
  script_text = "shipment weight=900\nat 2 replace final with night\n"
  expected = """
       0  sales   invoice r1 is under way, until tick 1
       0  final   release r1 waits [still coming: invoice]
       1  sales   invoice r1 is finished [used: weight=900]
       2  office  REASSIGNS release to night, as final is leaving
       2  final   release files the notice of invoice r1
       2  final   release r1 is under way, until tick 5
       3  sales   final has acknowledged the notice of invoice r1 for release
       3  sales   hears of r1, in bulletin 2
       3  final   hears of r1, in bulletin 2
       3  night   hears of r1, in bulletin 2
       3  final   hands release over to night [notices kept: invoice r1]
       4  office  sales has acknowledged bulletin 2
       4  office  final has acknowledged bulletin 2
       4  office  night has acknowledged bulletin 2
       4  night   takes release over from final [notices kept: invoice r1]
       4  night   release r1 is under way, until tick 7
       5  final   night has acknowledged the handover of release
       7  night   release r1 RELEASES the shipment [in hand: invoice r1]

    Where each step stands:
      invoice r1  sales  is finished
      release r1  night  RELEASES the shipment

    RELEASED: r1.

    """

  expect run_files(pair_diagram, script_text, "--verbose diagram script")
    == CommandResult { stdout: expected }
}

test "a folder that goes back to its first desk remembers that it has fired" with scenarios {
  cues = """
    at 3 replace final with night
    at 12 amend mode=air
    at 14 reassign release to final
    """

  expected = """
       0  sales    invoice r1 is under way, until tick 5
       0  hazmat   declaration r1 is skipped, since cargo is general
       0  carrier  approval r1 waits [still coming: declaration]
       0  final    release r1 waits [still coming: invoice, approval]
       1  carrier  approval r1 is skipped, since declaration was skipped
       2  final    release r1 waits [still coming: invoice; not needed: approval]
       3  office   REASSIGNS release to night, as final is leaving
       4  final    hands release over to night [notices kept: approval r1]
       5  night    takes release over from final [notices kept: approval r1]
       5  sales    invoice r1 is finished [used: consignee=Tan]
       5  night    release r1 waits [still coming: invoice; not needed: approval]
       6  night    release r1 is under way, until tick 7
       7  night    release r1 RELEASES the shipment [in hand: invoice r1; not needed: approval r1 (declaration was skipped)]
      12  office   AMENDS the shipment to r2: mode=air [no step used that]
      14  office   REASSIGNS release to final
      15  night    hands release over to final [notices kept: approval r1, invoice r1; already fired for r1]
      16  final    takes release over from night [notices kept: approval r1, invoice r1; already fired for r1]

    Where each step stands:
      invoice r1      sales    is finished
      declaration r1  hazmat   is skipped, since cargo is general
      approval r1     carrier  is skipped, since declaration was skipped
      release r1      final    RELEASES the shipment

    RELEASED: r1, which stands for r2, as no step used what has changed since.

    """

  expect run_files(approval_diagram, approval_booking + cues) == CommandResult { stdout: expected }
}

test "a release counts even if its folder is then stuck on its way" with scenarios {
  cues = """
    at 0 crash night
    at 7 replace final with night
    at 7 reassign approval to night
    """

  expected = """
       0  night    CRASHES
       0  sales    invoice r1 is under way, until tick 5
       0  hazmat   declaration r1 is skipped, since cargo is general
       0  carrier  approval r1 waits [still coming: declaration]
       0  final    release r1 waits [still coming: invoice, approval]
       1  carrier  approval r1 is skipped, since declaration was skipped
       2  final    release r1 waits [still coming: invoice; not needed: approval]
       5  sales    invoice r1 is finished [used: consignee=Tan]
       6  final    release r1 is under way, until tick 7
       7  office   REASSIGNS release to night, as final is leaving
       7  office   REASSIGNS approval to night
       7  final    release r1 RELEASES the shipment [in hand: invoice r1; not needed: approval r1 (declaration was skipped)]
       8  night    is down, and misses bulletin 3
       8  carrier  hands approval over to night [notices kept: declaration r1; already fired for r1]
       8  final    hands release over to night [notices kept: approval r1, invoice r1; already fired for r1]
       9  night    is down, and misses the handover of approval
       9  night    is down, and misses the handover of release

    Where each step stands:
      invoice r1      sales    is finished
      declaration r1  hazmat   is skipped, since cargo is general
      approval r1     carrier  is skipped, since declaration was skipped (it can't reach night, since its handover from carrier to night is stuck while night is down)
      release r1      final    RELEASES the shipment (it can't reach night, since its handover from final to night is stuck while night is down)

    RELEASED: r1.

    """

  expect run_files(approval_diagram, approval_booking + cues) == CommandResult { stdout: expected }
}
