// What the report says of waits, amendments, orders, crashes and lost messages.
import server/scenarios { CommandResult }
import /src/main { run_files }
import ./diagrams {
  approval_booking, approval_diagram, small_booking, small_diagram, two_reasons_diagram,
}

test "the report explains each wait, and the release" with scenarios {
  expected = """
       0  sales   invoice r1 is under way, until tick 3
       0  hazmat  dg r1 is skipped, since cargo is general
       0  final   release r1 waits [still coming: invoice, dg]
       1  final   release r1 waits [still coming: invoice; not needed: dg]
       3  sales   invoice r1 is finished [used: weight=9]
       4  final   release r1 is under way, until tick 5
       5  final   release r1 RELEASES the shipment [in hand: invoice r1; not needed: dg r1 (cargo is general)]

    Where each step stands:
      invoice r1  sales   is finished
      dg r1       hazmat  is skipped, since cargo is general
      release r1  final   RELEASES the shipment

    RELEASED: r1.

    """

  expect run_files(small_diagram, small_booking) == CommandResult { stdout: expected }
}

test "each reason is the one that applied, and not the first that might have" with scenarios {
  booked = "shipment cargo=general mode=sea weight=9 consignee=Tan\n"
  text = run_files(two_reasons_diagram, booked + "at 20 amend mode=air weight=1").stdout
  expect text.contains("dg r1 is skipped, since cargo is general\n")
  expect text.contains("approval r1 is skipped, since dg was skipped\n")
  expect text.contains(
    "mode=air, weight=1 [reopens: dg (used mode), approval (after dg), packing (used weight), "
      + "release (after approval)]\n"
  )
}

test "an amendment is reported, with why each step is reopened" with scenarios {
  cues = "at 4 amend weight=7 cargo=general\nat 4 lose 1 bulletin to final\nat 30 amend weight=7"
  text = run_files(small_diagram, small_booking + cues).stdout
  expect text.contains("to r2: weight=7 [reopens: invoice (used weight), release (after invoice)]")
  expect text.contains("5  sales   hears of r2, in bulletin 2 [reopens: invoice]\n")
  expect text.contains("5  final   that release of r1 is OUT OF DATE")
  expect text.contains("release r2 RELEASES the shipment [in hand: invoice r2; not needed: dg r1 (")
  expect text.contains("30  office  makes no revision, as it already has weight=7\n")
}

test "a notice that comes before its amendment's bulletin is said to be ahead" with scenarios {
  cues = """
    at 1 lose 2 bulletins to final
    at 1 amend consignee=Lim
    """

  expected = """
       0  sales    invoice r1 is under way, until tick 5
       0  hazmat   declaration r1 is skipped, since cargo is general
       0  carrier  approval r1 waits [still coming: declaration]
       0  final    release r1 waits [still coming: invoice, approval]
       1  office   AMENDS the shipment to r2: consignee=Lim [reopens: invoice (used consignee), release (after invoice)]
       1  carrier  approval r1 is skipped, since declaration was skipped
       1  office   LOST on the way to final: bulletin 2
       2  sales    hears of r2, in bulletin 2 [reopens: invoice]
       2  sales    invoice r2 is under way, until tick 7
       2  final    release r1 waits [still coming: invoice; not needed: approval]
       5  office   LOST on the way to final: bulletin 2
       7  sales    invoice r2 is finished [used: consignee=Lim]
       8  final    release r1 waits [for a revision not heard of yet: invoice; not needed: approval]
      10  final    hears of r2, in bulletin 2 [reopens: release]
      10  final    release r2 is under way, until tick 11
      11  final    release r2 RELEASES the shipment [in hand: invoice r2; not needed: approval r1 (declaration was skipped)]

    Where each step stands:
      invoice r2      sales    is finished
      declaration r1  hazmat   is skipped, since cargo is general
      approval r1     carrier  is skipped, since declaration was skipped
      release r2      final    RELEASES the shipment

    RELEASED: r2.

    """

  expect run_files(approval_diagram, approval_booking + cues) == CommandResult { stdout: expected }
}

test "an order that waits, or that changes nothing, is reported" with scenarios {
  cues = "at 1 crash office\nat 2 reassign dg to hazmat\nat 3 restart office"
  text = run_files(small_diagram, small_booking + cues).stdout
  expect text.contains("2  office  is down, so an order waits for it\n")
  expect text.contains("3  office  REASSIGNS nothing new to hazmat\n")
}

test "a crash is reported, with what it misses" with scenarios {
  cues = "at 1 crash final\nat 20 restart final"
  text = run_files(small_diagram, small_booking + cues).stdout
  expect text.contains("1  final   CRASHES\n")
  expect text.count("final   is down, and misses the notice of dg r1 for release\n") == 1
  expect text.contains("20  final   restarts from what it had saved\n")
}

test "a paper may take no time, and an outage a billion ticks" with scenarios {
  diagram = approval_diagram.replace("takes 5", "takes 0")
  cues = """
    at 0 crash final
    at 1000000000 restart final
    """

  expected = """
       0  final    CRASHES
       0  sales    invoice r1 is under way, until tick 0
       0  sales    invoice r1 is finished [used: consignee=Tan]
       0  hazmat   declaration r1 is skipped, since cargo is general
       0  carrier  approval r1 waits [still coming: declaration]
       1  final    is down, and misses the notice of invoice r1 for release
       1  carrier  approval r1 is skipped, since declaration was skipped
       2  final    is down, and misses the notice of approval r1 for release
    1000000000  final    restarts from what it had saved
    1000000000  final    release r1 waits [still coming: invoice, approval]
    1000000001  final    release r1 waits [still coming: approval; in hand: invoice]
    1000000002  final    release r1 is under way, until tick 1000000003
    1000000003  final    release r1 RELEASES the shipment [in hand: invoice r1; not needed: approval r1 (declaration was skipped)]

    Where each step stands:
      invoice r1      sales    is finished
      declaration r1  hazmat   is skipped, since cargo is general
      approval r1     carrier  is skipped, since declaration was skipped
      release r1      final    RELEASES the shipment

    RELEASED: r1.

    """

  expect run_files(diagram, approval_booking + cues) == CommandResult { stdout: expected }
}

test "lost and delayed messages are reported" with scenarios {
  cues = "at 0 lose 1 notice from hazmat\nat 0 delay 1 ack by 9"
  text = run_files(small_diagram, small_booking + cues).stdout
  expect text.contains("0  hazmat  LOST on the way to final: the notice of dg r1 for release\n")
  expect text.contains("4  final   DELAYED until tick 14 on the way to sales: the acknowledgment")
  expect text.contains("14  sales   arrives late from final: the acknowledgment of the notice")
}
