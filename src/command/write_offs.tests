// Writing off a desk: the roll call, the lost folders and their rebuild.
import server/scenarios { CommandResult }
import /src/main { refusal, run_files }
import ./diagrams {
  approval_booking, approval_diagram, forked_booking, forked_diagram, small_booking, small_diagram,
}

test "a mistake about a write-off is at the line that's played later" with scenarios {
  (cues, message) = each(
    ("at 9 crash hazmat\nat 4 write off hazmat for night\n", "hazmat isn't down at tick 4"),
    (
      "at 3 crash hazmat\nat 20 restart hazmat\nat 4 write off hazmat for night\n",
      "hazmat is written off by tick 20",
    ),
  )

  expect run_files(forked_diagram, forked_booking + cues) == refusal("script:3: {message}")
}

test "a write-off goes out to the remaining desks, even if it moves nothing" with scenarios {
  cues = "at 1 crash night\nat 2 write off night for final\nat 2 lose 9 bulletins"
  text = run_files(small_diagram, small_booking + cues).stdout
  expect text.contains(
    "2  office  WRITES OFF night\n"
      + "   2  office  REASSIGNS nothing new to final, as night is leaving\n"
  )
  for desk in ["sales", "hazmat", "final"] {
    expect text.contains("2  office  LOST on the way to {desk}: bulletin 2\n")
  }

  expect not text.contains("to night")
}

test "a folder that got away from a written-off desk isn't lost" with scenarios {
  cues = """
    at 2 reassign declaration to night
    at 4 crash hazmat
    at 4 write off hazmat for sales
    """

  expected = """
       0  sales   booking r1 is under way, until tick 1
       0  sales   invoice r1 waits [still coming: booking]
       0  hazmat  declaration r1 waits [still coming: booking]
       0  final   release r1 waits [still coming: invoice, declaration]
       1  sales   booking r1 is finished
       2  office  REASSIGNS declaration to night
       2  sales   invoice r1 is under way, until tick 3
       2  hazmat  declaration r1 is under way, until tick 6
       3  sales   invoice r1 is finished [in hand: booking r1]
       3  hazmat  hands declaration over to night [notices kept: booking r1]
       4  hazmat  CRASHES
       4  office  WRITES OFF hazmat
       4  office  REASSIGNS nothing new to sales, as hazmat is leaving
       4  night   takes declaration over from hazmat [notices kept: booking r1]
       4  final   release r1 waits [still coming: declaration; in hand: invoice]
       4  night   declaration r1 is under way, until tick 8
       5  hazmat  is down, and misses the acknowledgment of the handover of declaration
       6  office  finds no folder lost
       8  night   declaration r1 is finished [in hand: booking r1; used: weight=900]
       9  final   release r1 is under way, until tick 10
      10  final   release r1 RELEASES the shipment [in hand: invoice r1, declaration r1]

    Where each step stands:
      booking r1      sales  is finished
      invoice r1      sales  is finished
      declaration r1  night  is finished
      release r1      final  RELEASES the shipment

    RELEASED: r1.

    """

  expect run_files(forked_diagram, forked_booking + cues) == CommandResult { stdout: expected }
}

test "a lost folder is opened anew, and what depends on it is redone" with scenarios {
  cues = "at 9 crash sales\nat 10 write off sales for night"
  text = run_files(small_diagram, small_booking + cues).stdout
  expect text.contains(
    "12  office  REBUILDS the lost folders as r2 [reopens: invoice (lost), release (after invoice)]\n"
  )
  expect text.contains("13  night   opens a new folder for invoice\n")
  expect text.contains("release r2 RELEASES the shipment [in hand: invoice r2; not needed: dg r1")
  expect text.contains("  invoice r2  night   is finished\n")
}

test "a new folder is sent the notices that the lost one had acknowledged" with scenarios {
  cues = """
    at 3 crash hazmat
    at 4 write off hazmat for night
    """

  expected = """
       0  sales   booking r1 is under way, until tick 1
       0  sales   invoice r1 waits [still coming: booking]
       0  hazmat  declaration r1 waits [still coming: booking]
       0  final   release r1 waits [still coming: invoice, declaration]
       1  sales   booking r1 is finished
       2  sales   invoice r1 is under way, until tick 3
       2  hazmat  declaration r1 is under way, until tick 6
       3  hazmat  CRASHES
       3  sales   invoice r1 is finished [in hand: booking r1]
       4  office  WRITES OFF hazmat
       4  office  REASSIGNS declaration to night, as hazmat is leaving
       4  final   release r1 waits [still coming: declaration; in hand: invoice]
       6  office  REBUILDS the lost folders as r2 [reopens: declaration (lost), release (after declaration)]
       7  final   hears of r2, in bulletin 3 [reopens: release]
       7  night   opens a new folder for declaration
       7  final   release r2 waits [still coming: declaration; in hand: invoice]
       7  night   declaration r2 waits [still coming: booking]
       8  night   declaration r2 is under way, until tick 12
      12  night   declaration r2 is finished [in hand: booking r1; used: weight=900]
      13  final   release r2 is under way, until tick 14
      14  final   release r2 RELEASES the shipment [in hand: invoice r1, declaration r2]

    Where each step stands:
      booking r1      sales  is finished
      invoice r1      sales  is finished
      declaration r2  night  is finished
      release r2      final  RELEASES the shipment

    RELEASED: r2.

    """

  expect run_files(forked_diagram, forked_booking + cues) == CommandResult { stdout: expected }
}

test "a lost folder's late acknowledgment doesn't count for the new one" with scenarios {
  cues = """
    at 0 crash night
    at 4 delay 1 ack from final to sales by 9
    at 4 reassign release to night
    at 9 write off night for final
    at 12 lose 1 notice from sales
    """

  expected = """
       0  night   CRASHES
       0  sales   booking r1 is under way, until tick 1
       0  sales   invoice r1 waits [still coming: booking]
       0  hazmat  declaration r1 waits [still coming: booking]
       0  final   release r1 waits [still coming: invoice, declaration]
       1  sales   booking r1 is finished
       2  sales   invoice r1 is under way, until tick 3
       2  hazmat  declaration r1 is under way, until tick 6
       3  sales   invoice r1 is finished [in hand: booking r1]
       4  office  REASSIGNS release to night
       4  final   release r1 waits [still coming: declaration; in hand: invoice]
       4  final   DELAYED until tick 14 on the way to sales: the acknowledgment of the notice of invoice r1 for release
       5  night   is down, and misses bulletin 2
       5  final   hands release over to night [notices kept: invoice r1]
       6  night   is down, and misses the notice of invoice r1 for release
       6  night   is down, and misses the handover of release
       6  hazmat  declaration r1 is finished [in hand: booking r1; used: weight=900]
       7  night   is down, and misses the notice of declaration r1 for release
       9  office  WRITES OFF night
       9  office  REASSIGNS release to final, as night is leaving
      11  final   doesn't hold release, so it leaves the notice of invoice r1 to be sent again
      11  final   doesn't hold release, so it leaves the notice of declaration r1 to be sent again
      11  office  REBUILDS the lost folders as r2 [reopens: release (lost)]
      12  final   opens a new folder for release
      12  final   release r2 waits [still coming: invoice, declaration]
      12  sales   LOST on the way to final: the notice of invoice r1 for release
      13  final   release r2 waits [still coming: invoice; in hand: declaration]
      14  sales   arrives late from final: the acknowledgment of the notice of invoice r1 for release
      17  final   release r2 is under way, until tick 18
      18  final   release r2 RELEASES the shipment [in hand: invoice r1, declaration r1]

    Where each step stands:
      booking r1      sales   is finished
      invoice r1      sales   is finished
      declaration r1  hazmat  is finished
      release r2      final   RELEASES the shipment

    RELEASED: r2.

    """

  expect run_files(forked_diagram, forked_booking + cues) == CommandResult { stdout: expected }
}

test "a handover that arrives after its sender is written off is ignored" with scenarios {
  cues = """
    at 2 delay 1 handover by 5
    at 2 reassign declaration to night
    at 4 crash hazmat
    at 5 write off hazmat for sales
    """

  expected = """
       0  sales   booking r1 is under way, until tick 1
       0  sales   invoice r1 waits [still coming: booking]
       0  hazmat  declaration r1 waits [still coming: booking]
       0  final   release r1 waits [still coming: invoice, declaration]
       1  sales   booking r1 is finished
       2  office  REASSIGNS declaration to night
       2  sales   invoice r1 is under way, until tick 3
       2  hazmat  declaration r1 is under way, until tick 6
       3  sales   invoice r1 is finished [in hand: booking r1]
       3  hazmat  hands declaration over to night [notices kept: booking r1]
       3  hazmat  DELAYED until tick 9 on the way to night: the handover of declaration
       4  hazmat  CRASHES
       4  final   release r1 waits [still coming: declaration; in hand: invoice]
       5  office  WRITES OFF hazmat
       5  office  REASSIGNS nothing new to sales, as hazmat is leaving
       7  office  REBUILDS the lost folders as r2 [reopens: declaration (lost), release (after declaration)]
       8  final   hears of r2, in bulletin 4 [reopens: release]
       8  night   opens a new folder for declaration
       8  final   release r2 waits [still coming: declaration; in hand: invoice]
       8  night   declaration r2 waits [still coming: booking]
       9  night   arrives late from hazmat: the handover of declaration
       9  night   ignores the handover of declaration, as hazmat is written off
       9  night   declaration r2 is under way, until tick 13
      13  night   declaration r2 is finished [in hand: booking r1; used: weight=900]
      14  final   release r2 is under way, until tick 15
      15  final   release r2 RELEASES the shipment [in hand: invoice r1, declaration r2]

    Where each step stands:
      booking r1      sales  is finished
      invoice r1      sales  is finished
      declaration r2  night  is finished
      release r2      final  RELEASES the shipment

    RELEASED: r2.

    """

  expect run_files(forked_diagram, forked_booking + cues) == CommandResult { stdout: expected }
}

test "one rebuild serves two write-offs, and redoes a release that was lost" with scenarios {
  cues = """
    at 10 crash hazmat
    at 10 crash final
    at 10 crash office
    at 11 write off hazmat for final
    at 12 restart office
    at 15 amend weight=950
    at 18 write off final for night
    """

  expected = """
       0  sales   booking r1 is under way, until tick 1
       0  sales   invoice r1 waits [still coming: booking]
       0  hazmat  declaration r1 waits [still coming: booking]
       0  final   release r1 waits [still coming: invoice, declaration]
       1  sales   booking r1 is finished
       2  sales   invoice r1 is under way, until tick 3
       2  hazmat  declaration r1 is under way, until tick 6
       3  sales   invoice r1 is finished [in hand: booking r1]
       4  final   release r1 waits [still coming: declaration; in hand: invoice]
       6  hazmat  declaration r1 is finished [in hand: booking r1; used: weight=900]
       7  final   release r1 is under way, until tick 8
       8  final   release r1 RELEASES the shipment [in hand: invoice r1, declaration r1]
      10  hazmat  CRASHES
      10  final   CRASHES
      10  office  CRASHES
      11  office  is down, so an order waits for it
      12  office  restarts from what it had saved
      12  office  WRITES OFF hazmat
      12  office  REASSIGNS declaration to final, as hazmat is leaving
      13  final   is down, and misses bulletin 2
      15  office  AMENDS the shipment to r2: weight=950 [reopens: declaration (used weight), release (after declaration)]
      16  final   is down, and misses bulletin 3
      18  office  WRITES OFF final
      18  office  REASSIGNS declaration, release to night, as final is leaving
      20  office  REBUILDS the lost folders as r3 [reopens: declaration (lost), release (lost)]
      21  night   opens a new folder for declaration
      21  night   opens a new folder for release
      21  night   declaration r3 waits [still coming: booking]
      21  night   release r3 waits [still coming: invoice, declaration]
      22  night   declaration r3 is under way, until tick 26
      22  night   release r3 waits [still coming: declaration; in hand: invoice]
      26  night   declaration r3 is finished [in hand: booking r1; used: weight=950]
      27  night   release r3 is under way, until tick 28
      28  night   release r3 RELEASES the shipment [in hand: invoice r1, declaration r3]

    Where each step stands:
      booking r1      sales  is finished
      invoice r1      sales  is finished
      declaration r3  night  is finished
      release r3      night  RELEASES the shipment

    RELEASED: r3.

    """

  expect run_files(forked_diagram, forked_booking + cues) == CommandResult { stdout: expected }
}

test "the closing table says whose answer a rebuild waits for" with scenarios {
  cues = """
    at 3 crash hazmat
    at 3 crash night
    at 4 write off hazmat for sales
    """

  expected = """
       0  sales   booking r1 is under way, until tick 1
       0  sales   invoice r1 waits [still coming: booking]
       0  hazmat  declaration r1 waits [still coming: booking]
       0  final   release r1 waits [still coming: invoice, declaration]
       1  sales   booking r1 is finished
       2  sales   invoice r1 is under way, until tick 3
       2  hazmat  declaration r1 is under way, until tick 6
       3  hazmat  CRASHES
       3  night   CRASHES
       3  sales   invoice r1 is finished [in hand: booking r1]
       4  office  WRITES OFF hazmat
       4  office  REASSIGNS declaration to sales, as hazmat is leaving
       4  final   release r1 waits [still coming: declaration; in hand: invoice]
       5  night   is down, and misses bulletin 2

    Where each step stands:
      booking r1      sales   is finished
      invoice r1      sales   is finished
      declaration r1  hazmat  waits, since hazmat is written off, and the rebuild waits for night (it's assigned to sales)
      release r1      final   waits, since declaration is still coming

    NOT RELEASED: r1 is held up. At the end, hazmat and night are down.

    """

  expect run_files(forked_diagram, forked_booking + cues)
    == CommandResult { exit_code: 1, stdout: expected }
}

test "a rebuild waits for the office, and a late notice is ignored meanwhile" with scenarios {
  cues = """
    at 0 delay 1 notice from carrier by 6
    at 3 crash carrier
    at 3 write off carrier for night
    at 5 crash office
    """

  expected = """
       0  sales    invoice r1 is under way, until tick 5
       0  hazmat   declaration r1 is skipped, since cargo is general
       0  carrier  approval r1 waits [still coming: declaration]
       0  final    release r1 waits [still coming: invoice, approval]
       1  carrier  approval r1 is skipped, since declaration was skipped
       1  carrier  DELAYED until tick 8 on the way to final: the notice of approval r1 for release
       3  carrier  CRASHES
       3  office   WRITES OFF carrier
       3  office   REASSIGNS approval to night, as carrier is leaving
       5  office   CRASHES
       5  office   is down, and misses the acknowledgment of bulletin 2
       5  office   is down, and misses the acknowledgment of bulletin 2
       5  office   is down, and misses the acknowledgment of bulletin 2
       5  office   is down, and misses the acknowledgment of bulletin 2
       5  sales    invoice r1 is finished [used: consignee=Tan]
       6  final    release r1 waits [still coming: approval; in hand: invoice]
       8  final    arrives late from carrier: the notice of approval r1 for release
       8  final    ignores the notice of approval r1 for release, as carrier is written off

    Where each step stands:
      invoice r1      sales    is finished
      declaration r1  hazmat   is skipped, since cargo is general
      approval r1     carrier  is skipped, since declaration was skipped (it can't reach night, since carrier is written off, and the rebuild waits for office)
      release r1      final    waits, since the notice of approval can't get here, as carrier is written off, and the rebuild waits for office

    NOT RELEASED: r1 is held up. At the end, carrier and office are down.

    """

  expect run_files(approval_diagram, approval_booking + cues)
    == CommandResult { exit_code: 1, stdout: expected }
}
