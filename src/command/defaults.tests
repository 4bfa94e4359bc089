// Fields that default to others.
import server/scenarios { CommandResult }
import /src/main { refusal, run_files }
import ./diagrams { parties_booking, parties_diagram, ports_diagram }

// The timeline's lines about amendments, for a shipment that only names its consignee.
fn amendments_of(cues: Str) -> List<Text> {
  run_files(parties_diagram, parties_booking + cues).stdout
    .lines()
    .filter_map(line => line.cut_text("AMENDS the shipment to ").1.map(rest => copy rest))
}

test "a mistake in a default is at its line" with scenarios {
  (diagram, booked, message) = each(
    (
      parties_diagram.replace("default delivery to notify", "default consignee to delivery"),
      "consignee=Tan delivery=Depot",
      "6: consignee can only default to a field that's declared above it",
    ),
    (
      parties_diagram.replace("step invoice", "default delivery to consignee\nstep invoice"),
      "consignee=Tan",
      "7: delivery already has a default",
    ),
    (
      ports_diagram + "field final_port AU US\ndefault final_port to discharge\n",
      "destination=AU",
      "12: discharge may be NZ, but final_port can't",
    ),
  )

  expect run_files(diagram, "shipment {booked}\n") == refusal("diagram:{message}")
}

test "a field that has no default still has to be in the shipment" with scenarios {
  expect run_files(parties_diagram, "shipment notify=Bank delivery=Depot\n")
    == refusal("script:1: the shipment has no consignee")
}

test "a field that the shipment leaves out has its default, which may have one too" with scenarios {
  expected = """
       0  sales   invoice r1 is under way, until tick 1
       0  sales   bill r1 is under way, until tick 1
       0  sales   label r1 is under way, until tick 1
       0  final   release r1 waits [still coming: invoice, bill, label]
       1  sales   invoice r1 is finished [used: consignee=Tan]
       1  sales   bill r1 is finished [used: notify=Tan]
       1  sales   label r1 is finished [used: delivery=Tan]
       2  final   release r1 is under way, until tick 3
       3  final   release r1 RELEASES the shipment [in hand: invoice r1, bill r1, label r1]

    Where each step stands:
      invoice r1  sales  is finished
      bill r1     sales  is finished
      label r1    sales  is finished
      release r1  final  RELEASES the shipment

    RELEASED: r1.

    """

  expect run_files(parties_diagram, parties_booking) == CommandResult { stdout: expected }
}

test "a when tests a field's default" with scenarios {
  expected = """
       0  customs  filing r1 is skipped, since discharge is AU
       0  final    release r1 waits [still coming: filing]
       1  final    release r1 is under way, until tick 2
       2  final    release r1 RELEASES the shipment [not needed: filing r1 (discharge is AU); used: discharge=AU]
       4  office   AMENDS the shipment to r2: discharge=US [reopens: filing (used discharge), release (used discharge)]
       5  customs  hears of r2, in bulletin 2 [reopens: filing]
       5  final    hears of r2, in bulletin 2 [reopens: release]
       5  customs  filing r2 is under way, until tick 7
       5  final    release r2 waits [being redone: filing]
       7  customs  filing r2 is finished
       8  final    release r2 is under way, until tick 9
       9  final    release r2 RELEASES the shipment [in hand: filing r2; used: discharge=US]

    Where each step stands:
      filing r2   customs  is finished
      release r2  final    RELEASES the shipment

    RELEASED: r2.

    """

  expect run_files(ports_diagram, "shipment destination=AU\nat 4 amend discharge=US\n")
    == CommandResult { stdout: expected }
}

test "a default gives way to a value from the shipment or from an amendment" with scenarios {
  expected = """
       0  sales   invoice r1 is under way, until tick 1
       0  sales   bill r1 is under way, until tick 1
       0  sales   label r1 is under way, until tick 1
       0  final   release r1 waits [still coming: invoice, bill, label]
       1  sales   invoice r1 is finished [used: consignee=Tan]
       1  sales   bill r1 is finished [used: notify=Bank]
       1  sales   label r1 is finished [used: delivery=Bank]
       2  final   release r1 is under way, until tick 3
       3  final   release r1 RELEASES the shipment [in hand: invoice r1, bill r1, label r1]
       5  office  AMENDS the shipment to r2: delivery=Depot [reopens: label (used delivery), release (after label)]
       6  sales   hears of r2, in bulletin 2 [reopens: label]
       6  final   hears of r2, in bulletin 2 [reopens: release]
       6  sales   label r2 is under way, until tick 7
       6  final   release r2 waits [being redone: label; in hand: invoice, bill]
       7  sales   label r2 is finished [used: delivery=Depot]
       8  final   release r2 is under way, until tick 9
       9  final   release r2 RELEASES the shipment [in hand: invoice r1, bill r1, label r2]

    Where each step stands:
      invoice r1  sales  is finished
      bill r1     sales  is finished
      label r2    sales  is finished
      release r2  final  RELEASES the shipment

    RELEASED: r2.

    """

  expect run_files(
    parties_diagram,
    "shipment notify=Bank consignee=Tan\nat 5 amend delivery=Depot\n",
  ) == CommandResult { stdout: expected }
}

test "defaults follow an amendment, which reopens the steps that used them" with scenarios {
  text = run_files(parties_diagram, parties_booking + "at 5 amend notify=Bank").stdout
  expect text.contains(
    "5  office  AMENDS the shipment to r2: notify=Bank, delivery=Bank "
      + "[reopens: bill (used notify), label (used delivery), release (after bill)]\n"
  )
  expect text.contains("7  sales   label r2 is finished [used: delivery=Bank]\n")
}

test "an amendment lists the fields that it names, and then those that follow" with scenarios {
  expect amendments_of("at 5 amend delivery=Depot consignee=Lim") == [
    "r2: delivery=Depot, consignee=Lim, notify=Lim [reopens: invoice (used consignee), "
      + "bill (used notify), label (used delivery), release (after invoice)]",
  ]
}

test "an amendment gives a field its own value, even if it makes no revision" with scenarios {
  cues = "at 5 amend notify=Tan\nat 6 amend consignee=Lim\n"
  expected = """
       0  sales   invoice r1 is under way, until tick 1
       0  sales   bill r1 is under way, until tick 1
       0  sales   label r1 is under way, until tick 1
       0  final   release r1 waits [still coming: invoice, bill, label]
       1  sales   invoice r1 is finished [used: consignee=Tan]
       1  sales   bill r1 is finished [used: notify=Tan]
       1  sales   label r1 is finished [used: delivery=Tan]
       2  final   release r1 is under way, until tick 3
       3  final   release r1 RELEASES the shipment [in hand: invoice r1, bill r1, label r1]
       5  office  makes no revision, as it already has notify=Tan
       6  office  AMENDS the shipment to r2: consignee=Lim [reopens: invoice (used consignee), release (after invoice)]
       7  sales   hears of r2, in bulletin 2 [reopens: invoice]
       7  final   hears of r2, in bulletin 2 [reopens: release]
       7  sales   invoice r2 is under way, until tick 8
       7  final   release r2 waits [being redone: invoice; in hand: bill, label]
       8  sales   invoice r2 is finished [used: consignee=Lim]
       9  final   release r2 is under way, until tick 10
      10  final   release r2 RELEASES the shipment [in hand: invoice r2, bill r1, label r1]

    Where each step stands:
      invoice r2  sales  is finished
      bill r1     sales  is finished
      label r1    sales  is finished
      release r2  final  RELEASES the shipment

    RELEASED: r2.

    """

  expect run_files(parties_diagram, parties_booking + cues) == CommandResult { stdout: expected }
}

test "a field keeps its own value for good, and so do those that default to it" with scenarios {
  cues = each(
    "at 5 amend consignee=Lim notify=Tan",
    "at 5 amend notify=Tan\nat 6 crash office\nat 7 restart office\nat 8 amend consignee=Lim",
    "at 4 crash office\nat 5 amend notify=Tan\nat 6 amend consignee=Lim\nat 7 restart office",
    "at 3 amend notify=Bank\nat 4 amend notify=Tan\nat 5 amend consignee=Lim",
    "at 3 amend notify=Tan\nat 4 crash final\nat 4 write off final for sales\nat 20 amend consignee=Lim",
  )

  expect amendments_of(cues).last() is some(last)
    and last.ends_with(
      ": consignee=Lim [reopens: invoice (used consignee), release (after invoice)]"
    )
}

test "a field follows its default until the office enters the amendment that names it"
    with scenarios {
  cues = "at 4 crash office\nat 6 amend notify=Tan\nat 5 amend consignee=Lim\nat 7 restart office"
  expect amendments_of(cues).map(line => copy line.cut_text(" [").0)
    == ["r2: consignee=Lim, notify=Lim, delivery=Lim", "r3: notify=Tan, delivery=Tan"]
}
