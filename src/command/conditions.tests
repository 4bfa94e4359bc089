// What a `when` means, and what it may not say.
import server/scenarios { CommandResult }
import /src/main { refusal, run_files }
import ./diagrams { depot_booking, depot_diagram, small_diagram }

test "a when with several values holds for each of them, and for no other" with scenarios {
  (condition, cargo, verdict) = each(
    ("chilled hazardous", "chilled", "is finished"),
    ("chilled hazardous", "hazardous", "is finished"),
    ("chilled hazardous", "general", "is skipped, since cargo is general"),
    ("not chilled hazardous", "chilled", "is skipped, since cargo is chilled"),
    ("not chilled hazardous", "hazardous", "is skipped, since cargo is hazardous"),
    ("not chilled hazardous", "general", "is finished"),
  )

  diagram = small_diagram
    .replace("general hazardous", "general chilled hazardous")
    .replace("cargo is hazardous", "cargo is {condition}")
  expect run_files(diagram, "shipment cargo={cargo} weight=9").stdout
    .contains("  dg r1       hazmat  {verdict}\n")
}

test "a when with or holds for each of its values, and with not for neither" with scenarios {
  diagram = """
    desks sales hazmat final
    field cargo general chilled hazardous
    field weight
    field consignee
    field notify
    default notify to consignee
    step declaration at hazmat
    \u{a0}\u{a0}when cargo is chilled or hazardous
      uses weight
    step guarantee at sales
      when notify is Ong or\u{202f}Lim\u{a0}# on credit
    step deposit at sales
      when consignee is not Ong or Lim
    step release at final
      after declaration guarantee deposit

    """

  expected = """
       0  sales   guarantee r1 is skipped, since notify is Tan
       0  sales   deposit r1 is under way, until tick 1
       0  hazmat  declaration r1 is skipped, since cargo is general
       0  final   release r1 waits [still coming: declaration, guarantee, deposit]
       1  sales   deposit r1 is finished
       1  final   release r1 waits [still coming: deposit; not needed: declaration, guarantee]
       2  final   release r1 is under way, until tick 3
       3  final   release r1 RELEASES the shipment [in hand: deposit r1; not needed: declaration r1 (cargo is general), guarantee r1 (notify is Tan)]
       5  office  AMENDS the shipment to r2: consignee=Lim, cargo=hazardous, weight=1,200, notify=Lim [reopens: declaration (used cargo), guarantee (used notify), deposit (used consignee), release (after declaration)]
       6  sales   hears of r2, in bulletin 2 [reopens: guarantee, deposit]
       6  hazmat  hears of r2, in bulletin 2 [reopens: declaration]
       6  final   hears of r2, in bulletin 2 [reopens: release]
       6  sales   guarantee r2 is under way, until tick 7
       6  sales   deposit r2 is skipped, since consignee is Lim
       6  hazmat  declaration r2 is under way, until tick 7
       6  final   release r2 waits [being redone: declaration, guarantee, deposit]
       7  sales   guarantee r2 is finished
       7  hazmat  declaration r2 is finished [used: weight=1,200]
       7  final   release r2 waits [being redone: declaration, guarantee; not needed: deposit]
       8  final   release r2 is under way, until tick 9
       9  final   release r2 RELEASES the shipment [in hand: declaration r2, guarantee r2; not needed: deposit r2 (consignee is Lim)]

    Where each step stands:
      declaration r2  hazmat  is finished
      guarantee r2    sales   is finished
      deposit r2      sales   is skipped, since consignee is Lim
      release r2      final   RELEASES the shipment

    RELEASED: r2.

    """

  cues = "at 5 amend consignee=Lim\u{a0}cargo=hazardous\u{3000}weight=1,200\n"
  expect run_files(diagram, depot_booking + cues) == CommandResult { stdout: expected }
}

test "stray words in a when are a mistake" with scenarios {
  comma = "a value can't have =, or a comma that isn't between digits, but found Tan,"
  (condition, message) = each(
    ("weight is over 500", "weight lists no values, so expected or between over and 500"),
    ("consignee is NOT Lim", "consignee lists no values, so expected or between NOT and Lim"),
    ("consignee is Tan, Lim", comma),
    ("consignee is Tan, or Lim", comma),
    ("consignee is Tan or", "or has to stand between two values"),
  )

  expect run_files(depot_diagram.replace("cargo is hazardous", condition), depot_booking)
    == refusal("diagram:6: {message}")
}
