// How a line of either file is read: its end, its spaces, its comment and its values.
import random
import server/scenarios { CommandResult }
import /src/main { refusal, run_files }
import /src/random_cases { each_kind_of_case, random_case }
import /src/samples { booking, export_text }
import ./diagrams {
  approval_booking, approval_diagram, chain_booking, chain_diagram, chain_table, chain_timeline,
  depot_booking, depot_diagram, small_booking, small_diagram,
}

// Adds comments and blank lines, and now and then a mistake.
fn with_clutter(text: Str, edit rng: random.Rng) -> Text {
  var cluttered = ""
  for line in text.lines() {
    if rng.chance(0.005) { cluttered += "oops\n" }
    cluttered += line + ["\n", "\n\n", " # a note\n", "\n# a note\n"][rng.below(4)]
  }

  cluttered
}

fn with_mixed_line_ends(text: Str, edit rng: random.Rng) -> Text {
  var mixed = ""
  for line in text.lines() {
    can_be_lf = not (line.is_empty() and mixed.ends_with("\r"))  // The two would be one CR LF.
    mixed += line + ["\r", "\r\n", "\n"][rng.below(if can_be_lf { 3 } else { 2 })]
  }

  mixed
}

// All of Unicode's category Zs.
const spaces: Str = " \u{a0}\u{1680}\u{2000}\u{2001}\u{2002}\u{2003}\u{2004}\u{2005}\u{2006}"
  + "\u{2007}\u{2008}\u{2009}\u{200a}\u{202f}\u{205f}\u{3000}"

// Draws each space afresh, and may add others after it, or at either end of a line.
fn with_mixed_spaces(text: Str, edit rng: random.Rng) -> Text {
  choices = spaces.char_list()
  var mixed = ""
  for line in text.lines() {
    for index, part in "{line} ".split(' ').list() {
      for _ in 0..min(index, 1) + rng.below(2) { mixed.push_char(choices[rng.below(choices.size)]) }
      mixed += part
    }

    mixed += "\n"
  }

  mixed
}

test "a diagram's lines may end in bare carriage returns" with scenarios {
  expect run_files("# Export papers\n{chain_diagram}".replace("\n", "\r"), chain_booking)
    == CommandResult { stdout: chain_timeline + chain_table + "RELEASED: r1.\n" }
}

test "a mistake's line number counts each kind of line end once" with scenarios {
  text = "shipment cargo=general weight=900\r\n# a note\r\rat 1 amend colour=red\n"
  expect run_files(chain_diagram, text) == refusal("script:4: there's no field colour")
}

test "random files mean the same with any mixture of line ends" with scenarios {
  set_time_limit(120s)
  seed = each(0..100)
  case = random_case(seed)
  var rng = random.new(seed)
  diagram = with_clutter(case.diagram, edit rng)
  cues = with_clutter(case.script, edit rng)
  mixed_diagram = with_mixed_line_ends(diagram, edit rng)
  mixed_cues = with_mixed_line_ends(cues, edit rng)
  expect run_files(mixed_diagram, mixed_cues) == run_files(diagram, cues)
}

test "a no-break space separates the halves of an amendment" with scenarios {
  cues = "at 5 amend consignee=Lim\u{a0}cargo=hazardous\n"
  text = run_files(export_text(), booking("general") + cues).stdout
  expect text.contains("dg_declaration r2 is finished")
  expect text.contains("booking r2 is finished [used: consignee=Lim]\n")
}

test "random files mean the same with any mixture of spaces" with scenarios {
  set_time_limit(120s)
  seed = each(0..100)
  case = each_kind_of_case(seed)
  var rng = random.new(seed)
  diagram = with_clutter(case.diagram, edit rng)
  cues = with_clutter(case.script, edit rng)
  mixed_diagram = with_mixed_spaces(diagram, edit rng)
  mixed_cues = with_mixed_spaces(cues, edit rng)
  expect run_files(mixed_diagram, mixed_cues) == run_files(diagram, cues)
}

test "a comment in a script ends at a bare carriage return" with scenarios {
  expected = """
       0  sales   booking r1 is under way, until tick 1
       0  hazmat  declaration r1 waits [still coming: booking]
       0  final   release r1 waits [still coming: declaration]
       1  office  AMENDS the shipment to r2: cargo=hazardous [reopens: declaration (used cargo), release (after declaration)]
       1  sales   booking r1 is finished
       2  hazmat  hears of r2, in bulletin 2 [reopens: declaration]
       2  final   hears of r2, in bulletin 2 [reopens: release]
       2  hazmat  declaration r2 is under way, until tick 3
       2  final   release r2 waits [still coming: declaration]
       3  hazmat  declaration r2 is finished [in hand: booking r1; used: weight=900]
       4  final   release r2 is under way, until tick 5
       5  final   release r2 RELEASES the shipment [in hand: declaration r2]

    Where each step stands:
      booking r1      sales   is finished
      declaration r2  hazmat  is finished
      release r2      final   RELEASES the shipment

    RELEASED: r2.

    """

  amended = chain_booking + "# found at the depot\nat 1 amend cargo=hazardous\n"
  expect run_files(chain_diagram, amended.replace("\n", "\r")) == CommandResult { stdout: expected }

  export = booking("general") + "# cargo turns out hazardous\nat 5 amend cargo=hazardous\n"
  expect run_files(export_text(), export.replace("\n", "\r")).stdout.ends_with("\nRELEASED: r2.\n")
}

test "a comment can't hide a line behind a break that isn't a line end" with scenarios {
  comment = "# note{each("\u{b}", "\u{c}", "\u{85}", "\u{2028}", "\u{2029}")}"
  message = "a comment has a line break in it, but only LF or CR ends a line"
  expect run_files(depot_diagram, depot_booking + "{comment}at 5 amend cargo=hazardous\n")
    == refusal("script:2: {message}")
  expect run_files(depot_diagram.replace("  uses weight", "{comment}uses weight"), depot_booking)
    == refusal("diagram:7: {message}")
}

test "an amendment can't be joined up by punctuation" with scenarios {
  (changes, value) = each(
    ("consignee=Lim,cargo=hazardous", "Lim,cargo=hazardous"),
    ("consignee=Lim;cargo=hazardous", "Lim;cargo=hazardous"),
    ("consignee=Lim, cargo=hazardous", "Lim,"),
  )

  expect run_files(export_text(), booking("general") + "at 5 amend {changes}\n") == refusal(
    "script:2: a value can't have =, or a comma that isn't between digits, but found {value}"
  )
}

test "a number may have commas in it" with scenarios {
  expect run_files(small_diagram, small_booking + "at 5 amend weight=1,200").stdout
    .contains("[used: weight=1,200]\n")
}

test "a full-width comma or equals sign is an ordinary character" with scenarios {
  cues = "at 8 amend consignee=Lim，cargo＝hazardous"
  expected = """
       0  sales    invoice r1 is under way, until tick 5
       0  hazmat   declaration r1 is skipped, since cargo is general
       0  carrier  approval r1 waits [still coming: declaration]
       0  final    release r1 waits [still coming: invoice, approval]
       1  carrier  approval r1 is skipped, since declaration was skipped
       2  final    release r1 waits [still coming: invoice; not needed: approval]
       5  sales    invoice r1 is finished [used: consignee=Tan]
       6  final    release r1 is under way, until tick 7
       7  final    release r1 RELEASES the shipment [in hand: invoice r1; not needed: approval r1 (declaration was skipped)]
       8  office   AMENDS the shipment to r2: consignee=Lim，cargo＝hazardous [reopens: invoice (used consignee), release (after invoice)]
       9  sales    hears of r2, in bulletin 2 [reopens: invoice]
       9  final    hears of r2, in bulletin 2 [reopens: release]
       9  sales    invoice r2 is under way, until tick 14
       9  final    release r2 waits [being redone: invoice; not needed: approval]
      14  sales    invoice r2 is finished [used: consignee=Lim，cargo＝hazardous]
      15  final    release r2 is under way, until tick 16
      16  final    release r2 RELEASES the shipment [in hand: invoice r2; not needed: approval r1 (declaration was skipped)]

    Where each step stands:
      invoice r2      sales    is finished
      declaration r1  hazmat   is skipped, since cargo is general
      approval r1     carrier  is skipped, since declaration was skipped
      release r2      final    RELEASES the shipment

    RELEASED: r2.

    """

  expect run_files(approval_diagram, approval_booking + cues) == CommandResult { stdout: expected }
}
