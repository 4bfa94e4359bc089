// The warning for a `lose` or `delay` line that strikes no message.
import server/scenarios { CommandResult }
import /src/main { run_files }
import /src/random_cases { Case, each_kind_of_case, with_endless_faults }
import /src/runs { simulation_of }
import /src/samples { booking, export_text }
import ./diagrams { chain_booking, chain_diagram, chain_table, chain_timeline }

fn warnings_for(numbers: [Int]) -> Text {
  numbers
    .map(number => "papers: script:{number}: warning: this line lost or delayed no message\n")
    .join("")
}

// Whether the fault on this line of the script strikes any message. The line is given a delay that
// no other has, which changes nothing until it first strikes, and then shows in the timeline.
fn strikes(case: Case, index: Int) -> Bool {
  mark = 7777
  var written = case.script.lines().map(line => copy line)
  written[index] = "{written[index].replace("lose", "delay").cut_text(" by ").0} by {mark}"

  var marked = simulation_of(Case { ..case, script: written.join("\n") })
  while not marked.is_over {
    for entry in marked.advance() {
      if entry.event is :delayed(_, arrival) and arrival == entry.at + 1 + mark { return true }
    }
  }

  false
}

test "a fault that can't match gets a warning, and changes nothing else" with scenarios {
  fault = "at 0 lose 1 bulletin from sales\n"
  expect run_files(chain_diagram, chain_booking + fault) == CommandResult {
    stdout: chain_timeline + chain_table + "RELEASED: r1.\n",
    stderr: "papers: script:2: warning: this line lost or delayed no message\n",
  }

  for (cues, exit_code) in [("", 0), ("at 0 crash hazmat", 1)] {
    stdout = run_files(export_text(), booking("general") + cues).stdout
    expect run_files(export_text(), booking("general") + fault + cues)
      == CommandResult { exit_code, stdout, stderr: warnings_for([2]) }
  }
}

test "a fault that comes too late gets a warning, but not one with count left" with scenarios {
  timeline = """
       0  sales   booking r1 is under way, until tick 1
       0  hazmat  declaration r1 waits [still coming: booking]
       0  final   release r1 waits [still coming: declaration]
       1  sales   booking r1 is finished
       2  hazmat  declaration r1 is skipped, since cargo is general
       2  hazmat  DELAYED until tick 4 on the way to final: the notice of declaration r1 for release
       4  final   arrives late from hazmat: the notice of declaration r1 for release
       4  final   release r1 is under way, until tick 5
       5  final   release r1 RELEASES the shipment [not needed: declaration r1 (cargo is general)]

    """

  cues = "at 30 lose 1 notice to final\nat 0 delay 5 notices to final by 1\n"
  expect run_files(chain_diagram, chain_booking + cues) == CommandResult {
    stdout: timeline + chain_table + "RELEASED: r1.\n",
    stderr: warnings_for([2]),
  }
}

test "warnings are in the file's order, and tell identical lines apart" with scenarios {
  cues = """
    at 90 lose 1 message
    # The first of these two takes every match.
    at 0 delay 9 notices by 1
    at 0 delay 9 notices by 1

    at 0 lose 1 handover
    """

  expect run_files(chain_diagram, chain_booking + cues).stderr == warnings_for([2, 5, 7])
}

test "each random fault either strikes a message or gets a warning, and never both" with scenarios {
  set_time_limit(120s)
  seed = each(0..150)
  case = if each(false, true) {
    with_endless_faults(each_kind_of_case(seed), seed)
  } else {
    each_kind_of_case(seed)
  }

  var unused = List<Int>()
  for index, line in case.script.lines() {
    is_fault = line.contains(" lose ") or line.contains(" delay ")
    if is_fault and not strikes(case, index) { unused.push(index + 1) }
  }

  expect run_files(case.diagram, case.script).stderr == warnings_for(unused)
}
