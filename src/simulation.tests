import ./history { History }
import ./random_cases {
  each_kind_of_case, horizon, random_case, with_endless_faults, with_write_offs,
}
import ./runs { export_simulation, run_to_end, simulation_of }
import ./samples { dg_declaration, export_diagram, export_permit, release }

fn run(cargo: Str, cues: Str = "") -> List<Entry> {
  var simulation = export_simulation(cargo, cues)
  run_to_end(edit simulation)
}

// Each firing, as the step's name and the tick, with a skip in parentheses.
fn firings(entries: [Entry]) -> Text {
  export = export_diagram()
  entries
    .filter_map(entry => {
      :fired(firing) = entry.event else return none
      text = "{export.name(firing.step)}@{entry.at}"
      if firing.notice.outcome is :finished { text } else { "({text})" }
    })
    .join(" ")
}

test "papers that aren't needed are skipped at once, and the rest are written in parallel" {
  expect firings(run("general"))
    == "booking@1 (dg_declaration@2) (health_cert@2) (dg_approval@3) "
      + "invoice@4 origin_cert@8 export_permit@11 release@13"
}

test "a join waits for its slowest branch" {
  expect firings(run("chilled"))
    .ends_with("health_cert@7 origin_cert@8 export_permit@14 release@16")
}

test "a wait is reported each time that it changes" {
  waits = run("general").filter_map(entry => {
    :waiting(wait) = entry.event else return none
    if wait.step == release {
      wait.branches.map(((_, standing)) => standing.name).join(" ")
    } else {
      none
    }
  })

  expect waits == ["coming coming coming", "skipped coming coming", "skipped finished coming"]
}

test "a lost skip notice is waited for, until it's sent again" {
  expect firings(run("general", "at 0 lose 3 notices from carrier to final"))
    .ends_with("export_permit@11 release@17")
}

test "lost acknowledgments cause repeats, but nothing fires twice" {
  expect firings(run("hazardous", "at 0 lose 50 acks")) == firings(run("hazardous"))
}

test "a delayed notice is overtaken by its repeat, and changes nothing when it arrives" {
  entries = run("general", "at 11 delay 1 notice to final by 30")
  expect firings(entries).ends_with("export_permit@11 release@17")
  expect entries.last() is some(Entry { at: 42, event: :arrived_late(_), .. })
}

test "a crash loses the paper that's under way, but not the notices that were filed" {
  entries = run("general", "at 6 crash customs\nat 20 restart customs")
  expect firings(entries).ends_with("invoice@4 origin_cert@23 export_permit@26 release@28")
  expect entries.count(entry => entry.event is :filed(link, _) and link.to == export_permit) == 2
}

test "a crash just after firing doesn't fire it again, and its lost notice is still sent" {
  cues = "at 11 lose 1 notice\nat 12 crash customs\nat 30 restart customs"
  expect firings(run("general", cues)).ends_with("origin_cert@8 export_permit@11 release@32")
}

test "a desk that never restarts is never taken to have skipped" {
  expect firings(run("general", "at 0 crash hazmat"))
    == "booking@1 (health_cert@2) invoice@4 origin_cert@8 export_permit@11"
}

test "a very long outage takes no time to simulate" {
  entries = run("general", "at 0 crash final\nat 1000000000 restart final")

  // The last notice to be repeated is origin_cert's, in the tick of the restart.
  expect firings(entries).ends_with("release@1000000002")
}

test "a run on a slow network ends, though a spare desk never gets its bulletin" {
  cues = "at 0 delay 1000000000 messages by 2\nat 0 crash night\nat 5 amend weight=1"
  var simulation = export_simulation("general", cues), entries = List<Entry>()
  while not simulation.is_over and simulation.now < 100 { entries.append(simulation.advance()) }
  expect firings(entries).ends_with("release@19")
  expect simulation.is_over
}

test "a delayed repeat that a desk would have missed still counts once that desk is back" {
  cues = "at 0 crash final\nat 4 delay 1 notice from carrier by 500\nat 8 crash carrier\n"
  expect firings(run("general", cues + "at 30 restart final")).ends_with("release@509")
}

test "a first attempt that's delayed is waited for, even if nobody takes it in" {
  cues =
    "at 0 delay 1 notice to final by 500\nat 20 {each("crash final", "replace final with night")}"
  expect run("general", cues).last() is some(Entry { at: 504, node: "final", .. })
}

// The same, for the firings from this tick on.
fn firings_from(tick: Int, entries: [Entry]) -> Text {
  firings(entries.filter(each => each.at >= tick))
}

test "an amendment after the release redoes only what it reopens" {
  expect firings_from(20, run("hazardous", "at 20 amend mode=air")) == "dg_approval@23 release@25"
  expect firings_from(20, run("general", "at 20 amend mode=air")) == ""
}

test "an amendment can turn a skip into a paper" {
  expect firings_from(20, run("general", "at 20 amend cargo=hazardous"))
    == "(health_cert@21) dg_declaration@25 export_permit@28 dg_approval@28 release@30"
}

test "a paper that's under way starts again only if it's reopened" {
  expect firings(run("general", "at 6 amend weight=1"))
    .ends_with("origin_cert@8 export_permit@13 release@15")
}

test "a desk that misses a bulletin catches up from the next" {
  cues = "at 19 crash hazmat\nat 20 amend weight=1\nat 21 amend mode=air\nat 22 restart hazmat"
  expect firings_from(20, run("hazardous", cues))
    == "dg_declaration@26 export_permit@27 dg_approval@29 release@31"
}

test "a release that crosses an amendment is flagged, and then made again" {
  entries = run("general", "at 12 lose 1 bulletin to final\nat 12 amend weight=1")
  expect firings_from(12, entries) == "release@13 export_permit@19 release@21"
  expect entries.count(entry => entry.event is :overtaken(1, 2)) == 1
}

test "a release is flagged however many revisions behind it is, but not if it stands" {
  unheard = "at 12 lose 1 bulletin to final\nat 12 amend "
  entries = run("general", unheard + "weight=1\nat 12 amend weight=2\nat 12 amend mode=air")
  expect entries.filter(entry => entry.event is :overtaken(_, _))
    == [Entry { at: 13, node: "final", event: :overtaken(1, 3) }]
  expect not run("general", unheard + "mode=air").any(entry => entry.event is :overtaken(_, _))
}

test "an amendment waits for the office to restart" {
  cues = "at 15 crash office\nat 20 amend weight=1\nat 30 restart office"
  expect firings_from(15, run("general", cues)) == "export_permit@37 release@39"
}

test "an office that restarts sends its bulletin again at once" {
  cues = "at 20 lose 1 bulletin to customs\nat 20 amend weight=1\nat 21 crash office\n"
  expect firings_from(20, run("general", cues + "at 22 restart office"))
    == "export_permit@29 release@31"
}

test "a half-collected set is handed over, though its senders and its old desk are gone" {
  cues = "at 6 crash carrier\nat 6 replace final with night\nat 10 crash final"
  entries = run("general", cues)
  expect entries.any(
    entry => entry.event is :took_over(step, folder, _)
      and step == release
      and folder.inputs.size == 1
  )
  expect firings(entries).ends_with("export_permit@11 release@13")
}

test "a notice that's sent while the folder is on its way isn't lost" {
  cues = "at 6 reassign release to night\nat 6 lose 2 handovers"
  entries = run("general", cues)
  expect entries.any(entry => entry.node == "night" and entry.event is :turned_away(_, _))
  expect firings(entries).ends_with("export_permit@11 release@21")
}

test "a step that has fired doesn't fire again at its new desk, until it's reopened" {
  cues = "at 20 reassign release to night\nat 30 amend weight=1"
  expect firings_from(14, run("general", cues)) == "export_permit@37 release@39"
}

test "a crashed desk hands over only when it restarts" {
  cues = "at 6 crash final\nat 7 replace final with night"
  expect firings(run("general", cues)).ends_with("export_permit@11")
  expect firings(run("general", cues + "\nat 20 restart final")).ends_with("release@26")
}

test "a handover to a desk that's down isn't called back" {
  cues = "at 0 crash night\nat 5 reassign release to night\nat 10 reassign release to final"
  expect firings(run("general", cues)).ends_with("export_permit@11")
  expect firings(run("general", cues + "\nat 20 restart night")).contains("release@")
}

test "a handover that turns up after the folder has come and gone is ignored" {
  cues =
    "at 1 delay 1 handover by 40\nat 1 reassign release to night\nat 8 reassign release to final"
  entries = run("general", cues)
  expect entries.count(entry => entry.event is :took_over(_, _, _)) == 2
  expect firings(entries).count("release") == 1
}

test "a desk that has heard of a write-off takes nothing more from that desk" {
  kind = each("notice", "ack", "handover")
  cues = "at 0 delay 9 {kind}s from hazmat by 20\nat 4 reassign dg_declaration to night\n"
  late = run("general", cues + "at 9 crash hazmat\nat 9 write off hazmat for night")
    .filter(entry => entry.at > 20 and entry.node != "office")
  expect late.any(entry => entry.event is :ignored(_))
  expect late.count(entry => entry.event is :ignored(_))
    == late.count(entry => entry.event is :arrived_late(_))
  expect not late.any(entry => entry.event is :missed(_))
}

test "a desk stops repeating a handover once it hears that the receiver is written off" {
  cues = "at 0 crash night\nat 0 lose 99 handovers\nat 0 reassign release to night\n"
  entries = run("general", cues + "at 8 write off night for final")
  expect entries.filter(entry => entry.event is :lost(_)).map(entry => entry.at) == [1, 5]
}

test "each remaining desk answers the roll call with where it last saw its folders go" {
  cues = "at 1 reassign release to hazmat\nat 9 crash hazmat\nat 9 crash night\n"
  var simulation = export_simulation("general", cues + "at 10 write off hazmat for night")
  _ = run_to_end(edit simulation)

  export = simulation.diagram
  roll_call = simulation.office.roll_call else panic("night hasn't answered")
  expect roll_call.unanswered(export, simulation.office.bulletin) == ["night"]
  expect roll_call.answers["final"].map(
    (step, move) => "{export.name(step)} {move.number} {move.to}"
  ) == ["release 1 hazmat"]
  expect roll_call.lost(export, simulation.office.bulletin) == Set.of([dg_declaration, release])
}

// The desks that open a new folder, in turn.
fn openers(entries: [Entry]) -> List<Text> {
  entries.filter(entry => entry.event is :opened(_)).map(entry => entry.node)
}

// The rebuild is at tick 2.
const sales_gone = "at 0 crash sales\nat 0 write off sales for night\n"

test "a new folder is opened where its step was at the rebuild, and then handed over" {
  entries =
    run("general", sales_gone + "at 2 lose 1 bulletin to night\nat 3 replace night with final")
  expect openers(entries) == ["night", "night"]
  expect entries.count(entry => entry.node == "final" and entry.event is :took_over(_, _, _)) == 2
  expect firings(entries).contains("release@")
}

test "a new folder is lost again with its desk, whether or not that had opened it" {
  (at, opened_first) = each((3, 0), (4, 2))
  entries = run("general", sales_gone + "at {at} crash night\nat 9 write off night for final")
  expect openers(entries) == List<Text>.filled(opened_first, "night") + ["final", "final"]
  expect firings(entries).contains("release@")
}

test "the office keeps the answers that it has had through a crash" {
  cues = "at 0 crash final\nat 5 crash office\nat 6 crash carrier\nat 7 restart final\n"
  entries = run("general", sales_gone + cues + "at 8 restart office")
  expect entries.first_where(entry => entry.event is :rebuilt(_, _))?.at == 10
}

test "a branch that's being handed over at the rebuild sends its notice again from its new desk" {
  cues = "at 20 crash final\nat 20 reassign dg_approval to sales\nat 20 lose 2 handovers\n"
  expect firings_from(20, run("general", cues + "at 20 write off final for night")) == "release@32"
}

test "a run ends soon after the last thing that a node does, even if its faults never run out" {
  set_time_limit(120s)
  seed = each(0..500)
  case = with_endless_faults(each_kind_of_case(seed), seed)
  var simulation = simulation_of(case), last_deed = case.cues.last()?.at else 0
  while not simulation.is_over {
    expect simulation.now < 100 * horizon
    for entry in simulation.advance() {
      if entry.event is not (:lost(_) | :delayed(_, _) | :arrived_late(_)) {
        last_deed = max(last_deed, entry.at)
      }
    }
  }

  // That leaves time for a late repeat, its late acknowledgment, and two more rounds of repeats.
  expect simulation.now <= last_deed + 2 * (1 + horizon) + 2 * resend_ticks
}

test "skipping quiet time changes nothing, and a run that's over stays over" {
  set_time_limit(120s)
  seed = each(0..500)
  case = each_kind_of_case(seed)
  var fast = simulation_of(if each(false, true) { with_endless_faults(case, seed) } else { case })
  var slow = copy fast, ticking = List<Entry>()
  skipping = run_to_end(edit fast)
  while slow.now < fast.now { ticking.append(slow.tick()) }
  expect skipping == ticking and slow.is_over

  // While a node is down, repeats go on after that, but only to where they can't be taken in.
  for _ in 0..3 * horizon {
    for entry in slow.tick() {
      envelope = match entry.event {
        :lost(repeat) | :delayed(repeat, _) | :arrived_late(repeat) => repeat
        :ignored(repeat) if repeat.message is :notice(_, _) => repeat
        else => panic("a node did something after the end")
      }

      expect envelope.is_repeat and not fast.down.is_empty()
      if fast.down.has(envelope.to) { continue }
      expect envelope.message is :notice(link, _)
        and fast.staff.desks[envelope.to].folder(link.to) is none
    }
  }
}

// All that was sent in the tick that had these entries.
fn Simulation.just_sent(self, entries: [Entry]) -> List<Envelope> {
  var network = copy @network, out = Output { now: -1 }  // Nothing late arrives at that tick.
  network.deliver(edit out) + entries.filter_map(entry => match entry.event {
    :lost(envelope) | :delayed(envelope, _) => envelope
    else => none
  })
}

test "if every node is running or written off in the end, the repeats stop" {
  set_time_limit(120s)
  seed = each(0..2000)
  case = each(random_case(seed), with_write_offs(random_case(seed), seed))
  var simulation = simulation_of(case)
  _ = run_to_end(edit simulation)
  if simulation.down != simulation.office.bulletin.written_off { return }

  // A late repeat may still be on its way to a written-off desk. Otherwise all is still.
  is_still = simulation.down.is_empty()
  for _ in 0..resend_ticks {
    var out = Output { now: simulation.now }
    if is_still { expect simulation.network.deliver(edit out).is_empty() }

    entries = simulation.tick()
    expect simulation.just_sent(entries).is_empty()
    if is_still { expect entries.is_empty() }
  }
}

test "a node that has heard of a write-off sends that desk nothing, and a desk takes nothing" {
  set_time_limit(120s)
  seed = each(0..2000)
  case = with_write_offs(random_case(seed), seed)
  var simulation = simulation_of(case), history = History.new(case)
  while not simulation.is_over {
    before = copy history
    entries = simulation.advance()
    for entry in entries {
      if entry.event is :took_over(_, _, from) | :acknowledged(_, from) and entry.node != "office" {
        expect not history.known_to(entry.node).written_off.has(from)
      }

      history.add(entry)
    }

    for sent in simulation.just_sent(entries) {
      // An acknowledgment may go out earlier in the tick than the news comes in.
      known = if sent.from == "office" {
        history.decided()
      } else if sent.message is :ack(_, _) {
        before.known_to(sent.from)
      } else {
        history.known_to(sent.from)
      }

      expect not known.written_off.has(sent.to)
    }
  }
}

test "a branch that stands sends its notice again in the tick that its desk hears of a rebuild" {
  set_time_limit(120s)
  seed = each(0..2000)
  case = with_write_offs(random_case(seed), seed)
  var simulation = simulation_of(case), history = History.new(case)
  while not simulation.is_over {
    before = copy history
    entries = simulation.advance()
    for entry in entries { history.add(entry) }

    for to in 0..case.papers.size {
      for from in history.model.branches(to) {
        desk = history.steps[from].desk
        known = history.known_to(desk)
        is_news = known.folder_number(to) > before.known_to(desk).folder_number(to)
        is_standing = history.steps[from].fired_for == history.model.due(known.revision, from)
        if not (is_news and is_standing and history.holds(desk, from)) { continue }

        // A folder that has just been handed over may have done so at its last desk.
        if before.steps[from].told.get(to) == known.folder_number(to) { continue }

        expect simulation.just_sent(entries)
          .any(sent => sent.message is :notice(link, _) and link.from == from and link.to == to)
      }
    }
  }
}

test "the export is released, whichever desk is written off, and whenever" {
  desk = each("sales", "hazmat", "customs", "carrier", "final")
  at = each(0..=12)
  cues = "at {at} crash {desk}\nat {at} write off {desk} for night"
  entries = run(each("general", "chilled", "hazardous"), cues)
  expect entries.last_where(entry => entry.event is :fired(_))?.event is some(:fired(firing))
    and firing.step == release
    and firing.notice.revision == 2
}
