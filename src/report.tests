// Checks the timeline's words against what happened, over random runs.
import ./history { History }
import ./model { Decision, Model }
import ./random_cases { each_kind_of_case }
import ./runs { simulation_of }

// Writes groups as in " [a: x, y; b: z]", and leaves out those that are empty.
fn bracketed(groups: [(Text, List<Text>)]) -> Text {
  parts = groups.filter_map(((label, items)) => if items.is_empty() {
    none
  } else {
    "{label}: {items.join(", ")}"
  })

  if parts.is_empty() { "" } else { " [{parts.join("; ")}]" }
}

fn firing_words(model: Model, step: Int, revision: Int) -> Text {
  heading = "s{step} r{revision} {model.outcome(revision, step)}"
  if not model.is_needed(revision, step) { return heading }

  var in_hand = List<Text>(), not_needed = List<Text>()
  for from in model.branches(step) {
    due = model.due(revision, from)
    match model.skip_reason(due, from) {
      none => in_hand.push("s{from} r{due}")
      some(reason) => not_needed.push("s{from} r{due} ({reason})")
    }
  }

  used = model.papers[step].fields.map(field => "f{field}={model.value(revision, field)}")
  heading + bracketed([("in hand", in_hand), ("not needed", not_needed), ("used", used)])
}

fn amendment_words(model: Model, revision: Int) -> Text {
  changed = model.changed(revision)
  var reopened = List<Text>()
  for step in 0..model.papers.size {
    used = model.used(revision - 1, step).map(field => "f{field}")
    if changed.first_where(field => used.has(field)) is some(field) {
      reopened.push("s{step} (used {field})")
    } else if model.branches(step).first_where(from => model.opens(revision, from)) is some(from) {
      reopened.push("s{step} (after s{from})")
    }
  }

  changes = changed.map(field => "{field}={model.revisions[revision - 1][field]}").join(", ")
  effect = if reopened.is_empty() {
    " [no step used that]"
  } else {
    bracketed([("reopens", reopened)])
  }

  "AMENDS the shipment to r{revision}: {changes}{effect}"
}

fn rebuild_words(model: Model, revision: Int) -> Text {
  var reopened = List<Text>()
  for step in 0..model.papers.size {
    if model.is_lost(revision, step) {
      reopened.push("s{step} (lost)")
    } else if model.branches(step).first_where(from => model.opens(revision, from)) is some(from) {
      reopened.push("s{step} (after s{from})")
    }
  }

  "REBUILDS the lost folders as r{revision}{bracketed([("reopens", reopened)])}"
}

// What the step's desk should say that it's waiting for, or none if it has every notice.
fn wait_words(history: History, step: Int) -> Text? {
  model = history.model
  revision = history.known_to(history.steps[step].desk).revision
  var coming = List<Text>(), redone = List<Text>(), ahead = List<Text>()
  var in_hand = List<Text>(), not_needed = List<Text>()
  for from in model.branches(step) {
    due = model.due(revision, from)
    match history.steps[step].filed.get(from) {
      none => coming.push("s{from}")
      some(filed) if filed < due => redone.push("s{from}")
      some(filed) if filed > due => ahead.push("s{from}")
      some(_) if model.is_needed(revision, from) => in_hand.push("s{from}")
      some(_) => not_needed.push("s{from}")
    }
  }

  if (coming + redone + ahead).is_empty() { return none }
  "s{step} r{model.due(revision, step)} waits" + bracketed([
    ("still coming", coming),
    ("being redone", redone),
    ("for a revision not heard of yet", ahead),
    ("in hand", in_hand),
    ("not needed", not_needed),
  ])
}

fn folder_words(history: History, step: Int) -> Text {
  kept = history.steps[step].filed.map((from, revision) => "s{from} r{revision}")
  fired_for = history.steps[step].fired_for
  if fired_for == 0 { return bracketed([("notices kept", kept)]) }
  if kept.is_empty() { return " [already fired for r{fired_for}]" }
  " [notices kept: {kept.join(", ")}; already fired for r{fired_for}]"
}

// Follows a timeline, and holds each line against the history before it.
type Reader {
  history: History,
  acknowledged: Set<(Subject, Text)> = Set(),
  waits: Map<Int, Text> = Map(),  // What each step was last said to be waiting for.
  // The revision that's under way, and when it will be done.
  writing: Map<Int, (Int, Int)> = Map(),
}

// The decision that the office announces next.
fn Reader.announced(self) -> Decision { @history.model.decisions[@history.decisions] }

fn Reader.read_line(edit self, entry: Entry, line: Str) {
  [tick, node, ..] = line.words().list() else panic("a line has a tick and a node")
  expect tick == "{entry.at}" and node == entry.node
  @check_words(entry, line["1234  office  ".size..])
  @history.add(entry)
}

fn Reader.check_words(edit self, entry: Entry, words: Str) {
  match entry.event {
    :amended(_) => {
      expect words == amendment_words(@history.model, @announced().revision)
    }
    :rebuilt(_, _) => {
      expect words == rebuild_words(@history.model, @announced().revision)
    }
    :wrote_off(_) => {
      gone = @announced().written_off.difference(@history.decided().written_off)
      expect words == "WRITES OFF {gone.keys().join(", ")}"
    }
    :opened(step) => {
      expect words == "opens a new folder for s{step}"
      expect @history.steps[..step].all(earlier => earlier.is_opened or earlier.desk != entry.node)
      expect @history.bulletin_at(entry.node) >= @history.steps[step].move_number
    }
    :ignored(envelope) => {
      expect @history.known_to(entry.node).written_off.has(envelope.from)
      expect words.starts_with("ignores the ")
        and words.ends_with(", as {envelope.from} is written off")
    }
    :reassigned(steps, to, _) if not steps.is_empty() => {
      before = @history.decided().desks
      moved = List
        .filled_by(before.size, step => step)
        .filter(step => @announced().desks[step] != before[step])
      expect moved.all(step => @announced().desks[step] == to)
      expect words.cut_text(", as ").0
        == "REASSIGNS {moved.map(step => "s{step}").join(", ")} to {to}"
    }
    :overtaken(_, _) => {
      final = @history.model.final_step()
      expect words
        == "that release of r{@history.steps[final].fired_for} is OUT OF DATE, as word of "
          + "r{@history.model.due(@history.decided().revision, final)} hadn't reached this desk"
    }
    :maybe_overtaken(_) => {
      expect words
        == "that release of r{@history.steps[@history.model.final_step()].fired_for} may be OUT OF "
          + "DATE, as an amendment is waiting for the office"
    }
    :heard(bulletin, _, reopened) => @check_news(entry.node, bulletin, reopened, words)
    :waiting(wait) => {
      _ = @due_at(entry.node, wait.step)
      expect wait_words(@history, wait.step) == words and @waits.get(wait.step) != words
      @forget(wait.step)
      @waits[wait.step] = words
    }
    :started(step, _, _) => {
      due = @due_at(entry.node, step)
      until = entry.at + @history.model.papers[step].ticks
      expect words == "s{step} r{due} is under way, until tick {until}"
      expect @history.model.is_needed(due, step) and @writing.get(step)?.0 != due
      @forget(step)
      @writing[step] = (due, until)
    }
    :fired(firing) => {
      due = @due_at(entry.node, firing.step)
      expect words == firing_words(@history.model, firing.step, due)
      if @history.model.is_needed(due, firing.step) {
        expect @writing.get(firing.step) == (due, entry.at)
      }

      @forget(firing.step)
    }
    :handed_over(step, _, _) => {
      _ = @due_at(entry.node, step)
      to = @history.known_to(entry.node).desks[step]
      expect to != entry.node
        and words == "hands s{step} over to {to}{folder_words(@history, step)}"
      @forget(step)
    }
    :took_over(step, _, _) => {
      expect @history.steps[step].bound_for == entry.node
      expect words
        == "takes s{step} over from {@history.steps[step].desk}{folder_words(@history, step)}"
    }
    :turned_away(link, notice) => {
      expect not @history.holds(entry.node, link.to)
      expect words
        == "doesn't hold s{link.to}, so it leaves the notice of s{link.from} "
          + "r{notice.revision} to be sent again"
    }
    :acknowledged(subject, by) => @check_acknowledgment(entry.node, subject, by, words)
    :missed(_) => { expect @history.down.has(entry.node) }
    :crashed => for step in 0..@history.steps.size {
      if @history.holds(entry.node, step) { @forget(step) }
    }
    else => {}
  }
}

fn Reader.check_news(self, desk: Str, bulletin: Int, reopened: [StepId], words: Str) {
  before = @history.known_to(desk).revision
  after = @history.model.decisions[bulletin - 1].revision
  expect bulletin > @history.bulletin_at(desk)
  expect words
    == "hears of r{after}, in bulletin {bulletin}"
      + bracketed([("reopens", reopened.map(step => "s{step}"))])
  for step in 0..@history.steps.size {
    expect reopened.has(step)
      == (@history.holds(desk, step) and @history.model.due(after, step) > before)
  }
}

// A message is acknowledged to its sender, only once, and by a desk that has taken it in.
fn Reader.check_acknowledgment(edit self, node: Str, subject: Subject, by: Str, words: Str) {
  key = (subject, if subject is :bulletin(_) { copy by } else { "" })  // Each desk gets a bulletin.
  expect not @acknowledged.has(key)
  @acknowledged.add(key)

  match subject {
    :notice(link, revision) => {
      expect words == "{by} has acknowledged the notice of s{link.from} r{revision} for s{link.to}"
      expect @history.holds(node, link.from) and @history.steps[link.from].fired_for == revision
      expect @history.steps[link.to].holders.values().has(by)
    }
    :bulletin(number) => {
      expect words == "{by} has acknowledged bulletin {number}"
      expect node == "office" and @history.bulletin_at(by) >= number
    }
    :handover(step, move_number) => {
      expect words == "{by} has acknowledged the handover of s{step}"
      expect @history.steps[step].holders[move_number - 1] == node
        and @history.steps[step].holders[move_number] == by
    }
  }
}

// Only a running desk that holds a step may speak of it. Returns the revision that it knows is due.
fn Reader.due_at(self, desk: Str, step: Int) -> Int {
  expect @history.holds(desk, step) and not @history.down.has(desk)
  @history.model.due(@history.known_to(desk).revision, step)
}

fn Reader.forget(edit self, step: Int) {
  _ = @waits.swap_remove(step)
  _ = @writing.swap_remove(step)
}

// After each tick, the latest line about each open step at a running desk is still true.
fn Reader.check_up_to_date(self) {
  for id, step in @history.steps {
    if not @history.holds(step.desk, id) or @history.down.has(step.desk) { continue }
    expect @history.known_to(step.desk).desks[id] == step.desk

    due = @due_at(step.desk, id)
    if step.fired_for >= due { continue }
    expect @waits.get(id) == wait_words(@history, id)
    expect @waits.has(id) or @writing.get(id)?.0 == due
  }
}

test "the timeline gives the true reason for each firing, wait and reopening" {
  set_time_limit(120s)
  case = each_kind_of_case(each(0..2000))
  var simulation = simulation_of(case), reader = Reader { history: History.new(case) }
  verbose = Report.new(simulation.diagram, is_verbose: true)
  plain = Report.new(simulation.diagram, is_verbose: false)
  while not simulation.is_over {
    for entry in simulation.advance() {
      line = verbose.line(entry) else panic("--verbose shows every event")
      reader.read_line(entry, line)

      // Without --verbose, only a message that's taken in and reopens nothing is left out.
      is_hidden = entry.event is :filed(_, _) | :acknowledged(_, _) | :heard(_, _, [])
      expect plain.line(entry) == if is_hidden { none } else { line }
    }

    reader.history.check_against(simulation)
    reader.check_up_to_date()
  }

  expect reader.history.decisions == reader.history.model.decisions.size
}
