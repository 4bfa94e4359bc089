// Puts each event into words, for the report's timeline.
import ./diagram { Diagram, StepId, Values, office_name }
import ./event { Entry, Event, Firing, Wait }
import ./folder { Folder, Standing }
import ./message { Message, Subject }
import ./revision { Amendment, Cause, Outcome }

pub data Report { diagram: Diagram, is_verbose: Bool, node_width: Int }

pub fn Report.new(take diagram: Diagram, is_verbose: Bool) -> Report {
  var node_width = office_name.size
  for desk in diagram.desks { node_width = max(node_width, desk.char_count()) }
  Report { diagram, is_verbose, node_width }
}

// Returns the entry's line, or none if it's left out.
pub fn Report.line(self, entry: Entry) -> Text? {
  if is_routine(entry.event) and not @is_verbose { return none }
  "{"{entry.at}".pad_start(4)}  {entry.node.pad_end(@node_width)}  {describe(@diagram, entry.event)}"
}

fn is_routine(event: Event) -> Bool {
  if event is :heard(_, _, reopened) { return reopened.is_empty() }
  event is :filed(_, _) | :acknowledged(_, _)
}

fn describe(diagram: Diagram, event: Event) -> Text {
  match event {
    :amended(amendment) => describe_amendment(diagram, amendment)
    :nothing_amended(values) =>
      "makes no revision, as it already has {assignments(values).join(", ")}"
    :reassigned(steps, to, leaver) => {
      names = if steps.is_empty() { "nothing new" } else { names_of(diagram, steps).join(", ") }
      "REASSIGNS {names} to {to}{if leaver is some(desk) { ", as {desk} is leaving" } else { "" }}"
    }
    :wrote_off(desk) => "WRITES OFF {desk}"
    :nothing_lost => "finds no folder lost"
    :rebuilt(revision, causes) =>
      "REBUILDS the lost folders as r{revision} [reopens: {reopenings(diagram, causes).join(", ")}]"
    :order_held => "is down, so an order waits for it"
    :heard(bulletin, revision, reopened) => {
      var groups = List<Text>()
      add_group(edit groups, "reopens", names_of(diagram, reopened))
      "hears of r{revision}, in bulletin {bulletin}{listed(groups)}"
    }
    :waiting(wait) => describe_wait(diagram, wait)
    :started(step, revision, until) =>
      "{diagram.name(step)} r{revision} is under way, until tick {until}"
    :fired(firing) => describe_firing(diagram, firing)
    :overtaken(released, due) =>
      "that release of r{released} is OUT OF DATE, as word of r{due} hadn't reached this desk"
    :maybe_overtaken(released) =>
      "that release of r{released} may be OUT OF DATE, as an amendment is waiting for the office"
    :filed(link, notice) =>
      "{diagram.name(link.to)} files the notice of {diagram.name(link.from)} r{notice.revision}"
    :turned_away(link, notice) =>
      "doesn't hold {diagram.name(link.to)}, so it leaves the notice of "
        + "{diagram.name(link.from)} r{notice.revision} to be sent again"
    :ignored(envelope) =>
      "ignores {describe_message(diagram, envelope.message)}, as {envelope.from} is written off"
    :handed_over(step, folder, to) =>
      "hands {diagram.name(step)} over to {to}{describe_folder(diagram, folder)}"
    :took_over(step, folder, from) =>
      "takes {diagram.name(step)} over from {from}{describe_folder(diagram, folder)}"
    :opened(step) => "opens a new folder for {diagram.name(step)}"
    :acknowledged(subject, by) => "{by} has acknowledged {describe_subject(diagram, subject)}"
    :lost(envelope) =>
      "LOST on the way to {envelope.to}: {describe_message(diagram, envelope.message)}"
    :delayed(envelope, arrival) => "DELAYED until tick {arrival} on the way to {envelope.to}: "
      + describe_message(diagram, envelope.message)
    :arrived_late(envelope) =>
      "arrives late from {envelope.from}: {describe_message(diagram, envelope.message)}"
    :missed(envelope) => "is down, and misses {describe_message(diagram, envelope.message)}"
    :crashed => "CRASHES"
    :restarted => "restarts from what it had saved"
  }
}

fn describe_message(diagram: Diagram, message: Message) -> Text {
  subject = describe_subject(diagram, message.subject())
  if message is :ack(_, _) { "the acknowledgment of {subject}" } else { subject }
}

fn describe_subject(diagram: Diagram, subject: Subject) -> Text {
  match subject {
    :notice(link, revision) =>
      "the notice of {diagram.name(link.from)} r{revision} for {diagram.name(link.to)}"
    :bulletin(number) => "bulletin {number}"
    :handover(step, _) => "the handover of {diagram.name(step)}"
  }
}

fn describe_folder(diagram: Diagram, folder: Folder) -> Text {
  var groups = List<Text>()
  inputs = folder.inputs.map((from, notice) => "{diagram.name(from)} r{notice.revision}")
  add_group(edit groups, "notices kept", inputs)
  if folder.issued is some(notice) { groups.push("already fired for r{notice.revision}") }
  listed(groups)
}

// Each step that's reopened, with its reason.
fn reopenings(diagram: Diagram, causes: [Cause?]) -> List<Text> {
  var reopened = List<Text>()
  for step, cause in causes {
    match cause {
      none => {}
      some(:used(field)) => reopened.push("{diagram.name(step)} (used {field})")
      some(:lost) => reopened.push("{diagram.name(step)} (lost)")
      some(:depends_on(from)) => reopened.push("{diagram.name(step)} (after {diagram.name(from)})")
    }
  }

  reopened
}

fn describe_amendment(diagram: Diagram, amendment: Amendment) -> Text {
  reopened = reopenings(diagram, amendment.causes)
  revision = amendment.revision
  changes = amendment.changed.map(field => "{field}={revision.values[field]}").join(", ")
  effect = if reopened.is_empty() { "no step used that" } else { "reopens: {reopened.join(", ")}" }
  "AMENDS the shipment to r{revision.number}: {changes} [{effect}]"
}

// The groups that a wait's branches are listed in, in order.
const standings: List<(Standing, Text)> = [
  (:coming, "still coming"),
  (:outdated, "being redone"),
  (:ahead, "for a revision not heard of yet"),
  (:finished, "in hand"),
  (:skipped, "not needed"),
]

fn describe_wait(diagram: Diagram, wait: Wait) -> Text {
  var groups = List<Text>()
  for (wanted, label) in standings {
    members = wait.branches.filter(((_, standing)) => standing == wanted)
    add_group(edit groups, label, members.map(((from, _)) => copy diagram.name(from)))
  }

  "{diagram.name(wait.step)} r{wait.revision} waits{listed(groups)}"
}

fn describe_firing(diagram: Diagram, firing: Firing) -> Text {
  var in_hand = List<Text>(), not_needed = List<Text>()
  for (from, notice) in firing.inputs {
    if skip_reason(diagram, notice.outcome) is some(reason) {
      not_needed.push("{diagram.name(from)} r{notice.revision} ({reason})")
    } else {
      in_hand.push("{diagram.name(from)} r{notice.revision}")
    }
  }

  var groups = List<Text>()
  if firing.notice.outcome is :finished {
    add_group(edit groups, "in hand", in_hand)
    add_group(edit groups, "not needed", not_needed)
    add_group(edit groups, "used", assignments(firing.paper))
  }

  verdict = describe_outcome(diagram, firing.step, firing.notice.outcome)
  "{diagram.name(firing.step)} r{firing.notice.revision} {verdict}{listed(groups)}"
}

pub fn describe_outcome(diagram: Diagram, step: StepId, outcome: Outcome) -> Text {
  if skip_reason(diagram, outcome) is some(reason) { return "is skipped, since {reason}" }
  if step == diagram.final_step() { "RELEASES the shipment" } else { "is finished" }
}

fn skip_reason(diagram: Diagram, outcome: Outcome) -> Text? {
  match outcome {
    :finished => none
    :not_needed(field, value) => "{field} is {value}"
    :skipped_with(step) => "{diagram.name(step)} was skipped"
  }
}

fn names_of(diagram: Diagram, steps: [StepId]) -> List<Text> {
  steps.map(step => copy diagram.name(step))
}

fn assignments(values: Values) -> List<Text> { values.map((field, value) => "{field}={value}") }

fn add_group(edit groups: List<Text>, label: Str, items: [Text]) {
  if not items.is_empty() { groups.push("{label}: {items.join(", ")}") }
}

fn listed(groups: [Text]) -> Text {
  if groups.is_empty() { "" } else { " [{groups.join("; ")}]" }
}
