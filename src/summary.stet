// The end of the report: where each step stands once nothing more can happen, and why.
//
// This looks at every node at once, as no desk can, so it can trace a wait to a node that's down.
import unicode
import ./diagram { Step, StepId, office_name }
import ./folder { Folder }
import ./report { describe_outcome }
import ./simulation { Simulation }

// Where a step's folder is: at `desk`, or on its way from there if `bound_for` is set.
type Whereabouts { desk: Text, bound_for: Text?, folder: Folder }

pub type Summary { simulation: read Simulation, places: List<Whereabouts> }
  claim @places.size == @simulation.diagram.steps.size
  claim every step, place in @places {
    identical(@simulation.staff.custody().folder(step), place.folder)
  }

pub fn Summary.new(simulation: Simulation) -> Summary {
  require simulation.is_over

  Summary { simulation, places: simulation.diagram.steps.map(step => locate(simulation, step.id)) }
}

fn locate(simulation: Simulation, step: StepId) -> Whereabouts {
  proved require step < simulation.diagram.steps.size

  // It finds the one true folder, and never an old copy.
  claim identical(simulation.staff.custody().folder(step), result.folder)

  // Older handovers may still be unacknowledged, but they did arrive.
  var latest: Whereabouts? = none, latest_number = 0
  first = simulation.office.bulletin.new_folders.get(step)
  spec custody = simulation.staff.custody()
  for name, desk in simulation.staff.desks {
    invariant 0 <= latest_number and (latest is none) == (latest_number == 0)
    invariant if latest is some(place) {
      (custody.has_arrived(step, latest_number)
          and custody.folder_number(step) < custody.kept(step).move_number())
        or (latest_number == custody.kept(step).move_number()
          and identical(custody.folder(step), place.folder))
    }

    invariant if custody.keepers.get(step) is some(keeper) and not _rest.has(keeper) {
      custody.slot(keeper, step).move_number() < custody.folder_number(step)
        or (custody.kept(step).held() is none and latest_number >= custody.kept(step).move_number())
    }

    slot = desk.slots.get(step) else continue

    // That folder was lost.
    if first is some(move) and slot.move_number() < move.number { continue }
    if slot.held() is some(folder) { return Whereabouts { desk: name, bound_for: none, folder } }
    if slot.outgoing is some(handover) and handover.move.number > latest_number {
      latest = Whereabouts { desk: name, bound_for: handover.move.to, folder: handover.folder }
      latest_number = handover.move.number
    }
  }

  if latest is some(place) { return place }

  unopened = first else panic("a folder is held, is being handed over, or has yet to be opened")
  Whereabouts { desk: unopened.to, bound_for: none, folder: Folder.new() }
}

// Whether the shipment is released with all of its amendments.
pub fn Summary.is_released(self) -> Bool {
  // That's so exactly if the last step has fired since it was last opened, and no amendment waits.
  claim result
    == (has_released(@simulation) and not @simulation.held_orders.any(order => order is :amend(_)))

  not @is_open(@simulation.diagram.final_step()) and not @simulation.has_held_amendment()
}

spec fn has_released(simulation: Simulation) -> Bool {
  final = simulation.diagram.steps.size - 1
  simulation.office.bulletin.revision.due.get(final) is some(due)
    and any entry in simulation.staff.log {
      entry.event is :fired(firing) and firing.step == final and firing.notice.revision >= due
    }
}

pub fn Summary.text(self) -> Text {
  rows = @simulation.diagram.steps.map(step => @row(step))
  "Where each step stands:\n{unicode.format_table(rows, [])}\n{@verdict()}"
}

fn Summary.verdict(self) -> Text {
  latest = @simulation.office.bulletin.revision.number
  last_release = @simulation.last_release
  if @is_open(@simulation.diagram.final_step()) {
    earlier = match last_release {
      some(release) => ", but r{release.revision} was released at tick {release.at}"
      none => ""
    }

    return "NOT RELEASED: r{latest} is held up{earlier}. At the end, {@down_nodes()}."
  }

  released = last_release?.revision else panic("a step that isn't open has fired")
  if @simulation.has_held_amendment() {
    standing = if released == latest { "" } else { " and stands for r{latest}" }
    return "NOT RELEASED as amended: r{released} is released{standing}, but an amendment is "
      + "waiting for the office, which is down."
  }

  if released == latest { return "RELEASED: r{released}." }
  "RELEASED: r{released}, which stands for r{latest}, as no step used what has changed since."
}

fn Summary.down_nodes(self) -> Text { are_down(@simulation.down.keys()) }

fn Summary.row(self, step: Step) -> List<Text> {
  place = @places[step.id]
  var status = if @is_open(step.id) {
    "waits, since {@reason_for_wait(step)}"
  } else {
    notice = place.folder.issued else panic("a step that isn't open has fired")
    describe_outcome(@simulation.diagram, step.id, notice.outcome)
  }

  assigned = @simulation.office.bulletin.desks[step.id]
  if place.bound_for is not none or place.desk != assigned {
    status += if @is_open(step.id) {
      " (it's assigned to {assigned})"
    } else {
      " (it can't reach {assigned}, since {@obstacle(step.id)})"
    }
  }

  ["  {step.name} r{@due(step.id)}", place.desk, status]
}

fn Summary.reason_for_wait(self, step: Step) -> Text {
  place = @places[step.id]
  is_out_of_action = place.bound_for is not none or @simulation.down.has(place.desk)
  heard_of = @simulation.staff.desks[place.desk].bulletin.revision.due[step.id]
  if is_out_of_action or heard_of < @due(step.id) { return @obstacle(step.id) }

  missing =
    step.branches.filter(branch => not place.folder.has_input(branch.from, @due(branch.from)))
  if missing.is_empty() {
    panic("a running desk fires a step that has all of its notices")
  }

  missing.map(branch => @reason_for_gap(branch.from, step.id)).join("; ")
}

// Why a running desk doesn't have this branch's notice.
fn Summary.reason_for_gap(self, from: StepId, to: StepId) -> Text {
  name = @simulation.diagram.name(from)
  if @is_open(from) { return "{name} is still coming" }

  culprit = if @is_sending_to_assigned_desk(from, to) { to } else { from }
  "the notice of {name} can't get here, as {@obstacle(culprit)}"
}

// If so, the sender isn't in the notice's way, whatever other news it has missed.
fn Summary.is_sending_to_assigned_desk(self, from: StepId, to: StepId) -> Bool {
  sender = @places[from]
  if sender.bound_for is not none or @simulation.down.has(sender.desk) { return false }
  if not sender.folder.unacknowledged.has(to) { return false }  // It hasn't heard of a new folder.

  address = @simulation.staff.desks[sender.desk].bulletin.desks[to]
  address == @simulation.office.bulletin.desks[to]
}

// What stops a step's folder from being at a running desk that has the latest bulletin.
fn Summary.obstacle(self, step: StepId) -> Text {
  place = @places[step]
  if @lost_with(place) is some(desk) {
    return "{desk} is written off, and the rebuild waits for {@awaited().join(" and ")}"
  }

  if place.bound_for is some(to) {
    down = [place.desk, to].filter(desk => @simulation.down.has(desk))
    return "its handover from {place.desk} to {to} is stuck while {are_down(down)}"
  }

  if @simulation.down.has(place.desk) { return "{place.desk} is down" }

  latest = @simulation.office.bulletin.number
  if @simulation.staff.desks[place.desk].bulletin.number == latest {
    panic("only an obstacle can hold up a folder once the run is over")
  }

  if not @simulation.down.has(office_name) { panic("a running office reaches every running desk") }
  "{place.desk} hasn't had bulletin {latest}, and the office is down"
}

// The written-off desk that a folder is at, or is on its way from or to.
fn Summary.lost_with(self, place: Whereabouts) -> Text? {
  written_off = @simulation.office.bulletin.written_off
  if written_off.has(place.desk) { return place.desk }
  if place.bound_for is some(to) and written_off.has(to) { to } else { none }
}

// The nodes that the rebuild waits for.
fn Summary.awaited(self) -> List<Text> {
  office = @simulation.office
  roll_call = office.roll_call else panic("a roll call that has ended leaves no folder lost")
  if @simulation.down.has(office_name) { return [office_name] }
  roll_call.unanswered(@simulation.diagram, office.bulletin)
}

fn are_down(nodes: [Text]) -> Text {
  if nodes.is_empty() {
    panic("only a node that's down can hold things up once the run is over")
  }

  "{nodes.join(" and ")} {if nodes.size == 1 { "is" } else { "are" }} down"
}

fn Summary.due(self, step: StepId) -> Int { @simulation.office.bulletin.revision.due[step] }

fn Summary.is_open(self, step: StepId) -> Bool { @places[step].folder.fired_for() < @due(step) }
