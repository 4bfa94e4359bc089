// The rules that each desk follows. A desk knows the diagram, and what it has been sent.
import ./desk_rules { is_fair_work, is_new, is_opened, is_owed, is_received, opening_in, slot_of }
import ./diagram { Diagram, Step, StepId }
import ./event { Firing, Output, Wait }
import ./folder { Folder, Notice }
import ./message { Answer, Bulletin, Envelope, Link, Message, Subject }
import ./resender { Resender }
import ./slot { Handover, Slot }

// What a desk is doing about a step that's open.
type Activity = waiting(Wait) | working(revision: Int, until: Int)

pub type Desk {
  pub readonly name: Text,
  pub readonly bulletin: Frozen<Bulletin>,
  pub readonly slots: Map<StepId, Slot>,

  // The fields above are saved before anything is sent. These are lost in a crash.
  activities: Map<StepId, Activity> = Map(),
  resender: Resender = Resender.new(),
}
  // It never goes back to an older bulletin.
  claim every method {
    identical(@bulletin, old @bulletin) or @bulletin.number > old @bulletin.number
  }
  claim every method { @name == old @name }

pub fn Desk.new(name: Str, diagram: Diagram, bulletin: Frozen<Bulletin>) -> Desk {
  claim is_new(result, name, diagram.steps) and identical(result.bulletin, bulletin)

  own = diagram.steps.filter(step => step.desk == name)
  Desk { name, bulletin, slots: Map.of(own, step => (step.id, Slot.first(step))) }
}

// Returns the step's folder, if this desk holds it.
pub fn Desk.folder(self, step: StepId) -> read Folder? { folder_in(@slots, step) }

fn folder_in(slots: Map<StepId, Slot>, step: StepId) -> edit Folder? {
  (try slots.get(step)).held()
}

pub fn Desk.crash(edit self) {
  // It keeps its bulletin, and every folder that it holds or is handing over.
  claim identical(@slots, old @slots) and identical(@bulletin, old @bulletin)

  @activities = Map()
  @resender = Resender.new()
}

// A repeat is acknowledged too, since the first acknowledgment may have been lost.
pub fn Desk.receive(edit self, envelope: Envelope, edit out: Output) {
  // It takes nothing from a desk that it knows is written off.
  spec is_ignored = (old @bulletin).written_off.has(envelope.from)
  claim if is_ignored {
    identical(self, old self) and identical(out.sent, old out.sent)
  }

  // It acknowledges every bulletin and handover, a notice just if it holds the folder, and no more.
  claim is_ignored or match envelope.message {
    :ack(_, _) => identical(out.sent, old out.sent)
    :notice(link, _) if slot_of(old @slots, link.to).held() is none =>
      identical(out.sent, old out.sent)
    else => identical(out.sent, old out.sent + [envelope.ack(@answer(envelope.message))])
  }

  // It files what it acknowledges, opens each new folder that's its to open, and touches no more.
  claim is_ignored or every step: StepId {
    opening = opening_in(envelope.message, old self, step)
    is_received(slot_of(old @slots, step), slot_of(@slots, step), step, envelope.message, opening)
  }

  // It takes a bulletin exactly if that's later than its own.
  claim is_ignored or match envelope.message {
    :bulletin(bulletin) | :handover(_, _, bulletin) if bulletin.number > old @bulletin.number =>
      identical(@bulletin, bulletin)
    else => identical(@bulletin, old @bulletin)
  }

  claim out.extends(old out)
  claim every entry in out.entries_since(old out) { entry.event is not :fired(_) }

  if @bulletin.written_off.has(envelope.from) { return out.record(@name, :ignored(envelope)) }

  match envelope.message {
    :notice(link, notice) => {
      // Only the folder's holder may acknowledge a notice. Its sender keeps trying until one does.
      edit folder = folder_in(edit @slots, link.to) else {
        if not envelope.is_repeat { out.record(@name, :turned_away(link, notice)) }
        return
      }

      if folder.file(link.from, notice) { out.record(@name, :filed(link, notice)) }
    }
    :bulletin(bulletin) => @hear(bulletin, edit out)
    :handover(step, handover, bulletin) => {
      @hear(bulletin, edit out)
      @take_over(step, handover, envelope.from, edit out)
    }
    :ack(subject, _) => {
      if @settle(subject) { out.record(@name, :acknowledged(subject, envelope.from)) }
      return
    }
  }

  out.sent.push(envelope.ack(@answer(envelope.message)))
}

// Any bulletin from a write-off on may be a roll call's.
fn Desk.answer(self, message: Message) -> Answer {
  claim every step: StepId {
    is_asked = message is :bulletin(bulletin) and not bulletin.written_off.is_empty()
    result.get(step) == if is_asked { slot_of(@slots, step).last_move } else { none }
  }

  var moves: Answer = Map()
  if message is :bulletin(bulletin) and not bulletin.written_off.is_empty() {
    for step, slot in @slots {
      if slot.last_move is some(move) { moves[step] = move }
    }
  }

  moves
}

fn Desk.hear(edit self, bulletin: Frozen<Bulletin>, edit out: Output) {
  if bulletin.number <= @bulletin.number { return }
  reopened = @held_steps().filter(id => bulletin.revision.due[id] > @bulletin.revision.due[id])
  out.record(@name, :heard(bulletin.number, bulletin.revision.number, reopened))
  @bulletin = bulletin
  @open_new_folders(edit out)
}

fn Desk.open_new_folders(edit self, edit out: Output) {
  claim identical(@bulletin, old @bulletin)
  claim every step: StepId { is_opened(old self, self, step) }
  claim out.extends(old out) and identical(out.sent, old out.sent)
  claim every entry in out.entries_since(old out) { entry.event is :opened(_) }

  for step, first in @bulletin.new_folders {
    invariant every id: StepId {
      if _rest.has(id) {
        identical(slot_of(@slots, id), slot_of(old @slots, id))
      } else {
        is_opened(old self, self, id)
      }
    }

    if first.to == @name and @slots.get_or_insert(step, Slot.empty()).open(first) {
      out.record(@name, :opened(step))
    }
  }
}

fn Desk.take_over(edit self, step: StepId, handover: Handover, from: Str, edit out: Output) {
  if @slots.get_or_insert(step, Slot.empty()).accept(handover) {
    out.record(@name, :took_over(step, handover.folder, from))
  }
}

// Stops owing a message that has been acknowledged, and returns false if it wasn't owed.
fn Desk.settle(edit self, subject: Subject) -> Bool {
  match subject {
    :notice(link, revision) => {
      if link.folder_number != @bulletin.folder_number(link.to) { return false }
      edit folder = folder_in(edit @slots, link.from) else return false
      folder.acknowledge(link.to, revision)
    }
    :handover(step, move_number) => @slots[step].acknowledge(move_number)
    :bulletin(_) => panic("only the office sends bulletins")
  }
}

// Does one tick's work, once that tick's messages have been received.
pub fn Desk.tick(edit self, diagram: Diagram, edit out: Output) {
  claim out.extends(old out)
  claim is_fair_work(old self, self, diagram.steps, out.entries_since(old out))
  claim every envelope in out.sent_since(old out) { is_owed(envelope, self) }

  for id in @held_steps() {
    invariant out.extends(old out) and identical(out.sent, old out.sent)
    invariant is_fair_work(old self, self, diagram.steps, out.entries_since(old out))

    if @bulletin.desks[id] == @name {
      @resend_to_new_folders(diagram.steps[id])
      @attend(diagram.steps[id], edit out)
    } else {
      @hand_over(id, edit out)
    }
  }

  @resender.send(@owed(diagram), edit out)
}

fn Desk.held_steps(self) -> List<StepId> {
  @slots.filter_map((id, slot) => if slot.held() is none { none } else { id })
}

// The folder of one of `held_steps`.
fn Desk.held(self, step: StepId) -> read Folder { @folder(step) else panic("the desk holds it") }

fn Desk.resend_to_new_folders(edit self, step: Step) {
  // This only saves time. It runs for each step in each tick, and most runs have no rebuild.
  if @bulletin.new_folders.is_empty() { return }

  edit folder = folder_in(edit @slots, step.id) else panic("the desk holds it")
  folder.resend_to_new_folders(step, @bulletin)
}

fn Desk.hand_over(edit self, step: StepId, edit out: Output) {
  to = @bulletin.desks[step]
  out.record(@name, :handed_over(step, @held(step), to))
  @slots[step].hand_over(to)
  _ = @activities.swap_remove(step)
}

// The messages that haven't been acknowledged.
fn Desk.owed(self, diagram: Diagram) -> List<Envelope> {
  claim every envelope in result { is_owed(envelope, self) }

  var owed = List<Envelope>()
  for id, slot in @slots {
    if slot.outgoing is some(handover) and not @bulletin.written_off.has(handover.move.to) {
      owed.push(Envelope {
        from: @name,
        to: handover.move.to,
        message: :handover(id, handover, @bulletin),
      })
    }

    // Once a step is reopened, its old notice is of no use to anyone.
    folder = slot.held() else continue
    if folder.is_open(diagram.steps[id], @bulletin.revision) { continue }

    notice = folder.issued else panic("a step that isn't open has fired")
    for next in folder.unacknowledged {
      link = Link { from: id, to: next, folder_number: @bulletin.folder_number(next) }
      owed.push(Envelope { from: @name, to: @bulletin.desks[next], message: :notice(link, notice) })
    }
  }

  owed
}

// When the first of the papers that it's writing will be finished.
pub fn Desk.next_finish(self) -> Int? {
  @activities
    .filter_map((_, activity) => if activity is :working(_, until) { until } else { none })
    .min()
}

fn Desk.attend(edit self, step: Step, edit out: Output) {
  folder = @held(step.id)
  if not folder.is_open(step, @bulletin.revision) { return }

  outcome = folder.ready_outcome(step, @bulletin.revision) else return @wait(step, edit out)
  if outcome is :finished and @work(step, edit out) > out.now { return }

  @fire(step, edit out)
}

// Reports what the step is waiting for, whenever that changes.
fn Desk.wait(edit self, step: Step, edit out: Output) {
  folder = @held(step.id)
  wait = Wait {
    step: step.id,
    revision: @bulletin.revision.due[step.id],
    branches: step.branches.map(
      branch => (branch.from, folder.standing(branch.from, @bulletin.revision))
    ),
  }

  if @activities.get(step.id) is some(:waiting(reported)) and reported == wait { return }
  out.record(@name, :waiting(wait))
  @activities[step.id] = :waiting(wait)
}

// Starts the step's paper unless that's under way, and returns when it will be finished.
fn Desk.work(edit self, step: Step, edit out: Output) -> Int {
  due = @bulletin.revision.due[step.id]
  if @activities.get(step.id) is some(:working(revision, until)) and revision == due {
    return until
  }

  finish = out.now + step.ticks
  @activities[step.id] = :working(due, finish)
  out.record(@name, :started(step.id, due, finish))
  finish
}

fn Desk.fire(edit self, step: Step, edit out: Output) {
  edit folder = folder_in(edit @slots, step.id) else panic("the desk holds it")
  notice = folder.fire(step, @bulletin.revision) else panic("attend found the step ready")
  inputs = step.branches.map(branch => (branch.from, folder.inputs[branch.from]))
  fields = if notice.outcome is :finished { step.inputs[..] } else { [] }
  paper = Map.of(fields, field => (field, @bulletin.revision.values[field]))
  out.record(@name, :fired(Firing { step: step.id, notice, inputs, paper }))
  _ = @activities.swap_remove(step.id)
}
