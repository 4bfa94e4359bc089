// The terms that the claims about a desk use. They're written from the rules, apart from the code.
// The main ones are `is_received` and `is_fair_work`. custody.stet builds on those two.
import ./desk { Desk }
import ./diagram { Step, StepId }
import ./event { Entry, Firing }
import ./folder { Folder, Notice }
import ./message { Bulletin, Envelope, Message }
import ./revision { Revision }
import ./slot { Move, Slot }

pub type Slots = Map<StepId, Slot>

pub spec fn slot_of(slots: Slots, step: StepId) -> Slot { slots.get(step) else Slot.empty() }

// The desk holds an empty folder for each step that the diagram gives it, and for no other.
pub spec fn is_new(desk: Desk, name: Text, steps: [Step]) -> Bool {
  desk.name == name and every id: StepId {
    if steps.get(id) is some(step) and step.desk == name {
      is_at_rest(slot_of(desk.slots, id), Folder.new(), Move { number: 0, to: step.desk })
    } else {
      identical(slot_of(desk.slots, id), Slot.empty())
    }
  }
}

// The first move of the step's new folder, if this bulletin has one that the desk has yet to open.
pub spec fn opening_by(bulletin: Bulletin, desk: Desk, step: StepId) -> Move? {
  first = try bulletin.new_folders.get(step)
  is_new = first.to == desk.name and first.number > slot_of(desk.slots, step).move_number()
  if is_new { first } else { none }
}

// The same, of a message that brings a later bulletin than the desk's own.
pub spec fn opening_in(message: Message, desk: Desk, step: StepId) -> Move? {
  match message {
    :bulletin(bulletin) | :handover(_, _, bulletin) if bulletin.number > desk.bulletin.number =>
      opening_by(bulletin, desk, step)
    else => none
  }
}

// The desk has opened the step's new folder if it had one to open, and has otherwise left it alone.
pub spec fn is_opened(before: Desk, after: Desk, step: StepId) -> Bool {
  if opening_by(before.bulletin, before, step) is some(move) {
    is_at_rest(slot_of(after.slots, step), Folder.new(), move)
  } else {
    identical(slot_of(after.slots, step), slot_of(before.slots, step))
  }
}

// All that a message may do to a step's slot.
pub spec fn is_received(
  before: Slot,
  after: Slot,
  step: StepId,
  message: Message,
  opening: Move?,
) -> Bool {
  match message {
    :notice(link, notice) if link.to == step and before.held() is not none =>
      is_filed(before, after, link.from, notice)
    :ack(:notice(link, _), _) if link.from == step and before.held() is not none =>
      keeps_notices(before, after)

    // A handover is taken only if it's later than any move that the desk has had a part in.
    :handover(id, handover, _)
      if id == step and handover.move.number > (opening?.number else before.move_number()) =>
        is_at_rest(after, handover.folder, handover.move)

    // A desk keeps a folder that it has sent until that very move is acknowledged.
    :ack(:handover(id, number), _) if id == step and before.outgoing?.move.number == number =>
      is_at_rest(after, before.held(), before.last_move)
    else => if opening is some(move) {
      is_at_rest(after, Folder.new(), move)
    } else {
      identical(after, before)
    }
  }
}

// The notice goes in the folder, unless that has one as recent from the same branch.
pub spec fn is_filed(before: Slot, after: Slot, branch: StepId, notice: Notice) -> Bool {
  folder = before.held() else return false
  now = after.held() else return false
  is_still_held(before, after) and now.issued == folder.issued and every from: StepId {
    is_later = from == branch and not folder.has_input(from, notice.revision)
    now.inputs.get(from) == if is_later { notice } else { folder.inputs.get(from) }
  }
}

pub spec fn keeps_notices(before: Slot, after: Slot) -> Bool {
  folder = before.held() else return false
  now = after.held() else return false
  is_still_held(before, after)
    and now.issued == folder.issued
    and identical(now.inputs, folder.inputs)
}

// The slot has just this folder and this last move, and is handing nothing over.
pub spec fn is_at_rest(slot: Slot, folder: Folder?, last_move: Move?) -> Bool {
  identical(slot.held(), folder) and slot.last_move == last_move and slot.outgoing is none
}

pub spec fn is_still_held(before: Slot, after: Slot) -> Bool {
  after.held() is not none
    and after.last_move == before.last_move
    and identical(after.outgoing, before.outgoing)
}

// The folder that a desk holds, or else the one that it's handing over.
pub spec fn contents(slot: Slot) -> Folder? {
  if slot.held() is some(folder) { return folder }
  slot.outgoing?.folder
}

pub spec fn has_firing(entries: [Entry], step: StepId, notice: Notice) -> Bool {
  entries.any(
    entry => entry.event is :fired(firing) and firing.step == step and firing.notice == notice
  )
}

// All that a desk's work may do to a step's slot: fire the step and record that, or send its folder
// to the desk that it's assigned to as the next move. Either way, the folder keeps its inputs.
pub spec fn is_worked(
  before: Slot,
  after: Slot,
  step: StepId,
  desk: Desk,
  entries: [Entry],
) -> Bool {
  folder = before.held() else return identical(after, before)
  now = contents(after) else return false
  identical(now.inputs, folder.inputs)
    and (now.issued == folder.issued
      or now.issued is some(notice)
        and notice.revision > folder.fired_for()
        and has_firing(entries, step, notice))
    and (is_still_held(before, after)
      or after.outgoing is some(handover)
        and handover.move.to != desk.name
        and desk.bulletin.desks.get(step) == handover.move.to
        and handover.move.number == before.move_number() + 1
        and after.last_move == handover.move
        and after.held() is none)
}

// The desk held the folder, which hadn't fired for the revision that's due and had every branch's
// notice. The folder now shows that it has fired.
pub spec fn is_fair(
  firing: Firing,
  before: Slots,
  after: Slots,
  steps: [Step],
  revision: Revision,
) -> Bool {
  steps.get(firing.step) is some(step)
    and slot_of(before, firing.step).held() is some(folder)
    and revision.due.get(firing.step) == firing.notice.revision
    and folder.fired_for() < firing.notice.revision
    and every branch in step.branches {
      folder.inputs.get(branch.from) is some(input)
        and revision.due.get(branch.from) == input.revision
    }
    and contents(slot_of(after, firing.step))?.issued == firing.notice
}

pub spec fn fire_same_step(a: Entry, b: Entry) -> Bool {
  a.event is :fired(first) and b.event is :fired(second) and first.step == second.step
}

// All that a desk's work may do, where `entries` is what it recorded. Each firing is fair, and no
// step has two.
pub spec fn is_fair_work(before: Desk, after: Desk, steps: [Step], entries: [Entry]) -> Bool {
  after.name == before.name
    and identical(after.bulletin, before.bulletin)
    and every step: StepId {
      is_worked(slot_of(before.slots, step), slot_of(after.slots, step), step, before, entries)
    }
    and every at, entry in entries {
      (if entry.event is :fired(firing) {
        is_fair(firing, before.slots, after.slots, steps, before.bulletin.revision)
      }) and every earlier in 0..at { not fire_same_step(entries[earlier], entry) }
    }
}

// A desk's work sends only the notices that its folders have issued, and the folders that it has
// given up for a desk that it doesn't know to be written off.
pub spec fn is_owed(envelope: Envelope, desk: Desk) -> Bool {
  envelope.from == desk.name and match envelope.message {
    :notice(link, notice) => slot_of(desk.slots, link.from).held()?.issued == notice
      and link.folder_number == desk.bulletin.folder_number(link.to)
    :handover(step, handover, bulletin) => envelope.to == handover.move.to
      and not desk.bulletin.written_off.has(handover.move.to)
      and identical(bulletin, desk.bulletin)
      and slot_of(desk.slots, step).outgoing is some(kept)
      and identical(kept, handover)
    :bulletin(_) | :ack(_, _) => false
  }
}

// If both entries are firings of one step, the later one is for a later revision.
pub spec fn fires_later(later: Entry, earlier: Entry) -> Bool {
  if earlier.event is :fired(first)
      and later.event is :fired(second)
      and first.step == second.step {
    first.notice.revision < second.notice.revision
  }
}

// The firing is for the revision that's due, and each branch has fired for the one due from it.
pub spec fn follows_branches(
  firing: Firing,
  steps: [Step],
  revision: Revision,
  log: [Entry],
) -> Bool {
  steps.get(firing.step) is some(step)
    and revision.due.get(firing.step) == firing.notice.revision
    and every branch in step.branches {
      any entry in log {
        entry.event is :fired(earlier)
          and earlier.step == branch.from
          and revision.due.get(branch.from) == earlier.notice.revision
      }
    }
}
