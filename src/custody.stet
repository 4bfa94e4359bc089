// The terms that the claims about all of the desks together use, and why those claims keep holding.
import ./desk { Desk }
import ./desk_rules { contents, has_firing, is_received, is_worked, slot_of }
import ./diagram { StepId }
import ./event { Entry }
import ./folder { Folder }
import ./message { Envelope }
import ./slot { Handover, Slot }

// The truth, which no desk sees. A step's keeper is the desk that last took its folder.
pub spec data Custody { desks: Map<Text, Desk>, keepers: List<Text> }

pub spec fn Custody.slot(self, desk: Text, step: StepId) -> Slot {
  if @desks.get(desk) is some(found) { slot_of(found.slots, step) } else { Slot.empty() }
}

// The keeper's slot.
pub spec fn Custody.kept(self, step: StepId) -> Slot {
  if @keepers.get(step) is some(keeper) { @slot(keeper, step) } else { Slot.empty() }
}

// The step's one true folder.
pub spec fn Custody.folder(self, step: StepId) -> Folder? { contents(@kept(step)) }

// No desk but its keeper holds the step's folder.
pub spec fn Custody.has_one_holder(self, step: StepId) -> Bool {
  every desk: Text {
    @slot(desk, step).held() is none or @keepers.get(step) == desk
  }
}

// The keeper holds the folder, or is still sending it to a desk that will take it.
pub spec fn Custody.is_kept(self, step: StepId) -> Bool {
  kept = @kept(step)
  if kept.outgoing is some(handover) {
    kept.held() is none
      and handover.move == kept.last_move
      and @slot(handover.to, step).last_move < handover.move
  } else {
    kept.held() is not none
  }
}

// Whether the folder has been taken at the end of this move.
pub spec fn Custody.has_arrived(self, step: StepId, move: Int) -> Bool {
  kept = @kept(step)
  move < kept.last_move or (move == kept.last_move and kept.outgoing is none)
}

// A handover is the keeper's latest, or else will be refused.
pub spec fn Custody.is_harmless(self, step: StepId, handover: Handover) -> Bool {
  (handover.move <= @slot(handover.to, step).last_move and @has_arrived(step, handover.move))
    or @kept(step).outgoing is some(latest) and identical(latest, handover)
}

// Every other desk knows only of moves that are over, and anything that it still sends is harmless.
pub spec fn Custody.is_sound(self, step: StepId) -> Bool {
  @has_one_holder(step) and (step >= @keepers.size or @is_kept(step)) and every desk: Text {
    slot = @slot(desk, step)
    (@keepers.get(step) == desk or @has_arrived(step, slot.last_move))
      and if slot.outgoing is some(handover) { @is_harmless(step, handover) }
  }
}

// Every notice in the step's folder comes from a firing.
pub spec fn Custody.is_backed(self, step: StepId, log: [Entry]) -> Bool {
  if @folder(step) is some(folder) {
    (if folder.issued is some(notice) { has_firing(log, step, notice) }) and every from: StepId {
      if folder.inputs.get(from) is some(notice) { has_firing(log, from, notice) }
    }
  }
}

// What a message says is true, however late or often it arrives.
pub spec fn Custody.is_true(self, envelope: Envelope, log: [Entry]) -> Bool {
  match envelope.message {
    :notice(link, notice) => has_firing(log, link.from, notice)
    :handover(step, handover, _) => envelope.to == handover.to and @is_harmless(step, handover)
    :ack(:notice(link, revision), _) => @folder(link.to) is some(folder)
      and folder.inputs.get(link.from) is some(kept)
      and kept.revision >= revision
    :ack(:handover(step, move), _) => @has_arrived(step, move)
    :bulletin(_) | :ack(:bulletin(_), _) => true
  }
}

pub spec fn Custody.has_fired(self, step: StepId, revision: Int) -> Bool {
  @folder(step) is some(folder) and revision <= folder.fired_for()
}

// All that was true of the step still is.
pub spec fn Custody.follows(self, before: Custody, step: StepId) -> Bool {
  every desk: Text {
    before.slot(desk, step).last_move <= @slot(desk, step).last_move
  }
    and every move: Int {
      if before.has_arrived(step, move) { @has_arrived(step, move) }
    }
    and (if before.kept(step).outgoing is some(handover) { @is_harmless(step, handover) })
    and if before.folder(step) is some(earlier) {
      @folder(step) is some(folder)
        and earlier.fired_for() <= folder.fired_for()
        and every from: StepId {
          if earlier.inputs.get(from) is some(notice) { folder.has_input(from, notice.revision) }
        }
    }
}

// A desk becomes a step's keeper by taking its handover.
pub spec fn Custody.keepers_after(self, envelope: Envelope) -> [Text] {
  :handover(step, handover, _) = envelope.message else return @keepers
  is_taken = step < @keepers.size and handover.move > @slot(envelope.to, step).last_move
  if is_taken { @keepers.with_item_at(step, envelope.to) } else { @keepers }
}

// Only this desk's slot for the step differs.
pub spec fn Custody.differs_at(self, before: Custody, desk: Text, step: StepId) -> Bool {
  @keepers.size == before.keepers.size and every other: Text {
    other == desk or identical(@slot(other, step), before.slot(other, step))
  }
}

pub proof fn receiving_keeps_custody(
  before: Custody,
  after: Custody,
  envelope: Envelope,
  log: [Entry],
  step: StepId,
) {
  require before.is_sound(step), before.is_backed(step, log), before.is_true(envelope, log)
  require after.differs_at(before, envelope.to, step)
  require is_received(
    before.slot(envelope.to, step),
    after.slot(envelope.to, step),
    step,
    envelope.message,
    none,
  )
  require after.keepers == before.keepers_after(envelope)
  claim after.is_sound(step)
  claim after.is_backed(step, log)

  // The acknowledgment that the desk sends is true.
  claim if envelope.message is :handover(id, _, _) and id == step {
    after.is_true(envelope.ack(Map()), log)
  }

  claim if envelope.message is :notice(link, _)
      and link.to == step
      and before.slot(envelope.to, step).held() is not none {
    after.is_true(envelope.ack(Map()), log)
  }

  claim after.follows(before, step)
}

pub proof fn working_keeps_custody(
  before: Custody,
  after: Custody,
  desk: Desk,
  log: [Entry],
  entries: [Entry],
  step: StepId,
) {
  require before.is_sound(step), before.is_backed(step, log)
  require after.differs_at(before, desk.name, step), after.keepers == before.keepers
  require is_worked(before.slot(desk.name, step), after.slot(desk.name, step), step, desk, entries)
  claim after.is_sound(step)
  claim after.is_backed(step, log + entries)
  claim after.follows(before, step)
}

pub proof fn stays_true(
  before: Custody,
  after: Custody,
  envelope: Envelope,
  log: [Entry],
  entries: [Entry],
) {
  require every step: StepId { after.follows(before, step) }
  require before.is_true(envelope, log)
  claim after.is_true(envelope, log + entries)
}
