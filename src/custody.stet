// The terms that the claims about all of the desks together use, and why those claims keep holding.
//
// Read desk_rules.stet and news.stet first. The main terms here are `is_sound`, of a step's folder,
// and `is_true`, of a message. Three things can happen: a desk receives a message, a desk works, or
// the office has news. The lemmas show that none of them breaks either term.
import ./desk { Desk }
import ./desk_rules { contents, has_firing, is_received, is_worked, opening_in, slot_of }
import ./diagram { StepId }
import ./event { Entry }
import ./folder { Folder }
import ./message { Bulletin, Envelope }
import ./news { News, is_in_reach }
import ./slot { Handover, Slot }

// The truth, which no desk sees. A step's keeper is the desk that last took its folder, or that
// is to open its new one.
pub spec data Custody { desks: Map<Text, Desk>, keepers: List<Text>, news: News }

pub spec fn Custody.slot(self, desk: Text, step: StepId) -> Slot {
  if @desks.get(desk) is some(found) { slot_of(found.slots, step) } else { Slot.empty() }
}

// The number of the step's latest folder, and of its first move. Any earlier move was a lost one's.
pub spec fn Custody.folder_number(self, step: StepId) -> Int { @news.latest.folder_number(step) }

// The keeper's slot, as it will be if the keeper has yet to open a new folder.
pub spec fn Custody.kept(self, step: StepId) -> Slot {
  keeper = @keepers.get(step) else return Slot.empty()
  slot = @slot(keeper, step)
  first = @news.latest.new_folders.get(step) else return slot
  if slot.move_number() < first.number { Slot.opened(first) } else { slot }
}

// The folder is at a written-off desk, or is on its way from or to one.
pub spec fn Custody.is_lost(self, step: StepId) -> Bool {
  @keepers.get(step) is some(keeper)
    and (@news.is_written_off(keeper)
      or @kept(step).outgoing is some(handover) and @news.is_written_off(handover.move.to))
}

// The step's one true folder.
pub spec fn Custody.folder(self, step: StepId) -> Folder? { contents(@kept(step)) }

// No desk but its keeper holds the step's folder, and only a written-off desk holds a lost one.
pub spec fn Custody.has_one_holder(self, step: StepId) -> Bool {
  every desk: Text {
    slot = @slot(desk, step)
    slot.held() is none
      or if slot.move_number() < @folder_number(step) {
        @news.is_written_off(desk)
      } else {
        @keepers.get(step) == desk
      }
  }
}

// The keeper holds the folder, or is still sending it to a desk that will take it.
pub spec fn Custody.is_kept(self, step: StepId) -> Bool {
  kept = @kept(step)
  if kept.outgoing is some(handover) {
    kept.held() is none
      and kept.last_move == handover.move
      and @slot(handover.move.to, step).move_number() < handover.move.number
  } else {
    kept.held() is not none
  }
}

// Whether the folder has been taken at the end of this move.
pub spec fn Custody.has_arrived(self, step: StepId, move_number: Int) -> Bool {
  kept = @kept(step)
  move_number < kept.move_number() or (move_number == kept.move_number() and kept.outgoing is none)
}

// One desk will take nothing more from the other.
pub spec fn Custody.is_cut_off(self, from: Text, to: Text) -> Bool {
  @news.is_written_off(to)
    or if @desks.get(to) is some(desk) { desk.bulletin.written_off.has(from) }
}

// A handover is the keeper's latest, or else will be refused.
pub spec fn Custody.is_harmless(self, step: StepId, handover: Handover, from: Text) -> Bool {
  is_refused = handover.move.number <= @slot(handover.move.to, step).move_number()
    or @is_cut_off(from, handover.move.to)
  (is_refused and @has_arrived(step, handover.move.number))
    or @kept(step).outgoing is some(latest)
      and identical(latest, handover)
      and @keepers.get(step) == from
}

// A new folder is the step's latest, or else won't be opened.
pub spec fn Custody.opens_safely(self, step: StepId) -> Bool {
  every bulletin in @news.bulletins {
    if bulletin.new_folders.get(step) is some(first) {
      first.number <= @slot(first.to, step).move_number()
        or @news.is_written_off(first.to)
        or (@news.latest.new_folders.get(step) == first and @keepers.get(step) == first.to)
    }
  }
}

// The slot holds the folder only if its last move was to this desk, and hands it over only by that
// move. The desk's bulletin is as late as that move too.
pub spec fn fits_last_move(slot: Slot, desk: Desk, step: StepId) -> Bool {
  (if slot.last_move is some(move) { move.number >= 0 and is_in_reach(move, step, desk.bulletin) })
    and (slot.held() is none or slot.last_move?.to == desk.name)
    and if slot.outgoing is some(handover) {
      slot.last_move == handover.move and handover.move.to != desk.name
    }
}

// Every other desk knows only of moves that are over, and anything that it still sends is harmless.
pub spec fn Custody.is_sound(self, step: StepId) -> Bool {
  @has_one_holder(step)
    and (step >= @keepers.size or @is_kept(step))
    and @opens_safely(step)
    and every desk: Text {
      slot = @slot(desk, step)
      (@keepers.get(step) == desk or @has_arrived(step, slot.move_number()))
        and (if slot.outgoing is some(handover) {
          @is_harmless(step, handover, desk) and handover.move.number != @folder_number(step)
        })
        and if @desks.get(desk) is some(found) { fits_last_move(slot, found, step) }
    }
}

// Each desk's bulletin is one of the office's.
pub spec fn Custody.is_informed(self) -> Bool {
  @news.is_consistent(@keepers.size) and every name: Text {
    if @desks.get(name) is some(desk) { desk.name == name and @news.has(desk.bulletin) }
  }
}

// Every notice in the step's folder comes from a firing.
pub spec fn Custody.is_backed(self, step: StepId, log: [Entry]) -> Bool {
  if @folder(step) is some(folder) {
    (if folder.issued is some(notice) { has_firing(log, step, notice) }) and every from: StepId {
      if folder.inputs.get(from) is some(notice) { has_firing(log, from, notice) }
    }
  }
}

// What a message says is true, however late or often it arrives.
pub spec fn Custody.is_true(self, envelope: Envelope, log: [Entry]) -> Bool {
  match envelope.message {
    :notice(link, notice) =>
      has_firing(log, link.from, notice) and link.folder_number <= @news.latest.number
    :bulletin(bulletin) => @news.has(bulletin)
    :handover(step, handover, bulletin) => envelope.to == handover.move.to
      and @is_harmless(step, handover, envelope.from)
      and @news.has(bulletin)
      and is_in_reach(handover.move, step, bulletin)

    // This says nothing of a folder that was opened after the notice was addressed.
    :ack(:notice(link, revision), _) => link.folder_number <= @news.latest.number
      and (link.folder_number < @folder_number(link.to)
        or @folder(link.to) is some(folder)
          and folder.inputs.get(link.from) is some(kept)
          and kept.revision >= revision)
    :ack(:handover(step, move_number), _) => @has_arrived(step, move_number)
    :ack(:bulletin(number), _) =>
      @desks.get(envelope.from) is some(desk) and number <= desk.bulletin.number
  }
}

// The step's folder shows this firing or a later one, or else has been rebuilt for a later
// revision.
pub spec fn Custody.has_fired(self, step: StepId, revision: Int) -> Bool {
  revision <= @news.latest.due(step)
    and (@folder(step) is some(folder) and revision <= folder.fired_for()
      or @news.bulletins.get(@folder_number(step) - 1) is some(rebuild)
        and revision < rebuild.due(step))
}

// All that was true of the step still is.
pub spec fn Custody.follows(self, before: Custody, step: StepId) -> Bool {
  every desk: Text {
    before.slot(desk, step).move_number() <= @slot(desk, step).move_number()
  }
    and every move_number: Int {
      if before.has_arrived(step, move_number) { @has_arrived(step, move_number) }
    }
    and (if before.kept(step).outgoing is some(handover)
        and before.keepers.get(step) is some(keeper) {
          @is_harmless(step, handover, keeper)
        })
    and if before.folder(step) is some(earlier) {
      @folder(step) is some(folder)
        and earlier.fired_for() <= folder.fired_for()
        and every from: StepId {
          if earlier.inputs.get(from) is some(notice) { folder.has_input(from, notice.revision) }
        }
    }
}

// A desk becomes a step's keeper by taking its handover.
pub spec fn Custody.keepers_after(self, envelope: Envelope) -> [Text] {
  :handover(step, handover, _) = envelope.message else return @keepers
  is_taken = step < @keepers.size
    and handover.move.number > @slot(envelope.to, step).move_number()
    and not @is_cut_off(envelope.from, envelope.to)
  if is_taken { @keepers.with_item_at(step, envelope.to) } else { @keepers }
}

// Only this desk differs, which isn't written off, and it has forgotten no news.
pub spec fn Custody.differs_at(self, before: Custody, name: Text) -> Bool {
  @keepers.size == before.keepers.size
    and identical(@news, before.news)
    and not @news.is_written_off(name)
    and before.desks.get(name) is some(was)
    and @desks.get(name) is some(now)
    and was.bulletin.number <= now.bulletin.number
    and every other: Text {
      other == name or identical(@desks.get(other), before.desks.get(other))
    }
}

// The message's desk has taken it in, as far as this step goes.
pub spec fn Custody.has_received(self, before: Custody, envelope: Envelope, step: StepId) -> Bool {
  @differs_at(before, envelope.to)
    and @keepers == before.keepers_after(envelope)
    and before.desks.get(envelope.to) is some(was)
    and @desks.get(envelope.to) is some(now)
    and not was.bulletin.written_off.has(envelope.from)
    and (if envelope.message is :bulletin(bulletin) | :handover(_, _, bulletin) {
      bulletin.number <= now.bulletin.number
    })
    and is_received(
      before.slot(envelope.to, step),
      @slot(envelope.to, step),
      step,
      envelope.message,
      opening_in(envelope.message, was, step),
    )
}

pub proof fn receiving_keeps_custody(
  before: Custody,
  after: Custody,
  envelope: Envelope,
  log: [Entry],
  step: StepId,
) {
  require before.is_informed(), after.is_informed(), after.has_received(before, envelope, step)
  require before.is_sound(step), before.is_backed(step, log), before.is_true(envelope, log)
  claim after.is_sound(step)
  claim after.is_backed(step, log)

  // The acknowledgment that the desk sends is true.
  claim if envelope.message is :handover(id, _, _) and id == step {
    after.is_true(envelope.ack(Map()), log)
  }

  claim if envelope.message is :notice(link, _)
      and link.to == step
      and before.slot(envelope.to, step).held() is not none {
    after.is_true(envelope.ack(Map()), log)
  }

  claim after.follows(before, step)
}

// The desk has done a tick's work, as far as this step goes.
pub spec fn Custody.has_worked(
  self,
  before: Custody,
  name: Text,
  entries: [Entry],
  step: StepId,
) -> Bool {
  @differs_at(before, name)
    and @keepers == before.keepers
    and before.desks.get(name) is some(was)
    and @desks.get(name) is some(now)
    and identical(now.bulletin, was.bulletin)
    and is_worked(before.slot(name, step), @slot(name, step), step, was, entries)
}

pub proof fn working_keeps_custody(
  before: Custody,
  after: Custody,
  desk: Text,
  log: [Entry],
  entries: [Entry],
  step: StepId,
) {
  require before.is_informed(), after.is_informed(), after.has_worked(before, desk, entries, step)
  require before.is_sound(step), before.is_backed(step, log)
  claim after.is_sound(step)
  claim after.is_backed(step, log + entries)
  claim after.follows(before, step)
}

pub proof fn stays_true(
  before: Custody,
  after: Custody,
  desk: Text,
  envelope: Envelope,
  log: [Entry],
  entries: [Entry],
) {
  require before.is_informed(), after.is_informed(), after.differs_at(before, desk)
  require every step: StepId { after.follows(before, step) }
  require before.is_true(envelope, log)
  claim after.is_true(envelope, log + entries)
}

// Whether the office's next bulletin has a new folder for the step.
pub spec fn gives_new_folder(next: Bulletin, step: StepId) -> Bool {
  next.folder_number(step) == next.number
}

// The office's next bulletin may give a step a new folder only if its own is lost, and every
// remaining desk has heard of every write-off. The step has to be due again.
pub spec fn Custody.allows(self, next: Bulletin) -> Bool {
  last = @news.latest
  next.is_next(last) and every step: StepId {
    if gives_new_folder(next, step) {
      @is_lost(step)
        and next.desks.get(step) == next.new_folders.get(step)?.to
        and next.due(step) > last.due(step)
        and every name: Text {
          if @desks.get(name) is some(desk) {
            @news.is_written_off(name) or desk.bulletin.number >= @news.write_off_bulletin
          }
        }
    } else {
      next.new_folders.get(step) == last.new_folders.get(step)
    }
  }
}

// How things stand once the office has issued its next bulletin.
pub spec fn Custody.after(self, next: Frozen<Bulletin>) -> Custody {
  Custody { desks: @desks, keepers: keepers_by(next, @keepers), news: @news.followed_by(next) }
}

// A desk also becomes a step's keeper by having the step when it's rebuilt.
pub spec fn keepers_by(next: Bulletin, keepers: [Text]) -> [Text] {
  claim result.size == keepers.size and every step, keeper in result {
    if next.new_folders.get(step) is some(first) and first.number == next.number {
      keeper == first.to
    } else {
      keeper == keepers[step]
    }
  }

  last = keepers.last() else return []
  first = next.new_folders.get(keepers.size - 1)
  keeper = if first is some(move) and move.number == next.number { move.to } else { last }
  keepers_by(next, keepers[..keepers.size - 1]) + [keeper]
}

pub proof fn news_keeps_desks_informed(before: Custody, next: Frozen<Bulletin>) {
  require before.is_informed(), before.allows(next)
  claim before.after(next).is_informed()
}

pub proof fn news_keeps_custody(
  before: Custody,
  next: Frozen<Bulletin>,
  log: [Entry],
  step: StepId,
) {
  require before.is_informed(), before.allows(next), before.after(next).is_informed()
  require before.is_sound(step), before.is_backed(step, log)
  claim before.after(next).is_sound(step)
  claim before.after(next).is_backed(step, log)
  claim every revision: Int {
    if before.has_fired(step, revision) { before.after(next).has_fired(step, revision) }
  }
}

pub proof fn news_keeps_truth(
  before: Custody,
  next: Frozen<Bulletin>,
  envelope: Envelope,
  log: [Entry],
) {
  require before.is_informed(), before.allows(next), before.after(next).is_informed()
  require every step: StepId { before.is_sound(step) }
  require before.is_true(envelope, log)
  claim before.after(next).is_true(envelope, log)
}
