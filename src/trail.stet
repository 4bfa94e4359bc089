// Why the roll call never finds a folder lost that isn't, though its answers are of different ages.
//
// A folder that isn't lost has an anchor: a move that brought it to a remaining desk, before that
// desk answered. That desk's answer can't be of an earlier move, and no later move has gone to a
// written-off desk. So the latest move that the office hears of is to a remaining desk.
//
// Read custody.stet first. This leads up to `rebuild_is_allowed`, which gives it what it requires
// of a rebuild's bulletin.
import ./custody { Custody, gives_new_folder }
import ./diagram { Diagram, StepId }
import ./event { Entry }
import ./message { Answer, Bulletin, Envelope }
import ./office { rebuilds_exactly }
import ./paper_rules { is_redone }
import ./roll_call { RollCall }
import ./slot { Move }

// The number of that move, and the desk that it brought the folder to.
pub spec data Anchor { move_number: Int, desk: Text? }

// The move has been made, and if it's the folder's latest, then that's where it was to.
pub spec fn is_on_trail(custody: Custody, step: StepId, move: Move) -> Bool {
  kept = custody.kept(step)
  destination = if kept.outgoing is some(handover) {
    handover.move.to
  } else {
    custody.keepers.get(step)
  }

  move.number < kept.move_number() or (move.number == kept.move_number() and destination == move.to)
}

// If the move was to a written-off desk, then the folder is lost, or the anchor is later.
pub spec fn move_shows_no_false_loss(
  custody: Custody,
  step: StepId,
  anchor: Anchor,
  move: Move,
) -> Bool {
  if custody.news.is_written_off(move.to) {
    is_on_trail(custody, step, move) and (custody.is_lost(step) or move.number < anchor.move_number)
  }
}

// The answer to the latest roll call that this message has, if it has one.
pub spec fn answer_in(envelope: Envelope, custody: Custody) -> Answer? {
  :ack(:bulletin(number), answer) = envelope.message else return none
  is_asked =
    number >= custody.news.write_off_bulletin and not custody.news.latest.written_off.is_empty()
  if is_asked { answer } else { none }
}

// The answer has no move that would make the folder seem lost, and leaves out no anchor.
pub spec fn answer_shows_no_false_loss(
  custody: Custody,
  step: StepId,
  anchor: Anchor,
  envelope: Envelope,
) -> Bool {
  answer = answer_in(envelope, custody) else return true
  seen = answer.get(step)
  (if seen is some(move) { move_shows_no_false_loss(custody, step, anchor, move) })
    and if anchor.desk == envelope.from and not custody.is_lost(step) {
      anchor.move_number <= max(custody.folder_number(step), seen?.number else 0)
    }
}

// Unless the folder is lost, the anchor's desk remains and knows of its move. No move that the
// office could hear of, be it the first, a slot's or an answer's, shows a false loss.
pub spec fn is_anchored(custody: Custody, step: StepId, anchor: Anchor, sent: [Envelope]) -> Bool {
  custody.news.first_move(step) is some(first)
    and is_on_trail(custody, step, first)
    and move_shows_no_false_loss(custody, step, anchor, first)
    and (custody.is_lost(step)
      or anchor.desk is some(desk)
        and not custody.news.is_written_off(desk)
        and anchor.move_number
          <= max(custody.folder_number(step), custody.slot(desk, step).move_number()))
    and every desk: Text {
      if custody.slot(desk, step).last_move is some(move) and move.to != desk {
        is_on_trail(custody, step, move) and move_shows_no_false_loss(custody, step, anchor, move)
      }
    }
    and every envelope in sent { answer_shows_no_false_loss(custody, step, anchor, envelope) }
}

pub spec fn has_anchor(custody: Custody, step: StepId, sent: [Envelope]) -> Bool {
  any anchor: Anchor { is_anchored(custody, step, anchor, sent) }
}

// The anchor is reset to this by a write-off or a rebuild, or if the folder gets away in time.
pub spec fn latest_anchor(custody: Custody, step: StepId) -> Anchor {
  Anchor { move_number: custody.kept(step).move_number(), desk: custody.keepers.get(step) }
}

// Any answer that the desk has just sent is true of its slot.
pub spec fn is_answered(custody: Custody, desk: Text, step: StepId, replies: [Envelope]) -> Bool {
  every reply in replies {
    if answer_in(reply, custody) is some(answer) {
      reply.from == desk and answer.get(step) == custody.slot(desk, step).last_move
    }
  }
}

pub proof fn answering_keeps_anchor(
  custody: Custody,
  desk: Text,
  sent: [Envelope],
  replies: [Envelope],
  step: StepId,
) {
  require has_anchor(custody, step, sent), is_answered(custody, desk, step, replies)
  require not custody.news.is_written_off(desk)
  claim has_anchor(custody, step, sent + replies)
}

pub proof fn receiving_keeps_anchor(
  before: Custody,
  after: Custody,
  envelope: Envelope,
  sent: [Envelope],
  log: [Entry],
  step: StepId,
) {
  require before.is_informed(), after.is_informed(), after.has_received(before, envelope, step)
  require before.is_sound(step), after.is_sound(step), step < before.keepers.size
  require before.is_true(envelope, log), every each in sent { before.is_true(each, log) }
  require has_anchor(before, step, sent)
  claim has_anchor(after, step, sent)

  spec got_away = before.is_lost(step) and not after.is_lost(step)
  prove every anchor: Anchor {
    if is_anchored(before, step, anchor, sent) {
      is_anchored(after, step, if got_away { latest_anchor(after, step) } else { anchor }, sent)
    }
  }
}

pub proof fn working_keeps_anchor(
  before: Custody,
  after: Custody,
  desk: Text,
  sent: [Envelope],
  entries: [Entry],
  step: StepId,
) {
  require before.is_informed(), after.is_informed(), after.has_worked(before, desk, entries, step)
  require before.is_sound(step), after.is_sound(step), step < before.keepers.size
  require has_anchor(before, step, sent)
  claim has_anchor(after, step, sent)

  prove every anchor: Anchor {
    if is_anchored(before, step, anchor, sent) { is_anchored(after, step, anchor, sent) }
  }
}

pub proof fn news_keeps_anchor(
  before: Custody,
  next: Frozen<Bulletin>,
  sent: [Envelope],
  log: [Entry],
  step: StepId,
) {
  require before.is_informed(), before.allows(next), before.after(next).is_informed()
  require before.is_sound(step), step < before.keepers.size
  require every each in sent { before.is_true(each, log) }
  require has_anchor(before, step, sent)
  claim has_anchor(before.after(next), step, sent)

  spec after = before.after(next)
  spec is_reset =
    after.news.write_off_bulletin == next.number or after.folder_number(step) == next.number
  prove every anchor: Anchor {
    if is_anchored(before, step, anchor, sent) {
      is_anchored(after, step, if is_reset { latest_anchor(after, step) } else { anchor }, sent)
    }
  }
}

// Each answer that the office has is one that its desk sent for the latest roll call.
pub spec fn is_honest(roll_call: RollCall, custody: Custody, sent: [Envelope]) -> Bool {
  roll_call.bulletin >= custody.news.write_off_bulletin
    and not custody.news.latest.written_off.is_empty()
    and every desk, answer in roll_call.answers {
      any envelope in sent {
        envelope.from == desk
          and envelope.message is :ack(:bulletin(number), given)
          and number >= roll_call.bulletin
          and identical(given, answer)
      }
    }
}

// The roll call has an honest answer from every remaining desk.
pub spec fn has_every_answer(
  roll_call: RollCall,
  diagram: Diagram,
  custody: Custody,
  sent: [Envelope],
) -> Bool {
  custody.is_informed()
    and custody.keepers.size == diagram.steps.size
    and is_honest(roll_call, custody, sent)
    and roll_call.is_complete(diagram, custody.news.latest)
    and every name: Text { custody.desks.has(name) == diagram.desks.has(name) }
    and every id, step in diagram.steps { custody.news.first_moves.get(id) == Move.first(step) }
}

proof fn found_lost_is_lost(
  roll_call: RollCall,
  diagram: Diagram,
  custody: Custody,
  sent: [Envelope],
  step: StepId,
) {
  require has_every_answer(roll_call, diagram, custody, sent), has_anchor(custody, step, sent)
  require step < diagram.steps.size, roll_call.shows_lost(diagram.steps[step], custody.news.latest)
  claim custody.is_lost(step)
}

// So the office rebuilds only folders that are lost, and only once no desk would take them.
pub proof fn rebuild_is_allowed(
  roll_call: RollCall,
  lost: Set<StepId>,
  next: Bulletin,
  diagram: Diagram,
  custody: Custody,
  sent: [Envelope],
  log: [Entry],
) {
  require has_every_answer(roll_call, diagram, custody, sent)
  require every each in sent { custody.is_true(each, log) }
  require every step in lost {
    step < diagram.steps.size
      and has_anchor(custody, step, sent)
      and roll_call.shows_lost(diagram.steps[step], custody.news.latest)
  }

  require rebuilds_exactly(next, custody.news.latest, lost, diagram.steps)
  claim custody.allows(next)

  prove every step in lost { custody.is_lost(step) } by {
    found_lost_is_lost(roll_call, diagram, custody, sent, step)
  }

  prove every name: Text {
    if custody.desks.get(name) is some(desk) {
      custody.news.is_written_off(name) or desk.bulletin.number >= custody.news.write_off_bulletin
    }
  }
}
