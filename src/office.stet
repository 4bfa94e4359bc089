// The rules that the office follows. It enters amendments, reassignments and write-offs in one
// order, and tells every remaining desk of them.
import ./diagram { Diagram, Step, StepId, Values, office_name }
import ./event { Output }
import ./message { Bulletin, Envelope }
import ./paper_rules { follows_defaults, is_redone, keeps_own_values }
import ./resender { Resender }
import ./revision { with_defaults }
import ./roll_call { RollCall }
import ./slot { Move }

pub type Order =
  | amend(Values)
  | reassign(StepId, to: Text)
  | leave(desk: Text, successor: Text)
  | write_off(desk: Text, successor: Text)

pub type Office {
  pub readonly bulletin: Frozen<Bulletin>,
  // The latest value that the script has given each field, if any.
  pub readonly own_values: Values,
  acknowledged: Map<Text, Int>,              // The latest bulletin that each desk is known to have.
  pub readonly roll_call: RollCall? = none,  // From a write-off, until the office has acted on it.

  // The fields above are saved before anything is sent. This is lost in a crash.
  resender: Resender = Resender.new(),
}
  // Each change gets the next number, or the desks would take it for a repeat.
  claim every method {
    identical(@bulletin, old @bulletin) or @bulletin.number == old @bulletin.number + 1
  }

// Every desk starts with the first bulletin.
pub fn Office.new(diagram: Diagram, shipment: Values, bulletin: Frozen<Bulletin>) -> Office {
  acknowledged = Map.of(diagram.desks.keys(), desk => (desk, bulletin.number))
  Office { bulletin, own_values: shipment, acknowledged }
}

// For claims: each field has its own value in the latest revision, or else its default.
pub spec fn Office.has_right_values(self, diagram: Diagram) -> Bool {
  keeps_own_values(@bulletin.revision.values, @own_values)
    and follows_defaults(@bulletin.revision.values, @own_values, diagram.defaults)
}

pub fn Office.crash(edit self) {
  claim identical(@bulletin, old @bulletin) and identical(@acknowledged, old @acknowledged)
  claim identical(@roll_call, old @roll_call) and identical(@own_values, old @own_values)

  @resender = Resender.new()
}

pub fn Office.enter(edit self, diagram: Diagram, order: Order, edit out: Output) {
  // An amendment, and no other order, makes the next revision. The defaults follow it.
  claim if order is :amend(changes)
      and (old @bulletin).revision.amend(diagram, with_defaults(changes, diagram, @own_values))
        is some(amendment) {
    identical(@bulletin.revision, amendment.revision)
  } else {
    identical(@bulletin.revision, old @bulletin.revision)
  }

  // Each field that an amendment names has that value as its own, even if there's no revision.
  claim every field: Text {
    @own_values.get(field)
      == if order is :amend(changes) and changes.has(field) {
        changes.get(field)
      } else {
        (old @own_values).get(field)
      }
  }

  // The defaults follow it, and override none of those values.
  claim if (old self).has_right_values(diagram) { @has_right_values(diagram) }

  // It moves the step that's named, or all of the steps of a desk that's leaving, and no others.
  claim every step in 0..diagram.steps.size {
    had = (old @bulletin).desks.get(step)
    @bulletin.desks.get(step) == match order {
      :reassign(moved, to) if moved == step => to
      :leave(desk, successor) | :write_off(desk, successor) if had == desk => successor
      else => had
    }
  }

  // It writes off the desk that's named, and no other.
  claim every desk: Text {
    @bulletin.written_off.has(desk)
      == ((old @bulletin).written_off.has(desk) or order is :write_off(named, _) and named == desk)
  }

  // A write-off starts the roll call afresh. No order takes anything back, or rebuilds a folder.
  claim if order is :write_off(_, _) {
    @roll_call is some(fresh) and fresh.bulletin == @bulletin.number and fresh.answers.is_empty()
  } else {
    identical(@roll_call, old @roll_call)
      and identical(@bulletin.written_off, old @bulletin.written_off)
  }

  claim identical(@bulletin.new_folders, old @bulletin.new_folders)
  claim if (old @bulletin).is_for(diagram.steps.size) {
    identical(@bulletin, old @bulletin) or @bulletin.is_next(old @bulletin)
  }

  claim out.has_no_new_firing(old out)

  match order {
    :amend(changes) => @amend(diagram, changes, edit out)
    :reassign(step, to) => @reassign([step], to, none, edit out)
    :leave(desk, successor) => @reassign(@steps_at(desk, diagram), successor, desk, edit out)
    :write_off(desk, successor) => @write_off(diagram, desk, successor, edit out)
  }
}

fn Office.steps_at(self, desk: Str, diagram: Diagram) -> List<StepId> {
  diagram.steps.map(step => step.id).filter(id => @bulletin.desks[id] == desk)
}

fn Office.amend(edit self, diagram: Diagram, changes: Values, edit out: Output) {
  // These are the fields' own from now on, even if that makes no revision.
  for field, value in changes { @own_values[field] = value }

  amendment = @bulletin.revision.amend(diagram, with_defaults(changes, diagram, @own_values))
    else return out.record(office_name, :nothing_amended(changes))
  @publish(Bulletin { ..@bulletin, revision: amendment.revision })
  out.record(office_name, :amended(amendment))
}

fn Office.reassign(edit self, steps: [StepId], to: Str, leaver: Text?, edit out: Output) {
  if @draft_reassignment(steps, to, leaver, edit out) is some(draft) { @publish(draft) }
}

// A write-off is published even if it moves no step.
fn Office.write_off(edit self, diagram: Diagram, desk: Str, successor: Str, edit out: Output) {
  out.record(office_name, :wrote_off(desk))
  steps = @steps_at(desk, diagram)
  var draft: Bulletin = @draft_reassignment(steps, successor, desk, edit out) else @bulletin
  draft.written_off.add(desk)
  @publish(draft)
  @roll_call = RollCall { bulletin: @bulletin.number }
}

// Records a reassignment, and returns the bulletin with those steps moved, or none if they're all
// there already.
fn Office.draft_reassignment(
  self,
  steps: [StepId],
  to: Str,
  leaver: Text?,
  edit out: Output,
) -> Bulletin? {
  moved = steps.filter(step => @bulletin.desks[step] != to)
  out.record(office_name, :reassigned(moved, to, leaver))
  if moved.is_empty() { none } else { Bulletin { ..@bulletin, desks: @desks_with(moved, to) } }
}

// The desk that each step is assigned to, once these have moved.
fn Office.desks_with(self, moved: [StepId], to: Str) -> List<Text> {
  claim result.size == @bulletin.desks.size
  claim every step, desk in result {
    desk == if moved.has(step) { to } else { @bulletin.desks[step] }
  }

  var desks = @bulletin.desks
  for step in moved { desks[step] = to }

  desks
}

// Gives the changed bulletin the next number.
fn Office.publish(edit self, take changed: Bulletin) {
  changed.number = @bulletin.number + 1
  @bulletin = Frozen.of(changed)
}

pub fn Office.receive(edit self, envelope: Envelope, edit out: Output) {
  claim identical(@own_values, old @own_values)

  :ack(:bulletin(number), answer) =
    envelope.message else panic("desks only send it acknowledgments")
  if number <= @acknowledged[envelope.from] { return }
  @acknowledged[envelope.from] = number
  out.record(office_name, :acknowledged(:bulletin(number), envelope.from))
  if edit @roll_call is some(roll_call) and number >= roll_call.bulletin {
    roll_call.answers[envelope.from] = answer
  }
}

pub fn Office.tick(edit self, edit out: Output) {
  claim out.extends(old out) and identical(@own_values, old @own_values)
  claim every envelope in out.sent_since(old out) {
    envelope.message is :bulletin(bulletin) and identical(bulletin, @bulletin)
  }

  claim every envelope in out.sent_since(old out) { not @bulletin.written_off.has(envelope.to) }

  var owed = List<Envelope>()
  for desk, number in @acknowledged {
    if number < @bulletin.number and not @bulletin.written_off.has(desk) {
      owed.push(Envelope { from: office_name, to: desk, message: :bulletin(@bulletin) })
    }
  }

  @resender.send(owed, edit out)
}

// Acts on the roll call, if the last answer is in. This comes between a tick's arrivals and `tick`.
pub fn Office.end_roll_call(edit self, diagram: Diagram, edit out: Output) {
  // It rebuilds only once every remaining desk has answered, and just what that finds lost.
  claim if (old @bulletin).is_for(diagram.steps.size) and not identical(@bulletin, old @bulletin) {
    old @roll_call is some(roll_call)
      and roll_call.is_complete(diagram, old @bulletin)
      and rebuilds_exactly(
        @bulletin,
        old @bulletin,
        roll_call.lost(diagram, old @bulletin),
        diagram.steps,
      )
  }

  claim @roll_call is none or identical(self, old self)
  claim identical(out.sent, old out.sent) and identical(@own_values, old @own_values)
  claim out.has_no_new_firing(old out)

  roll_call = @roll_call else return
  if not roll_call.unanswered(diagram, @bulletin).is_empty() { return }

  lost = roll_call.lost(diagram, @bulletin)
  @roll_call = none
  if lost.is_empty() { return out.record(office_name, :nothing_lost) }

  (revision, causes) = @bulletin.revision.rebuild(diagram, lost)
  out.record(office_name, :rebuilt(revision.number, causes))
  @publish(Bulletin { ..@bulletin, revision, new_folders: @new_folders_with(lost) })
}

// The next bulletin's new folders. Each lost step's begins at the desk that it's assigned to.
fn Office.new_folders_with(self, lost: Set<StepId>) -> Map<StepId, Move> {
  claim every step: StepId {
    result.get(step)
      == if step >= @bulletin.desks.size {
        none
      } else if lost.has(step) {
        Move { number: @bulletin.number + 1, to: @bulletin.desks[step] }
      } else {
        @bulletin.new_folders.get(step)
      }
  }

  var new_folders = Map<StepId, Move>()
  for step, desk in @bulletin.desks {
    if lost.has(step) {
      new_folders[step] = Move { number: @bulletin.number + 1, to: desk }
    } else if @bulletin.new_folders.get(step) is some(earlier) {
      new_folders[step] = earlier
    }
  }

  new_folders
}

// For claims: `next` has a new folder for each lost step, at the desk that it's assigned to. Those
// steps are due again, as are those that depend on them, and nothing else changes.
pub spec fn rebuilds_exactly(
  next: Bulletin,
  last: Bulletin,
  lost: Set<StepId>,
  steps: [Step],
) -> Bool {
  next.is_next(last)
    and identical(next.written_off, last.written_off)
    and identical(next.desks, last.desks)
    and identical(next.revision.values, last.revision.values)
    and every id: StepId {
      next.due(id)
        == if is_redone(steps, lost, id) { last.revision.number + 1 } else { last.due(id) }
    }
    and every id: StepId {
      next.new_folders.get(id) == match last.desks.get(id) {
        none => none
        some(to) if lost.has(id) => Move { number: next.number, to }
        some(_) => last.new_folders.get(id)
      }
    }
}
