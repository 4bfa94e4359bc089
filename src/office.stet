// The rules that the office follows. It enters amendments and reassignments in one order, and
// tells every desk of them.
import ./diagram { Diagram, StepId, Values, office_name }
import ./event { Output, firings_in }
import ./message { Bulletin, Envelope }
import ./resender { Resender }
import ./revision { Revision }

pub type Order = amend(Values) | reassign(StepId, to: Text) | leave(desk: Text, successor: Text)

pub type Office {
  pub readonly bulletin: Frozen<Bulletin>,
  acknowledged: Map<Text, Int>,  // The latest bulletin that each desk is known to have.

  // The fields above are saved before anything is sent. This is lost in a crash.
  resender: Resender = Resender.new(),
}
  // Each change gets the next number, or the desks would take it for a repeat.
  claim every method {
    identical(@bulletin, old @bulletin) or @bulletin.number == old @bulletin.number + 1
  }

// Every desk starts with the first bulletin.
pub fn Office.new(diagram: Diagram, bulletin: Frozen<Bulletin>) -> Office {
  Office { bulletin, acknowledged: Map.of(diagram.desks.keys(), desk => (desk, bulletin.number)) }
}

pub fn Office.crash(edit self) {
  claim identical(@bulletin, old @bulletin) and identical(@acknowledged, old @acknowledged)

  @resender = Resender.new()
}

pub fn Office.enter(edit self, diagram: Diagram, order: Order, edit out: Output) {
  // An amendment, and no other order, makes the next revision.
  claim if order is :amend(changes)
      and (old @bulletin).revision.amend(diagram, changes) is some(amendment) {
    identical(@bulletin.revision, amendment.revision)
  } else {
    identical(@bulletin.revision, old @bulletin.revision)
  }

  // It moves the step that's named, or all of the steps of a desk that's leaving, and no others.
  claim every step in 0..diagram.steps.size {
    had = (old @bulletin).desks.get(step)
    @bulletin.desks.get(step) == match order {
      :reassign(moved, to) if moved == step => to
      :leave(desk, successor) if had == desk => successor
      else => had
    }
  }

  claim identical(firings_in(out.entries), firings_in(old out.entries))

  match order {
    :amend(changes) => @amend(diagram, changes, edit out)
    :reassign(step, to) => @reassign([step], to, none, edit out)
    :leave(desk, successor) => {
      steps = diagram.steps.map(step => step.id).filter(id => @bulletin.desks[id] == desk)
      @reassign(steps, successor, desk, edit out)
    }
  }
}

fn Office.amend(edit self, diagram: Diagram, changes: Values, edit out: Output) {
  amendment = @bulletin.revision.amend(diagram, changes)
    else return out.record(office_name, :nothing_amended(changes))
  @publish(amendment.revision, @bulletin.desks)
  out.record(office_name, :amended(amendment))
}

fn Office.reassign(edit self, steps: [StepId], to: Str, leaver: Text?, edit out: Output) {
  claim every step in 0..(old @bulletin).desks.size {
    @bulletin.desks.get(step) == if steps.has(step) { to } else { (old @bulletin).desks[step] }
  }

  claim @bulletin.desks.size == old @bulletin.desks.size

  moved = steps.filter(step => @bulletin.desks[step] != to)
  out.record(office_name, :reassigned(moved, to, leaver))
  if moved.is_empty() { return }

  var desks = @bulletin.desks
  for at, step in moved {
    invariant every id, desk in desks {
      desk == if moved[..at].has(id) { to } else { @bulletin.desks[id] }
    }

    desks[step] = to
  }

  @publish(@bulletin.revision, desks)
}

fn Office.publish(edit self, take revision: Revision, take desks: List<Text>) {
  @bulletin = Frozen.of(Bulletin { number: @bulletin.number + 1, revision, desks })
}

pub fn Office.receive(edit self, envelope: Envelope, edit out: Output) {
  :ack(:bulletin(number)) = envelope.message else panic("desks only send it acknowledgments")
  if number <= @acknowledged[envelope.from] { return }
  @acknowledged[envelope.from] = number
  out.record(office_name, :acknowledged(:bulletin(number), envelope.from))
}

pub fn Office.tick(edit self, edit out: Output) {
  claim out.extends(old out)
  claim every envelope in out.sent_since(old out) {
    envelope.message is :bulletin(bulletin) and identical(bulletin, @bulletin)
  }

  var owed = List<Envelope>()
  for desk, number in @acknowledged {
    if number < @bulletin.number {
      owed.push(Envelope { from: office_name, to: desk, message: :bulletin(@bulletin) })
    }
  }

  @resender.send(owed, edit out)
}
