// What the nodes send to each other.
import ./diagram { Diagram, Step, StepId, Values }
import ./folder { Notice }
import ./revision { Revision }
import ./slot { Handover, Move }

// A branch of the diagram, along which notices travel. It has the number of the folder that they're
// for, so that a late acknowledgment from a lost folder doesn't count for the next.
pub data Link { from: StepId, to: StepId, folder_number: Size = 0 }

// All that the office has decided so far. A desk needs only the latest, and may miss the others.
pub data Bulletin {
  number: Int,
  revision: Revision,
  desks: List<Text>,  // The desk that each step is assigned to.
  written_off: Set<Text> = Set(),

  // The first move of each rebuilt step's latest folder, in the diagram's order. It has the number
  // of the rebuild's bulletin. No move of the lost folder got that far, as each needed a bulletin.
  new_folders: Map<StepId, Move> = Map(),
}

pub fn Bulletin.first(diagram: Diagram, shipment: Values) -> Bulletin {
  desks = diagram.steps.map(step => step.desk)
  Bulletin { number: 1, revision: Revision.first(diagram, shipment), desks }
}

// Where the step's latest folder began.
pub fn Bulletin.first_move(self, step: Step) -> Move {
  @new_folders.get(step.id) else Move.first(step)
}

// The number of that move, which tells a step's folders apart. It's 0 until the step is rebuilt.
pub fn Bulletin.folder_number(self, step: StepId) -> Int { @new_folders.get(step)?.number else 0 }

// For claims: the revision that a step is due for.
pub spec fn Bulletin.due(self, step: StepId) -> Int { @revision.due.get(step) else 0 }

// This bulletin takes back nothing that the earlier one said.
pub spec fn Bulletin.follows(self, earlier: Bulletin) -> Bool {
  every desk: Text {
    if earlier.written_off.has(desk) { @written_off.has(desk) }
  } and every step: StepId { earlier.due(step) <= @due(step) }
}

pub spec fn Bulletin.is_for(self, step_count: Int) -> Bool {
  @desks.size == step_count and @revision.due.size == step_count
}

pub spec fn Bulletin.is_next(self, last: Bulletin) -> Bool {
  @number == last.number + 1 and @follows(last) and @is_for(last.desks.size)
}

// A desk's answer to a roll call: the latest move that it had a part in, of each folder that it has
// ever held.
pub type Answer = Map<StepId, Move>

// A handover brings its sender's bulletin, so that the new holder never knows less than the old
// one did. Otherwise it might send the folder straight back.
pub type Message =
  | notice(Link, Notice)
  | bulletin(Frozen<Bulletin>)
  | handover(StepId, Handover, Frozen<Bulletin>)
  | ack(Subject, Answer)  // The answer is empty, except to a bulletin that has a write-off.

// Names a message, so that it can be acknowledged.
pub type Subject =
  | notice(Link, revision: Int)
  | bulletin(number: Int)
  | handover(StepId, move_number: Int)

pub data Envelope { from: Text, to: Text, message: Message, is_repeat: Bool = false }

pub fn Message.subject(self) -> Subject {
  match self {
    :notice(link, notice) => :notice(link, notice.revision)
    :bulletin(bulletin) => :bulletin(bulletin.number)
    :handover(step, handover, _) => :handover(step, handover.move.number)
    :ack(subject, _) => subject
  }
}

pub fn Envelope.ack(self, take answer: Answer) -> Envelope {
  // It goes back to the sender, and names just what was sent.
  claim result.from == @to and result.to == @from
  claim match @message {
    :notice(link, notice) => result.message == :ack(:notice(link, notice.revision), answer)
    :bulletin(bulletin) => result.message == :ack(:bulletin(bulletin.number), answer)
    :handover(step, handover, _) =>
      result.message == :ack(:handover(step, handover.move.number), answer)
    :ack(_, _) => true
  }

  Envelope { from: @to, to: @from, message: :ack(@message.subject(), answer) }
}

pub spec fn Envelope.is_among(self, envelopes: [Envelope]) -> Bool {
  envelopes.any(other => identical(other, self))
}
