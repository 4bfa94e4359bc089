// What the nodes send to each other.
import ./diagram { Diagram, StepId, Values }
import ./folder { Notice }
import ./revision { Revision }

// A branch of the diagram, along which notices travel.
pub data Link { from: StepId, to: StepId }

// All that the office has decided so far. A desk needs only the latest, and may miss the others.
pub data Bulletin { number: Int, revision: Revision }

pub fn Bulletin.first(diagram: Diagram, shipment: Values) -> Bulletin {
  Bulletin { number: 1, revision: Revision.first(diagram, shipment) }
}

pub type Message = notice(Link, Notice) | bulletin(Frozen<Bulletin>) | ack(Subject)

// Names a message, so that it can be acknowledged.
pub type Subject = notice(Link, revision: Int) | bulletin(number: Int)

pub data Envelope { from: Text, to: Text, message: Message, is_repeat: Bool = false }

pub fn Message.subject(self) -> Subject {
  match self {
    :notice(link, notice) => :notice(link, notice.revision)
    :bulletin(bulletin) => :bulletin(bulletin.number)
    :ack(subject) => subject
  }
}

pub fn Envelope.ack(self) -> Envelope {
  Envelope { from: @to, to: @from, message: :ack(@message.subject()) }
}
