// What the nodes send to each other.
import ./diagram { StepId }
import ./folder { Notice }

// A branch of the diagram, along which notices travel.
pub data Link { from: StepId, to: StepId }

pub type Message = notice(Link, Notice) | ack(Subject)

// Names a message, so that it can be acknowledged.
pub type Subject = notice(Link, revision: Int)

pub data Envelope { from: Text, to: Text, message: Message, is_repeat: Bool = false }

pub fn Message.subject(self) -> Subject {
  match self {
    :notice(link, notice) => :notice(link, notice.revision)
    :ack(subject) => subject
  }
}

pub fn Envelope.ack(self) -> Envelope {
  Envelope { from: @to, to: @from, message: :ack(@message.subject()) }
}
