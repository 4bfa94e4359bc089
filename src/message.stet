// What the nodes send to each other.
import ./diagram { StepId }
import ./folder { Notice }

// A branch of the diagram, along which notices travel.
pub data Link { from: StepId, to: StepId }

pub type Message = notice(Link, Notice)

pub data Envelope { from: Text, to: Text, message: Message }
