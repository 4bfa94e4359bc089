// Runs the desks on a simulated network, a tick at a time. A message takes one tick.
import ./desk { Desk }
import ./diagram { Diagram }
import ./event { Entry, Output }
import ./message { Envelope }
import ./revision { Revision }
import ./script { Script }

pub type Simulation {
  pub readonly diagram: Diagram,
  pub readonly desks: Map<Text, Desk>,
  pub readonly is_over: Bool = false,
  now: Int = 0,
  in_flight: List<Envelope> = [],
}

pub fn Simulation.new(take diagram: Diagram, script: Script) -> Simulation {
  revision = Revision.first(diagram, script.shipment)
  desks = Map.of(diagram.desks.keys(), name => (name, Desk.new(name, diagram, revision)))
  Simulation { diagram, desks }
}

// Runs one tick, and returns what happened in it.
pub fn Simulation.advance(edit self) -> List<Entry> {
  var out = Output { now: @now }
  for envelope in replace(edit @in_flight, []) { @desks[envelope.to].receive(envelope, edit out) }
  for _, edit desk in @desks { desk.tick(@diagram, edit out) }

  @in_flight = take out.sent
  @is_over = @in_flight.is_empty() and @desks.all((_, desk) => desk.next_finish() is none)
  @now += 1
  out.entries
}
