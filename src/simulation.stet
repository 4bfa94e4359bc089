// Runs the nodes on the simulated network, a tick at a time, and plays the script's cues.
import ./desk { Desk }
import ./diagram { Diagram }
import ./event { Entry, Output }
import ./network { Network }
import ./resender { resend_ticks }
import ./revision { Revision }
import ./script { Action, Cue, Script }

// In this long, every message that's owed is sent again, and could be acknowledged. If there has
// been no event by then, repeating them further can't change anything.
const settling_ticks = resend_ticks + 2

pub type Simulation {
  pub readonly diagram: Diagram,
  pub readonly desks: Map<Text, Desk>,
  pub readonly is_over: Bool = false,
  network: Network = Network.new(),
  cues: List<Cue>,  // The next one is last.
  now: Int = 0,
  last_event: Int = 0,
}

pub fn Simulation.new(take diagram: Diagram, script: Script) -> Simulation {
  revision = Revision.first(diagram, script.shipment)
  desks = Map.of(diagram.desks.keys(), name => (name, Desk.new(name, diagram, revision)))
  Simulation { diagram, desks, cues: script.cues.reversed() }
}

// Runs one tick, and returns what happened in it.
pub fn Simulation.advance(edit self) -> List<Entry> {
  var out = Output { now: @now }
  while @cues.last()?.at == @now and @cues.pop() is some(cue) { @play(cue.action) }
  for envelope in @network.deliver(edit out) { @desks[envelope.to].receive(envelope, edit out) }
  for _, edit desk in @desks { desk.tick(@diagram, edit out) }
  @network.carry(edit out)

  if not out.entries.is_empty() { @last_event = @now }
  @is_over = @now - @last_event >= settling_ticks and @next_scheduled() is none
  @now += 1
  out.entries
}

fn Simulation.play(edit self, action: Action) {
  match action {
    :fault(fault) => @network.add_fault(fault)
  }
}

// The next tick at which a cue is played, a paper is finished or a delayed message arrives.
fn Simulation.next_scheduled(self) -> Int? {
  var ticks = @desks.filter_map((_, desk) => desk.next_finish())
  if @cues.last() is some(cue) { ticks.push(cue.at) }
  if @network.next_late_arrival() is some(arrival) { ticks.push(arrival) }
  ticks.min()
}
