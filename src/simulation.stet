// Runs the nodes on the simulated network, a tick at a time, and plays the script's cues.
import ./desk { Desk }
import ./diagram { Diagram }
import ./event { Entry, Output }
import ./message { Envelope }
import ./network { Network }
import ./resender { resend_ticks }
import ./revision { Revision }
import ./script { Action, Cue, Script }

// In this long, every message that's owed is sent again, and could be acknowledged. If there has
// been no event by then, repeating them further can't change anything.
const settling_ticks = resend_ticks + 2

pub type Simulation {
  pub readonly diagram: Diagram,
  pub readonly desks: Map<Text, Desk>,
  pub readonly down: Set<Text> = Set(),
  pub readonly is_over: Bool = false,
  network: Network = Network.new(),
  cues: List<Cue>,  // The next one is last.
  now: Int = 0,
  last_event: Int = 0,
}

pub fn Simulation.new(take diagram: Diagram, script: Script) -> Simulation {
  revision = Revision.first(diagram, script.shipment)
  desks = Map.of(diagram.desks.keys(), name => (name, Desk.new(name, diagram, revision)))
  Simulation { diagram, desks, cues: script.cues.reversed() }
}

// Runs one tick, and returns what happened in it.
pub fn Simulation.advance(edit self) -> List<Entry> {
  entries = @tick()
  @skip_quiet_time()
  entries
}

fn Simulation.tick(edit self) -> List<Entry> {
  var out = Output { now: @now }
  while @cues.last()?.at == @now and @cues.pop() is some(cue) { @play(cue.action, edit out) }
  for envelope in @network.deliver(edit out) { @deliver(envelope, edit out) }
  for name, edit desk in @desks {
    if not @down.has(name) { desk.tick(@diagram, edit out) }
  }

  @network.carry(edit out)

  if not out.entries.is_empty() { @last_event = @now }
  @now += 1
  @is_over = @is_quiet() and @next_scheduled() is none
  out.entries
}

fn Simulation.play(edit self, action: Action, edit out: Output) {
  match action {
    :fault(fault) => {
      @network.add_fault(fault)
      @last_event = @now  // A repeat may be about to meet it.
    }
    :crash(node) => {
      @down.add(node)
      @desks[node].crash()
      out.record(node, :crashed)
    }
    :restart(node) => {
      _ = @down.swap_remove(node)
      out.record(node, :restarted)
    }
  }
}

fn Simulation.deliver(edit self, envelope: Envelope, edit out: Output) {
  if not @down.has(envelope.to) {
    @desks[envelope.to].receive(envelope, edit out)
  } else if not envelope.is_repeat {
    out.record(envelope.to, :missed(envelope))
  }
}

fn Simulation.is_quiet(self) -> Bool { @now - @last_event > settling_ticks }

// While it's quiet, each round of repeats is the same as the last, so whole rounds can be left out.
fn Simulation.skip_quiet_time(edit self) {
  if @is_quiet() and @next_scheduled() is some(next) {
    @now += (next - @now) / resend_ticks * resend_ticks
  }
}

// The next tick at which a cue is played, a paper is finished or a delayed message arrives.
fn Simulation.next_scheduled(self) -> Int? {
  var ticks = @desks.filter_map((_, desk) => desk.next_finish())
  if @cues.last() is some(cue) { ticks.push(cue.at) }
  if @network.next_late_arrival() is some(arrival) { ticks.push(arrival) }
  ticks.min()
}
