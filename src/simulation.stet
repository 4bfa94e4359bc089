// Runs the nodes on the simulated network, a tick at a time, and plays the script's cues.
// pacing.stet says when to skip time or stop, and releases.stet keeps the books on releases.
part pacing, releases

import ./diagram { Diagram, StepId, office_name }
import ./event { Entry, Event, Output, firings_in }
import ./message { Bulletin, Envelope }
import ./network { Network }
import ./office { Office, Order }
import ./resender { resend_ticks }
import ./script { Action, Cue, Script }
import ./slot { Move }
import ./staff { Staff }
import ./trail { is_honest, rebuild_is_allowed }

pub type Simulation {
  pub readonly diagram: Diagram,
  pub readonly office: Office,
  pub readonly staff: Staff,
  pub readonly down: Set<Text> = Set(),
  pub readonly held_orders: List<Order> = [],  // These came while the office was down.
  // No node keeps this. The folder that made the release may have been lost since.
  pub readonly last_release: Release? = none,
  pub readonly is_over: Bool = false,
  network: Network = Network.new(),
  cues: List<Cue>,  // The next one is last.
  now: Int = 0,
  pace: Pace = Pace {},
}
  // Staff's rules cover every step, and hold of every run, since the network makes nothing up.
  claim @staff.keepers.size == @diagram.steps.size
  claim every envelope in @network.carried() { @staff.is_genuine(envelope) }

  // They're about the office's real bulletins, and a desk that's written off does nothing more.
  claim identical(@staff.news.latest, @office.bulletin)
  claim every desk: Text {
    if @office.bulletin.written_off.has(desk) { @down.has(desk) }
  }

  // No default overrides a value that the script gave, and every other field follows its default.
  claim @office.has_right_values(@diagram)

  // The office's roll call has only answers that the diagram's desks really gave.
  claim if @office.roll_call is some(roll_call) {
    is_honest(roll_call, @staff.custody(), @staff.sent)
  }
  claim every name: Text { @staff.desks.has(name) == @diagram.desks.has(name) }
  claim every id, step in @diagram.steps { @staff.news.first_moves.get(id) == Move.first(step) }

pub fn Simulation.new(take diagram: Diagram, script: Script) -> Simulation {
  claim identical(result.office.own_values, script.shipment)

  bulletin = Frozen.of(Bulletin.first(diagram, script.shipment))
  staff = Staff.new(diagram, bulletin)
  office = Office.new(diagram, script.shipment, bulletin)
  Simulation { diagram, office, staff, cues: script.cues.reversed() }
}

// Runs one tick, and returns what happened in it.
pub fn Simulation.advance(edit self) -> List<Entry> {
  // The firings that the report is given are exactly those that Staff's rules are about.
  claim identical(firings_in(@staff.log), firings_in(old @staff.log) + firings_in(result))

  // No release goes without its flag if the office has reopened it, or has an amendment waiting.
  claim @has_every_flag(result)

  entries = @tick()
  if not @is_over { @skip_quiet_time() }
  entries
}

// The script's lines that lost or delayed no message, in the file's order.
pub fn Simulation.unused_fault_lines(self) -> List<Int> {
  require @is_over  // By then, the network has been given every fault.

  @network.unused_fault_lines()
}

pub fn Simulation.has_held_amendment(self) -> Bool { @held_orders.any(order => order is :amend(_)) }

fn Simulation.tick(edit self) -> List<Entry> {
  claim identical(firings_in(@staff.log), firings_in(old @staff.log) + firings_in(result))
  claim @has_every_flag(result)

  var out = Output { now: @now }
  has_cue = @cues.last()?.at == @now
  while @cues.last()?.at == @now and @cues.pop() is some(cue) { @play(cue.action, edit out) }

  arriving = @network.deliver(edit out)
  for envelope in arriving {
    invariant every each in arriving { @staff.is_genuine(each) }

    @deliver(envelope, edit out)
  }

  if not @down.has(office_name) { @run_office(edit out) }
  for name in @diagram.desks {
    invariant every each in out.sent { @staff.is_genuine(each) }
    invariant identical(
      firings_in(@staff.log),
      firings_in(old @staff.log) + firings_in(out.entries),
    )

    if not @down.has(name) { @staff.tick(name, @diagram, edit out) }
  }

  @note_releases(edit out)
  @network.carry(edit out)
  @end_tick(has_cue, out.entries)
  out.entries
}

fn Simulation.play(edit self, action: Action, edit out: Output) {
  claim identical(@staff.log, old @staff.log) and identical(out.sent, old out.sent)
  claim out.has_no_new_firing(old out)

  match action {
    :order(order) if @down.has(office_name) => {
      @held_orders.push(order)
      out.record(office_name, :order_held)
    }
    :order(order) => @enter(order, edit out)
    :fault(fault) => @network.add_fault(fault)
    :crash(node) => {
      @down.add(node)
      if node == office_name { @office.crash() } else { @staff.crash(node) }
      out.record(node, :crashed)
    }
    :restart(node) => {
      if @office.bulletin.written_off.has(node) {
        panic("a script can't restart a written-off desk")
      }

      _ = @down.swap_remove(node)
      out.record(node, :restarted)
      if node == office_name {
        for order in replace(edit @held_orders, []) { @enter(order, edit out) }
      }
    }
  }
}

fn Simulation.enter(edit self, order: Order, edit out: Output) {
  claim identical(@staff.log, old @staff.log) and identical(out.sent, old out.sent)
  claim out.has_no_new_firing(old out)

  if order is :write_off(desk, _) and not @down.has(desk) {
    panic("a script can only write off a desk that's down")
  }

  @office.enter(@diagram, order, edit out)
  @staff.note(@office.bulletin)
}

fn Simulation.run_office(edit self, edit out: Output) {
  proved require every sent in out.sent { @staff.is_genuine(sent) }
  claim every sent in out.sent { @staff.is_genuine(sent) }
  claim identical(@staff.log, old @staff.log)
  claim out.has_no_new_firing(old out)

  spec was = @office
  @office.end_roll_call(@diagram, edit out)

  spec is_rebuilt = not identical(@office.bulletin, was.bulletin)
  prove if is_rebuilt { @staff.custody().allows(@office.bulletin) } by {
    if was.roll_call is some(roll_call) {
      lost = roll_call.lost(@diagram, was.bulletin)
      rebuild_is_allowed(
        roll_call,
        lost,
        @office.bulletin,
        @diagram,
        @staff.custody(),
        @staff.sent,
        @staff.log,
      )
    }
  }

  @staff.note(@office.bulletin)
  @office.tick(edit out)
}

fn Simulation.deliver(edit self, envelope: Envelope, edit out: Output) {
  proved require @staff.is_genuine(envelope)
  claim (old @staff.sent).is_prefix_of(@staff.sent) and identical(@network, old @network)
  claim identical(@staff.news, old @staff.news)
  claim out.extends(old out) and every sent in out.sent_since(old out) { @staff.is_genuine(sent) }
  claim identical(
    firings_in(@staff.log),
    firings_in(old @staff.log) + firings_in(out.entries_since(old out)),
  )

  if @down.has(envelope.to) {
    if not envelope.is_repeat { out.record(envelope.to, :missed(envelope)) }
  } else if envelope.to == office_name {
    @office.receive(envelope, edit out)
  } else {
    @staff.receive(envelope, edit out)
  }
}
