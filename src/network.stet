// The simulated network. A message takes one tick, unless the script loses or delays it.
import ./event { Output }
import ./message { Envelope, Message }

pub type Kind = message | notice | bulletin | handover | ack

pub type Harm = lose | delay(ticks: Int)

// Harms the next `count` messages that match. A `from` or `to` of none matches any node.
pub data Fault {
  line: Int,  // Its number in the script.
  harm: Harm,
  count: Int,
  kind: Kind,
  from: Text? = none,
  to: Text? = none,
}

// Messages that arrive in the same tick keep the order that they were sent in.
type Delayed { arrival: Int, order: Int, envelope: Envelope }

fn is_sooner(a: Delayed, b: Delayed) -> Bool { (a.arrival, a.order) < (b.arrival, b.order) }

pub type Network {
  faults: List<Fault> = [],
  unused_lines: Set<Int> = Set(),  // Those of the faults that have yet to harm a message.
  in_flight: List<Envelope> = [],
  delayed: Heap<Delayed> = Heap(),
  delay_count: Int = 0,
}

pub fn Network.new() -> Network { Network {} }

// The messages that are on their way.
pub spec fn Network.carried(self) -> [Envelope] {
  @in_flight + @delayed.items().map(late => late.envelope)
}

pub fn Network.add_fault(edit self, take fault: Fault) {
  @unused_lines.add(fault.line)
  @faults.push(fault)
}

// The lines of the faults that have harmed no message so far, in the script's order.
pub fn Network.unused_fault_lines(self) -> List<Int> { @unused_lines.keys().sorted() }

// Takes what was sent in this tick. If several faults match a message, the earliest applies.
pub fn Network.carry(edit self, edit out: Output) {
  claim (old out.entries).is_prefix_of(out.entries)
  claim every entry in out.entries_since(old out) { entry.event is :lost(_) | :delayed(_, _) }
  claim out.has_no_new_firing(old out)
  claim every envelope in @carried() {
    envelope.is_among((old self).carried()) or envelope.is_among(old out.sent)
  }

  for envelope in replace(edit out.sent, []) {
    match @use_fault(envelope) {
      none => @in_flight.push(envelope)
      some(:lose) => out.record(envelope.from, :lost(envelope))
      some(:delay(ticks)) => {
        arrival = out.now + 1 + ticks
        out.record(envelope.from, :delayed(envelope, arrival))
        @delayed.push(Delayed { arrival, order: @delay_count, envelope }, is_sooner)
        @delay_count += 1
      }
    }
  }
}

// Returns the messages that arrive in this tick.
pub fn Network.deliver(edit self, edit out: Output) -> List<Envelope> {
  claim every envelope in result { envelope.is_among((old self).carried()) }
  claim every envelope in @carried() { envelope.is_among((old self).carried()) }
  claim identical(out.sent, old out.sent)
  claim out.has_no_new_firing(old out)

  var arriving = replace(edit @in_flight, [])
  while @next_late_arrival() == out.now and @delayed.pop(is_sooner) is some(late) {
    out.record(late.envelope.to, :arrived_late(late.envelope))
    arriving.push(late.envelope)
  }

  arriving
}

pub fn Network.next_late_arrival(self) -> Int? { @delayed.peek()?.arrival }

// When the last of the delayed messages that match will arrive.
pub fn Network.last_late_arrival_where(self, matches: fn(Envelope) -> Bool) -> Int? {
  @delayed.unordered()
    .filter_map(late => if matches(late.envelope) { late.arrival } else { none })
    .max()
}

fn Network.use_fault(edit self, envelope: Envelope) -> Harm? {
  at = try @faults.find_where(fault => fault.matches(envelope))
  harm = @faults[at].harm
  _ = @unused_lines.swap_remove(@faults[at].line)
  @faults[at].count -= 1
  if @faults[at].count == 0 { _ = @faults.remove(at) }
  harm
}

fn Fault.matches(self, envelope: Envelope) -> Bool {
  (@kind is :message or @kind == kind_of(envelope.message))
    and (@from is none or @from == envelope.from)
    and (@to is none or @to == envelope.to)
}

fn kind_of(message: Message) -> Kind {
  match message {
    :notice(_, _) => :notice
    :bulletin(_) => :bulletin
    :handover(_, _, _) => :handover
    :ack(_, _) => :ack
  }
}
