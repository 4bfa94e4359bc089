// When a run may skip time, and when it's over.
//
// Both come after a lull, but not the same kind. While a node is down, the script may lose or delay
// futile repeats almost without end. Each of those gets a line in the timeline, so no time can be
// skipped while they go on. But they change nothing, so they mustn't keep the run from ending.
part of simulation

// In this long, every message that's owed is sent again, and could be acknowledged. If there has
// been no event by then, repeating them further can't change anything.
const settling_ticks = resend_ticks + 2

// The tick that each kind of lull is measured from.
type Pace {
  // For skipping time: the last tick that had a cue or an entry, even a futile one.
  last_event: Int = 0,

  // For ending: the last tick that's known to have more than futile traffic. That's still to come
  // if a message that matters is delayed.
  busy_until: Int = 0,
}

fn Pace.stay_busy_until(edit self, tick: Int) { @busy_until = max(@busy_until, tick) }

// Moves on from a tick that had these entries. A cue counts even if it made none, since a repeat
// may be about to meet its fault.
fn Simulation.end_tick(edit self, has_cue: Bool, entries: [Entry]) {
  if has_cue or not entries.is_empty() { @pace.last_event = @now }
  if has_cue or not entries.all(entry => @is_futile_traffic(entry.event)) {
    @pace.stay_busy_until(@now)
  }

  @now += 1
  @end_if_settled()
}

// Whether this is a repeat that would be ignored if it arrived now, and may have no end of others
// after it. If every node is running, the repeats stop by themselves.
fn Simulation.is_futile(self, envelope: Envelope) -> Bool {
  if not envelope.is_repeat or @down.is_empty() { return false }

  @down.has(envelope.to)
    or envelope.message is :notice(link, _) and @staff.desks[envelope.to].folder(link.to) is none
}

fn Simulation.is_futile_traffic(self, event: Event) -> Bool {
  match event {
    :lost(envelope) | :delayed(envelope, _) | :arrived_late(envelope) => @is_futile(envelope)
    else => false
  }
}

// Ends the run if nothing more can change, though futile repeats may still be lost or delayed.
fn Simulation.end_if_settled(edit self) {
  if @now - @pace.busy_until <= settling_ticks or not @cues.is_empty() { return }
  if @staff.desks.any((_, desk) => desk.next_finish() is not none) { return }

  match @network.last_late_arrival_where(envelope => not @is_futile(envelope)) {
    some(arrival) => @pace.stay_busy_until(arrival)
    none => @is_over = true
  }
}

fn Simulation.is_quiet(self) -> Bool { @now - @pace.last_event > settling_ticks }

// While it's quiet, each round of repeats is the same as the last, so whole rounds can be left out.
fn Simulation.skip_quiet_time(edit self) {
  if @is_quiet() and @next_scheduled() is some(next) {
    @now += (next - @now) / resend_ticks * resend_ticks
  }
}

// The next tick at which a cue is played, a paper is finished or a delayed message arrives.
fn Simulation.next_scheduled(self) -> Int? {
  var ticks = @staff.desks.filter_map((_, desk) => desk.next_finish())
  if @cues.last() is some(cue) { ticks.push(cue.at) }
  if @network.next_late_arrival() is some(arrival) { ticks.push(arrival) }
  ticks.min()
}
