// What happens in a run. The report is made from these.
import ./diagram { StepId, Values }
import ./folder { Folder, Notice, Standing }
import ./message { Envelope, Link, Subject }
import ./revision { Amendment, Cause }

pub data Wait { step: StepId, revision: Int, branches: List<(StepId, Standing)> }

pub data Firing {
  step: StepId,
  notice: Notice,
  inputs: List<(StepId, Notice)>,
  paper: Values,  // The fields that went on its paper, if it has one.
}

pub type Event =
  | amended(Amendment)
  | nothing_amended(Values)
  | reassigned(steps: List<StepId>, to: Text, leaver: Text?)
  | wrote_off(desk: Text)
  | nothing_lost
  | rebuilt(revision: Int, causes: List<Cause?>)
  | order_held  // The office is down.
  | heard(bulletin: Int, revision: Int, reopened: List<StepId>)
  | waiting(Wait)
  | started(step: StepId, revision: Int, until: Int)
  | fired(Firing)
  | overtaken(released: Int, due: Int)  // The final desk hadn't heard of an amendment or a rebuild.
  | maybe_overtaken(released: Int)      // It fired while an amendment was waiting for the office.
  | filed(Link, Notice)
  | turned_away(Link, Notice)  // The desk doesn't hold the folder that it's for.
  | ignored(Envelope)          // Its sender is written off.
  | handed_over(StepId, Folder, to: Text)
  | took_over(StepId, Folder, from: Text)
  | opened(StepId)  // The desk has a new folder for it, in place of a lost one.
  | acknowledged(Subject, by: Text)
  | lost(Envelope)
  | delayed(Envelope, arrival: Int)
  | arrived_late(Envelope)
  | missed(Envelope)  // It came while its node was down.
  | crashed
  | restarted

pub data Entry { at: Int, node: Text, event: Event }

// All that the nodes do in one tick. A node's rules reach the world only through this.
pub data Output { now: Int, sent: List<Envelope> = [], entries: List<Entry> = [] }

pub fn Output.record(edit self, node: Str, take event: Event) {
  @entries.push(Entry { at: @now, node, event })
}

// For claims: whether this is an earlier Output with more added, and what those additions are.
pub spec fn Output.extends(self, earlier: Output) -> Bool {
  earlier.sent.is_prefix_of(@sent) and earlier.entries.is_prefix_of(@entries)
}

pub spec fn Output.sent_since(self, earlier: Output) -> [Envelope] {
  @sent[min(earlier.sent.size, @sent.size)..]
}

pub spec fn Output.entries_since(self, earlier: Output) -> [Entry] {
  @entries[min(earlier.entries.size, @entries.size)..]
}

pub spec fn firings_in(entries: [Entry]) -> [Entry] {
  entries.filter(entry => entry.event is :fired(_))
}

// This has the same firings as the earlier Output, whatever else has been recorded since.
pub spec fn Output.has_no_new_firing(self, earlier: Output) -> Bool {
  identical(firings_in(@entries), firings_in(earlier.entries))
}
