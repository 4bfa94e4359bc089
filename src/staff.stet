// All of the desks, and the rules that hold across them. Nothing else can change a desk.
//
// The rules hold whatever order these methods are called in, and any message that was ever sent may
// arrive at any time, any number of times, or never.
import ./custody { Custody, receiving_keeps_custody, stays_true, working_keeps_custody }
import ./desk { Desk }
import ./desk_rules { fires_later, follows_branches, is_new }
import ./diagram { Diagram, StepId }
import ./event { Entry, Output }
import ./message { Bulletin, Envelope }

pub type Staff {
  pub readonly desks: Map<Text, Desk>,

  // Only proofs see these: the desk that last took each step's folder, and all that the desks have
  // ever sent and recorded.
  pub readonly keepers: ProofOnly<List<Text>>,
  pub readonly sent: ProofOnly<List<Envelope>> = proof_only([]),
  pub readonly log: ProofOnly<List<Entry>> = proof_only([]),
}
  // Only one desk holds a step's folder, and the folder is never lost.
  claim every step: StepId { @custody().has_one_holder(step) }
  claim every step: StepId {
    if step < @keepers.size { @custody().is_kept(step) }
  }

  // Every message that a desk has sent is still true. So a folder keeps each input that was
  // acknowledged, or a later one from the same branch, wherever it has been since.
  claim every envelope in @sent { @custody().is_true(envelope, @log) }

  // No step fires twice for a revision, or for an older one, at any desk.
  claim every at, entry in @log {
    every earlier in 0..at { fires_later(entry, @log[earlier]) }
  }

  // The rest say why those keep holding.
  claim every step: StepId {
    @custody().is_sound(step) and @custody().is_backed(step, @log)
  }
  claim every entry in @log {
    if entry.event is :fired(firing) { @custody().has_fired(firing.step, firing.notice.revision) }
  }

  claim every name, desk in @desks { desk.name == name }
  claim every method { @keepers.size == old @keepers.size }

pub spec fn Staff.custody(self) -> Custody { Custody { desks: @desks, keepers: @keepers } }

pub fn Staff.new(diagram: Diagram, bulletin: Frozen<Bulletin>) -> Staff {
  claim result.keepers.size == diagram.steps.size

  var desks = Map<Text, Desk>()
  for name in diagram.desks {
    invariant every other in diagram.desks { _rest.has(other) or desks.has(other) }
    invariant every other, desk in desks { is_new(desk, other, diagram.steps) }

    desks[name] = Desk.new(name, diagram, bulletin)
  }

  Staff { desks, keepers: proof_only(diagram.steps.map(step => step.desk)) }
}

// Whether a desk sent this message, or it's one that the office may send.
pub spec fn Staff.is_genuine(self, envelope: Envelope) -> Bool {
  envelope.message is :bulletin(_) or envelope.is_among(@sent)
}

pub fn Staff.crash(edit self, name: Str) { @desks[name].crash() }

pub fn Staff.receive(edit self, envelope: Envelope, edit out: Output) {
  proved require @is_genuine(envelope)
  claim out.extends(old out)
  claim identical(@sent, old @sent + out.sent_since(old out))
  claim identical(@log, old @log + out.entries_since(old out))

  spec before = @custody()
  @desks[envelope.to].receive(envelope, edit out)
  @keepers = proof_only(before.keepers_after(envelope))
  @sent = proof_only(@sent + out.sent_since(old out))
  @log = proof_only(@log + out.entries_since(old out))

  spec after = @custody()
  prove every step: StepId {
    after.is_sound(step) and after.is_backed(step, old @log) and after.follows(before, step)
  } by {
    receiving_keeps_custody(before, after, envelope, old @log, step)
  }

  prove every sent in out.sent_since(old out) { after.is_true(sent, @log) } by {
    if envelope.message is :handover(step, _, _) {
      receiving_keeps_custody(before, after, envelope, old @log, step)
    }

    if envelope.message is :notice(link, _) {
      receiving_keeps_custody(before, after, envelope, old @log, link.to)
    }
  }

  prove every sent in old @sent { after.is_true(sent, @log) } by {
    stays_true(before, after, sent, old @log, out.entries_since(old out))
  }
}

pub fn Staff.tick(edit self, name: Text, diagram: Diagram, edit out: Output) {
  claim out.extends(old out)
  claim identical(@sent, old @sent + out.sent_since(old out))
  claim identical(@log, old @log + out.entries_since(old out))

  // No step fires until each of its branches has, for the revision that this desk knows is due.
  claim every entry in out.entries_since(old out) {
    if entry.event is :fired(firing) {
      @desks.get(name) is some(desk)
        and follows_branches(firing, diagram.steps, desk.bulletin.revision, old @log)
    }
  }

  spec before = @custody()
  @desks[name].tick(diagram, edit out)
  @sent = proof_only(@sent + out.sent_since(old out))
  @log = proof_only(@log + out.entries_since(old out))

  spec after = @custody()
  prove every step: StepId {
    after.is_sound(step) and after.is_backed(step, @log) and after.follows(before, step)
  } by {
    working_keeps_custody(
      before,
      after,
      before.desks[name],
      old @log,
      out.entries_since(old out),
      step,
    )
  }

  prove every sent in old @sent { after.is_true(sent, @log) } by {
    stays_true(before, after, sent, old @log, out.entries_since(old out))
  }
}
