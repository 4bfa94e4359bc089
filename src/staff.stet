// All of the desks, and the rules that hold across them. Nothing else can change a desk.
//
// The rules hold whatever order these methods are called in, and any message that was ever sent may
// arrive at any time, any number of times, or never. But a written-off desk has to stay down.
// "Reading the proofs" in README.md says where the claims' terms are, and which to read first.
import ./custody {
  Custody, news_keeps_custody, news_keeps_desks_informed, news_keeps_truth, receiving_keeps_custody,
  stays_true, working_keeps_custody,
}
import ./desk { Desk }
import ./desk_rules { fires_later, follows_branches, is_new }
import ./diagram { Diagram, StepId }
import ./event { Entry, Output }
import ./message { Bulletin, Envelope }
import ./news { News }
import ./slot { Move }
import ./trail {
  answering_keeps_anchor, has_anchor, is_anchored, is_answered, latest_anchor, news_keeps_anchor,
  receiving_keeps_anchor, working_keeps_anchor,
}

pub type Staff {
  pub readonly desks: Map<Text, Desk>,

  // Only proofs see these: the desk that last took each step's folder, all that the office has
  // announced, and all that the desks have ever sent and recorded.
  pub readonly keepers: ProofOnly<List<Text>>,
  pub readonly news: ProofOnly<News>,
  pub readonly sent: ProofOnly<List<Envelope>> = proof_only([]),
  pub readonly log: ProofOnly<List<Entry>> = proof_only([]),
}
  // Only one remaining desk holds a step's folder, and the folder is never dropped.
  claim every step: StepId { @custody().has_one_holder(step) }
  claim every step: StepId {
    if step < @keepers.size { @custody().is_kept(step) }
  }

  // Without a write-off, nothing is rebuilt.
  claim if @news.latest.written_off.is_empty() {
    every step: StepId { @custody().folder_number(step) == 0 }
  }

  // Every message that a desk has sent is still true. So a folder keeps each input that was
  // acknowledged, or a later one from the same branch, wherever it has been, until it's lost.
  claim every envelope in @sent { @custody().is_true(envelope, @log) }

  // No step fires twice for a revision, or for an older one, at any desk.
  claim every at, entry in @log {
    every earlier in 0..at { fires_later(entry, @log[earlier]) }
  }

  // The rest say why those keep holding.
  claim every step: StepId {
    @custody().is_sound(step) and @custody().is_backed(step, @log)
  }
  claim every entry in @log {
    if entry.event is :fired(firing) { @custody().has_fired(firing.step, firing.notice.revision) }
  }

  claim every step: StepId {
    if step < @keepers.size { has_anchor(@custody(), step, @sent) }
  }
  claim @custody().is_informed()
  claim every method { @keepers.size == old @keepers.size }
  claim every method { identical(@news.first_moves, old @news.first_moves) }
  claim every method {
    every name: Text { @desks.has(name) == (old @desks).has(name) }
  }

pub spec fn Staff.custody(self) -> Custody {
  Custody { desks: @desks, keepers: @keepers, news: @news }
}

pub fn Staff.new(diagram: Diagram, bulletin: Frozen<Bulletin>) -> Staff {
  proved require bulletin.number == 1 and bulletin.is_for(diagram.steps.size)
  proved require bulletin.written_off.is_empty() and bulletin.new_folders.is_empty()
  claim result.keepers.size == diagram.steps.size and identical(result.news.latest, bulletin)
  claim result.news.first_moves == diagram.steps.map(step => Move { number: 0, to: step.desk })
  claim every name: Text { result.desks.has(name) == diagram.desks.has(name) }

  var desks = Map<Text, Desk>()
  for name in diagram.desks {
    invariant every other in diagram.desks { _rest.has(other) or desks.has(other) }
    invariant every other, desk in desks {
      is_new(desk, other, diagram.steps) and identical(desk.bulletin, bulletin)
    }

    desks[name] = Desk.new(name, diagram, bulletin)
  }

  spec keepers = diagram.steps.map(step => step.desk)
  spec first_moves = diagram.steps.map(step => Move.first(step))
  spec news = News { bulletins: [bulletin], latest: bulletin, first_moves, write_off_bulletin: 1 }
  spec custody = Custody { desks, keepers, news }
  prove every step: StepId {
    if step < keepers.size { is_anchored(custody, step, latest_anchor(custody, step), []) }
  }

  Staff { desks, keepers: proof_only(keepers), news: proof_only(news) }
}

// Whether a desk sent this message, or it's one of the office's bulletins.
pub spec fn Staff.is_genuine(self, envelope: Envelope) -> Bool {
  envelope.message is :bulletin(bulletin) and @news.has(bulletin) or envelope.is_among(@sent)
}

// Tells the proofs of the office's latest bulletin. No desk learns of it by this.
pub fn Staff.note(edit self, bulletin: Frozen<Bulletin>) {
  proved require identical(bulletin, @news.latest) or @custody().allows(bulletin)
  claim identical(@news.latest, bulletin) and (old @news).bulletins.is_prefix_of(@news.bulletins)
  claim identical(@sent, old @sent) and identical(@log, old @log)
  claim if identical(bulletin.written_off, (old @news).latest.written_off) {
    @news.write_off_bulletin == old @news.write_off_bulletin
  }

  spec before = @custody()
  spec is_news = not identical(bulletin, @news.latest)
  spec after = if is_news { before.after(bulletin) } else { before }
  @keepers = proof_only(after.keepers)
  @news = proof_only(after.news)

  prove if after.news.latest.written_off.is_empty() { before.news.latest.written_off.is_empty() }
  prove after.is_informed() by {
    if is_news { news_keeps_desks_informed(before, bulletin) }
  }

  prove every step: StepId {
    after.is_sound(step) and after.is_backed(step, @log) and every revision: Int {
      if before.has_fired(step, revision) { after.has_fired(step, revision) }
    }
  } by {
    if is_news { news_keeps_custody(before, bulletin, @log, step) }
  }

  prove every sent in @sent { after.is_true(sent, @log) } by {
    if is_news { news_keeps_truth(before, bulletin, sent, @log) }
  }

  prove every step: StepId {
    if step < @keepers.size { has_anchor(after, step, @sent) }
  } by {
    if is_news { news_keeps_anchor(before, bulletin, @sent, @log, step) }
  }
}

pub fn Staff.crash(edit self, name: Str) { @desks[name].crash() }

pub fn Staff.receive(edit self, envelope: Envelope, edit out: Output) {
  proved require @is_genuine(envelope) and not @news.is_written_off(envelope.to)
  claim out.extends(old out)
  claim identical(@sent, old @sent + out.sent_since(old out))
  claim identical(@log, old @log + out.entries_since(old out))

  spec before = @custody()
  @desks[envelope.to].receive(envelope, edit out)
  @keepers = proof_only(before.keepers_after(envelope))
  @sent = proof_only(@sent + out.sent_since(old out))
  @log = proof_only(@log + out.entries_since(old out))

  spec after = @custody()
  spec is_ignored = before.is_cut_off(envelope.from, envelope.to)
  prove before.is_true(envelope, old @log)
  prove after.is_informed() and after.differs_at(before, envelope.to)
  prove every step: StepId { is_ignored or after.has_received(before, envelope, step) }
  prove every step: StepId {
    after.is_sound(step) and after.is_backed(step, old @log) and after.follows(before, step)
  } by {
    if not is_ignored {
      receiving_keeps_custody(before, after, envelope, old @log, step)
    }
  }

  prove every sent in out.sent_since(old out) { after.is_true(sent, @log) } by {
    if envelope.message is :handover(step, _, _) and not is_ignored {
      receiving_keeps_custody(before, after, envelope, old @log, step)
    }

    if envelope.message is :notice(link, _) and not is_ignored {
      receiving_keeps_custody(before, after, envelope, old @log, link.to)
    }
  }

  prove every sent in old @sent { after.is_true(sent, @log) } by {
    stays_true(before, after, envelope.to, sent, old @log, out.entries_since(old out))
  }

  prove every step: StepId {
    is_answered(after, envelope.to, step, out.sent_since(old out))
  }

  prove every step: StepId {
    if step < @keepers.size { has_anchor(after, step, @sent) }
  } by {
    if not is_ignored {
      receiving_keeps_anchor(before, after, envelope, old @sent, old @log, step)
      answering_keeps_anchor(after, envelope.to, old @sent, out.sent_since(old out), step)
    }
  }
}

pub fn Staff.tick(edit self, name: Text, diagram: Diagram, edit out: Output) {
  proved require not @news.is_written_off(name)
  claim out.extends(old out)
  claim identical(@sent, old @sent + out.sent_since(old out))
  claim identical(@log, old @log + out.entries_since(old out))

  // No step fires until each of its branches has, for the revision that this desk knows is due.
  claim every entry in out.entries_since(old out) {
    if entry.event is :fired(firing) {
      @desks.get(name) is some(desk)
        and follows_branches(firing, diagram.steps, desk.bulletin.revision, old @log)
    }
  }

  spec before = @custody()
  @desks[name].tick(diagram, edit out)
  @sent = proof_only(@sent + out.sent_since(old out))
  @log = proof_only(@log + out.entries_since(old out))

  spec after = @custody()

  // Whoever holds a new folder has heard of its rebuild, and so fires later than the lost one did.
  prove every entry in out.entries_since(old out) {
    if entry.event is :fired(firing) {
      every revision: Int {
        if before.has_fired(firing.step, revision) { revision < firing.notice.revision }
      }
    }
  }

  prove after.is_informed() and after.differs_at(before, name)
  prove every step: StepId {
    after.has_worked(before, name, out.entries_since(old out), step)
  }

  prove every step: StepId {
    after.is_sound(step) and after.is_backed(step, @log) and after.follows(before, step)
  } by {
    working_keeps_custody(before, after, name, old @log, out.entries_since(old out), step)
  }

  prove every sent in old @sent { after.is_true(sent, @log) } by {
    stays_true(before, after, name, sent, old @log, out.entries_since(old out))
  }

  prove every step: StepId {
    if step < @keepers.size { has_anchor(after, step, @sent) }
  } by {
    working_keeps_anchor(before, after, name, old @sent, out.entries_since(old out), step)
    answering_keeps_anchor(after, name, old @sent, out.sent_since(old out), step)
  }
}
