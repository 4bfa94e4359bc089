// The books on releases: which one was the last, and which are flagged in the timeline.
part of simulation

pub data Release { revision: Int, at: Int }

// Notes each release in this tick's entries, and flags one that is or may be out of date. No desk
// can know of an amendment or a rebuild before word of it comes, but the report's reader should.
fn Simulation.note_releases(edit self, edit out: Output) {
  claim out.extends(old out) and identical(out.sent, old out.sent)

  // A release is flagged exactly if the office has reopened it, however many revisions ago, or has
  // an amendment waiting.
  claim every entry in old out.entries {
    if @overtaken_flag(entry) is some(flag) {
      out.entries_since(old out).any(added => added.node == entry.node and added.event == flag)
    }
  }

  claim every added in out.entries_since(old out) {
    any entry in old out.entries {
      added.node == entry.node and @overtaken_flag(entry) == added.event
    }
  }

  claim out.has_no_new_firing(old out)

  final = @diagram.final_step()
  due = @office.bulletin.revision.due[final]
  for entry in copy out.entries {
    :fired(firing) = entry.event else continue
    if firing.step != final { continue }

    released = firing.notice.revision
    @last_release = Release { revision: released, at: entry.at }
    if released < due {
      out.record(entry.node, :overtaken(released, due))
    } else if @has_held_amendment() {
      out.record(entry.node, :maybe_overtaken(released))
    }
  }
}

// The flag that this entry needs, if it's a release that is or may be out of date. This is written
// from the rule, apart from the code above.
spec fn Simulation.overtaken_flag(self, entry: Entry) -> Event? {
  :fired(firing) = entry.event else return none
  due = try @office.bulletin.revision.due.get(firing.step)
  is_release = firing.step == @diagram.steps.size - 1
  if is_release and firing.notice.revision < due {
    :overtaken(firing.notice.revision, due)
  } else if is_release and any order in @held_orders { order is :amend(_) } {
    :maybe_overtaken(firing.notice.revision)
  } else {
    none
  }
}

spec fn Simulation.has_every_flag(self, entries: [Entry]) -> Bool {
  every entry in entries {
    if @overtaken_flag(entry) is some(flag) {
      entries.any(other => other.node == entry.node and other.event == flag)
    }
  }
}
