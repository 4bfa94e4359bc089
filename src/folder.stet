// A step's folder: the notices that it has collected, and the one that it has issued. The rules
// for when a step may fire are all here.
import ./diagram { Step, StepId }
import ./message { Bulletin }
import ./paper_rules { holds }
import ./revision { Outcome, Revision, decide }

// What a step tells the steps after it: that it's finished, or that it's skipped.
pub data Notice { revision: Int, outcome: Outcome }

pub type Folder {
  pub readonly inputs: Map<StepId, Notice> = Map(),  // The latest notice from each branch.
  pub readonly issued: Notice? = none,
  pub readonly unacknowledged: Set<StepId> = Set(),  // The steps that may not have `issued` yet.
  resent_through: Int = 0,  // The latest bulletin whose new folders are counted among those.
}

// What a folder shows of one of its branches.
pub type Standing =
  | finished
  | skipped
  | coming    // There's no notice yet.
  | outdated  // An amendment or a rebuild has reopened the branch since its notice.
  | ahead     // Its notice is for a revision that this desk hasn't heard of.

pub fn Folder.new() -> Folder { Folder {} }

// The latest revision that the step has fired for, or 0.
pub fn Folder.fired_for(self) -> Int {
  claim if @issued is some(notice) { result == notice.revision } else { result == 0 }

  @issued?.revision else 0
}

// Whether the folder has this branch's notice for this revision, or for a later one.
pub fn Folder.has_input(self, from: StepId, revision: Int) -> Bool {
  @inputs.get(from) is some(notice) and notice.revision >= revision
}

// Files a notice, and returns false if it's a repeat or has been overtaken.
pub fn Folder.file(edit self, from: StepId, notice: Notice) -> Bool {
  claim @has_input(from, notice.revision)
  claim result == not (old self).has_input(from, notice.revision)
  claim if result { @inputs.get(from) == notice } else { identical(self, old self) }
  claim every other: StepId {
    other == from or @inputs.get(other) == (old @inputs).get(other)
  }

  claim @issued == old @issued

  if @has_input(from, notice.revision) { return false }
  @inputs[from] = notice
  true
}

pub fn Folder.standing(self, from: StepId, revision: Revision) -> Standing {
  notice = @inputs.get(from) else return :coming
  if notice.revision < revision.due[from] { return :outdated }
  if notice.revision > revision.due[from] { return :ahead }
  if notice.outcome is :finished { :finished } else { :skipped }
}

// Whether the step has yet to fire for the revision that last opened it.
pub fn Folder.is_open(self, step: Step, revision: Revision) -> Bool {
  @fired_for() < revision.due[step.id]
}

// Returns what firing now would do, or none if the step mustn't fire.
pub fn Folder.ready_outcome(self, step: Step, revision: Revision) -> Outcome? {
  if not @is_open(step, revision) { return none }
  for branch in step.branches {
    if @standing(branch.from, revision) is not (:finished | :skipped) { return none }
  }

  decide(step, revision.values, from => @standing(from, revision) is :skipped)
}

// Finishes or skips the step and returns its notice, or returns none if it mustn't fire.
pub fn Folder.fire(edit self, step: Step, revision: Revision) -> Notice? {
  // It fires exactly when it hasn't yet for this revision, and every branch has sent its notice.
  claim (result is not none)
    == (revision.due.get(step.id) is some(due)
      and (old self).fired_for() < due
      and every branch in step.branches {
        @inputs.get(branch.from) is some(input) and revision.due.get(branch.from) == input.revision
      })

  claim if result is some(notice) {
    revision.due.get(step.id) == notice.revision and @issued == notice
  } else {
    identical(self, old self)
  }

  // It's skipped exactly if a condition fails, or a branch that it needs was skipped.
  claim if result is some(notice) {
    (notice.outcome is :finished)
      == (every condition in step.conditions { holds(condition, revision.values) }
        and every branch in step.branches {
          if branch.passes_skip {
            @inputs.get(branch.from) is some(input) and input.outcome is :finished
          }
        })
  }

  // A skip names a value that fails one of its conditions, or a skipped branch that it needs.
  claim if result?.outcome is some(:not_needed(field, value)) {
    revision.values.get(field) == value and any condition in step.conditions {
      condition.field == field and not holds(condition, revision.values)
    }
  }

  claim if result?.outcome is some(:skipped_with(from)) {
    step.branches.any(branch => branch.from == from and branch.passes_skip)
      and @inputs.get(from) is some(input)
      and input.outcome is not :finished
  }

  claim identical(@inputs, old @inputs)

  outcome = try @ready_outcome(step, revision)
  notice = Notice { revision: revision.due[step.id], outcome }
  @issued = notice
  @unacknowledged = Set.of(step.next)
  notice
}

// Records that a step has filed this one's notice, and returns false if that's nothing new.
pub fn Folder.acknowledge(edit self, by: StepId, revision: Int) -> Bool {
  claim identical(@inputs, old @inputs) and @issued == old @issued

  if revision != @fired_for() or not @unacknowledged.has(by) { return false }
  _ = @unacknowledged.swap_remove(by)
  true
}

// Owes its notice again to each step after it that has been given a new folder. The desk sends it
// with all else that's unacknowledged.
pub fn Folder.resend_to_new_folders(edit self, step: Step, bulletin: Bulletin) {
  claim identical(@inputs, old @inputs) and @issued == old @issued

  if bulletin.number <= @resent_through { return }
  rebuilt = step.next.filter(next => bulletin.folder_number(next) > @resent_through)
  @unacknowledged.extend(rebuilt)
  @resent_through = bulletin.number
}
