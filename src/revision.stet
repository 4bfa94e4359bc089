// Which papers a shipment needs, and which of them an amendment or a rebuild reopens.
import ./diagram { Diagram, Step, StepId, Values }
import ./paper_rules {
  follows_defaults, has_true_cause, holds, is_explained, is_filled_in, is_redone, is_reopened,
  is_right, is_unaffected, keeps_own_values, standing_is_unaffected,
}

pub type Outcome =
  | finished
  | not_needed(field: Text, value: Text)  // Skipped, since this field fails one of its conditions.
  | skipped_with(StepId)                  // Skipped, since this step that it needs was.

// Why a step is reopened.
pub type Cause = used(field: Text) | lost | depends_on(StepId)

// The shipment as it stands after some amendments and rebuilds, each of which makes the next one.
pub data Revision {
  number: Int,
  values: Values,
  due: List<Int>,  // For each step, the revision that last opened it, which it has to fire for.
} where number >= 1 and due.all(opened => 1 <= opened <= number)

pub fn Revision.first(diagram: Diagram, shipment: Values) -> Revision {
  claim keeps_own_values(result.values, shipment)
  claim follows_defaults(result.values, shipment, diagram.defaults)

  values = with_defaults(shipment, diagram, own_values: shipment)
  Revision { number: 1, values, due: List.filled(diagram.steps.size, 1) }
}

// What a line of the script comes to: the values that it names, and then the default of each field
// that has no value of its own. `own_values` are all that the script has given, with this line's.
pub fn with_defaults(named: Values, diagram: Diagram, own_values: Values) -> Values {
  proved require keeps_own_values(own_values, named)
  claim every field: Text {
    is_filled_in(result, field, named, own_values, diagram.defaults)
  }

  var values = named
  for field, other in diagram.defaults {
    invariant every each: Text {
      if _rest.has(each) {
        values.get(each) == named.get(each)
      } else {
        is_filled_in(values, each, named, own_values, diagram.defaults)
      }
    }

    if not own_values.has(field) { values[field] = own_values.get(other) else values[other] }
  }

  values
}

// Decides what a step does once all of its branches are in.
pub fn decide(step: Step, values: Values, is_skipped: fn(StepId) -> Bool) -> Outcome {
  // A skipped branch that it needs comes first. Otherwise its conditions decide.
  claim (result is :skipped_with(_))
    == any branch in step.branches { branch.passes_skip and is_skipped(branch.from) }
  claim result is :skipped_with(_)
    or (result is :finished) == every condition in step.conditions { holds(condition, values) }

  for branch in step.branches {
    if branch.passes_skip and is_skipped(branch.from) { return :skipped_with(branch.from) }
  }

  for condition in step.conditions {
    value = values[condition.field]
    if condition.values.has(value) == condition.is_negated {
      return :not_needed(condition.field, value)
    }
  }

  :finished
}

// The outcome that each step reaches for these values.
fn outcomes(diagram: Diagram, values: Values) -> List<Outcome> {
  claim result.size == diagram.steps.size
  claim every id, outcome in result { is_right(outcome, diagram.steps, values, id) }

  var decided = List<Outcome>()
  for at, step in diagram.steps {
    // Branches only lead down the list, so each step is decided from outcomes that are right.
    invariant decided.size == at
    invariant every id, outcome in decided { is_right(outcome, diagram.steps, values, id) }

    outcome = decide(step, values, from => decided[from] is not :finished)
    decided.push(outcome)
  }

  decided
}

// Whether a step reads this field on its way to this outcome.
fn is_used(field: Str, step: Step, outcome: Outcome) -> Bool {
  is_tested = step.conditions.any(condition => condition.field == field)
  match outcome {
    :finished => is_tested or step.inputs.has(field)
    :not_needed(_, _) => is_tested
    :skipped_with(_) => false
  }
}

// For each step, why a change to these fields reopens it, or none if it stands.
fn causes(diagram: Diagram, values: Values, changed: [Text]) -> List<Cause?> {
  claim result.size == diagram.steps.size
  claim every id in 0..result.size { is_explained(result, diagram.steps, values, changed, id) }
  claim every id in 0..result.size { has_true_cause(result, diagram.steps, values, changed, id) }

  before = outcomes(diagram, values)
  var found = List<Cause?>()
  for id, step in diagram.steps {
    invariant found.size == id

    if changed.first_where(field => is_used(field, step, before[id])) is some(field) {
      found.push(:used(field))
    } else {
      found.push(reopened_branch(step, found))
    }
  }

  found
}

// Blames the first of the step's branches that has a cause, if any has.
fn reopened_branch(step: Step, found: [Cause?]) -> Cause? {
  branch = try step.branches.first_where(each => found[each.from] is not none)
  :depends_on(branch.from)
}

fn overwritten(before: Values, changes: Values) -> Values {
  claim every field: Text {
    result.get(field) == if changes.has(field) { changes.get(field) } else { before.get(field) }
  }

  var values = before
  for field, value in changes { values[field] = value }
  values
}

pub data Amendment { revision: Revision, changed: List<Text>, causes: List<Cause?> }

// Returns the next revision, or none if the fields already have these values.
pub fn Revision.amend(self, diagram: Diagram, changes: Values) -> Amendment? {
  claim (result is none) == every field, value in changes { @values.get(field) == value }
  claim if result is some(amendment) {
    next = amendment.revision
    next.number == @number + 1 and every field: Text {
      next.values.get(field)
        == if changes.has(field) { changes.get(field) } else { @values.get(field) }
    }
  }

  // A step is reopened exactly if it used a field that changed, or has a branch that's reopened.
  claim if result is some(amendment) {
    differing = changes.keys().filter(field => changes.get(field) != @values.get(field))
    every id in 0..diagram.steps.size {
      is_explained(amendment.causes, diagram.steps, @values, differing, id)
    }
  }

  // It lists just the fields that changed, and the cause that it gives for each step is true.
  claim if result is some(amendment) {
    amendment.changed == changes.keys().filter(field => changes.get(field) != @values.get(field))
      and every id in 0..diagram.steps.size {
        has_true_cause(amendment.causes, diagram.steps, @values, amendment.changed, id)
      }
  }

  // Only those steps are due again.
  claim if result is some(amendment) {
    every id in 0..diagram.steps.size {
      due = amendment.revision.due.get(id)
      if is_reopened(amendment.causes, id) { due == @number + 1 } else { due == @due.get(id) }
    }
  }

  // No paper that's left standing is out of date, and no skip that's left standing hides a paper.
  claim if result is some(amendment) {
    every id in 0..diagram.steps.size {
      if not is_reopened(amendment.causes, id) {
        is_unaffected(diagram.steps, @values, amendment.revision.values, id)
      }
    }
  }

  changed = changes.keys().filter(field => changes.get(field) != @values.get(field))
  if changed.is_empty() { return none }

  values = overwritten(@values, changes)
  why = causes(diagram, @values, changed)
  prove every id in 0..why.size {
    if not is_reopened(why, id) { is_unaffected(diagram.steps, @values, values, id) }
  } by {
    standing_is_unaffected(why, diagram.steps, @values, values, changed, id)
  }

  Amendment { revision: @next(values, why), changed, causes: why }
}

// Returns the next revision, which redoes these steps with the same values, and each step's cause.
pub fn Revision.rebuild(self, diagram: Diagram, lost: Set<StepId>) -> (Revision, List<Cause?>) {
  claim result.0.number == @number + 1 and identical(result.0.values, @values)

  // It reopens the lost steps, and those that depend on them, and no others.
  claim every id in 0..diagram.steps.size {
    result.0.due.get(id)
      == if is_redone(diagram.steps, lost, id) { @number + 1 } else { @due.get(id) }
  }

  // A lost step's cause is that it's lost, and another's is a branch that's reopened.
  claim result.1.size == diagram.steps.size and every id, cause in result.1 {
    match cause {
      none => not is_redone(diagram.steps, lost, id)
      some(:lost) => lost.has(id)
      some(:depends_on(from)) => not lost.has(id)
        and diagram.steps[id].branches.any(branch => branch.from == from)
        and is_redone(diagram.steps, lost, from)
      some(:used(_)) => false
    }
  }

  var why = List<Cause?>()
  for id, step in diagram.steps {
    why.push(if lost.has(id) { :lost } else { reopened_branch(step, why) })
  }

  (@next(@values, why), why)
}

// The revision after this one, for which each step that has a cause is due again.
fn Revision.next(self, take values: Values, why: [Cause?]) -> Revision {
  number = @number + 1
  due = List.filled_by(why.size, id => if why[id] is none { @due[id] } else { number })
  Revision { number, values, due }
}
