// Which papers a shipment needs, and which of them an amendment reopens.
import ./diagram { Diagram, Step, StepId, Values }

pub type Outcome =
  | finished
  | not_needed(field: Text, value: Text)  // Skipped, since this field fails one of its conditions.
  | skipped_with(StepId)                  // Skipped, since this step that it needs was.

// Why a step is reopened.
pub type Cause = used(field: Text) | depends_on(StepId)

// The shipment as it stands after some amendments.
pub data Revision {
  number: Int,
  values: Values,
  due: List<Int>,  // For each step, the revision that last opened it, which it has to fire for.
}

pub fn Revision.first(diagram: Diagram, take values: Values) -> Revision {
  Revision { number: 1, values, due: List.filled(diagram.steps.size, 1) }
}

// Decides what a step does once all of its branches are in.
pub fn decide(step: Step, values: Values, is_skipped: fn(StepId) -> Bool) -> Outcome {
  for branch in step.branches {
    if branch.passes_skip and is_skipped(branch.from) { return :skipped_with(branch.from) }
  }

  for condition in step.conditions {
    value = values[condition.field]
    if condition.values.has(value) == condition.is_negated {
      return :not_needed(condition.field, value)
    }
  }

  :finished
}

// The outcome that each step reaches for these values.
fn outcomes(diagram: Diagram, values: Values) -> List<Outcome> {
  var decided = List<Outcome>()
  for step in diagram.steps {
    outcome = decide(step, values, from => decided[from] is not :finished)
    decided.push(outcome)
  }

  decided
}

// Whether a step reads this field on its way to this outcome.
fn is_used(field: Str, step: Step, outcome: Outcome) -> Bool {
  is_tested = step.conditions.any(condition => condition.field == field)
  match outcome {
    :finished => is_tested or step.inputs.has(field)
    :not_needed(_, _) => is_tested
    :skipped_with(_) => false
  }
}

// For each step, why a change to these fields reopens it, or none if it stands.
fn causes(diagram: Diagram, before: [Outcome], changed: [Text]) -> List<Cause?> {
  var found = List<Cause?>()
  for id, step in diagram.steps {
    if changed.first_where(field => is_used(field, step, before[id])) is some(field) {
      found.push(:used(field))
    } else if step.branches.first_where(branch => found[branch.from] is not none) is some(branch) {
      found.push(:depends_on(branch.from))
    } else {
      found.push(none)
    }
  }

  found
}

pub data Amendment { revision: Revision, changed: List<Text>, causes: List<Cause?> }

// Returns the next revision, or none if the fields already have these values.
pub fn Revision.amend(self, diagram: Diagram, changes: Values) -> Amendment? {
  changed = changes.keys().filter(field => changes.get(field) != @values.get(field))
  if changed.is_empty() { return none }

  var values = @values
  for field in changed { values[field] = changes[field] }

  number = @number + 1
  why = causes(diagram, outcomes(diagram, @values), changed)
  due = List.filled_by(@due.size, id => if why[id] is none { @due[id] } else { number })
  Amendment { revision: Revision { number, values, due }, changed, causes: why }
}
