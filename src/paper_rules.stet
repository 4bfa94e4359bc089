// The terms that the claims about defaults, amendments and rebuilds use. They're written from the
// rules, apart from the code. "Reading the proofs" in README.md says how the files of terms fit
// together. This is the first to read.
import ./diagram { Condition, Step, StepId, Values, is_in_order }
import ./revision { Cause, Outcome }

// Each value that the script gave is in force, whatever the field's default.
pub spec fn keeps_own_values(values: Values, own_values: Values) -> Bool {
  every field: Text {
    if own_values.has(field) { values.get(field) == own_values.get(field) }
  }
}

// Each field that has no value of its own has a value, which is that of the field it defaults to.
pub spec fn follows_defaults(
  values: Values,
  own_values: Values,
  defaults: Map<Text, Text>,
) -> Bool {
  every field: Text {
    if defaults.get(field) is some(other) and not own_values.has(field) {
      values.has(field) and values.get(field) == values.get(other)
    }
  }
}

// `values` has the field's default if it has no value of its own, and otherwise only what's named.
pub spec fn is_filled_in(
  values: Values,
  field: Text,
  named: Values,
  own_values: Values,
  defaults: Map<Text, Text>,
) -> Bool {
  if defaults.get(field) is some(other) and not own_values.has(field) {
    source = if own_values.has(other) { own_values.get(other) } else { values.get(other) }
    source is not none and values.get(field) == source
  } else {
    values.get(field) == named.get(field)
  }
}

pub spec fn holds(condition: Condition, values: Values) -> Bool {
  values.get(condition.field) is some(value) and condition.values.has(value) != condition.is_negated
}

// A paper is needed if all that it `needs` are, and its own conditions hold.
pub spec fn is_needed(steps: [Step], values: Values, id: Int) -> Bool {
  decreases id

  0 <= id < steps.size
    and every branch in steps[id].branches {
      if branch.passes_skip { branch.from < id and is_needed(steps, values, branch.from) }
    }
    and every condition in steps[id].conditions { holds(condition, values) }
}

// A step reads its conditions' fields unless it's skipped along with a branch, and the fields for
// its paper if that's needed.
pub spec fn uses_field(steps: [Step], values: Values, id: Int, field: Text) -> Bool {
  0 <= id < steps.size
    and every branch in steps[id].branches {
      if branch.passes_skip { is_needed(steps, values, branch.from) }
    }
    and (steps[id].conditions.any(condition => condition.field == field)
      or (is_needed(steps, values, id) and steps[id].inputs.has(field)))
}

// The outcome says whether the paper is needed, and whether it was skipped along with a branch.
pub spec fn is_right(outcome: Outcome, steps: [Step], values: Values, id: Int) -> Bool {
  0 <= id < steps.size
    and (outcome is :finished) == is_needed(steps, values, id)
    and (outcome is not :skipped_with(_)) == every branch in steps[id].branches {
      if branch.passes_skip { is_needed(steps, values, branch.from) }
    }
}

pub spec fn is_reopened(causes: [Cause?], id: Int) -> Bool {
  0 <= id < causes.size and causes[id] is not none
}

// The step is reopened exactly if it used one of these fields, or one of its branches is reopened.
pub spec fn is_explained(
  causes: [Cause?],
  steps: [Step],
  values: Values,
  changed: [Text],
  id: Int,
) -> Bool {
  0 <= id < steps.size
    and is_reopened(causes, id)
      == (changed.any(field => uses_field(steps, values, id, field))
        or steps[id].branches.any(branch => is_reopened(causes, branch.from)))
}

// The cause names one of these fields that the step used, or one of its branches that's reopened.
pub spec fn has_true_cause(
  causes: [Cause?],
  steps: [Step],
  values: Values,
  changed: [Text],
  id: Int,
) -> Bool {
  0 <= id < min(steps.size, causes.size) and match causes[id] {
    none => true
    some(:lost) => false
    some(:used(field)) => changed.has(field) and uses_field(steps, values, id, field)
    some(:depends_on(from)) =>
      steps[id].branches.any(branch => branch.from == from) and is_reopened(causes, from)
  }
}

// The step is lost, or depends on one that is.
pub spec fn is_redone(steps: [Step], lost: Set<StepId>, id: Int) -> Bool {
  decreases id

  0 <= id < steps.size
    and (lost.has(id) or any branch in steps[id].branches {
      branch.from < id and is_redone(steps, lost, branch.from)
    })
}

// The step would be skipped either way, or would write the same paper.
pub spec fn is_unaffected(steps: [Step], before: Values, after: Values, id: Int) -> Bool {
  0 <= id < steps.size
    and is_needed(steps, before, id) == is_needed(steps, after, id)
    and if is_needed(steps, before, id) {
      every field in steps[id].inputs { before.get(field) == after.get(field) }
    }
}

pub proof fn standing_is_unaffected(
  causes: [Cause?],
  steps: [Step],
  before: Values,
  after: Values,
  changed: [Text],
  id: Int,
) {
  require is_in_order(steps), 0 <= id < steps.size
  require every step in 0..steps.size { is_explained(causes, steps, before, changed, step) }
  require every field: Text { changed.has(field) or before.get(field) == after.get(field) }
  decreases id
  claim if not is_reopened(causes, id) { is_unaffected(steps, before, after, id) }

  prove every branch in steps[id].branches {
    if not is_reopened(causes, branch.from) { is_unaffected(steps, before, after, branch.from) }
  } by {
    standing_is_unaffected(causes, steps, before, after, changed, branch.from)
  }
}
