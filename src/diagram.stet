// The process diagram: which steps there are, what each waits for, and when each is needed.

// The node that takes amendments, reassignments and write-offs. No desk may have its name.
pub const office_name: Str = "office"

// A step's position in the diagram.
pub type StepId = Size

// What a field may hold. It can't hide a second FIELD=VALUE, or be a piece of a list.
pub type Value = Text where not it.has('=') and has_commas_only_in_numbers(it)

fn has_commas_only_in_numbers(word: [u8]) -> Bool {
  every at, byte in word {
    byte != ',' or (0 < at < word.size - 1 and word[at - 1].is_digit() and word[at + 1].is_digit())
  }
}

// Each of the shipment's fields, with its value.
pub type Values = Map<Text, Value>

// If `passes_skip`, the step that this branch leads to is skipped whenever the branch is.
pub data Branch { from: StepId, passes_skip: Bool }

pub data Condition { field: Text, values: List<Value>, is_negated: Bool }

pub data Step {
  id: StepId,
  name: Text,
  desk: Text,  // The desk that has it at first.
  ticks: Int = 1,
  branches: List<Branch> = [],
  next: List<StepId> = [],  // The steps that have a branch from this one.
  conditions: List<Condition> = [],
  inputs: List<Text> = [],  // The fields that go on its paper.
}

pub data Diagram {
  desks: Set<Text>,
  fields: Map<Text, List<Value>>,  // Each field's possible values, or none of them if any will do.
  defaults: Map<Text, Text>,       // What each field defaults to, if any, in the order of `fields`.
  steps: List<Step>,
} where steps.size > 0 and is_in_order(steps) and steps.all(step => desks.has(step.desk))

// Branches only lead down the list, so there are no cycles.
pub fn is_in_order(steps: [Step]) -> Bool {
  every id, step in steps {
    step.id == id and step.branches.all(branch => branch.from < id)
  }
}

// The step that releases the shipment. Every other step leads to it.
pub fn Diagram.final_step(self) -> StepId { @steps.size - 1 }

pub fn Diagram.name(self, step: StepId) -> Str { @steps[step].name }
