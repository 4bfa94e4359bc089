// Reads a diagram from its file. README.md describes the format.
import ./diagram { Branch, Condition, Diagram, Step, StepId, Value, office_name }
import ./lines { Line, Mistake }

type Draft {
  desks: Set<Text> = Set(),
  fields: Map<Text, List<Value>> = Map(),
  defaults: Map<Text, Text> = Map(),
  steps: List<Step> = [],
  ids: Map<Text, StepId> = Map(),
  has_duration: Bool = false,  // Whether the latest step has had a `takes` line.
}

pub fn parse(text: Str) -> Diagram {
  var draft = Draft {}
  for line in lines.split(text) { draft.add_line(line) }

  check_ending(draft.steps)
  defaults = draft.defaults_in_order()
  Diagram { desks: draft.desks, fields: draft.fields, defaults, steps: draft.steps }
}

fn parse_value(line: Line, word: Str) -> Value {
  Value.of(word) else fail line.mistake(
    "a value can't have =, or a comma that isn't between digits, but found {word}"
  )
}

// Fails unless the field is declared, and may have this value. A misspelled cargo would otherwise
// skip its papers without a word.
pub fn value_for(fields: Map<Text, List<Value>>, line: Line, field: Str, word: Str) -> Value {
  choices = fields.get(field) else fail line.mistake("there's no field {field}")
  value = parse_value(line, word)
  if not choices.is_empty() and not choices.has(value) {
    fail line.mistake("{field} can't be {value}, only {choices.join(", ")}")
  }

  value
}

fn Draft.add_line(edit self, line: Line) {
  words = line.words
  match words {
    ["desks", _, ..] => for name in words[1..] { @add_desk(line, name) }
    ["field", name, ..] => @add_field(line, name, words[2..])
    ["default", field, "to", other] => @add_default(line, field, other)
    ["step", name, "at", desk] => @add_step(line, name, desk)
    ["takes", ticks] => @set_duration(line, ticks)
    ["after", _, ..] => for name in words[1..] { @add_branch(line, name, passes_skip: false) }
    ["needs", _, ..] => for name in words[1..] { @add_branch(line, name, passes_skip: true) }
    ["uses", _, ..] => for field in words[1..] { @add_input(line, field) }
    ["when", field, "is", "not", _, ..] => @add_condition(line, field, words[4..], is_negated: true)
    ["when", field, "is", first, ..] if first != "not" =>
      @add_condition(line, field, words[3..], is_negated: false)
    else => fail line.mistake(expected_form(words[0]))
  }
}

table expected_form(keyword: Str) -> Str {
  "desks"   => "expected: desks NAME..."
  "field"   => "expected: field NAME [VALUE...]"
  "default" => "expected: default FIELD to OTHER"
  "step"    => "expected: step NAME at DESK"
  "takes"   => "expected: takes TICKS"
  "after"   => "expected: after STEP..."
  "needs"   => "expected: needs STEP..."
  "uses"    => "expected: uses FIELD..."
  "when"    => "expected: when FIELD is [not] VALUE..."
  else      => "expected desks, field, default, step, takes, after, needs, uses or when"
}

fn Draft.add_desk(edit self, line: Line, name: Str) {
  if name == office_name { fail line.mistake("no desk may be named {office_name}") }
  if @desks.has(name) { fail line.mistake("there's already a desk {name}") }
  @desks.add(name)
}

fn Draft.add_field(edit self, line: Line, name: Str, choices: [Text]) {
  if name.has('=') { fail line.mistake("a field's name can't have = in it") }
  if @fields.has(name) { fail line.mistake("there's already a field {name}") }
  @fields[name] = choices.map(word => parse_value(line, word))
}

fn Draft.add_default(edit self, line: Line, field: Str, other: Str) {
  position = @fields.position(field) else fail line.mistake("there's no field {field}")
  other_position = @fields.position(other) else fail line.mistake("there's no field {other}")
  if other_position >= position {
    fail line.mistake("{field} can only default to a field that's declared above it")
  }

  if @defaults.has(field) { fail line.mistake("{field} already has a default") }
  @check_choices(line, field, other)
  @defaults[field] = other
}

// Fails unless the field accepts every value that the other may have.
fn Draft.check_choices(self, line: Line, field: Str, other: Str) {
  choices = Set.of(@fields[field])
  if choices.is_empty() { return }
  if @fields[other].is_empty() {
    fail line.mistake("{field} lists its values, but {other} may be anything")
  }

  for value in @fields[other] {
    if not choices.has(value) {
      fail line.mistake("{other} may be {value}, but {field} can't")
    }
  }
}

// Each field comes after the one that it defaults to, wherever their `default` lines stand.
fn Draft.defaults_in_order(self) -> Map<Text, Text> {
  var ordered = Map<Text, Text>()
  for field, _ in @fields {
    if @defaults.get(field) is some(other) { ordered[field] = other }
  }

  ordered
}

fn Draft.add_step(edit self, line: Line, name: Str, desk: Str) {
  if @ids.has(name) { fail line.mistake("there's already a step {name}") }
  if not @desks.has(desk) { fail line.mistake("there's no desk {desk}") }
  @ids[name] = @steps.size
  @steps.push(Step { id: @steps.size, name, desk })
  @has_duration = false
}

// Returns the step that this line describes.
fn Draft.current(self, line: Line) -> StepId {
  if @steps.is_empty() {
    fail line.mistake("{line.words[0]} has to come below a step")
  }

  @steps.size - 1
}

fn Draft.set_duration(edit self, line: Line, ticks: Str) {
  id = @current(line)
  if @has_duration {
    fail line.mistake("this step already says how long it takes")
  }

  @steps[id].ticks = line.number_from(ticks, 0)
  @has_duration = true
}

fn Draft.add_branch(edit self, line: Line, name: Str, passes_skip: Bool) {
  id = @current(line)
  from = @ids.get(name) else fail line.mistake("there's no step {name} above this one")
  if from == id { fail line.mistake("a step can't wait for itself") }
  if @steps[from].next.last() == id { fail line.mistake("this step already waits for {name}") }
  @steps[id].branches.push(Branch { from, passes_skip })
  @steps[from].next.push(id)
}

fn Draft.add_input(edit self, line: Line, field: Str) {
  id = @current(line)
  if not @fields.has(field) { fail line.mistake("there's no field {field}") }
  @steps[id].inputs.push_unique(field)
}

fn Draft.add_condition(edit self, line: Line, field: Str, words: [Text], is_negated: Bool) {
  id = @current(line)
  values = @alternatives(line, field, words)
  @steps[id].conditions.push(Condition { field, values, is_negated })
}

// Reads VALUE [or VALUE]... The `or` may be left out only if the field lists its values, since
// nothing else would tell a stray word from a value.
fn Draft.alternatives(self, line: Line, field: Str, words: [Text]) -> List<Value> {
  var values = List<Value>()
  for run in words.split_where(word => word == "or") {
    if run.is_empty() { fail line.mistake("or has to stand between two values") }
    for word in run { values.push(value_for(@fields, line, field, word)) }
    if @fields[field].is_empty() and run is [first, second, ..] {
      fail line.mistake("{field} lists no values, so expected or between {first} and {second}")
    }
  }

  values
}

// A release has to mean that all of the papers are done, so every step has to lead to the last.
fn check_ending(steps: [Step]) {
  last = steps.last() else fail Mistake { line: none, message: "there are no steps" }
  if steps[..last.id].first_where(step => step.next.is_empty()) is some(stray) {
    fail Mistake { line: none, message: "{stray.name} doesn't lead to the last step, {last.name}" }
  }

  if not last.conditions.is_empty() or last.branches.any(branch => branch.passes_skip) {
    fail Mistake {
      line: none,
      message: "the last step, {last.name}, is never skipped, so it can't have when or needs",
    }
  }
}
