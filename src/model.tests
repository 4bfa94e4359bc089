// What should happen in a random case. This is worked out from the rules, with no desks or
// messages, and calls none of the program's code.
import ./diagram { Value, Values }
import ./office { Order }
import ./random_cases { Case, Paper, Test, field_count }

// What the office has decided, as of tick `at`.
pub data Decision {
  at: Int,
  revision: Int,
  desks: List<Text>,
  written_off: Set<Text> = Set(),
  // The bulletin of each step's latest rebuild, if it has had one.
  rebuilt_in: Map<Int, Int> = Map(),
}

pub fn Decision.folder_number(self, step: Int) -> Int { @rebuilt_in.get(step) else 0 }

// These depend on the messages, so the model is told of them. src/history.tests checks them.
pub data Rebuild { at: Int, lost: List<Int> }

pub data Model {
  papers: List<Paper>,
  defaults: Map<Text, Text>,
  given: Values,                      // The values that the script has given so far.
  revisions: List<Values> = [],       // Revision 1 comes first.
  decisions: List<Decision>,          // There's one for each bulletin.
  amended: List<List<Text>> = [[]],   // For each revision, the fields that its amendment named.
  lost: Map<Int, List<Int>> = Map(),  // The steps that were lost, by the rebuild's revision.
  down: Set<Text> = Set(),            // The nodes that are down in the end.
  waiting: List<Order> = [],          // The orders that the office never gets to.
  // Whether an amendment is waiting for the office, after the last cue of each tick that has any.
  unentered: Map<Int, Bool> = Map(),
}

pub fn Model.of(case: Case, rebuilds: [Rebuild] = []) -> Model {
  first = Decision { at: 0, revision: 1, desks: case.papers.map(paper => paper.desk) }
  var model = Model {
    papers: case.papers,
    defaults: case.defaults,
    given: case.shipment,
    decisions: [first],
  }

  model.revisions.push(model.current_values())

  var coming = rebuilds.reversed()
  for cue in case.cues {
    while coming.last() is some(next) and next.at < cue.at and coming.pop() is some(rebuild) {
      model.rebuild(rebuild)
    }

    match cue.action {
      :order(order) => model.waiting.push(order)
      :crash(node) => model.down.add(node)
      :restart(node) => _ = model.down.swap_remove(node)
      :fault(_) => {}
    }

    if not model.down.has("office") {
      for order in replace(edit model.waiting, []) { model.enter(cue.at, order) }
    }

    model.unentered[cue.at] = model.waiting.any(order => order is :amend(_))
  }

  for rebuild in reverse coming { model.rebuild(rebuild) }
  model
}

fn all_fields() -> List<Text> { List.filled_by(field_count, field => "f{field}") }

fn Model.current_value(self, field: Str) -> Text {
  @given.get(field) else @current_value(@defaults[field])
}

fn Model.current_values(self) -> Values {
  Map.of(all_fields(), field => (field, @current_value(field)))
}

fn Model.rebuild(edit self, rebuild: Rebuild) {
  @revisions.push(@revisions[@revisions.size - 1])
  @amended.push([])
  @lost[@revisions.size] = rebuild.lost

  var decision = Decision { ..@latest(), at: rebuild.at, revision: @revisions.size }
  for step in rebuild.lost { decision.rebuilt_in[step] = @decisions.size + 1 }
  @decisions.push(decision)
}

fn Model.enter(edit self, at: Int, order: Order) {
  var desks = @latest().desks
  match order {
    :amend(changes) => for field, value in changes { @given[field] = value }
    :reassign(step, to) => desks[step] = to
    :leave(leaver, successor) | :write_off(leaver, successor) => for edit desk in desks {
      if desk == leaver { desk = successor }
    }
  }

  values = @current_values()
  is_amended = @revisions.last() != values
  if is_amended and order is :amend(changes) {
    @revisions.push(values)
    @amended.push(changes.keys())
  }

  var decision = Decision { ..@latest(), at, revision: @revisions.size, desks }
  if order is :write_off(desk, _) { decision.written_off.add(desk) }
  if is_amended or desks != @latest().desks or order is :write_off(_, _) {
    @decisions.push(decision)
  }
}

pub fn Model.decided_by(self, tick: Int) -> Decision {
  @decisions.last_where(decision => decision.at <= tick) else panic("the first is at tick 0")
}

pub fn Model.has_amendment_waiting(self, tick: Int) -> Bool {
  @unentered.keys().last_where(at => at <= tick) is some(at) and @unentered[at]
}

pub fn Model.latest(self) -> Decision { @decisions[@decisions.size - 1] }

pub fn Model.final_step(self) -> Int { @papers.size - 1 }

pub fn Model.value(self, revision: Int, field: Int) -> Value {
  @revisions[revision - 1]["f{field}"]
}

pub fn Model.branches(self, step: Int) -> List<Int> { @papers[step].after + @papers[step].needs }

fn Model.is_reached(self, revision: Int, step: Int) -> Bool {
  @papers[step].needs.all(from => @is_needed(revision, from))
}

pub fn Model.passes(self, revision: Int, each: Test) -> Bool {
  each.values.any(value => "{value}" == @value(revision, each.field)) != each.is_negated
}

pub fn Model.is_needed(self, revision: Int, step: Int) -> Bool {
  @is_reached(revision, step) and @papers[step].tests.all(each => @passes(revision, each))
}

pub fn Model.used(self, revision: Int, step: Int) -> List<Int> {
  if not @is_reached(revision, step) { return [] }
  tested = @papers[step].tests.map(each => each.field)
  if @is_needed(revision, step) { tested + @papers[step].fields } else { tested }
}

// The fields that this revision changed: in its amendment's order, and then any others.
pub fn Model.changed(self, revision: Int) -> List<Text> {
  named = @amended[revision - 1]
  (named + all_fields().filter(field => not named.has(field))).filter(
    field => @revisions[revision - 1][field] != @revisions[revision - 2][field]
  )
}

pub fn Model.is_lost(self, revision: Int, step: Int) -> Bool {
  @lost.get(revision) is some(steps) and steps.has(step)
}

pub fn Model.opens(self, revision: Int, step: Int) -> Bool {
  revision == 1
    or @is_lost(revision, step)
    or @used(revision - 1, step).any(field => @changed(revision).has("f{field}"))
    or @branches(step).any(from => @opens(revision, from))
}

pub fn Model.due(self, revision: Int, step: Int) -> Int {
  if @opens(revision, step) { revision } else { @due(revision - 1, step) }
}

// Why the step is skipped, in the report's words, or none if its paper is needed.
pub fn Model.skip_reason(self, revision: Int, step: Int) -> Text? {
  if @papers[step].needs.first_where(from => not @is_needed(revision, from)) is some(from) {
    return "s{from} was skipped"
  }

  failed = try @papers[step].tests.first_where(each => not @passes(revision, each))
  "f{failed.field} is {@value(revision, failed.field)}"
}

// What the step does for this revision, in the report's words.
pub fn Model.outcome(self, revision: Int, step: Int) -> Text {
  if @skip_reason(revision, step) is some(reason) { return "is skipped, since {reason}" }
  if step == @final_step() { "RELEASES the shipment" } else { "is finished" }
}
