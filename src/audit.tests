// Checks the rules in NOTES.md over whole runs, against a model that has no desks or messages.
import ./diagram_file
import ./event { Event, Firing, Wait }
import ./random_cases { Case, Paper, field_count, random_case }
import ./report { Report }
import ./script
import ./simulation { Simulation }
import ./summary { Summary }

type Model { papers: List<Paper>, revisions: List<List<Int>> }  // Revision 1's fields come first.

fn Model.value(self, revision: Int, field: Int) -> Int { @revisions[revision - 1][field] }

fn Model.branches(self, step: Int) -> List<Int> { @papers[step].after + @papers[step].needs }

fn Model.is_reached(self, revision: Int, step: Int) -> Bool {
  @papers[step].needs.all(from => @is_needed(revision, from))
}

fn Model.is_needed(self, revision: Int, step: Int) -> Bool {
  @is_reached(revision, step)
    and @papers[step].tests.all(
      each => each.values.has(@value(revision, each.field)) != each.is_negated
    )
}

fn Model.used(self, revision: Int, step: Int) -> List<Int> {
  if not @is_reached(revision, step) { return [] }
  tested = @papers[step].tests.map(each => each.field)
  if @is_needed(revision, step) { tested + @papers[step].fields } else { tested }
}

fn Model.opens(self, revision: Int, step: Int) -> Bool {
  revision == 1
    or @used(revision - 1, step)
      .any(field => @value(revision, field) != @value(revision - 1, field))
    or @branches(step).any(from => @opens(revision, from))
}

fn Model.due(self, revision: Int, step: Int) -> Int {
  if @opens(revision, step) { revision } else { @due(revision - 1, step) }
}

fn Model.is_right(self, revision: Int, firing: Firing) -> Bool {
  is_needed = @is_needed(revision, firing.step)
  fields = if is_needed { @papers[firing.step].fields[..] } else { [] }
  (firing.notice.outcome is :finished) == is_needed
    and firing.paper == Map.of(fields, field => ("f{field}", "{@value(revision, field)}"))
}

fn model_of(case: Case) -> Model {
  first =
    List.filled_by(field_count, field => case.shipment["f{field}"].to_int() else panic("a digit"))
  var revisions: List<List<Int>> = [first]
  for cue in case.cues {
    :order(:amend(changes)) = cue.action else continue
    before = revisions[revisions.size - 1]
    after =
      List.filled_by(field_count, field => changes.get("f{field}")?.to_int() else before[field])
    if after != before { revisions.push(after) }
  }

  Model { papers: case.papers, revisions }
}

// What has been seen of a run so far.
type Audit {
  model: Model,
  firings: Map<(Int, Int), Firing> = Map(),  // By step and revision.
  filed: Set<(Int, Int, Int)> = Set(),       // The step, its branch and the notice's revision.
  explained: Set<(Text, Int, Int)> = Set(),  // A desk has said what it's doing about this revision.
}

fn Audit.check_event(edit self, node: Str, event: Event) {
  match event {
    :amended(amendment) => for step, cause in amendment.causes {
      expect (cause is not none) == @model.opens(amendment.revision.number, step)
    }
    :filed(link, notice) => @filed.add((link.to, link.from, notice.revision))
    :acknowledged(:notice(link, revision), _) => {
      expect @filed.any(
        ((to, from, kept)) => to == link.to and from == link.from and kept >= revision
      )
    }
    :waiting(wait) => {
      @check_wait(wait)
      @explained.add((node, wait.step, wait.revision))
    }
    :started(step, revision, _) => @explained.add((node, step, revision))
    :fired(firing) => @check_firing(firing)
    else => {}
  }
}

fn Audit.check_wait(self, wait: Wait) {
  expect wait.branches.any(((_, standing)) => standing is :coming | :outdated | :ahead)
  for (from, standing) in wait.branches {
    is_filed = @filed.has((wait.step, from, @model.due(wait.revision, from)))
    is_needed = @model.is_needed(wait.revision, from)
    match standing {
      :finished => { expect is_filed and is_needed }
      :skipped => { expect is_filed and not is_needed }
      :coming | :outdated => { expect not is_filed }
      :ahead => { expect @model.revisions.size > wait.revision }
    }
  }
}

fn Audit.check_firing(edit self, firing: Firing) {
  revision = firing.notice.revision
  expect @model.opens(revision, firing.step) and @model.is_right(revision, firing)
  expect @firings.all((key, _) => key.0 != firing.step or key.1 < revision)

  expect firing.inputs.map(((from, _)) => from) == @model.branches(firing.step)
  for (from, notice) in firing.inputs {
    expect notice.revision == @model.due(revision, from)
    expect @firings.get((from, notice.revision))?.notice == notice
  }

  @firings[(firing.step, revision)] = firing
}

fn Audit.check_state(self, simulation: Simulation) {
  for step in simulation.diagram.steps {
    expect simulation.desks.count((_, desk) => desk.folder(step.id) is not none) <= 1
    for name, desk in simulation.desks {
      folder = desk.folder(step.id) else continue
      expect @filed.all(((to, from, revision)) => to != step.id or folder.has_input(from, revision))

      if folder.is_open(step, desk.bulletin.revision) and not simulation.down.has(name) {
        expect @explained.has((name, step.id, desk.bulletin.revision.due[step.id]))
      }
    }
  }
}

fn Audit.check_ending(self, simulation: Simulation) {
  latest = @model.revisions.size
  summary = Summary.new(simulation)
  expect summary.text().contains("RELEASED")  // It panics on a wait that it can't explain.
  if simulation.down.is_empty() { expect summary.is_released() }
  if not summary.is_released() { return }

  // Every paper that the release rests on is right for the shipment as it was last amended.
  for step in 0..@model.papers.size {
    expect @firings.get((step, @model.due(latest, step))) is some(firing)
      and @model.is_right(latest, firing)
  }
}

fn audit(seed: Int) {
  case = random_case(seed)
  diagram = diagram_file.parse(case.diagram)
  parsed = script.parse(case.script, diagram)
  report = Report.new(diagram, is_verbose: true)
  var simulation = Simulation.new(diagram, parsed)
  var seen = Audit { model: model_of(case) }
  while not simulation.is_over {
    for entry in simulation.advance() {
      seen.check_event(entry.node, entry.event)
      expect report.line(entry) is not none
    }

    seen.check_state(simulation)
  }

  seen.check_ending(simulation)
}

test "the rules hold through random amendments, crashes, losses and handovers" {
  set_time_limit(120s)
  audit(each(0..3000))
}
