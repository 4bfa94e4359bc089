// Checks the rules in NOTES.md over whole runs, against a model that has no desks or messages.
import ./event { Entry, Firing, Wait }
import ./history { model_of }
import ./model { Model }
import ./random_cases { each_kind_of_case }
import ./report { Report }
import ./runs { simulation_of }
import ./simulation { Simulation }
import ./summary { Summary }

fn is_right(model: Model, revision: Int, firing: Firing) -> Bool {
  is_needed = model.is_needed(revision, firing.step)
  fields = if is_needed { model.papers[firing.step].fields[..] } else { [] }
  (firing.notice.outcome is :finished) == is_needed
    and firing.paper == Map.of(fields, field => ("f{field}", model.value(revision, field)))
}

// What has been seen of a run so far.
type Audit {
  model: Model,
  firings: Map<(Int, Int), Firing> = Map(),  // By step and revision.
  filed: Set<(Int, Int, Int)> = Set(),  // The step, its branch and the notice's revision.
  explained: Set<(Text, Int, Int)> = Set(),  // A desk has said what it's doing about this revision.
  filed_in_lost: Set<(Int, Int, Int)> = Set(),  // What was in the folders that have been rebuilt.
}

fn Audit.check_event(edit self, entry: Entry) {
  node = entry.node
  match entry.event {
    :amended(amendment) => for step, cause in amendment.causes {
      expect (cause is not none) == @model.opens(amendment.revision.number, step)
    }
    :rebuilt(revision, causes) => {
      for step, cause in causes { expect (cause is not none) == @model.opens(revision, step) }
      lost = @filed.filter(((to, _, _)) => @model.is_lost(revision, to))
      @filed_in_lost.add_all(lost)
      @filed = @filed.difference(lost)
    }
    :filed(link, notice) => @filed.add((link.to, link.from, notice.revision))
    :acknowledged(:notice(link, revision), _) => {
      is_current = link.folder_number == @model.decided_by(entry.at).folder_number(link.to)
      filed = if is_current { @filed } else { @filed.union(@filed_in_lost) }
      expect filed.any(
        ((to, from, kept)) => to == link.to and from == link.from and kept >= revision
      )
    }
    :waiting(wait) => {
      @check_wait(wait)
      @explained.add((node, wait.step, wait.revision))
    }
    :started(step, revision, _) => @explained.add((node, step, revision))
    :fired(firing) => @check_firing(firing)
    else => {}
  }
}

fn Audit.check_wait(self, wait: Wait) {
  expect wait.branches.any(((_, standing)) => standing is :coming | :outdated | :ahead)
  for (from, standing) in wait.branches {
    is_filed = @filed.has((wait.step, from, @model.due(wait.revision, from)))
    is_needed = @model.is_needed(wait.revision, from)
    match standing {
      :finished => { expect is_filed and is_needed }
      :skipped => { expect is_filed and not is_needed }
      :coming | :outdated => { expect not is_filed }
      :ahead => { expect @model.revisions.size > wait.revision }
    }
  }
}

fn Audit.check_firing(edit self, firing: Firing) {
  revision = firing.notice.revision
  expect @model.opens(revision, firing.step) and is_right(@model, revision, firing)
  expect @firings.all((key, _) => key.0 != firing.step or key.1 < revision)

  expect firing.inputs.map(((from, _)) => from) == @model.branches(firing.step)
  for (from, notice) in firing.inputs {
    expect notice.revision == @model.due(revision, from)
    expect @firings.get((from, notice.revision))?.notice == notice
  }

  @firings[(firing.step, revision)] = firing
}

fn Audit.check_state(self, simulation: Simulation) {
  gone = simulation.office.bulletin.written_off
  for step in simulation.diagram.steps {
    var holders = 0
    for name, desk in simulation.staff.desks {
      folder = desk.folder(step.id) else continue
      if gone.has(name) { continue }

      holders += 1
      expect holders == 1
      expect @filed.all(((to, from, revision)) => to != step.id or folder.has_input(from, revision))

      if folder.is_open(step, desk.bulletin.revision) and not simulation.down.has(name) {
        expect @explained.has((name, step.id, desk.bulletin.revision.due[step.id]))
      }
    }
  }
}

// The office has entered the script's orders so far. Each release that it overtook is flagged, and
// so is any other while an amendment waits.
fn Audit.check_office(self, simulation: Simulation, entries: [Entry]) {
  now = entries.first()?.at else return
  decided = @model.decided_by(now)
  bulletin = simulation.office.bulletin
  expect bulletin.revision.number == decided.revision and bulletin.desks == decided.desks
  expect bulletin.written_off == decided.written_off
  expect bulletin.revision.values == @model.revisions[decided.revision - 1]

  due = @model.due(decided.revision, @model.final_step())
  flags = entries.filter_map(entry => {
    :fired(firing) = entry.event else return none
    if firing.step != @model.final_step() { return none }

    released = firing.notice.revision
    if released != due { return Entry { ..entry, event: :overtaken(released, due) } }
    if not @model.has_amendment_waiting(now) { return none }
    Entry { ..entry, event: :maybe_overtaken(released) }
  })

  expect entries.filter(entry => entry.event is :overtaken(_, _) | :maybe_overtaken(_)) == flags
}

fn Audit.check_ending(self, simulation: Simulation) {
  latest = @model.revisions.size
  final = @model.final_step()
  is_released = @firings.has((final, @model.due(latest, final)))
    and not @model.waiting.any(order => order is :amend(_))
  if @model.down == @model.latest().written_off { expect is_released }

  summary = Summary.new(simulation)
  text = summary.text()
  verdict = text.lines().last() else ""
  expect summary.is_released() == is_released
  expect verdict.starts_with(if is_released { "RELEASED: " } else { "NOT RELEASED" })
  if not summary.is_released() { return }

  // Every paper that the release rests on is right for the shipment as it was last amended.
  for step in 0..@model.papers.size {
    expect @firings.get((step, @model.due(latest, step))) is some(firing)
      and is_right(@model, latest, firing)
  }
}

fn audit(seed: Int) {
  case = each_kind_of_case(seed)
  var simulation = simulation_of(case), seen = Audit { model: model_of(case) }
  report = Report.new(simulation.diagram, is_verbose: true)
  while not simulation.is_over {
    entries = simulation.advance()
    for entry in entries {
      seen.check_event(entry)
      expect report.line(entry) is not none
    }

    seen.check_state(simulation)
    seen.check_office(simulation, entries)
  }

  seen.check_ending(simulation)
}

test "the rules hold through random amendments, crashes, losses, handovers and write-offs" {
  set_time_limit(120s)
  audit(each(0..3000))
}
