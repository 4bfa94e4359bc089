// What has happened so far in a random run, for checking the report against. It's gathered from
// the run's events, and `check_against` shows that those tell the truth about the nodes.
import ./event { Entry }
import ./model { Decision, Model, Rebuild }
import ./random_cases { Case, desks }
import ./runs { run_to_end, simulation_of }
import ./simulation { Simulation }

// The folder is at `desk`, or on its way from there if `bound_for` is set.
pub data StepHistory {
  desk: Text,
  bound_for: Text? = none,
  is_opened: Bool = true,  // After a rebuild, this is false until `desk` hears.
  move_number: Int = 0,
  holders: Map<Int, Text>,       // The desk that each move brought it to, for its lost folders too.
  filed: Map<Int, Int> = Map(),  // The latest revision that each branch's notice has come for.
  fired_for: Int = 0,
  told: Map<Int, Int> = Map(),  // Which folder of each later step has acknowledged that firing.
}

pub data History {
  model: Model,
  steps: List<StepHistory>,
  bulletins: Map<Text, Int> = Map(),  // The latest that each desk has heard, after the first.
  down: Set<Text> = Set(),
  decisions: Int = 1,               // How many the office has announced.
  unanswered: Set<Text>? = none,    // This is set while there's a roll call.
  write_off_bulletin: Int = 0,      // The number of the latest write-off's.
  is_writing_off: Bool = false,     // From a WRITES OFF line to the REASSIGNS line below it.
  releases: List<(Int, Int)> = [],  // Each one's revision and tick.
}

// The model of a case, with the rebuilds that its run has.
pub fn model_of(case: Case) -> Model {
  if not case.cues.any(cue => cue.action is :order(:write_off(_, _))) { return Model.of(case) }

  var simulation = simulation_of(case), rebuilds = List<Rebuild>()
  for entry in run_to_end(edit simulation) {
    :rebuilt(_, causes) = entry.event else continue
    lost = List.filled_by(causes.size, step => step).filter(step => causes[step] == :lost)
    rebuilds.push(Rebuild { at: entry.at, lost })
  }

  Model.of(case, rebuilds)
}

pub fn History.new(case: Case) -> History {
  History {
    model: model_of(case),
    steps: case.papers.map(paper => StepHistory {
      desk: paper.desk,
      holders: Map.of_pairs([(0, paper.desk)]),
    }),
  }
}

pub fn History.add(edit self, entry: Entry) {
  match entry.event {
    :amended(_) => @decisions += 1
    :reassigned(steps, _, _) => {
      // A write-off's two lines share one bulletin, which goes out even if no step moves.
      if @is_writing_off or not steps.is_empty() { @decisions += 1 }
      @is_writing_off = false
    }
    :wrote_off(_) => {
      @is_writing_off = true
      @write_off_bulletin = @decisions + 1
      @unanswered = desks().difference(@model.decisions[@write_off_bulletin - 1].written_off)
    }
    :acknowledged(:bulletin(number), by) => if number >= @write_off_bulletin
        and edit @unanswered is some(left) {
      _ = left.swap_remove(by)
    }
    :nothing_lost => @end_roll_call([])
    :rebuilt(revision, _) => @end_roll_call(@model.lost[revision])
    :opened(step) => {
      expect @steps[step].desk == entry.node and not @steps[step].is_opened
      @steps[step].is_opened = true
    }
    :acknowledged(:notice(link, _), _) => @steps[link.from].told[link.to] = link.folder_number
    :heard(bulletin, _, _) => @bulletins[entry.node] = bulletin
    :filed(link, notice) => @steps[link.to].filed[link.from] = notice.revision
    :fired(firing) => {
      @steps[firing.step].fired_for = firing.notice.revision
      @steps[firing.step].told = Map()
      if firing.step == @model.final_step() { @releases.push((firing.notice.revision, entry.at)) }
    }
    :handed_over(step, _, to) => @steps[step].bound_for = to
    :took_over(step, _, _) => {
      @steps[step].desk = entry.node
      @steps[step].bound_for = none
      @steps[step].move_number += 1
      @steps[step].holders[@steps[step].move_number] = entry.node
    }
    :crashed => @down.add(entry.node)
    :restarted => { expect @down.swap_remove(entry.node) }
    else => {}
  }
}

// The office acts once every remaining desk has answered, and rebuilds exactly the lost folders.
fn History.end_roll_call(edit self, rebuilt: [Int]) {
  expect @unanswered.take() is some(left) and left.is_empty()
  for step in 0..@steps.size { expect rebuilt.has(step) == (@lost_with(step) is not none) }
  if rebuilt.is_empty() { return }

  @decisions += 1
  for step in rebuilt {
    desk = @decided().desks[step]
    @steps[step] = StepHistory {
      desk,
      is_opened: false,
      move_number: @decisions,
      holders: @steps[step].holders,
    }

    @steps[step].holders[@decisions] = desk
  }
}

pub fn History.decided(self) -> Decision { @model.decisions[@decisions - 1] }

// The written-off desk that the step's folder is at, or is on its way from or to.
pub fn History.lost_with(self, step: Int) -> Text? {
  ends = [@steps[step].desk, @steps[step].bound_for else @steps[step].desk]
  ends.first_where(desk => @decided().written_off.has(desk))
}

pub fn History.bulletin_at(self, desk: Str) -> Int { @bulletins.get(desk) else 1 }

pub fn History.known_to(self, desk: Str) -> Decision { @model.decisions[@bulletin_at(desk) - 1] }

pub fn History.holds(self, desk: Str, step: Int) -> Bool {
  @steps[step].desk == desk and @steps[step].bound_for is none and @steps[step].is_opened
}

pub fn History.check_against(self, simulation: Simulation) {
  expect simulation.down == @down

  // The office doesn't put off acting on a roll call, which leaves no folder lost.
  match @unanswered {
    some(left) => { expect not left.is_empty() }
    none => for step in 0..@steps.size { expect @lost_with(step) is none }
  }

  for name, desk in simulation.staff.desks {
    expect desk.bulletin.number == @bulletin_at(name)
    for id, step in @steps {
      if not step.is_opened and step.desk == name { expect @bulletin_at(name) < step.move_number }

      // A written-off desk still has its lost folders.
      is_rebuilt = @decided().folder_number(id) > 0
      if is_rebuilt and @decided().written_off.has(name) and not @holds(name, id) { continue }

      expect (desk.folder(id) is not none) == @holds(name, id)
      folder = desk.folder(id) else continue
      expect folder.fired_for() == step.fired_for
      expect folder.inputs.map((from, notice) => (Int(from), notice.revision))
        == step.filed.map((from, revision) => (from, revision))
    }
  }
}
