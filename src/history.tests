// What has happened so far in a random run, for checking the report against. It's gathered from
// the run's events, and `check_against` shows that those tell the truth about the nodes.
import ./diagram_file
import ./event { Entry }
import ./model { Decision, Model, Rebuild }
import ./random_cases { Case }
import ./script
import ./simulation { Simulation }

// The folder is at `desk`, or on its way from there if `bound_for` is set.
pub data StepHistory {
  desk: Text,
  bound_for: Text? = none,
  holders: List<Text>,           // Each desk that has held it, in turn.
  filed: Map<Int, Int> = Map(),  // The latest revision that each branch's notice has come for.
  fired_for: Int = 0,
}

pub data History {
  model: Model,
  steps: List<StepHistory>,
  bulletins: Map<Text, Int> = Map(),  // The latest that each desk has heard, after the first.
  down: Set<Text> = Set(),
}

pub fn simulation_of(case: Case) -> Simulation {
  diagram = diagram_file.parse(case.diagram)
  Simulation.new(diagram, script.parse(case.script, diagram))
}

// The model of a case, with the rebuilds that its run has.
pub fn model_of(case: Case) -> Model {
  if not case.cues.any(cue => cue.action is :order(:write_off(_, _))) { return Model.of(case) }

  var simulation = simulation_of(case), rebuilds = List<Rebuild>()
  while not simulation.is_over {
    for entry in simulation.advance() {
      :rebuilt(_, causes) = entry.event else continue
      lost = List.filled_by(causes.size, step => step).filter(step => causes[step] == :lost)
      rebuilds.push(Rebuild { at: entry.at, lost })
    }
  }

  Model.of(case, rebuilds)
}

pub fn History.new(case: Case) -> History {
  History {
    model: Model.of(case),
    steps: case.papers.map(paper => StepHistory { desk: paper.desk, holders: [paper.desk] }),
  }
}

pub fn History.add(edit self, entry: Entry) {
  match entry.event {
    :heard(bulletin, _, _) => @bulletins[entry.node] = bulletin
    :filed(link, notice) => @steps[link.to].filed[link.from] = notice.revision
    :fired(firing) => @steps[firing.step].fired_for = firing.notice.revision
    :handed_over(step, _, to) => @steps[step].bound_for = to
    :took_over(step, _, _) => {
      @steps[step].desk = entry.node
      @steps[step].bound_for = none
      @steps[step].holders.push(entry.node)
    }
    :crashed => @down.add(entry.node)
    :restarted => { expect @down.swap_remove(entry.node) }
    else => {}
  }
}

pub fn History.bulletin_at(self, desk: Str) -> Int { @bulletins.get(desk) else 1 }

pub fn History.known_to(self, desk: Str) -> Decision { @model.decisions[@bulletin_at(desk) - 1] }

pub fn History.holds(self, desk: Str, step: Int) -> Bool {
  @steps[step].desk == desk and @steps[step].bound_for is none
}

pub fn History.check_against(self, simulation: Simulation) {
  expect simulation.down == @down
  for name, desk in simulation.staff.desks {
    expect desk.bulletin.number == @bulletin_at(name)
    for id, step in @steps {
      expect (desk.folder(id) is not none) == @holds(name, id)
      folder = desk.folder(id) else continue
      expect folder.fired_for() == step.fired_for
      expect folder.inputs.map((from, notice) => (Int(from), notice.revision))
        == step.filed.map((from, revision) => (from, revision))
    }
  }
}
