// Starts and finishes simulations, for the tests of several modules.
import ./diagram_file
import ./event { Entry }
import ./random_cases { Case }
import ./samples { booking, export_text }
import ./script
import ./simulation { Simulation }

fn simulation_from(diagram_text: Str, script_text: Str) -> Simulation {
  diagram = diagram_file.parse(diagram_text)
  Simulation.new(diagram, script.parse(script_text, diagram))
}

pub fn simulation_of(case: Case) -> Simulation { simulation_from(case.diagram, case.script) }

// The example diagram, with a shipment of this cargo and then these lines of a script.
pub fn export_simulation(cargo: Str, cues: Str) -> Simulation {
  simulation_from(export_text(), booking(cargo) + cues)
}

// Returns all that happened. Only a test that looks between ticks, or stops early, needs more.
pub fn run_to_end(edit simulation: Simulation) -> List<Entry> {
  var entries = List<Entry>()
  while not simulation.is_over { entries.append(simulation.advance()) }
  entries
}
