// The command: reads the files, and prints the report.
import cli
import io
import system
import ./diagram_file
import ./lines { Mistake }
import ./report { Report }
import ./script
import ./simulation { Simulation }
import ./summary { Summary }

// Runs a shipment's paperwork through simulated desks, and explains every release and wait.
data Options {
  diagram: cli.File,  // the desks, the fields and the steps
  script: cli.File,   // the shipment, and what happens to it
  is_verbose: Bool,   // also show each message that's taken in
}

Options is cli.Cli {
  diagram as "DIAGRAM", script as "SCRIPT", is_verbose as "-v --verbose"
}

type BadInput { message: Text }

fn place(file: cli.File, line: Int?) -> Text {
  if line is some(number) { "{file}:{number}" } else { "{file}" }
}

fn load<T: Owned>(file: cli.File, parse: fn(Str) -> T fails Mistake) -> T {
  text = io.read_text(file.path()) catch e { fail BadInput { message: e.unquoted() } }
  parse(text) catch mistake {
    fail BadInput { message: "{place(file, mistake.line)}: {mistake.message}" }
  }
}

fn prepare(options: Options) -> Simulation {
  diagram = load(options.diagram, text => diagram_file.parse(text))
  Simulation.new(diagram, load(options.script, text => script.parse(text, diagram)))
}

fn run(edit simulation: Simulation, is_verbose: Bool) {
  report = Report.new(simulation.diagram, is_verbose)
  while not simulation.is_over {
    for entry in simulation.advance() {
      if report.line(entry) is some(line) { Console.print(line) }
    }
  }
}

fn warn_of_unused_faults(simulation: Simulation, file: cli.File) {
  for line in simulation.unused_fault_lines() {
    warning = "{place(file, line)}: warning: this line lost or delayed no message"
    Log.line("papers: {system.unquoted_line(warning)}")
  }
}

fn main() -> u8 {
  options = cli.read<Options>("papers") catch e { return cli.report(e) }
  var simulation = prepare(options) catch e {
    return io.report(2, "papers: {system.unquoted_line(e.message)}")
  }

  run(edit simulation, options.is_verbose)
  summary = Summary.new(simulation)
  Console.print("\n{summary.text()}")
  warn_of_unused_faults(simulation, options.script)
  if summary.is_released() { 0 } else { 1 }
}
