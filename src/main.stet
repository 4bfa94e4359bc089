// The command: reads the files, and prints the report.
import cli
import io
import system
import ./diagram_file
import ./lines { Mistake }

// Checks a process diagram.
data Options { diagram: cli.File }

Options is cli.Cli { diagram as "DIAGRAM" }

type BadInput { message: Text }

fn load<T: Owned>(file: cli.File, parse: fn(Str) -> T fails Mistake) -> T {
  text = io.read_text(file.path()) catch e { fail BadInput { message: e.unquoted() } }
  parse(text) catch mistake {
    place = if mistake.line is some(line) { "{file}:{line}" } else { "{file}" }
    fail BadInput { message: "{place}: {mistake.message}" }
  }
}

fn main() -> u8 {
  options = cli.read<Options>("papers") catch e { return cli.report(e) }
  diagram = load(options.diagram, text => diagram_file.parse(text)) catch e {
    return io.report(2, "papers: {system.unquoted_line(e.message)}")
  }

  Console.print(diagram.steps.size.with_noun("step", "steps"))
  0
}
