// stale-cells NOTEBOOK
import cli
import io
import json
import system
import ./notebook { Cell }

// Finds the stale results in a saved notebook, and the order in which to rerun its cells.
data Options { notebook: cli.File }

Options is cli.Cli { notebook as "NOTEBOOK" }

// The notebook couldn't be checked.
type Failure { message: Text }

fn load(file: cli.File) -> List<Cell> {
  saved = io.read(file.path()) catch e { fail Failure { message: "{e.unquoted()}" } }
  notebook.read_cells(saved) catch e {
    problem = match e {
      json.Error(damage) => "not a valid notebook: {damage}"
      notebook.Unsupported(:format(format)) => "its format is {format}, and only format 4 is read"
      notebook.Unsupported(:language(language)) => "its language is {language}, not Python"
    }

    fail Failure { message: "{file}: {problem}" }
  }
}

fn main() -> u8 {
  options = cli.read<Options>("stale-cells") catch e { return cli.report(e) }
  cells = load(options.notebook) catch failure {
    return io.report(2, "stale-cells: {system.unquoted_line(failure.message)}")
  }

  Console.print(cells.size.with_noun("code cell", "code cells"))
  0
}
