// stale-cells [--list] NOTEBOOK
//
// Exits with 0 if nothing was found, 1 if something was, and 2 if the notebook wasn't checked.
import cli
import io
import json
import system
import ./audit { Audit }
import ./notebook { Cell }
import ./report
import ./scanner { Scanner }
import ./supplies { Scanned }

// Finds the stale results in a saved notebook, and the order in which to rerun its cells.
data Options {
  notebook: cli.File,
  list: Bool,  // print only the numbers of the cells to rerun
}

Options is cli.Cli { notebook as "NOTEBOOK" }

type Failure { message: Text }

fn load(file: cli.File) -> List<Cell> {
  saved = io.read(file.path()) catch e { fail Failure { message: "{e.unquoted()}" } }
  notebook.read_cells(saved) catch e {
    problem = match e {
      json.Error(damage) => "not a valid notebook: {damage}"
      notebook.Unsupported(:format(format)) => "its format is {format}, and only format 4 is read"
      notebook.Unsupported(:language(language)) => "its language is {language}, not Python"
    }

    fail Failure { message: "{file}: {problem}" }
  }
}

fn scan(cells: [Cell]) -> List<Scanned> {
  sources = cells.map(cell => cell.source)
  scratch = Set.of(List.filled_by(cells.size, at => at).filter(at => cells[at].is_scratch))
  usages =
    Scanner.scan(sources, notebook.count_run_first(cells), notebook.likely_history(cells), scratch)
  List.filled_by(cells.size, at => Scanned { cell: cells[at], usage: usages[at] })
}

fn print_findings(found: Audit, only_list: Bool) {
  output = if only_list { report.rerun_list(found) } else { report.full(found) }
  io.write_stdout(output) catch e { fail Failure { message: "the output is incomplete: {e}" } }

  warnings = report.warnings(found)
  if only_list and not warnings.is_empty() { io.print_error(warnings.trim_end()) }
}

fn run(options: Options) -> u8 {
  found = Audit.of(scan(load(options.notebook)))
  print_findings(found, options.list)
  if found.is_clean() { 0 } else { 1 }
}

fn main() -> u8 {
  options = cli.read<Options>("stale-cells") catch e { return cli.report(e) }
  run(options) catch failure {
    io.report(2, "stale-cells: {system.unquoted_line(failure.message)}")
  }
}
