// Reads the code cells of a saved Jupyter notebook, in format 4.
import json

pub data Cell {
  number: Int,  // The cell's place on the page, from 1. Text cells are counted too.
  source: Text,
  run: Int?,  // The N of `In [N]`, or none if the cell hasn't run.
  has_output: Bool = false,
  has_error: Bool = false,   // Whether its last run ended in an error.
  is_scratch: Bool = false,  // Whether it's only a quick look, which a clean run skips.
  // The number of a scratch cell's run before that, if the others show it.
  earlier_run: Int? = none,
}

// A scratch cell is no part of the analysis, so its error doesn't count.
pub fn Cell.is_failure(self) -> Bool { @has_error and not @is_scratch }

pub type Unsupported = format(Int) | language(Text)

// Jupyter saves a source as a list of lines, and other editors as one string.
fn read_source(node: json.Node) -> Text {
  if node.as_text() is some(whole) { return whole }
  node.list(f: line => line.text()).join("")
}

fn read_language(metadata: json.Node) -> Text? {
  declared = metadata.at("kernelspec").at("language").opt_text()
  declared else metadata.at("language_info").at("name").opt_text()
}

fn has_output(cell: json.Node) -> Bool {
  cell.at("outputs").as_list() is some(outputs) and outputs.count() > 0
}

fn has_error(cell: json.Node) -> Bool {
  cell.at("outputs").as_list() is some(outputs)
    and outputs.any(output => output.at("output_type").as_text() == "error")
}

fn is_scratch(cell: json.Node) -> Bool {
  cell.at("metadata").at("tags").as_list() is some(tags)
    and tags.any(tag => tag.as_text() == "scratch")
}

// Notes the earlier run of a scratch cell, if the run numbers are just those of a run down the page
// and then that cell once more.
fn note_earlier_run(edit cells: [Cell]) {
  runs = cells.filter_map(cell => cell.run)
  last = runs.max() else return
  start = last - runs.size
  turn = runs.find(last) else return
  for at, run in runs {
    if start < 1 or at != turn and run != start + at { return }
  }

  edit again = cells.first_where(cell => cell.run == last) else return
  if again.is_scratch { again.earlier_run = start + turn }
}

pub fn read_cells(saved: [u8]) -> List<Cell> {
  // Python writes NaN in the saved data of a chart.
  document = json.parse(json.make_strict(saved, :null))
  format = document.at("nbformat").int()
  if format != 4 { fail Unsupported.format(format) }
  if read_language(document.at("metadata")) is some(language) {
    if not language.lower_ascii().contains("python") { fail Unsupported.language(language) }
  }

  var cells = List<Cell>(), number = 0
  for node in document.at("cells").items() {
    number += 1
    if node.at("cell_type").text() != "code" { continue }
    source = read_source(node.at("source"))
    run = node.at("execution_count").opt_int(min: 0)
    cells.push(Cell {
      number,
      source,
      run,
      has_output: has_output(node),
      has_error: has_error(node),
      is_scratch: is_scratch(node),
    })
  }

  note_earlier_run(edit cells)
  cells
}

// How many cells at the top were the first to run in their session, in the order of the page, as
// after "Restart and run all". Nothing below them had run at the time, apart from scratch cells.
pub fn count_run_first(cells: [Cell]) -> Size {
  scratch_runs = Set.of(
    cells.filter_map(cell => if cell.is_scratch { cell.run } else { none })
      + cells.filter_map(cell => cell.earlier_run)
  )
  var runs = 0, count: Size = 0
  for at, cell in cells {
    if cell.is_scratch { continue }
    run = cell.run else continue
    while runs + 1 < run and scratch_runs.has(runs + 1) { runs += 1 }
    if run != runs + 1 { break }
    runs = run
    count = at + 1
  }

  count
}

// The positions of the cells in the order that they ran. Where run numbers are missing, the cells
// that were passed over on the page, and ran later, are taken to have had a first run there, as
// far as those numbers go. A look at a scratch cell doesn't say how far down the analyst had got.
pub fn likely_history(cells: [Cell]) -> List<Int> {
  var runs = List<(Int, Int)>()
  for at, cell in cells {
    if cell.run is some(run) { runs.push((run, at)) }
  }

  var history = List<Int>(), last_run = 0, reached = 0
  for (run, at) in runs.sorted() {
    var lost_runs = run - last_run - 1
    for passed in reached..at {
      if lost_runs > 0 and cells[passed].run is some(later) and later > run {
        history.push(passed)
        lost_runs -= 1
        reached = passed + 1
      }
    }

    history.push(at)
    last_run = run
    if not cells[at].is_scratch { reached = max(reached, at + 1) }
  }

  history
}
