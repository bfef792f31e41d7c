import ./samples { page }
import ./stale

fn plan_for(cells: [Scanned]) -> List<Size> {
  linked = Linked.new(cells)
  plan(linked, stale.find(linked).map(reason => reason is not none))
}

test "stale cells are listed once, after their suppliers" {
  expect plan_for(page([(9, "a ="), (2, "b = a"), (3, "c = a"), (4, "= b c"), (5, "d =")]))
    == [1, 2, 3]
}

test "a value that was changed in place is made again first, and its other readers follow" {
  expect plan_for(page([(1, "df ="), (2, "= df"), (5, "rate ="), (4, "df = df rate")])) == [0, 1, 3]
}

test "a value that has just been made again isn't made a third time" {
  expect plan_for(page([(4, "df ="), (2, "df = df"), (3, "df = df")])) == [1, 2]
}

test "a value that the rerun would overwrite is put back" {
  expect plan_for(page([(5, "a ="), (2, "x = a"), (3, "x ="), (4, "= x a")])) == [1, 2, 3]
}

test "a cell that never ran is listed if a stale one needs it" {
  expect plan_for(page([(none, "a ="), (none, "b ="), (1, "= a")])) == [0, 2]
}

type Name = a | b | c | d

// A cell that runs once, in its turn, or never.
data Drawn { reads: List<Name>, changes: List<Name>, turn: u8? }

// A model of the kernel. A value is a number for the cell that made it and all that went into it.
type Kernel {
  cells: List<Scanned>,
  values: Map<Text, Int> = Map(),
  results: Map<Int, Int> = Map(),
  runs: Int = 0,
}

fn Kernel.run(edit self, at: Int, edit numbering: Map<List<Int>, Int>) {
  inputs = @cells[at].usage.reads.map(name => @values.get(name) else -1)
  result = Int(numbering.get_or_insert([at] + inputs, numbering.size))
  for name in @cells[at].usage.changes { @values[name] = result }
  @results[at] = result
  @runs += 1
  @cells[at].cell.run = @runs
}

// The first cell defines every name, so that no cell lacks a supplier.
fn cells_for(drawn: [Drawn]) -> List<Scanned> {
  lines = drawn.map(cell => {
    changes = cell.changes.first_items(2).map(name => name.name).join(" ")
    "{changes} = {cell.reads.first_items(2).map(name => name.name).join(" ")}"
  })

  var rows: List<(Int?, Str)> = [(none, "a b c d =")]
  for line in lines { rows.push((none, line)) }
  page(rows)
}

test "following the list gives a clean run's results, and leaves nothing stale" (
  drawn: List<Drawn>,
  first_turn: u8,
) {
  cells = cells_for(drawn)
  var numbering = Map<List<Int>, Int>(), clean = Kernel { cells }, kernel = Kernel { cells }
  for at in 0..cells.size { clean.run(at, edit numbering) }
  expect plan_for(clean.cells).is_empty()

  var turns = [(first_turn, 0)] + List<(u8, Int)>()
  for at, cell in drawn {
    if cell.turn is some(turn) { turns.push((turn, at + 1)) }
  }

  for (_, at) in turns.sorted() { kernel.run(at, edit numbering) }
  for at in plan_for(kernel.cells) { kernel.run(at, edit numbering) }
  for at, result in kernel.results { expect clean.results.get(at) == result }
  expect plan_for(kernel.cells).is_empty()
}

test "after a run from the top and any one cell again, the list mends every other cell" (
  drawn: List<Drawn>,
  earlier_runs: u8,
) {
  cells = cells_for(drawn)
  var numbering = Map<List<Int>, Int>(), clean = Kernel { cells, runs: earlier_runs }
  for at in 0..cells.size { clean.run(at, edit numbering) }

  for again in 0..cells.size {
    var kernel = copy clean
    kernel.run(again, edit numbering)
    for at in plan_for(kernel.cells) { kernel.run(at, edit numbering) }
    for at, result in kernel.results { expect at == again or clean.results.get(at) == result }
    expect plan_for(kernel.cells).is_empty()
  }
}

test "however often the cells ran, following the list leaves nothing stale" (
  drawn: List<Drawn>,
  history: List<u8>,
) {
  var numbering = Map<List<Int>, Int>(), kernel = Kernel { cells: cells_for(drawn) }
  for pick in history { kernel.run(Int(pick) % kernel.cells.size, edit numbering) }
  for at in plan_for(kernel.cells) { kernel.run(at, edit numbering) }
  expect plan_for(kernel.cells).is_empty()
}
