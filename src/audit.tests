import ./samples { page }

type Name = a | b | c | d

// Any cell may define a name, so some wait for one further down, and some need each other.
data Drawn { changes: (Name, Name?), reads: (Name?, Name?), run: u8? }

fn cells_for(drawn: [Drawn]) -> List<Scanned> {
  lines = drawn.map(cell => {
    changes = "{cell.changes.0.name} {cell.changes.1?.name else ""}"
    "{changes} = {cell.reads.0?.name else ""} {cell.reads.1?.name else ""}"
  })

  var rows = List<(Int?, Str)>()
  for at, line in lines { rows.push((drawn[at].run.map(run => Int(run) % 16), line)) }
  page(rows)
}

fn numbers(audit: Audit) -> List<Int> { audit.cells.map(scanned => scanned.cell.number) }

// The proof of rule 4 takes the order to be the same afterwards.
test "following the list keeps the order of any page, and leaves nothing stale" (
  drawn: List<Drawn>,
) {
  var cells = cells_for(drawn)
  first = Audit.of(cells)
  for turn, at in first.rerun { cells[first.cells[at].cell.number - 1].cell.run = 16 + turn }

  later = Audit.of(cells)
  expect numbers(later) == numbers(first)
  expect later.rerun.is_empty()
}
