// Makes scanned cells for the tests that leave Python out.
import ./notebook { Cell }
import ./scanner { Usage }
import ./supplies { Scanned }

// Each row is a cell's run number and a line such as "a b = c d", which defines a and b from c and
// d. A name on both sides is changed and not defined.
pub fn page(rows: [(Int?, Str)]) -> List<Scanned> {
  var cells = List<Scanned>()
  for at, (run, line) in rows {
    (left, some(right)) = line.cut('=') else panic("a sample cell needs an =")
    reads = right.words().map(word => Text(word))
    changes = Set.of(left.words().map(word => Text(word)))
    usage = Usage { reads, defines: changes.difference(Set.of(reads)), changes }
    cells.push(Scanned { cell: Cell { number: at + 1, source: line, run }, usage })
  }

  cells
}
