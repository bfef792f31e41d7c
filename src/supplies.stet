// Finds the supplier of each name that a cell reads. Here and in the modules that build on this
// one, a cell is known by its position in a list, which isn't its number on the page.
import ./notebook { Cell }
import ./scanner { Usage }

pub data Scanned { cell: Cell, usage: Usage }

// Whether running the cell may destroy a value that another cell gave the name.
pub fn Scanned.overwrites(self, name: Text) -> Bool {
  @usage.changes.has(name) and not @usage.constants.has(name)
}

// A cell gets the value of `name` from the cell at `supplier`.
pub data Supply { name: Text, supplier: Size }

// Whether the cell at `supplier` is the last before `reader` to change a name that `reader` reads.
pub spec fn is_supplier(cells: [Scanned], supplier: Int, reader: Int, name: Text) -> Bool {
  0 <= supplier < reader < cells.size
    and cells[reader].usage.reads.has(name)
    and cells[supplier].usage.changes.has(name)
    and every between in supplier + 1..reader { not cells[between].usage.changes.has(name) }
}

pub type Linked { pub readonly cells: List<Scanned>, pub readonly supplies: List<List<Supply>> }
  claim @supplies.size == @cells.size
  // Each cell's supplies are the true ones,
  claim every reader in 0..@cells.size {
    every supply in @supplies[reader] { is_supplier(@cells, supply.supplier, reader, supply.name) }
  }
  // and none is left out.
  claim every reader in 0..@cells.size {
    every supplier in 0..reader {
      every name in @cells[reader].usage.reads {
        if is_supplier(@cells, supplier, reader, name) {
          @supplies[reader].has(Supply { name, supplier })
        }
      }
    }
  }

pub fn Linked.new(take cells: List<Scanned>) -> Linked {
  claim identical(result.cells, old cells)

  var supplies = List<List<Supply>>(), last_changer = Map<Text, Size>()
  for at, scanned in cells {
    supplies.push(supplies_of(scanned.usage.reads, last_changer))
    for name in scanned.usage.changes { last_changer[name] = at }
  }

  Linked { cells, supplies }
}

fn supplies_of(reads: [Text], last_changer: Map<Text, Size>) -> List<Supply> {
  var supplies = List<Supply>()
  for name in reads {
    if last_changer.get(name) is some(supplier) { supplies.push(Supply { name, supplier }) }
  }

  supplies
}

// The position of the first cell that defines each name.
pub fn first_definers(cells: [Scanned]) -> Map<Text, Size> {
  var definers = Map<Text, Size>()
  for at, scanned in cells {
    for name in scanned.usage.defines { _ = definers.get_or_insert(name, at) }
  }

  definers
}
