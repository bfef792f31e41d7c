// Finds the supplier of each name that a cell reads. Here and in the modules that build on this
// one, a cell is known by its position in a list, which isn't its number on the page.
import ./notebook { Cell }
import ./scanner { Usage }

pub data Scanned { cell: Cell, usage: Usage }

// A scratch cell takes no part in a clean run, and only such a cell has an earlier run.
pub fn Scanned.is_consistent(self) -> Bool {
  if not @cell.is_scratch { return @cell.earlier_run is none }
  @usage.reads.is_empty()
    and @usage.changes.is_empty()
    and if @cell.earlier_run is some(earlier) {
      @cell.run is some(run) and earlier < run
    } else {
      true
    }
}

// Whether running the cell may destroy a value that another cell gave the name.
pub fn Scanned.overwrites(self, name: Text) -> Bool {
  @usage.changes.has(name) and not @usage.only_imported.has(name)
}

// A cell gets the value of `name` from the cell at `supplier`.
pub data Supply { name: Text, supplier: Size }

spec fn is_last_changer(cells: [Scanned], changer: Int, end: Int, name: Text) -> Bool {
  0 <= changer < end <= cells.size
    and cells[changer].usage.changes.has(name)
    and every later in changer + 1..end { not cells[later].usage.changes.has(name) }
}

// Whether the cell at `supplier` is the last before `reader` to change a name that `reader` reads.
pub spec fn is_supplier(cells: [Scanned], supplier: Int, reader: Int, name: Text) -> Bool {
  0 <= reader < cells.size
    and cells[reader].usage.reads.has(name)
    and is_last_changer(cells, supplier, reader, name)
}

pub spec fn depends_on(cells: [Scanned], reader: Int, supplier: Int) -> Bool {
  0 <= reader < cells.size
    and any name in cells[reader].usage.reads { is_supplier(cells, supplier, reader, name) }
}

// Whether these are the reader's true supplies, with none left out.
pub spec fn are_supplies(cells: [Scanned], reader: Int, supplies: [Supply]) -> Bool {
  (every supply in supplies { is_supplier(cells, supply.supplier, reader, supply.name) })
    and every supplier: Size, name: Text {
      if is_supplier(cells, supplier, reader, name) { supplies.has(Supply { name, supplier }) }
    }
}

spec fn are_runs(cells: [Scanned], runs: Set<Int>) -> Bool {
  every run: Int {
    runs.has(run) == any scanned in cells { scanned.cell.run == run }
  }
}

pub type Linked {
  pub readonly cells: List<Scanned>,
  pub readonly supplies: List<List<Supply>>,
  runs: Set<Int>,
}
  claim are_runs(@cells, @runs)
  claim @supplies.size == @cells.size
  claim every scanned in @cells { scanned.is_consistent() }
  claim every reader in 0..@cells.size { are_supplies(@cells, reader, @supplies[reader]) }

spec fn has_last_changers(cells: [Scanned], end: Int, last_changer: Map<Text, Size>) -> Bool {
  (every name, changer in last_changer { is_last_changer(cells, changer, end, name) })
    and every changer in 0..end {
      changer < cells.size and every name in cells[changer].usage.changes { last_changer.has(name) }
    }
}

pub fn Linked.new(take cells: List<Scanned>) -> Linked {
  require cells.all(scanned => scanned.is_consistent())
  claim identical(result.cells, old cells)

  var supplies = List<List<Supply>>(), last_changer = Map<Text, Size>()
  for at, scanned in cells {
    invariant supplies.size == at and has_last_changers(cells, at, last_changer)

    supplies.push(supplies_of(cells, at, last_changer))
    record_changes(scanned.usage.changes, at, edit last_changer)
  }

  runs = Set.of(cells.filter_map(scanned => scanned.cell.run))
  Linked { cells, supplies, runs }
}

// Whether some number from `start` up to `end` is no cell's run number. This stops at the first
// such number, so it takes no more steps than there are cells.
pub fn Linked.has_lost_run(self, start: Int, end: Int) -> Bool {
  claim result == any run in start..end {
    every scanned in @cells { scanned.cell.run != run }
  }

  for run in start..end {
    if not @runs.has(run) { return true }
  }

  false
}

fn record_changes(changes: Set<Text>, at: Size, edit last_changer: Map<Text, Size>) {
  claim every name: Text {
    if changes.has(name) {
      last_changer.get(name) == at
    } else {
      last_changer.get(name) == (old last_changer).get(name)
    }
  }

  for name in changes { last_changer[name] = at }
}

fn supplies_of(cells: [Scanned], reader: Size, last_changer: Map<Text, Size>) -> List<Supply> {
  proved require reader < cells.size and has_last_changers(cells, reader, last_changer)
  claim are_supplies(cells, reader, result)

  reads = cells[reader].usage.reads
  var supplies = List<Supply>()
  for at, name in reads {
    invariant every done in reads[..at] {
      if last_changer.get(done) is some(supplier) { supplies.has(Supply { name: done, supplier }) }
    }

    if last_changer.get(name) is some(supplier) { supplies.push(Supply { name, supplier }) }
  }

  supplies
}

pub spec fn is_defined(cells: [Scanned], name: Text) -> Bool {
  any scanned in cells { scanned.usage.defines.has(name) }
}

pub spec fn is_first_definer(cells: [Scanned], definer: Int, name: Text) -> Bool {
  0 <= definer < cells.size
    and cells[definer].usage.defines.has(name)
    and every earlier in 0..definer { not cells[earlier].usage.defines.has(name) }
}

// The position of the first cell that defines each name.
pub fn first_definers(cells: [Scanned]) -> Map<Text, Size> {
  claim every name: Text { result.has(name) == is_defined(cells, name) }
  claim every name, definer in result { is_first_definer(cells, definer, name) }

  var definers = Map<Text, Size>()
  for at, scanned in cells {
    for name in scanned.usage.defines { _ = definers.get_or_insert(name, at) }
  }

  definers
}
