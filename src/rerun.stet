// Chooses the cells to rerun in the kernel that the notebook was saved from.
//
// The stale cells aren't always enough. Rerunning `df["kg"] *= 40` would multiply the column twice,
// so the cell that loads df has to run first, and that would leave its other readers stale.
import ./supplies { Linked, Scanned, Supply }

// Whether the kernel is known to hold the value as its supplier left it.
fn is_intact(cells: [Scanned], supply: Supply) -> Bool {
  supplied_at = cells[supply.supplier].cell.run else return false
  for other, scanned in cells {
    if other == supply.supplier { continue }
    if scanned.cell.run is some(run) and run >= supplied_at and scanned.overwrites(supply.name) {
      return false
    }
  }

  true
}

// Adds every cell that depends on a chosen one.
fn choose_dependents(linked: Linked, edit is_chosen: [Bool]) {
  for reader, supplies in linked.supplies {
    if supplies.any(supply => is_chosen[supply.supplier]) { is_chosen[reader] = true }
  }
}

// The position of the first chosen cell that overwrites each name.
fn first_overwriters(cells: [Scanned], is_chosen: [Bool]) -> Map<Text, Size> {
  var overwriters = Map<Text, Size>()
  for at, scanned in cells {
    if not is_chosen[at] { continue }
    for name in scanned.usage.changes {
      if scanned.overwrites(name) { _ = overwriters.get_or_insert(name, at) }
    }
  }

  overwriters
}

// Adds each supplier that has to put a value back for a chosen cell, because it's gone already or
// an earlier chosen cell will overwrite it. Returns whether there were any.
fn choose_restorers(linked: Linked, edit is_chosen: [Bool]) -> Bool {
  overwriters = first_overwriters(linked.cells, is_chosen)
  var has_added = false
  for reader in reverse 0..linked.cells.size {
    if not is_chosen[reader] { continue }
    for supply in linked.supplies[reader] {
      if is_chosen[supply.supplier] { continue }
      is_at_risk = overwriters.get(supply.name) is some(overwriter) and overwriter < reader
      if is_at_risk or not is_intact(linked.cells, supply) {
        is_chosen[supply.supplier] = true
        has_added = true
      }
    }
  }

  has_added
}

fn choose(linked: Linked, is_stale: [Bool]) -> List<Bool> {
  var is_chosen = copy is_stale
  loop {
    choose_dependents(linked, edit is_chosen)
    if not choose_restorers(linked, edit is_chosen) { return is_chosen }
  }
}

// Returns the positions of the cells to rerun, in order.
pub fn plan(linked: Linked, is_stale: [Bool]) -> List<Size> {
  require is_stale.size == linked.cells.size

  var positions = List<Size>()
  for at, is_chosen in choose(linked, is_stale) {
    if is_chosen { positions.push(at) }
  }

  positions
}
