// Compares the cells' order with their order of execution, to find the stale ones.
import ./supplies { Linked, Scanned, Supply, is_supplier }

// What's wrong with one of a cell's supplies.
pub type Cause =
  | ran_later  // The supplier last ran after the cell did.
  | same_run  // They have one run number, from two sessions, so either may have come first.
  | never_ran  // The supplier has no run number.
  | overwritten(Size)  // This other cell changed the name after the supplier, before it was read.
  | supplier_is_stale

pub data Reason { supply: Supply, cause: Cause }

// Whether the cell may have changed the name from run `first` to run `last`.
fn changed_during(scanned: Scanned, name: Text, first: Int, last: Int) -> Bool {
  scanned.cell.run is some(run) and first <= run <= last and scanned.overwrites(name)
}

// Says why the value that the reader last saw isn't the one that its supplier last made.
fn mismatch(cells: [Scanned], reader: Size, supply: Supply) -> Cause? {
  read_at = try cells[reader].cell.run
  supplied_at = cells[supply.supplier].cell.run else return :never_ran
  if supplied_at > read_at { return :ran_later }
  if supplied_at == read_at { return :same_run }
  for other, scanned in cells {
    if other == reader or other == supply.supplier { continue }
    if changed_during(scanned, supply.name, supplied_at, read_at) { return :overwritten(other) }
  }

  none
}

// A fault of the cell's own is preferred to one that it inherits.
fn first_reason(linked: Linked, reader: Size, earlier: [Reason?]) -> Reason? {
  for supply in linked.supplies[reader] {
    if mismatch(linked.cells, reader, supply) is some(cause) { return Reason { supply, cause } }
  }

  supply = try linked.supplies[reader].first_where(each => earlier[each.supplier] is not none)
  Reason { supply, cause: :supplier_is_stale }
}

// Returns a reason for each cell that's stale, and none for the others.
pub fn find(linked: Linked) -> List<Reason?> {
  var reasons = List<Reason?>()
  for reader in 0..linked.cells.size { reasons.push(first_reason(linked, reader, reasons)) }
  reasons
}
