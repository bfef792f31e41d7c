// Compares the cells' order with their order of execution, to find the stale ones.
import ./supplies { Linked, Scanned, Supply, depends_on, is_supplier }

// What's wrong with one of a cell's supplies.
pub type Cause =
  | ran_later  // The supplier last ran after the cell did.
  | same_run  // They have one run number, from two sessions, so either may have come first.
  | never_ran  // The supplier has no run number.
  | overwritten(Size)  // This other cell changed the name after the supplier, before it was read.
  | supplier_is_stale

pub data Reason { supply: Supply, cause: Cause }

pub spec fn ran_before(first: Scanned, second: Scanned) -> Bool {
  first.cell.run is some(earlier) and second.cell.run is some(later) and earlier < later
}

// Whether every cell has run, and each before all that follow it.
pub spec fn ran_in_order(cells: [Scanned]) -> Bool {
  every second in 0..cells.size {
    every first in 0..second { ran_before(cells[first], cells[second]) }
  }
}

// Whether the reader is flagged if it ran before a supplier, or has a supplier that's flagged.
pub spec fn is_flagged_if_due(cells: [Scanned], reasons: [Reason?], reader: Int) -> Bool {
  0 <= reader < reasons.size <= cells.size and every supplier in 0..reader {
    if depends_on(cells, reader, supplier) {
      if ran_before(cells[reader], cells[supplier]) or reasons[supplier] is not none {
        reasons[reader] is not none
      }
    }
  }
}

// Whether the cell may have changed the name from run `first` to run `last`.
fn changed_during(scanned: Scanned, name: Text, first: Int, last: Int) -> Bool {
  scanned.cell.run is some(run) and first <= run <= last and scanned.overwrites(name)
}

// Says why the value that the reader last saw isn't the one that its supplier last made.
fn mismatch(cells: [Scanned], reader: Size, supply: Supply) -> Cause? {
  proved require is_supplier(cells, supply.supplier, reader, supply.name)
  claim if ran_before(cells[reader], cells[supply.supplier]) { result is not none }
  claim if ran_in_order(cells) { result is none }

  read_at = try cells[reader].cell.run
  supplied_at = cells[supply.supplier].cell.run else return :never_ran
  if supplied_at > read_at { return :ran_later }
  if supplied_at == read_at { return :same_run }
  for other, scanned in cells {
    if other == reader or other == supply.supplier { continue }
    if changed_during(scanned, supply.name, supplied_at, read_at) { return :overwritten(other) }
  }

  none
}

// A fault of the cell's own is preferred to one that it inherits.
fn first_reason(linked: Linked, reader: Size, earlier: [Reason?]) -> Reason? {
  proved require earlier.size == reader and reader < linked.cells.size
  claim every supply in linked.supplies[reader] {
    if ran_before(linked.cells[reader], linked.cells[supply.supplier]) { result is not none }
  }

  claim every supply in linked.supplies[reader] {
    if earlier[supply.supplier] is not none { result is not none }
  }

  claim if ran_in_order(linked.cells) and earlier.all(reason => reason is none) { result is none }

  for supply in linked.supplies[reader] {
    if mismatch(linked.cells, reader, supply) is some(cause) { return Reason { supply, cause } }
  }

  supply = try linked.supplies[reader].first_where(each => earlier[each.supplier] is not none)
  Reason { supply, cause: :supplier_is_stale }
}

// Returns a reason for each cell that's stale, and none for the others.
pub fn find(linked: Linked) -> List<Reason?> {
  claim result.size == linked.cells.size
  claim every reader in 0..result.size { is_flagged_if_due(linked.cells, result, reader) }
  claim if ran_in_order(linked.cells) { result.all(reason => reason is none) }

  var reasons = List<Reason?>()
  for reader in 0..linked.cells.size { reasons.push(first_reason(linked, reader, reasons)) }

  reasons
}
