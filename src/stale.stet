// Compares the cells' order with their order of execution, to find the stale ones.
import ./supplies { Linked, Scanned, Supply, depends_on, is_supplier }

// What's wrong with one of a cell's supplies.
pub type Cause =
  | ran_later  // The supplier last ran after the cell did.
  | same_run  // They have one run number, from two sessions, so either may have come first.
  | never_ran  // The supplier has no run number.
  | overwritten(Size)  // This other cell changed the name after the supplier, before it was read.
  | supplier_is_stale
  | maybe_twice  // The cell changes the value, and may have done so in an earlier run too.

pub data Reason { supply: Supply, cause: Cause }

pub spec fn ran_before(first: Scanned, second: Scanned) -> Bool {
  first.cell.run is some(earlier) and second.cell.run is some(later) and earlier < later
}

// Whether the cell hasn't run, or changed nothing that any cell reads.
spec fn only_looked(cells: [Scanned], scratch: Scanned) -> Bool {
  scratch.cell.run is none or every reader in cells {
    every name in reader.usage.reads { not scratch.usage.side_effects.has(name) }
  }
}

// Whether every ordinary cell has run, and each before all that follow it. Scratch cells that only
// looked may have run at any time.
pub spec fn ran_in_order(cells: [Scanned]) -> Bool {
  every second in 0..cells.size {
    if cells[second].cell.is_scratch {
      only_looked(cells, cells[second])
    } else {
      every first in 0..second {
        cells[first].cell.is_scratch or ran_before(cells[first], cells[second])
      }
    }
  }
}

// Whether the reader is flagged if it ran before a supplier, or has a supplier that's flagged.
pub spec fn is_flagged_if_due(cells: [Scanned], reasons: [Reason?], reader: Int) -> Bool {
  0 <= reader < reasons.size <= cells.size and every supplier in 0..reader {
    if depends_on(cells, reader, supplier) {
      if ran_before(cells[reader], cells[supplier]) or reasons[supplier] is not none {
        reasons[reader] is not none
      }
    }
  }
}

// Whether the cell both needs the name from that supplier and changes it.
pub spec fn updates(cells: [Scanned], updater: Int, supplier: Int, name: Text) -> Bool {
  is_supplier(cells, supplier, updater, name)
    and cells[updater].usage.changes.has(name)
    and not cells[updater].usage.only_imported.has(name)
}

// Whether the cell supplies one of those before `end` that has a lower run number.
spec fn ran_after_a_dependent(cells: [Scanned], supplier: Int, end: Int) -> Bool {
  any reader in 0..end {
    depends_on(cells, reader, supplier) and ran_before(cells[reader], cells[supplier])
  }
}

// Whether some number between these cells' run numbers is that of no cell.
spec fn has_gap(cells: [Scanned], first: Scanned, second: Scanned) -> Bool {
  first.cell.run is some(earlier)
    and second.cell.run is some(later)
    and any run in earlier + 1..later {
      every scanned in cells { scanned.cell.run != run }
    }
}

pub spec fn may_have_updated_twice(cells: [Scanned], updater: Int, supply: Supply) -> Bool {
  updates(cells, updater, supply.supplier, supply.name)
    and ran_after_a_dependent(cells, updater, cells.size)
    and has_gap(cells, cells[supply.supplier], cells[updater])
}

// Whether the cell is flagged if it may have updated a name twice, and only then for that cause.
pub spec fn is_flagged_if_twice(cells: [Scanned], updater: Int, reason: Reason?) -> Bool {
  if reason is some(found) {
    if found.cause is :maybe_twice { may_have_updated_twice(cells, updater, found.supply) }
  } else {
    every supply: Supply { not may_have_updated_twice(cells, updater, supply) }
  }
}

// Whether running the cell in its turn may destroy the value that the name had.
pub spec fn replaces(scanned: Scanned, name: Text) -> Bool {
  scanned.usage.changes.has(name) and not scanned.usage.only_imported.has(name)
}

// Whether the last run of `other`, or an earlier one that's known, may have come between these two.
spec fn ran_between(other: Scanned, first: Scanned, second: Scanned) -> Bool {
  other.cell.run is not none
    and (not ran_before(other, first) and not ran_before(second, other)
      or other.cell.earlier_run is some(earlier)
        and first.cell.run is some(start)
        and second.cell.run is some(end)
        and start <= earlier <= end)
}

// Whether a third cell changed the name after the supplier ran, and before the reader did. Its
// side effects count if it comes after the reader, is stale or is a scratch cell.
pub spec fn came_between(
  cells: [Scanned],
  reasons: [Reason?],
  reader: Int,
  supply: Supply,
  other: Int,
) -> Bool {
  0 <= other < cells.size
    and other != reader
    and other != supply.supplier
    and is_supplier(cells, supply.supplier, reader, supply.name)
    and ran_before(cells[supply.supplier], cells[reader])
    and ran_between(cells[other], cells[supply.supplier], cells[reader])
    and (replaces(cells[other], supply.name)
      or cells[other].usage.side_effects.has(supply.name)
        and (other > reader or is_flagged(reasons, other) or cells[other].cell.is_scratch))
}

pub spec fn is_flagged(reasons: [Reason?], at: Int) -> Bool {
  0 <= at < reasons.size and reasons[at] is not none
}

// Whether all that the reason says of the reader is so.
pub spec fn is_true(cells: [Scanned], reasons: [Reason?], reader: Int, reason: Reason) -> Bool {
  supplier = reason.supply.supplier
  is_supplier(cells, supplier, reader, reason.supply.name) and match reason.cause {
    :ran_later => ran_before(cells[reader], cells[supplier])
    :same_run =>
      cells[reader].cell.run is not none and cells[reader].cell.run == cells[supplier].cell.run
    :never_ran => cells[reader].cell.run is not none and cells[supplier].cell.run is none
    :overwritten(other) => came_between(cells, reasons, reader, reason.supply, other)
    :supplier_is_stale => is_flagged(reasons, supplier)
    :maybe_twice => may_have_updated_twice(cells, reader, reason.supply)
  }
}

// Whether the cell is given a true reason if it has any, and otherwise none. A reason only rests on
// those of earlier cells, so cells can't make each other stale.
pub spec fn is_judged_rightly(cells: [Scanned], reasons: [Reason?], reader: Int) -> Bool {
  0 <= reader < reasons.size
    and if reasons[reader] is some(reason) {
      is_true(cells, reasons, reader, reason)
    } else {
      every reason: Reason { not is_true(cells, reasons, reader, reason) }
    }
}

// Whether the run numbers show nothing wrong with this supply.
spec fn is_matched(cells: [Scanned], reasons: [Reason?], reader: Int, supply: Supply) -> Bool {
  is_supplier(cells, supply.supplier, reader, supply.name)
    and (cells[reader].cell.run is none or ran_before(cells[supply.supplier], cells[reader]))
    and every other in 0..cells.size { not came_between(cells, reasons, reader, supply, other) }
}

// Says why the value that the reader last saw isn't the one that its supplier last made.
fn mismatch(cells: [Scanned], reader: Size, supply: Supply, earlier: [Reason?]) -> Cause? {
  proved require is_supplier(cells, supply.supplier, reader, supply.name)
  proved require every scanned in cells { scanned.is_consistent() }
  claim if ran_before(cells[reader], cells[supply.supplier]) { result is not none }
  claim if result is some(cause) { is_true(cells, earlier, reader, Reason { supply, cause }) }
  claim if result is none { is_matched(cells, earlier, reader, supply) }

  claim if ran_in_order(cells) and earlier.all(reason => reason is none) { result is none }

  read_at = try cells[reader].cell.run
  supplied_at = cells[supply.supplier].cell.run else return :never_ran
  if supplied_at > read_at { return :ran_later }
  if supplied_at == read_at { return :same_run }
  for other, scanned in cells {
    if other == reader or other == supply.supplier { continue }
    run = scanned.cell.run else continue
    ran_earlier =
      scanned.cell.earlier_run is some(earlier_run) and supplied_at <= earlier_run <= read_at
    if not ran_earlier and (run < supplied_at or run > read_at) { continue }
    if scanned.overwrites(supply.name) { return :overwritten(other) }

    // A sound cell before the reader found the values of a clean run, so it changed nothing else.
    is_out_of_turn = other > reader or earlier[other] is not none or scanned.cell.is_scratch
    if is_out_of_turn and scanned.usage.side_effects.has(supply.name) { return :overwritten(other) }
  }

  none
}

// A fault of the cell's own is preferred to one that it inherits.
fn first_reason(linked: Linked, reader: Size, earlier: [Reason?]) -> Reason? {
  proved require earlier.size == reader and reader < linked.cells.size
  claim every supply in linked.supplies[reader] {
    if ran_before(linked.cells[reader], linked.cells[supply.supplier]) { result is not none }
  }

  claim every supply in linked.supplies[reader] {
    if earlier[supply.supplier] is not none { result is not none }
  }

  claim if ran_in_order(linked.cells) and earlier.all(reason => reason is none) { result is none }
  claim result?.cause is not some(:maybe_twice)
  claim if result is some(reason) { is_true(linked.cells, earlier, reader, reason) }
  claim if result is none {
    every reason: Reason {
      reason.cause is :maybe_twice or not is_true(linked.cells, earlier, reader, reason)
    }
  }

  for at, supply in linked.supplies[reader] {
    // No supply so far gives a cause of the cell's own.
    invariant every done in linked.supplies[reader][..at] {
      is_matched(linked.cells, earlier, reader, done)
    }

    cause = mismatch(linked.cells, reader, supply, earlier) else continue
    return Reason { supply, cause }
  }

  // A true reason can only be about one of those supplies.
  prove every reason: Reason {
    if is_true(linked.cells, earlier, reader, reason) { linked.supplies[reader].has(reason.supply) }
  }

  supply = try linked.supplies[reader].first_where(each => earlier[each.supplier] is not none)
  Reason { supply, cause: :supplier_is_stale }
}

// Says of each cell whether it supplies one that has a lower run number.
fn find_ahead(linked: Linked) -> List<Bool> {
  claim result.size == linked.cells.size
  claim every at in 0..result.size {
    result[at] == ran_after_a_dependent(linked.cells, at, linked.cells.size)
  }

  var is_ahead = List.filled(linked.cells.size, false)
  for reader in 0..linked.cells.size {
    invariant every at in 0..is_ahead.size {
      is_ahead[at] == ran_after_a_dependent(linked.cells, at, reader)
    }

    mark_later_suppliers(linked, reader, edit is_ahead)
  }

  is_ahead
}

fn mark_later_suppliers(linked: Linked, reader: Size, edit is_ahead: [Bool]) {
  proved require reader < linked.cells.size and is_ahead.size == linked.cells.size
  claim every at in 0..is_ahead.size {
    is_ahead[at]
      == ((old is_ahead)[at]
        or depends_on(linked.cells, reader, at)
          and ran_before(linked.cells[reader], linked.cells[at]))
  }

  read_at = linked.cells[reader].cell.run else return
  for supply in linked.supplies[reader] {
    supplied_at = linked.cells[supply.supplier].cell.run else continue
    if supplied_at > read_at { is_ahead[supply.supplier] = true }
  }
}

// A lost run may have been the updater's own. The supplies are in order of use, so this gives the
// first name that the cell uses.
fn repeated_update(linked: Linked, updater: Size) -> Reason? {
  proved require updater < linked.cells.size
  proved require ran_after_a_dependent(linked.cells, updater, linked.cells.size)
  claim is_flagged_if_twice(linked.cells, updater, result)
  claim if result is some(reason) { reason.cause is :maybe_twice }

  updated_at = try linked.cells[updater].cell.run
  for at, supply in linked.supplies[updater] {
    invariant every done in linked.supplies[updater][..at] {
      not may_have_updated_twice(linked.cells, updater, done)
    }

    if not linked.cells[updater].overwrites(supply.name) { continue }
    supplied_at = linked.cells[supply.supplier].cell.run else continue
    if linked.has_lost_run(supplied_at, updated_at) {
      return Reason { supply, cause: :maybe_twice }
    }
  }

  none
}

// Returns a reason for each cell that's stale, and none for the others.
pub fn find(linked: Linked) -> List<Reason?> {
  claim result.size == linked.cells.size
  claim every reader in 0..result.size { is_flagged_if_due(linked.cells, result, reader) }
  claim every at in 0..result.size { is_flagged_if_twice(linked.cells, at, result[at]) }
  claim every at in 0..result.size { is_judged_rightly(linked.cells, result, at) }
  claim if ran_in_order(linked.cells) { result.all(reason => reason is none) }

  is_ahead = find_ahead(linked)
  var reasons = List<Reason?>()
  for at in 0..linked.cells.size {
    reason = first_reason(linked, at, reasons)
    reasons.push(if reason is none and is_ahead[at] { repeated_update(linked, at) } else { reason })
  }

  reasons
}
