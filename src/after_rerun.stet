// Proves that following the rerun list leaves nothing stale.
part of audit

// Whether `after` is the cell as it's saved once the list has been followed. Python has to say the
// same of it as before, apart from the side effects of a cell that ran again.
spec fn is_saved_again(cells: [Scanned], listed: [Size], at: Int, after: Scanned) -> Bool {
  0 <= at < cells.size
    and after.cell.is_scratch == cells[at].cell.is_scratch
    and (after.cell.earlier_run is none or after.cell.earlier_run == cells[at].cell.earlier_run)
    and after.usage.reads == cells[at].usage.reads
    and (every name: Text {
      after.usage.changes.has(name) == cells[at].usage.changes.has(name)
        and after.usage.only_imported.has(name) == cells[at].usage.only_imported.has(name)
    })
    and if listed.has(at) {
      after.cell.run is not none
        and every scanned in cells { scanned.cell.run is none or stale.ran_before(scanned, after) }
    } else {
      after.cell.run == cells[at].cell.run
        and every name in after.usage.side_effects { cells[at].usage.side_effects.has(name) }
    }
}

// Whether the listed cells have run again, in the list's order, and no others have.
spec fn was_followed(cells: [Scanned], listed: [Size], after: [Scanned]) -> Bool {
  after.size == cells.size
    and (every at in 0..cells.size { is_saved_again(cells, listed, at, after[at]) })
    and every later in 0..listed.size {
      listed[later] < after.size and every earlier in 0..later {
        listed[earlier] < after.size
          and stale.ran_before(after[listed[earlier]], after[listed[later]])
      }
    }
}

pub proof fn following_the_list_leaves_nothing_stale(page: [Scanned], later_page: [Scanned]) {
  require was_followed(Audit.of(page).cells, Audit.of(page).rerun, Audit.of(later_page).cells)
  claim is_left_alone(Audit.of(later_page))

  none_is_flagged(Audit.of(page), Audit.of(later_page), later_page.size)
}

// Whether `later` is an audit of the same cells, after the list of `first` was followed.
spec fn is_follow_up(first: Audit, later: Audit) -> Bool {
  was_followed(first.cells, first.rerun, later.cells)
    and (every scanned in first.cells { scanned.is_consistent() })
    and first.stale.size == first.cells.size
    and later.stale.size == later.cells.size
    and (every at in 0..first.cells.size { stale.is_judged_rightly(first.cells, first.stale, at) })
    and (every at in 0..later.cells.size { stale.is_judged_rightly(later.cells, later.stale, at) })
    and has_stale(first.rerun, first.stale)
    and (every at in first.rerun {
      at < first.cells.size and not first.cells[at].cell.is_scratch
    })
    and rerun.is_rising(first.rerun)
    and rerun.is_sound(first.cells, first.rerun)
}

proof fn none_is_flagged(first: Audit, later: Audit, end: Int) {
  require is_follow_up(first, later) and 0 <= end <= later.cells.size
  claim every at in 0..end { later.stale[at] is none }

  if end > 0 {
    none_is_flagged(first, later, end - 1)
    if later.stale[end - 1] is some(reason) { reason_is_false(first, later, end - 1, reason) }
  }
}

proof fn reason_is_false(first: Audit, later: Audit, reader: Size, reason: Reason) {
  require is_follow_up(first, later) and reader < later.cells.size
  require every at in 0..reader { later.stale[at] is none }
  claim not stale.is_true(later.cells, later.stale, reader, reason)

  if stale.is_true(later.cells, later.stale, reader, reason) {
    supplier_ran_first(first, later, reader, reason.supply)
    if reason.cause is :overwritten(other) {
      nothing_came_between(first, later, reader, reason.supply, other)
    }

    prove every dependent: Size, name: Text {
      if is_supplier(later.cells, reader, dependent, name) {
        not stale.ran_before(later.cells[dependent], later.cells[reader])
      }
    } by {
      supplier_ran_first(first, later, dependent, Supply { name, supplier: reader })
    }
  }
}

proof fn supplier_ran_first(first: Audit, later: Audit, reader: Size, supply: Supply) {
  require is_follow_up(first, later)
  require is_supplier(later.cells, supply.supplier, reader, supply.name)
  claim is_supplier(first.cells, supply.supplier, reader, supply.name)
  claim later.cells[reader].cell.run is none
    or stale.ran_before(later.cells[supply.supplier], later.cells[reader])

  // A listed reader has its values. Any other wasn't stale, and its supplier hasn't run again.
  if not first.rerun.has(reader) {
    prove depends_on(first.cells, reader, supply.supplier)
    prove not stale.is_true(first.cells, first.stale, reader, Reason { supply, cause: :ran_later })
    prove not stale.is_true(first.cells, first.stale, reader, Reason { supply, cause: :same_run })
    prove not stale.is_true(first.cells, first.stale, reader, Reason { supply, cause: :never_ran })
  }
}

proof fn nothing_came_between(
  first: Audit,
  later: Audit,
  reader: Size,
  supply: Supply,
  other: Size,
) {
  require is_follow_up(first, later) and reader < later.cells.size
  require every at in 0..reader { later.stale[at] is none }
  require is_supplier(first.cells, supply.supplier, reader, supply.name)
  claim not stale.came_between(later.cells, later.stale, reader, supply, other)

  // A cell with an earlier run is a scratch cell, which hasn't run again. That run came before its
  // last.
  if other < later.cells.size and later.cells[other].cell.earlier_run is some(earlier) {
    prove first.cells[other].cell.is_scratch and not first.rerun.has(other)
    prove first.cells[other].cell.run is some(run) and earlier < run
  }

  // If the reader wasn't listed, the same cell would have made it stale the first time.
  reason = Reason { supply, cause: :overwritten(other) }
  prove first.rerun.has(reader) or not stale.is_true(first.cells, first.stale, reader, reason)
}
