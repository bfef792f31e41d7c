// Puts together all that's found about a notebook.
import ./missing { Missing }
import ./order
import ./rerun
import ./stale { Reason }
import ./supplies { Linked, Scanned }

// `cells` is in the order of a clean run, and the other fields name a cell by its position there.
pub data Audit {
  cells: List<Scanned>,
  stale: List<Reason?>,
  missing: List<List<Missing>>,
  rerun: List<Size>,
}

pub fn Audit.of(page: [Scanned]) -> Audit {
  // Every cell is checked, once.
  claim is_permutation(result.cells, page)
  claim result.stale.size == page.size and result.missing.size == page.size

  // A cell that ran before a supplier is stale, and so is everything that depends on it.
  claim every at in 0..page.size { stale.is_flagged_if_due(result.cells, result.stale, at) }

  // The list has each stale cell once, after its suppliers, and each cell that a rerun makes stale.
  claim every at in 0..page.size {
    if result.stale[at] is not none { result.rerun.has(at) }
  }

  claim rerun.is_in_order(result.cells, result.rerun)
  claim rerun.has_dependents(result.cells, result.rerun)

  // Cells that ran in the order of a clean run are left alone.
  claim if stale.ran_in_order(result.cells) { result.rerun.is_empty() }

  // A name that's defined nowhere is reported for each cell that uses it.
  claim every at in 0..page.size {
    missing.has_undefined(result.cells, result.cells[at], result.missing[at])
  }

  linked = Linked.new(order.clean_run(page))
  reasons = stale.find(linked)
  plan = rerun.plan(linked, reasons.map(reason => reason is not none))
  Audit { cells: linked.cells, stale: reasons, missing: missing.find(linked), rerun: plan }
}

pub fn Audit.is_clean(self) -> Bool {
  @rerun.is_empty()
    and @missing.all(names => names.is_empty())
    and @cells.all(scanned => scanned.usage.syntax_error is none)
}
