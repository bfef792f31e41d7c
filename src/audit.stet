// Puts together all that's found about a notebook.
import ./missing { Missing }
import ./order
import ./rerun
import ./stale { Reason }
import ./supplies { Linked, Scanned }

// `cells` is in the order of a clean run, and the other fields name a cell by its position there.
pub data Audit {
  cells: List<Scanned>,
  stale: List<Reason?>,
  missing: List<List<Missing>>,
  rerun: List<Size>,
}

pub fn Audit.of(page: [Scanned]) -> Audit {
  linked = Linked.new(order.clean_run(page))
  reasons = stale.find(linked)
  plan = rerun.plan(linked, reasons.map(reason => reason is not none))
  Audit { cells: linked.cells, stale: reasons, missing: missing.find(linked), rerun: plan }
}

pub fn Audit.is_clean(self) -> Bool {
  @rerun.is_empty()
    and @missing.all(names => names.is_empty())
    and @cells.all(scanned => scanned.usage.syntax_error is none)
}
