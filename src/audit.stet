// Puts together all that's found about a notebook.
import ./rerun
import ./stale { Reason }
import ./supplies { Linked, Scanned }

// The other fields name a cell by its position in `cells`.
pub data Audit { cells: List<Scanned>, stale: List<Reason?>, rerun: List<Size> }

pub fn Audit.of(page: [Scanned]) -> Audit {
  linked = Linked.new(copy page)
  reasons = stale.find(linked)
  plan = rerun.plan(linked, reasons.map(reason => reason is not none))
  Audit { cells: linked.cells, stale: reasons, rerun: plan }
}

pub fn Audit.is_clean(self) -> Bool {
  @rerun.is_empty() and @cells.all(scanned => scanned.usage.syntax_error is none)
}
