// Puts together all that's found about a notebook.
part after_rerun

import ./inputs { Overwritten }
import ./missing { Missing }
import ./order
import ./rerun
import ./run_numbers { Doubt }
import ./stale { Reason }
import ./supplies { Linked, Scanned, Supply, depends_on, is_supplier }

// `cells` is in the order of a clean run, and the other fields name a cell by its position there.
pub data Audit {
  cells: List<Scanned>,
  stale: List<Reason?>,
  missing: List<List<Missing>>,
  overwritten: List<List<Overwritten>>,
  doubts: List<Doubt?>,
  rerun: List<Size>,
}

// Whether each cell ran in its turn, from run 1, and then the one at `again` ran a second time.
spec fn ran_again(cells: [Scanned], again: Int) -> Bool {
  every at in 0..cells.size {
    cells[at].cell.run is some(run) and run == 1 + if at == again { cells.size } else { at }
  }
}

// Whether, if another cell builds on this one, each value that it changes is made anew by the list.
spec fn is_redone_if_used(cells: [Scanned], listed: [Size], updater: Size) -> Bool {
  every reader: Size, supplier: Size, name: Text {
    if depends_on(cells, reader, updater) and stale.updates(cells, updater, supplier, name) {
      listed.has(supplier) and listed.has(updater)
    }
  }
}

spec fn has_stale(listed: [Size], reasons: [Reason?]) -> Bool {
  every at in 0..reasons.size {
    if reasons[at] is not none { listed.has(at) }
  }
}

spec fn is_left_alone(audit: Audit) -> Bool {
  audit.rerun.is_empty() and every reason in audit.stale { reason is none }
}

// Whether the cell with this turn in the list is warned of each input that's written by then.
spec fn is_warned_if_inputs_are_gone(audit: Audit, turn: Int) -> Bool {
  0 <= turn < audit.rerun.size
    and audit.rerun[turn] < audit.cells.size
    and audit.rerun[turn] < audit.overwritten.size
    and every file in audit.cells[audit.rerun[turn]].usage.inputs {
      inputs.is_found(audit.overwritten[audit.rerun[turn]], file)
        or every writer in 0..audit.cells.size {
          if inputs.writes(audit.cells, writer, file) {
            audit.cells[writer].cell.run is none
              and every earlier in 0..turn { audit.rerun[earlier] != writer }
          }
        }
    }
}

// Whether each output has a run number, and no two cells have the same one.
spec fn has_own_run_numbers(cells: [Scanned]) -> Bool {
  every scanned in cells {
    if scanned.cell.run is none {
      not scanned.cell.has_output
    } else {
      every other in cells {
        other.cell.number == scanned.cell.number or other.cell.run != scanned.cell.run
      }
    }
  }
}

pub fn Audit.of(page: [Scanned]) -> Audit {
  // Every cell is checked, once.
  claim is_permutation(result.cells, page)
  claim result.stale.size == page.size and result.missing.size == page.size

  // A clean run goes down the page, if each name is defined before its use.
  claim if order.is_defined_before_use(page) { identical(result.cells[..], page) }

  // A cell that ran before a supplier is stale, and so is everything that depends on it.
  claim every at in 0..page.size { stale.is_flagged_if_due(result.cells, result.stale, at) }

  // A stale cell's reason is true, and no reason is true of any other cell. One such reason is that
  // a cell may have updated a name twice.
  claim every at in 0..page.size { stale.is_judged_rightly(result.cells, result.stale, at) }

  // The list has each stale cell once, after its suppliers, and each cell that a rerun makes stale.
  claim has_stale(result.rerun, result.stale)
  claim rerun.is_in_order(result.cells, result.rerun)
  claim rerun.has_dependents(result.cells, result.rerun)

  // A listed cell that has already updated a value gets it anew from its supplier.
  claim rerun.has_restorers(result.cells, result.rerun)

  // The list keeps the order of a clean run. A supplier is only left out of it if its value is
  // still in the kernel, and no listed cell replaces that before it's read.
  claim rerun.is_rising(result.rerun) and rerun.has_values(result.cells, result.rerun)

  // Every listed cell is needed: no list can have the stale cells and keep those rules without it.
  claim every list: List<Size> {
    if has_stale(list, result.stale) and rerun.is_sound(result.cells, list) {
      every at in result.rerun { list.has(at) }
    }
  }

  // After a run from the top and one cell again, no result is left to build on a doubled change.
  claim every again in 0..page.size {
    if ran_again(result.cells, again) { is_redone_if_used(result.cells, result.rerun, again) }
  }

  // A scratch cell is never stale or listed, and isn't any cell's supplier.
  claim every scanned in result.cells { scanned.is_consistent() }
  claim every at in 0..page.size {
    if result.cells[at].cell.is_scratch {
      result.stale[at] is none
        and not result.rerun.has(at)
        and every reader in 0..page.size { not depends_on(result.cells, reader, at) }
    }
  }

  // Cells that ran in the order of a clean run are left alone, whenever scratch cells took a look.
  claim if stale.ran_in_order(result.cells) { is_left_alone(result) }
  claim if order.is_defined_before_use(page) and stale.ran_in_order(page) { is_left_alone(result) }

  // A name that's defined nowhere is reported for each cell that uses it, and no other is called
  // so. The same goes for an ordinary cell's name that only scratch cells define.
  claim every at in 0..page.size {
    missing.has_undefined(result.cells, result.cells[at], result.missing[at])
      and missing.has_only_undefined(result.cells, result.cells[at], result.missing[at])
  }

  // Just those inputs are reported that were overwritten, or may have been.
  claim result.overwritten.size == page.size
  claim every at in 0..page.size {
    inputs.is_judged_rightly(result.cells, result.rerun, at, result.overwritten[at])
  }

  // The list never has a cell read an input that's been overwritten by then, unless that's
  // reported.
  claim every turn in 0..result.rerun.size { is_warned_if_inputs_are_gone(result, turn) }

  // Just those cells are reported that repeat the run number of one above, or have output but none.
  claim result.doubts.size == page.size
  claim every at in 0..page.size {
    run_numbers.is_judged_rightly(result.cells, at, result.doubts[at])
  }

  // There's no all-clear if a run number is repeated, or an output has none.
  claim if result.is_clean() { has_own_run_numbers(result.cells) }
  claim result.trusts_run_numbers() == has_own_run_numbers(result.cells)

  // Nor is there one if an ordinary cell on the page ended in an error.
  claim if result.is_clean() {
    every scanned in page { scanned.cell.is_scratch or not scanned.cell.has_error }
  }

  claim result.has_failures()
    == any scanned in page { scanned.cell.has_error and not scanned.cell.is_scratch }

  linked = Linked.new(order.clean_run(page))
  reasons = stale.find(linked)
  plan = rerun.plan(linked, reasons.map(reason => reason is not none))
  prove every again in 0..page.size {
    if ran_again(linked.cells, again) { is_redone_if_used(linked.cells, plan, again) }
  } by {
    second_run_is_redone(linked.cells, reasons, plan, again)
  }

  Audit {
    cells: linked.cells,
    stale: reasons,
    missing: missing.find(linked),
    overwritten: inputs.find(linked, plan),
    doubts: run_numbers.find(linked.cells),
    rerun: plan,
  }
}

pub fn Audit.trusts_run_numbers(self) -> Bool { @doubts.all(doubt => doubt is none) }

pub fn Audit.has_its_inputs(self) -> Bool { @overwritten.all(files => files.is_empty()) }

pub fn Audit.has_failures(self) -> Bool { @cells.any(scanned => scanned.cell.is_failure()) }

pub fn Audit.is_clean(self) -> Bool {
  // There's no all-clear if an input is reported.
  claim if result {
    every files in @overwritten { files.is_empty() }
  }

  @rerun.is_empty()
    and @missing.all(names => names.is_empty())
    and @has_its_inputs()
    and @trusts_run_numbers()
    and not @has_failures()
    and @cells.all(scanned => scanned.usage.syntax_error is none)
}

// The first run of the cell at `again` left a gap, which comes after each of its suppliers' runs.
proof fn second_run_shows(cells: [Scanned], again: Size, reader: Size, supply: Supply) {
  require ran_again(cells, again) and depends_on(cells, reader, again)
  require stale.updates(cells, again, supply.supplier, supply.name)
  claim stale.may_have_updated_twice(cells, again, supply)
  claim stale.ran_before(cells[supply.supplier], cells[again])

  prove every scanned in cells { scanned.cell.run != again + 1 }
}

proof fn second_run_is_redone(cells: [Scanned], reasons: [Reason?], listed: [Size], again: Size) {
  require again < reasons.size and ran_again(cells, again) and rerun.has_restorers(cells, listed)
  require stale.is_flagged_if_twice(cells, again, reasons[again])
  require if reasons[again] is not none { listed.has(again) }
  claim is_redone_if_used(cells, listed, again)

  prove every reader: Size, supplier: Size, name: Text {
    if depends_on(cells, reader, again) and stale.updates(cells, again, supplier, name) {
      listed.has(supplier) and listed.has(again)
    }
  } by {
    second_run_shows(cells, again, reader, Supply { name, supplier })
  }
}
