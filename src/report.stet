// Words an audit for the analyst.
import printf
import ./audit { Audit }
import ./missing { Missing }
import ./notebook { Cell }
import ./stale { Reason }

const max_excerpt_bytes = 60

// The run number is shown as Jupyter shows it.
fn label(cell: Cell) -> Text {
  if cell.run is some(run) { "cell {cell.number} [{run}]" } else { "cell {cell.number} [ ]" }
}

// Jupyter doesn't show a cell's place on the page, so its first line helps to find it.
fn heading(cell: Cell) -> Text {
  line = (cell.source.trim_start().lines().first() else "").trim()
  excerpt = line.first_bytes(max_excerpt_bytes)
  "{label(cell)}  {excerpt}{if excerpt.size < line.size { "..." } else { "" }}"
}

fn changer_label(changer: Cell) -> Text {
  if changer.earlier_run is none { label(changer) } else { "an earlier run of {label(changer)}" }
}

fn why_stale(audit: Audit, reason: Reason) -> Text {
  name = reason.supply.name
  supplier = label(audit.cells[reason.supply.supplier].cell)
  match reason.cause {
    :ran_later => "needs {name} from {supplier}, which has run since"
    :same_run => "needs {name} from {supplier}, which has the same run number"
    :never_ran => "needs {name} from {supplier}, which hasn't run"
    :overwritten(other) => {
      changer = changer_label(audit.cells[other].cell)
      "needs {name} from {supplier}, but {changer} changed it in between"
    }
    :supplier_is_stale => "needs {name} from {supplier}, which is stale"
    :maybe_twice => "changes {name} from {supplier}, and may have done so twice"
  }
}

// An ordinary cell can't count on a scratch cell's wildcard.
fn wildcard_hint(audit: Audit, reader: Size) -> Text {
  scanned = audit.cells.first_where(each => {
    each.usage.has_wildcard and (audit.cells[reader].cell.is_scratch or not each.cell.is_scratch)
  }) else return ""

  ", but {label(scanned.cell)} may bring it in"
}

fn why_missing(audit: Audit, reader: Size, missing: Missing) -> Text {
  name = missing.name
  match missing.gap {
    :nowhere => "{name} is defined nowhere{wildcard_hint(audit, reader)}"
    :in_scratch(definer) => "{name} is only defined in scratch {label(audit.cells[definer].cell)}"
      + wildcard_hint(audit, reader)
    :too_late(definer) if definer == reader => "{name} is used before this cell defines it"
    :too_late(definer) =>
      "{name} isn't defined until {label(audit.cells[definer].cell)}, which depends on this cell"
    :below(definer) => "{name} is only defined further down, in {label(audit.cells[definer].cell)}"
    :deleted(deleter) => "{name} is deleted by {label(audit.cells[deleter].cell)}"
  }
}

fn page_order(audit: Audit) -> List<Int> {
  List.filled_by(audit.cells.size, at => at).sorted_by(at => audit.cells[at].cell.number)
}

// Lists each cell for which there's a finding, with any remarks below it. It's empty if there are
// no such cells.
fn section(title: Str, audit: Audit, finding: fn(Size) -> List<Text>?) -> List<Text> {
  var lines = List<Text>()
  for at in page_order(audit) {
    remarks = finding(at) else continue
    lines.push("  {heading(audit.cells[at].cell)}")
    for remark in remarks { lines.push("    {remark}") }
  }

  if not lines.is_empty() { lines.insert(0, title) }
  lines
}

fn stale_section(audit: Audit) -> List<Text> {
  section("Stale results:", audit, at => {
    reason = try audit.stale[at]
    [why_stale(audit, reason)]
  })
}

fn missing_section(audit: Audit) -> List<Text> {
  section("Missing definitions:", audit, at => {
    if audit.missing[at].is_empty() { return none }
    audit.missing[at].map(missing => why_missing(audit, at, missing))
  })
}

fn syntax_section(audit: Audit) -> List<Text> {
  section("Not checked, because Python can't parse them:", audit, at => {
    problem = try audit.cells[at].usage.syntax_error
    [problem]
  })
}

fn inputs_section(audit: Audit) -> List<Text> {
  section("Input files were overwritten, so put them back and run every cell:", audit, at => {
    if audit.overwritten[at].is_empty() { return none }
    audit.overwritten[at].map(each => {
      "needs {each.file} as it was before {label(audit.cells[each.writer].cell)} wrote it"
    })
  })
}

fn run_numbers_section(audit: Audit) -> List<Text> {
  section("Run numbers can't be trusted, so restart and run every cell:", audit, at => {
    match try audit.doubts[at] {
      :no_number => ["has output, but no run number"]
      :same_as(top) => ["has the same run number as {label(audit.cells[top].cell)}"]
    }
  })
}

fn errors_section(audit: Audit) -> List<Text> {
  section("These cells ended in an error, so fix them and check again:", audit, at => {
    if audit.cells[at].cell.is_failure() { List<Text>() } else { none }
  })
}

// The findings that a rerun can't mend.
fn warning_sections(audit: Audit) -> List<List<Text>> {
  [
    missing_section(audit),
    syntax_section(audit),
    inputs_section(audit),
    run_numbers_section(audit),
    errors_section(audit),
  ]
}

fn rerun_section(audit: Audit) -> List<Text> {
  if audit.rerun.is_empty() {
    return if audit.has_its_inputs() and audit.trusts_run_numbers() and not audit.has_failures() {
      ["Nothing to rerun."]
    } else {
      []
    }
  }

  var lines: List<Text> = ["Rerun in this order:"]
  for at in audit.rerun { lines.push("  {heading(audit.cells[at].cell)}") }
  lines
}

// The lines quote a notebook, which mustn't be able to control the terminal.
fn joined(sections: [List<Text>]) -> Text {
  sections
    .filter(lines => not lines.is_empty())
    .map(lines => lines.map(line => printf.replace_control_chars(line) + "\n").join(""))
    .join("\n")
}

pub fn full(audit: Audit) -> Text {
  joined([stale_section(audit)] + warning_sections(audit) + [rerun_section(audit)])
}

// The numbers of the cells to rerun, one on each line.
pub fn rerun_list(audit: Audit) -> Text {
  audit.rerun.map(at => "{audit.cells[at].cell.number}\n").join("")
}

pub fn warnings(audit: Audit) -> Text { joined(warning_sections(audit)) }
