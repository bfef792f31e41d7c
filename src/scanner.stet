// Asks Python what each cell reads and changes. scanner.py answers the port.

// What one cell does with the notebook's global names. A file counts as a name, which is spelled as
// in `file "out/dry.csv"`. A cell defines and changes each file that it writes or adds to.
// So it does `the settings of os`, if it changes that module in place.
//
// A clean run skips a scratch cell, so all the names that it uses are only `mentions`, and all that
// it changes are `side_effects`.
pub data Usage {
  // The names whose earlier value the cell may use when it runs.
  reads: List<Text> = [],
  // The names among `reads` that a cell above deletes, but that this one can do without.
  may_be_absent: Set<Text> = Set(),
  // The files that it needs and that no cell above writes, sorted by path. They aren't in `reads`.
  inputs: List<Text> = [],
  // The names that it needs where it's sure to have deleted them itself.
  reads_deleted: List<Text> = [],
  // The other names that it refers to, such as the globals of a function that it doesn't call.
  mentions: List<Text> = [],
  // The names that it gives a value of their own. `x = x + 1` doesn't define x.
  defines: Set<Text> = Set(),
  // What a scratch cell has in place of `defines`.
  scratch_defines: Set<Text> = Set(),
  // The names whose value it replaces, changes in place or deletes.
  changes: Set<Text> = Set(),
  // The names that it leaves deleted.
  deletes: Set<Text> = Set(),
  // The names that shared a value with one that it sets or deletes. Until it has run, a change to
  // one of them still shows in that name.
  parts_from: Set<Text> = Set(),
  // The names among `changes` that it only imports, where every cell that sets them does the same.
  only_imported: Set<Text> = Set(),
  // The other names that its last run changed, since it found values that aren't there in its turn.
  // `kg.sort()` changes raw if it runs after a `kg = raw` that's further down.
  side_effects: Set<Text> = Set(),
  // Whether it brings in names that can't be seen, as `from units import *` does. Those that it
  // may supply are among `changes`.
  has_wildcard: Bool = false,
  // Why Python can't parse the cell. Nothing else is known about it then.
  syntax_error: Text? = none,
}

pub port Scanner {
  // Takes the cells' sources in page order, and answers for each. The first `run_first` of them ran
  // before any cell below, so the functions that they name can't have used a value from there.
  // `history` has the position of each cell that ran, in the order of their runs, and `scratch`
  // that of each scratch cell.
  scan(sources: [Text], run_first: Size, history: [Int], scratch: Set<Int>) readonly -> List<Usage>
}
