// Asks the real Python what some cells read and change.
import ../../scanner { Scanner, Usage }

pub fn scan(sources: [Text]) -> List<Usage> {
  Scanner.scan(sources, run_first: 0, history: [], scratch: Set())
}

// Scans the cells as one notebook, and returns what the last does.
pub fn last_usage(sources: [Text]) -> Usage { scan(sources)[sources.size - 1] }

pub fn reads(sources: [Text]) -> Text { last_usage(sources).reads.join(" ") }

pub fn defines(sources: [Text]) -> Text { last_usage(sources).defines.keys().sorted().join(" ") }

pub fn changes(sources: [Text]) -> Text { last_usage(sources).changes.keys().sorted().join(" ") }

// The paths of the files among these names.
pub fn paths(names: [Text]) -> Text {
  names.filter_map(name => name.strip_prefix(`file "`)?.trim_suffix(`"`)).sorted().join(" ")
}

pub fn written(sources: [Text]) -> Text { paths(last_usage(sources).changes.keys()) }

// Says which of the files a and b the last cell needs, below one that writes both.
pub fn needed(sources: [Text]) -> Text {
  above: List<Text> = ["open('a', 'w'), open('b', 'w')"]
  paths(last_usage(above + sources).reads)
}

// The files that the cell at this position writes.
pub fn written_at(at: Int, sources: [Text]) -> Text { paths(scan(sources)[at].changes.keys()) }
