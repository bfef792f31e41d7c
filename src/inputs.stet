// Finds the input files that the notebook has overwritten, which no rerun can put back.
import ./stale { ran_before }
import ./supplies { Linked, Scanned, depends_on }

// A cell needs the file as it was before the cell at `writer` wrote it.
pub data Overwritten { file: Text, writer: Size }

// Whether the cell writes the file or adds to it, in its turn or as it last ran.
pub spec fn writes(cells: [Scanned], writer: Int, file: Text) -> Bool {
  0 <= writer < cells.size
    and (cells[writer].usage.changes.has(file) or cells[writer].usage.side_effects.has(file))
}

// Whether the writer had written the file when the reader ran, or has when it's to run again.
spec fn has_spoiled(
  cells: [Scanned],
  listed: [Size],
  reader: Size,
  writer: Int,
  file: Text,
) -> Bool {
  reader < cells.size
    and writes(cells, writer, file)
    and (ran_before(cells[writer], cells[reader])
      or cells[writer].cell.earlier_run is some(earlier)
        and cells[reader].cell.run is some(read_at)
        and earlier < read_at
      or listed.has(reader) and cells[writer].cell.run is not none)
}

// Whether the list has the writer write the file before the reader's turn.
spec fn will_spoil(
  cells: [Scanned],
  listed: [Size],
  reader: Size,
  writer: Size,
  file: Text,
) -> Bool {
  writer < reader and listed.has(writer) and listed.has(reader) and writes(cells, writer, file)
}

// Whether some number from 1 up to this cell's run number is that of no cell.
spec fn follows_gap(cells: [Scanned], scanned: Scanned) -> Bool {
  scanned.cell.run is some(end) and any run in 1..end {
    every other in cells { other.cell.run != run }
  }
}

// Whether a cell that it supplies ran before it, and may have been supplied by a run that's lost.
spec fn may_have_run_twice(cells: [Scanned], supplier: Size) -> Bool {
  any reader in 0..cells.size {
    depends_on(cells, reader, supplier)
      and ran_before(cells[reader], cells[supplier])
      and follows_gap(cells, cells[reader])
  }
}

// Whether the list will have the writer spoil the file, or the reader's own earlier run may have.
spec fn may_spoil(
  cells: [Scanned],
  listed: [Size],
  reader: Size,
  writer: Size,
  file: Text,
) -> Bool {
  will_spoil(cells, listed, reader, writer, file)
    or writer == reader and writes(cells, writer, file) and may_have_run_twice(cells, reader)
}

// Whether this is the topmost writer that has spoiled the file, or none if there's no such writer.
spec fn is_topmost(
  cells: [Scanned],
  listed: [Size],
  reader: Size,
  file: Text,
  blamed: Size?,
) -> Bool {
  if blamed is some(writer) {
    has_spoiled(cells, listed, reader, writer, file) and every other in 0..cells.size {
      if has_spoiled(cells, listed, reader, other, file) {
        cells[writer].cell.number <= cells[other].cell.number
      }
    }
  } else {
    every other in 0..cells.size { not has_spoiled(cells, listed, reader, other, file) }
  }
}

// A writer that has spoiled the file is named in preference to one that may.
spec fn is_blamed_rightly(
  cells: [Scanned],
  listed: [Size],
  reader: Size,
  file: Text,
  blamed: Size?,
) -> Bool {
  if not is_topmost(cells, listed, reader, file, none) {
    is_topmost(cells, listed, reader, file, blamed)
  } else if blamed is some(writer) {
    may_spoil(cells, listed, reader, writer, file)
  } else {
    every writer: Size { not may_spoil(cells, listed, reader, writer, file) }
  }
}

pub spec fn is_found(found: [Overwritten], file: Text) -> Bool {
  any each in found { each.file == file }
}

// Whether just those of the reader's inputs are found that are spoiled, each with the right writer.
pub spec fn is_judged_rightly(
  cells: [Scanned],
  listed: [Size],
  reader: Size,
  found: [Overwritten],
) -> Bool {
  reader < cells.size
    and (every each in found {
      cells[reader].usage.inputs.has(each.file)
        and is_blamed_rightly(cells, listed, reader, each.file, each.writer)
    })
    and every file in cells[reader].usage.inputs {
      is_found(found, file) or is_blamed_rightly(cells, listed, reader, file, none)
    }
}

fn does_write(scanned: Scanned, file: Text) -> Bool {
  scanned.usage.changes.has(file) or scanned.usage.side_effects.has(file)
}

fn topmost_spoiler(cells: [Scanned], listed: [Size], reader: Size, file: Text) -> Size? {
  proved require reader < cells.size and every scanned in cells { scanned.is_consistent() }
  claim is_topmost(cells, listed, reader, file, result)

  is_listed = listed.has(reader)
  var topmost: Size? = none
  for writer, scanned in cells {
    run = scanned.cell.run else continue
    first_run = scanned.cell.earlier_run else run
    if not is_listed and not (cells[reader].cell.run is some(read_at) and first_run < read_at) {
      continue
    }

    if topmost is some(top) and cells[top].cell.number <= scanned.cell.number { continue }
    if does_write(scanned, file) { topmost = writer }
  }

  topmost
}

fn shows_earlier_run(linked: Linked, supplier: Size) -> Bool {
  proved require supplier < linked.cells.size
  claim result == may_have_run_twice(linked.cells, supplier)

  supplied_at = linked.cells[supplier].cell.run else return false
  for reader, supplies in linked.supplies {
    if not supplies.any(supply => supply.supplier == supplier) { continue }
    read_at = linked.cells[reader].cell.run else continue
    if read_at < supplied_at and linked.has_lost_run(1, read_at) { return true }
  }

  false
}

fn blame(linked: Linked, listed: [Size], reader: Size, file: Text) -> Size? {
  proved require reader < linked.cells.size
  claim is_blamed_rightly(linked.cells, listed, reader, file, result)

  cells = linked.cells
  if topmost_spoiler(cells, listed, reader, file) is some(writer) { return writer }
  if does_write(cells[reader], file) and shows_earlier_run(linked, reader) { return reader }

  // A writer further down comes first in the list if the reader waits for one of its names.
  if not listed.has(reader) { return none }
  listed.first_where(writer => writer < reader and does_write(cells[writer], file))
}

fn overwritten_for(linked: Linked, listed: [Size], reader: Size) -> List<Overwritten> {
  proved require reader < linked.cells.size
  claim is_judged_rightly(linked.cells, listed, reader, result)

  var found = List<Overwritten>()
  for file in linked.cells[reader].usage.inputs {
    writer = blame(linked, listed, reader, file) else continue
    found.push(Overwritten { file, writer })
  }

  found
}

// Returns the overwritten inputs of each cell. `listed` is the rerun list.
pub fn find(linked: Linked, listed: [Size]) -> List<List<Overwritten>> {
  claim result.size == linked.cells.size
  claim every at in 0..result.size { is_judged_rightly(linked.cells, listed, at, result[at]) }

  List.filled_by(linked.cells.size, reader => overwritten_for(linked, listed, reader))
}
