// Finds the input files that the notebook has overwritten, which no rerun can put back.
import ./stale { ran_before }
import ./supplies { Scanned }

// A cell needs the file as it was before the cell at `writer` wrote it.
pub data Overwritten { file: Text, writer: Size }

// Whether the cell writes the file or adds to it, in its turn or as it last ran.
pub spec fn writes(cells: [Scanned], writer: Int, file: Text) -> Bool {
  0 <= writer < cells.size
    and (cells[writer].usage.changes.has(file) or cells[writer].usage.side_effects.has(file))
}

// Whether the writer had written the file when the reader ran, or has when it's to run again.
spec fn has_spoiled(
  cells: [Scanned],
  listed: [Size],
  reader: Size,
  writer: Int,
  file: Text,
) -> Bool {
  reader < cells.size
    and writes(cells, writer, file)
    and (ran_before(cells[writer], cells[reader])
      or listed.has(reader) and cells[writer].cell.run is not none)
}

// Whether the list has the writer write the file before the reader's turn.
spec fn will_spoil(
  cells: [Scanned],
  listed: [Size],
  reader: Size,
  writer: Size,
  file: Text,
) -> Bool {
  writer < reader and listed.has(writer) and listed.has(reader) and writes(cells, writer, file)
}

// Whether this is the topmost writer that has spoiled the file, or none if there's no such writer.
spec fn is_topmost(
  cells: [Scanned],
  listed: [Size],
  reader: Size,
  file: Text,
  blamed: Size?,
) -> Bool {
  if blamed is some(writer) {
    has_spoiled(cells, listed, reader, writer, file) and every other in 0..cells.size {
      if has_spoiled(cells, listed, reader, other, file) {
        cells[writer].cell.number <= cells[other].cell.number
      }
    }
  } else {
    every other in 0..cells.size { not has_spoiled(cells, listed, reader, other, file) }
  }
}

// A writer that has spoiled the file is named in preference to one that will.
spec fn is_blamed_rightly(
  cells: [Scanned],
  listed: [Size],
  reader: Size,
  file: Text,
  blamed: Size?,
) -> Bool {
  if not is_topmost(cells, listed, reader, file, none) {
    is_topmost(cells, listed, reader, file, blamed)
  } else if blamed is some(writer) {
    will_spoil(cells, listed, reader, writer, file)
  } else {
    every writer: Size { not will_spoil(cells, listed, reader, writer, file) }
  }
}

pub spec fn is_found(found: [Overwritten], file: Text) -> Bool {
  any each in found { each.file == file }
}

// Whether just those of the reader's inputs are found that are spoiled, each with the right writer.
pub spec fn is_judged_rightly(
  cells: [Scanned],
  listed: [Size],
  reader: Size,
  found: [Overwritten],
) -> Bool {
  reader < cells.size
    and (every each in found {
      cells[reader].usage.inputs.has(each.file)
        and is_blamed_rightly(cells, listed, reader, each.file, each.writer)
    })
    and every file in cells[reader].usage.inputs {
      is_found(found, file) or is_blamed_rightly(cells, listed, reader, file, none)
    }
}

fn does_write(scanned: Scanned, file: Text) -> Bool {
  scanned.usage.changes.has(file) or scanned.usage.side_effects.has(file)
}

fn topmost_spoiler(cells: [Scanned], listed: [Size], reader: Size, file: Text) -> Size? {
  proved require reader < cells.size
  claim is_topmost(cells, listed, reader, file, result)

  is_listed = listed.has(reader)
  var topmost: Size? = none
  for writer, scanned in cells {
    run = scanned.cell.run else continue
    if not is_listed and not (cells[reader].cell.run is some(read_at) and run < read_at) {
      continue
    }

    if topmost is some(top) and cells[top].cell.number <= scanned.cell.number { continue }
    if does_write(scanned, file) { topmost = writer }
  }

  topmost
}

fn blame(cells: [Scanned], listed: [Size], reader: Size, file: Text) -> Size? {
  proved require reader < cells.size
  claim is_blamed_rightly(cells, listed, reader, file, result)

  if topmost_spoiler(cells, listed, reader, file) is some(writer) { return writer }

  // A writer further down comes first in the list if the reader waits for one of its names.
  if not listed.has(reader) { return none }
  listed.first_where(writer => writer < reader and does_write(cells[writer], file))
}

fn overwritten_for(cells: [Scanned], listed: [Size], reader: Size) -> List<Overwritten> {
  proved require reader < cells.size
  claim is_judged_rightly(cells, listed, reader, result)

  var found = List<Overwritten>()
  for file in cells[reader].usage.inputs {
    if blame(cells, listed, reader, file) is some(writer) {
      found.push(Overwritten { file, writer })
    }
  }

  found
}

// Returns the overwritten inputs of each cell. `listed` is the rerun list.
pub fn find(cells: [Scanned], listed: [Size]) -> List<List<Overwritten>> {
  claim result.size == cells.size
  claim every at in 0..cells.size { is_judged_rightly(cells, listed, at, result[at]) }

  List.filled_by(cells.size, reader => overwritten_for(cells, listed, reader))
}
