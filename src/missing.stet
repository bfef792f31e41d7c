// Finds the names that a run from the top of the page wouldn't have when a cell asks for them.
import ./supplies { Linked, Scanned, first_definers, is_defined }

// Each position is that of the cell that defines or deletes the name.
pub type Gap =
  | nowhere
  | in_scratch(Size)  // Only scratch cells define it, and this is the topmost.
  | below(Size)  // It's only defined further down the page.
  | too_late(Size)  // It's only defined in this cell after its use, or by one that needs this cell.
  | deleted(Size)

pub data Missing { name: Text, gap: Gap }

spec fn is_in_scratch(cells: [Scanned], end: Int, name: Text) -> Bool {
  end <= cells.size and any at in 0..end { cells[at].usage.scratch_defines.has(name) }
}

spec fn is_topmost_in_scratch(cells: [Scanned], end: Int, definer: Int, name: Text) -> Bool {
  0 <= definer < end <= cells.size
    and cells[definer].usage.scratch_defines.has(name)
    and every other in 0..end {
      if cells[other].usage.scratch_defines.has(name) {
        cells[definer].cell.number <= cells[other].cell.number
      }
    }
}

spec fn are_scratch_definers(cells: [Scanned], end: Int, definers: Map<Text, Size>) -> Bool {
  (every name: Text { definers.has(name) == is_in_scratch(cells, end, name) })
    and every name, definer in definers { is_topmost_in_scratch(cells, end, definer, name) }
}

// Whether each name that the cell uses, and that no cell defines, is among those found. So is one
// that only scratch cells define, if this cell is an ordinary one.
pub spec fn has_undefined(cells: [Scanned], scanned: Scanned, found: [Missing]) -> Bool {
  every name in scanned.usage.reads + scanned.usage.mentions {
    is_defined(cells, name)
      or if is_in_scratch(cells, cells.size, name) {
        scanned.cell.is_scratch
          or any missing in found { missing.name == name and missing.gap is :in_scratch(_) }
      } else {
        found.has(Missing { name, gap: :nowhere })
      }
  }
}

// Whether each name that's said to be defined nowhere is one that the cell uses, and no cell
// defines. One that's said to be only in scratch cells has to be so, with the topmost named.
pub spec fn has_only_undefined(cells: [Scanned], scanned: Scanned, found: [Missing]) -> Bool {
  every missing in found {
    if missing.gap is :nowhere | :in_scratch(_) {
      not is_defined(cells, missing.name)
        and (scanned.usage.reads + scanned.usage.mentions).has(missing.name)
        and if missing.gap is :in_scratch(definer) {
          not scanned.cell.is_scratch
            and is_topmost_in_scratch(cells, cells.size, definer, missing.name)
        } else {
          not is_in_scratch(cells, cells.size, missing.name)
        }
    }
  }
}

// The position of the topmost scratch cell that defines each name.
fn scratch_definers(cells: [Scanned]) -> Map<Text, Size> {
  claim are_scratch_definers(cells, cells.size, result)

  var definers = Map<Text, Size>()
  for at, scanned in cells {
    invariant are_scratch_definers(cells, at, definers)

    for name in scanned.usage.scratch_defines {
      invariant every other: Text {
        definers.has(other)
          == is_in_scratch(cells, if _rest.has(other) { at } else { at + 1 }, other)
      }

      invariant every other, top in definers {
        is_topmost_in_scratch(cells, if _rest.has(other) { at } else { at + 1 }, top, other)
      }

      if definers.get(name) is some(top) and cells[top].cell.number <= scanned.cell.number {
        continue
      }

      definers[name] = at
    }
  }

  definers
}

fn is_defined_above(cells: [Scanned], number: Int, name: Text) -> Bool {
  cells.any(other => other.cell.number < number and other.usage.defines.has(name))
}

// Says what's wrong with a name that the reader needs, and that's first defined at `definer`.
fn misplacement(linked: Linked, reader: Size, name: Text, definer: Size) -> Gap? {
  if definer >= reader { return :too_late(definer) }
  number = linked.cells[reader].cell.number
  if not is_defined_above(linked.cells, number, name) { return :below(definer) }
  if linked.cells[reader].usage.may_be_absent.has(name) { return none }
  supply = try linked.supplies[reader].first_where(each => each.name == name)
  if linked.cells[supply.supplier].usage.deletes.has(name) { return :deleted(supply.supplier) }
  none
}

fn missing_from(
  linked: Linked,
  reader: Size,
  definers: Map<Text, Size>,
  in_scratch: Map<Text, Size>,
) -> List<Missing> {
  proved require reader < linked.cells.size
  proved require every name: Text { definers.has(name) == is_defined(linked.cells, name) }
  proved require are_scratch_definers(linked.cells, linked.cells.size, in_scratch)
  claim has_undefined(linked.cells, linked.cells[reader], result)
  claim has_only_undefined(linked.cells, linked.cells[reader], result)
  claim every missing in result {
    (missing.gap is :nowhere | :in_scratch(_)) != is_defined(linked.cells, missing.name)
  }

  usage = linked.cells[reader].usage
  var found = List<Missing>()
  for name in usage.reads + usage.mentions {
    if definers.has(name) { continue }
    if in_scratch.get(name) is some(definer) {
      if not linked.cells[reader].cell.is_scratch {
        found.push(Missing { name, gap: :in_scratch(definer) })
      }
    } else {
      found.push(Missing { name, gap: :nowhere })
    }
  }

  for name in usage.reads {
    definer = definers.get(name) else continue
    if misplacement(linked, reader, name, definer) is some(gap) {
      found.push(Missing { name, gap })
    }
  }

  // If the name was missing already, the `del` itself fails.
  for name in usage.reads_deleted {
    if definers.has(name) and not found.any(missing => missing.name == name) {
      found.push(Missing { name, gap: :deleted(reader) })
    }
  }

  found
}

// Returns what each cell is missing.
pub fn find(linked: Linked) -> List<List<Missing>> {
  claim result.size == linked.cells.size
  claim every at in 0..result.size { has_undefined(linked.cells, linked.cells[at], result[at]) }
  claim every at in 0..result.size {
    has_only_undefined(linked.cells, linked.cells[at], result[at])
  }

  definers = first_definers(linked.cells)
  in_scratch = scratch_definers(linked.cells)
  List.filled_by(linked.cells.size, reader => missing_from(linked, reader, definers, in_scratch))
}
