// Finds the names that a clean run wouldn't have when a cell asks for them.
import ./supplies { Linked, Scanned }

// Each position is that of the cell that defines or deletes the name.
pub type Gap =
  | nowhere
  | too_late(Size)  // It's only defined in this cell after its use, or by one that needs this cell.
  | deleted(Size)

pub data Missing { name: Text, gap: Gap }

fn first_definers(cells: [Scanned]) -> Map<Text, Size> {
  var definers = Map<Text, Size>()
  for at, scanned in cells {
    for name in scanned.usage.defines { _ = definers.get_or_insert(name, at) }
  }

  definers
}

// Says what's wrong with a name that the reader needs, and that's first defined at `definer`.
fn misplacement(linked: Linked, reader: Size, name: Text, definer: Size) -> Gap? {
  if definer >= reader { return :too_late(definer) }
  supply = try linked.supplies[reader].first_where(each => each.name == name)
  if linked.cells[supply.supplier].usage.deletes.has(name) { return :deleted(supply.supplier) }
  none
}

fn missing_from(linked: Linked, reader: Size, definers: Map<Text, Size>) -> List<Missing> {
  usage = linked.cells[reader].usage
  var found = List<Missing>()
  for name in usage.reads + usage.mentions {
    if not definers.has(name) { found.push(Missing { name, gap: :nowhere }) }
  }

  for name in usage.reads {
    definer = definers.get(name) else continue
    if misplacement(linked, reader, name, definer) is some(gap) {
      found.push(Missing { name, gap })
    }
  }

  found
}

// Returns what each cell is missing.
pub fn find(linked: Linked) -> List<List<Missing>> {
  definers = first_definers(linked.cells)
  List.filled_by(linked.cells.size, reader => missing_from(linked, reader, definers))
}
