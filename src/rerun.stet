// Chooses the cells to rerun in the kernel that the notebook was saved from.
//
// The stale cells aren't always enough. Rerunning `df["kg"] *= 40` would multiply the column twice,
// so the cell that loads df has to run first, and that would leave its other readers stale.
import ./stale { ran_before, replaces, updates }
import ./supplies { Linked, Scanned, Supply, depends_on, is_supplier }

// Whether everything that's flagged in `fewer` is flagged in `more`.
spec fn covers(more: [Bool], fewer: [Bool]) -> Bool {
  more.size == fewer.size and every at in 0..fewer.size {
    if fewer[at] { more[at] }
  }
}

spec fn follows_suppliers(linked: Linked, is_chosen: [Bool], reader: Int) -> Bool {
  0 <= reader < is_chosen.size
    and is_chosen.size == linked.supplies.size
    and every supply in linked.supplies[reader] {
      supply.supplier < reader and if is_chosen[supply.supplier] { is_chosen[reader] }
    }
}

// Whether a later run of the reader has itself changed the value that it was supplied with.
spec fn is_used_up(cells: [Scanned], reader: Int, supplier: Int, name: Text) -> Bool {
  updates(cells, reader, supplier, name) and ran_before(cells[supplier], cells[reader])
}

// Whether the supplier has run, and each other cell that changed the name last ran before it.
pub spec fn is_in_kernel(cells: [Scanned], supplier: Int, name: Text) -> Bool {
  0 <= supplier < cells.size
    and cells[supplier].cell.run is not none
    and every other in 0..cells.size {
      if replaces(cells[other], name) or cells[other].usage.side_effects.has(name) {
        other == supplier
          or cells[other].cell.run is none
          or ran_before(cells[other], cells[supplier])
      }
    }
}

// Whether no chosen cell before the reader replaces the name.
spec fn is_spared(cells: [Scanned], is_chosen: [Bool], reader: Int, name: Text) -> Bool {
  0 <= reader <= cells.size
    and is_chosen.size == cells.size
    and every other in 0..reader { not (is_chosen[other] and replaces(cells[other], name)) }
}

spec fn is_served(cells: [Scanned], is_chosen: [Bool], reader: Int, supply: Supply) -> Bool {
  supply.supplier < is_chosen.size
    and (is_chosen[supply.supplier]
      or is_in_kernel(cells, supply.supplier, supply.name)
        and is_spared(cells, is_chosen, reader, supply.name))
}

spec fn is_served_if_chosen(linked: Linked, is_chosen: [Bool], reader: Int) -> Bool {
  0 <= reader < is_chosen.size
    and is_chosen.size == linked.supplies.size
    and if is_chosen[reader] {
      every supply in linked.supplies[reader] { is_served(linked.cells, is_chosen, reader, supply) }
    }
}

// Whether the kernel is known to hold the value as its supplier left it.
fn is_intact(cells: [Scanned], supply: Supply) -> Bool {
  claim result == is_in_kernel(cells, supply.supplier, supply.name)

  supplied_at = cells[supply.supplier].cell.run else return false
  for other, scanned in cells {
    if other == supply.supplier { continue }
    run = scanned.cell.run else continue
    if run < supplied_at { continue }
    if scanned.overwrites(supply.name) or scanned.usage.side_effects.has(supply.name) {
      return false
    }
  }

  true
}

spec fn has_chosen(positions: [Size], is_chosen: [Bool]) -> Bool {
  every at in 0..is_chosen.size {
    if is_chosen[at] { positions.has(at) }
  }
}

// Whether each sound list that has the cells in `given` also has those in `is_chosen`.
spec fn are_needed(cells: [Scanned], is_chosen: [Bool], given: [Bool]) -> Bool {
  every list: List<Size> {
    if is_sound(cells, list) and has_chosen(list, given) { has_chosen(list, is_chosen) }
  }
}

spec fn adds_no_scratch(cells: [Scanned], is_chosen: [Bool], given: [Bool]) -> Bool {
  is_chosen.size == cells.size and given.size == cells.size and every at in 0..cells.size {
    if cells[at].cell.is_scratch { is_chosen[at] == given[at] }
  }
}

// Adds every cell that depends on a chosen one.
fn choose_dependents(linked: Linked, edit is_chosen: [Bool]) {
  proved require is_chosen.size == linked.cells.size
  claim covers(is_chosen, old is_chosen)
  claim every reader in 0..is_chosen.size { follows_suppliers(linked, is_chosen, reader) }
  claim if not (old is_chosen).has(true) { not is_chosen.has(true) }
  claim are_needed(linked.cells, is_chosen, old is_chosen)
  claim adds_no_scratch(linked.cells, is_chosen, old is_chosen)

  for reader, supplies in linked.supplies {
    invariant are_needed(linked.cells, is_chosen, old is_chosen)

    if supplies.any(supply => is_chosen[supply.supplier]) { is_chosen[reader] = true }
  }
}

spec fn are_first_overwriters(cells: [Scanned], is_chosen: [Bool], found: Map<Text, Size>) -> Bool {
  is_chosen.size == cells.size and every name, at in found {
    at < cells.size
      and is_chosen[at]
      and replaces(cells[at], name)
      and is_spared(cells, is_chosen, at, name)
  }
}

// The position of the first chosen cell that overwrites each name.
fn first_overwriters(cells: [Scanned], is_chosen: [Bool]) -> Map<Text, Size> {
  proved require is_chosen.size == cells.size
  claim are_first_overwriters(cells, is_chosen, result)
  claim every name: Text {
    result.has(name) or is_spared(cells, is_chosen, cells.size, name)
  }

  var overwriters = Map<Text, Size>()
  for at, scanned in cells {
    invariant are_first_overwriters(cells, is_chosen, overwriters)
    invariant every name: Text {
      overwriters.has(name) or is_spared(cells, is_chosen, at, name)
    }

    if not is_chosen[at] { continue }
    for name in scanned.usage.changes {
      invariant are_first_overwriters(cells, is_chosen, overwriters)
      invariant every other: Text {
        overwriters.has(other)
          or is_spared(cells, is_chosen, at, other)
            and (_rest.has(other) or not replaces(scanned, other))
      }

      if scanned.overwrites(name) { _ = overwriters.get_or_insert(name, at) }
    }
  }

  overwriters
}

// Adds each supplier that has to put a value back for a chosen cell, because it's gone already or
// an earlier chosen cell will overwrite it. Returns whether there were any.
fn choose_restorers(linked: Linked, edit is_chosen: [Bool]) -> Bool {
  proved require is_chosen.size == linked.cells.size
  claim covers(is_chosen, old is_chosen)
  claim if not result { is_chosen == old is_chosen }
  claim if not (old is_chosen).has(true) { not result }
  claim are_needed(linked.cells, is_chosen, old is_chosen)
  claim adds_no_scratch(linked.cells, is_chosen, old is_chosen)
  claim if not result {
    every reader in 0..is_chosen.size { is_served_if_chosen(linked, is_chosen, reader) }
  }

  overwriters = first_overwriters(linked.cells, is_chosen)
  var has_added = false
  for reader in reverse 0..linked.cells.size {
    invariant if not has_added {
      every done in reader..is_chosen.size { is_served_if_chosen(linked, is_chosen, done) }
    }

    if not is_chosen[reader] { continue }
    for at, supply in linked.supplies[reader] {
      invariant is_chosen[reader] and are_needed(linked.cells, is_chosen, old is_chosen)
      invariant if not has_added {
        every done in linked.supplies[reader][..at] {
          is_served(linked.cells, is_chosen, reader, done)
        }
      }

      if is_chosen[supply.supplier] { continue }
      is_at_risk = overwriters.get(supply.name) is some(overwriter) and overwriter < reader
      if is_at_risk or not is_intact(linked.cells, supply) {
        is_chosen[supply.supplier] = true
        has_added = true
      }
    }
  }

  has_added
}

fn choose(linked: Linked, is_stale: [Bool]) -> List<Bool> {
  proved require is_stale.size == linked.cells.size
  claim covers(result, is_stale)
  claim every reader in 0..result.size { follows_suppliers(linked, result, reader) }
  claim every reader in 0..result.size { is_served_if_chosen(linked, result, reader) }
  claim if not is_stale.has(true) { not result.has(true) }
  claim are_needed(linked.cells, result, is_stale)
  claim adds_no_scratch(linked.cells, result, is_stale)

  var is_chosen = copy is_stale
  loop {
    choose_dependents(linked, edit is_chosen)
    if not choose_restorers(linked, edit is_chosen) { return is_chosen }
  }
}

fn positions_of(is_chosen: [Bool]) -> List<Size> {
  claim is_rising(result)
  claim every at: Size { result.has(at) == (at < is_chosen.size and is_chosen[at]) }

  var positions = List<Size>()
  for at, is_listed in is_chosen {
    if is_listed { positions.push(at) }
  }

  positions
}

pub spec fn is_rising(positions: [Size]) -> Bool {
  every later in 0..positions.size {
    every earlier in 0..later { positions[earlier] < positions[later] }
  }
}

// Whether no cell is listed twice, or before a supplier that's listed.
pub spec fn is_in_order(cells: [Scanned], positions: [Size]) -> Bool {
  every later in 0..positions.size {
    positions[later] < cells.size and every earlier in 0..later {
      positions[earlier] != positions[later]
        and not depends_on(cells, positions[earlier], positions[later])
    }
  }
}

// Whether rerunning these cells leaves out none that it would make stale.
pub spec fn has_dependents(cells: [Scanned], positions: [Size]) -> Bool {
  every supplier in positions {
    every reader: Size {
      if depends_on(cells, reader, supplier) { positions.has(reader) }
    }
  }
}

// Whether each listed cell that has already updated a value has it made anew by its supplier.
pub spec fn has_restorers(cells: [Scanned], positions: [Size]) -> Bool {
  every reader in positions {
    every supplier: Size, name: Text {
      if is_used_up(cells, reader, supplier, name) { positions.has(supplier) }
    }
  }
}

// Whether the reader, when its turn in the list comes, finds the value that the supplier made.
pub spec fn finds_value(cells: [Scanned], positions: [Size], reader: Int, supply: Supply) -> Bool {
  positions.has(supply.supplier)
    or is_in_kernel(cells, supply.supplier, supply.name) and every other in positions {
      not (other < reader <= cells.size and replaces(cells[other], supply.name))
    }
}

// Whether each listed cell does so for every name that it reads.
pub spec fn has_values(cells: [Scanned], positions: [Size]) -> Bool {
  every reader in positions {
    every supply: Supply {
      if is_supplier(cells, supply.supplier, reader, supply.name) {
        finds_value(cells, positions, reader, supply)
      }
    }
  }
}

pub spec fn is_sound(cells: [Scanned], positions: [Size]) -> Bool {
  has_dependents(cells, positions) and has_values(cells, positions)
}

// Returns the positions of the cells to rerun, in order.
pub fn plan(linked: Linked, is_stale: [Bool]) -> List<Size> {
  require is_stale.size == linked.cells.size
  claim every at in 0..is_stale.size {
    if is_stale[at] { result.has(at) }
  }

  claim is_rising(result) and is_in_order(linked.cells, result)
  claim has_dependents(linked.cells, result)
  claim has_restorers(linked.cells, result)
  claim has_values(linked.cells, result)
  claim if not is_stale.has(true) { result.is_empty() }
  claim every at in result { is_stale[at] or not linked.cells[at].cell.is_scratch }
  claim every list: List<Size> {
    if is_sound(linked.cells, list) and has_chosen(list, is_stale) {
      every at in result { list.has(at) }
    }
  }

  positions_of(choose(linked, is_stale))
}
