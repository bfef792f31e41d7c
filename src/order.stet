// Finds the order of a clean run. That's the order of the page, except that a cell waits for a
// name that's only defined further down, and so do the cells that depend on it.
import graph
import ./supplies { Scanned, first_definers, is_defined }

// Whether no cell reads a name that's only defined further down.
pub spec fn is_defined_before_use(page: [Scanned]) -> Bool {
  every reader in 0..page.size {
    every name in page[reader].usage.reads {
      not is_defined(page, name) or any at in 0..=reader { page[at].usage.defines.has(name) }
    }
  }
}

// The cells that one cell should come after, by their positions on the page.
data Waits {
  // Its suppliers above it.
  above: List<Int> = [],
  // The cells below it that first define a name that it reads.
  below: List<Int> = [],
  // The cells above it that change a name that it uses, or use one that it changes. These give way
  // to the others.
  users: List<Int> = [],
}

spec fn are_before(cells: [Int], end: Int) -> Bool {
  every at in cells { 0 <= at < end }
}

spec fn only_looks_up(waits: Waits, at: Int) -> Bool {
  waits.below.is_empty() and are_before(waits.above, at) and are_before(waits.users, at)
}

spec fn only_look_up(all_waits: [Waits]) -> Bool {
  every at in 0..all_waits.size { only_looks_up(all_waits[at], at) }
}

// The last cell that changed a name, and those that have read it or parted from it since. Its first
// definition doesn't count, since that runs before the cells above it that use the name. A file's
// first write does, if a cell above needs it as an input.
data History { changer: Int? = none, readers: List<Int> = [] }

spec fn is_before(history: History, end: Int) -> Bool {
  are_before(history.readers, end) and if history.changer is some(changer) { 0 <= changer < end }
}

fn find_waits(page: [Scanned]) -> List<Waits> {
  claim result.size == page.size
  claim if is_defined_before_use(page) { only_look_up(result) }

  definers = first_definers(page)
  var found = List<Waits>(), suppliers = Map<Text, Int>(), histories = Map<Text, History>()
  var inputs = Set<Text>()
  for at, scanned in page {
    invariant found.size == at and if is_defined_before_use(page) { only_look_up(found) }
    invariant every _, supplier in suppliers { 0 <= supplier < at }
    invariant every _, history in histories { is_before(history, at) }

    var waits = Waits {}
    for name in scanned.usage.reads {
      invariant if is_defined_before_use(page) { only_looks_up(waits, at) }
      invariant every _, history in histories {
        are_before(history.readers, at + 1)
          and if history.changer is some(changer) { 0 <= changer < at }
      }

      if definers.get(name) is some(definer) and definer > at { waits.below.push(definer) }
      if suppliers.get(name) is some(supplier) { waits.above.push(supplier) }
      edit history = histories.get_or_insert(name, History {})
      if history.changer is some(changer) { waits.users.push(changer) }
      history.readers.push(at)
    }

    inputs.extend(scanned.usage.inputs)
    for name in scanned.usage.parts_from.keys() + scanned.usage.inputs {
      invariant every _, history in histories {
        are_before(history.readers, at + 1)
          and if history.changer is some(changer) { 0 <= changer < at }
      }

      histories.get_or_insert(name, History {}).readers.push(at)
    }

    for name in scanned.usage.changes {
      invariant if is_defined_before_use(page) { only_looks_up(waits, at) }
      invariant every _, history in histories { is_before(history, at + 1) }
      invariant every _, supplier in suppliers { 0 <= supplier <= at }
      invariant every other, supplier in suppliers { supplier < at or not _rest.has(other) }
      invariant every other, history in histories { history.changer != at or not _rest.has(other) }

      if definers.get(name) != at or inputs.has(name) {
        if suppliers.get(name) is some(supplier) { waits.users.push(supplier) }
        edit history = histories.get_or_insert(name, History {})
        if history.changer is some(changer) { waits.users.push(changer) }
        waits.users.extend(history.readers.filter(reader => reader != at))
        history = History { changer: at }
      }

      suppliers[name] = at
    }

    found.push(waits)
  }

  found
}

// Cells that need each other can't all come first, so they keep the order of the page.
fn drop_circular_waits(edit all_waits: [Waits]) {
  claim if only_look_up(old all_waits) { only_look_up(all_waits) }

  needs = graph.Graph.of_lists(all_waits.map(waits => waits.above + waits.below))
  circles = needs.strongly_connected_components().labels
  for at, edit waits in all_waits { waits.below.retain(other => circles[other] != circles[at]) }
}

fn Waits.is_supplied(self, is_placed: [Bool]) -> Bool {
  @above.all(other => is_placed[other]) and @below.all(other => is_placed[other])
}

fn Waits.is_over(self, is_placed: [Bool]) -> Bool {
  @is_supplied(is_placed) and @users.all(other => is_placed[other])
}

// Returns the index in `waiting` of the cell to run next.
fn next_to_run(waiting: [Int], all_waits: [Waits], is_placed: [Bool]) -> Int {
  waiting.find_where(at => all_waits[at].is_over(is_placed))
    else waiting.find_where(at => all_waits[at].is_supplied(is_placed))
    else panic("the circular waits were dropped, so some cell has its suppliers")
}

spec fn is_in_turn(positions: [Int], all_waits: [Waits]) -> Bool {
  positions.size == all_waits.size
    and only_look_up(all_waits)
    and every at in 0..positions.size { positions[at] == at }
}

fn place(positions: [Int], all_waits: [Waits]) -> List<Int> {
  claim is_permutation(result, positions)
  claim if is_in_turn(positions, all_waits) { result == positions }

  var waiting = copy positions, placed = List<Int>()
  var is_placed = List.filled(positions.size, false)
  while not waiting.is_empty() {
    invariant every at: Int {
      placed.count_of(at) + waiting.count_of(at) == positions.count_of(at)
    }

    invariant if is_in_turn(positions, all_waits) {
      placed.size + waiting.size == positions.size
        and is_placed.size == positions.size
        and (every at in 0..placed.size { placed[at] == at and is_placed[at] })
        and every at in 0..waiting.size { waiting[at] == placed.size + at }
    }

    next = waiting.remove(next_to_run(waiting, all_waits, is_placed))
    is_placed[next] = true
    placed.push(next)
  }

  placed
}

fn cells_at(page: [Scanned], placed: [Int], positions: [Int]) -> List<Scanned> {
  proved require positions.size == page.size
  proved require every at in 0..page.size { positions[at] == at }
  proved require is_permutation(placed, positions)
  claim is_permutation(result, page)
  claim if placed == positions { identical(result[..], page) }

  prove identical(positions.map(at => page[at])[..], page)
  proof permutation_map(placed, positions, at => page[at])
  placed.map(at => page[at])
}

pub fn clean_run(page: [Scanned]) -> List<Scanned> {
  claim is_permutation(result, page)
  claim if is_defined_before_use(page) { identical(result[..], page) }

  var all_waits = find_waits(page)
  drop_circular_waits(edit all_waits)

  positions = List.filled_by(page.size, at => at)
  cells_at(page, place(positions, all_waits), positions)
}
