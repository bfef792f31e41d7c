import ./samples { page }

fn causes(rows: [(Int?, Str)]) -> List<Cause?> {
  find(Linked.new(page(rows))).map(reason => reason?.cause)
}

test "a notebook that ran from top to bottom isn't stale" {
  expect causes([(1, "a ="), (2, "a = a"), (5, "= a"), (9, "a =")]) == [none, none, none, none]
}

test "unrelated cells may run in any order" {
  expect causes([(3, "a ="), (1, "b ="), (4, "= a"), (2, "= b")]) == [none, none, none, none]
}

test "a cell that ran before its supplier is stale, and so is all that depends on it" {
  expect causes([(4, "a ="), (2, "b = a"), (5, "c = b"), (6, "= c"), (7, "= a")])
    == [none, :ran_later, :supplier_is_stale, :supplier_is_stale, none]
}

test "a supplier that can't be shown to have run first makes a cell stale" {
  expect causes([(2, "a ="), (2, "= a")]) == [none, :same_run]
  expect causes([(none, "a ="), (2, "= a")]) == [none, :never_ran]
}

test "a cell that saw another cell's value is stale" {
  expect causes([(1, "a ="), (3, "= a"), (2, "a =")]) == [none, :overwritten(2), none]
  expect causes([(2, "a ="), (1, "a ="), (3, "= a")]) == [none, none, :overwritten(0)]
}

test "a cell that hasn't run is only stale by depending on one that is" {
  expect causes([(2, "a ="), (1, "b = a"), (none, "= a"), (none, "= b")])
    == [none, :ran_later, none, :supplier_is_stale]
}

test "a stale supplier is given as the cause before a second run is" {
  expect causes([(2, "a ="), (1, "b = a"), (5, "b = b"), (4, "= b")])
    == [none, :ran_later, :supplier_is_stale, :ran_later]
}

test "a second run isn't seen unless a cell that it supplies has a lower run number" {
  expect causes([(1, "a ="), (3, "a = a")]) == [none, none]
  expect causes([(1, "a ="), (3, "a = a"), (none, "= a")]) == [none, none, none]
  expect causes([(1, "a ="), (3, "a = a"), (3, "= a")]) == [none, none, :same_run]
}

test "only the gaps since an updated name's supplier count" {
  rows: List<(Int?, Str)> = [(1, "a ="), (4, "b ="), (5, "b a = b a"), (3, "= b")]
  expect find(Linked.new(page(rows)))[2]
    == Reason { supply: Supply { name: "a", supplier: 0 }, cause: :maybe_twice }
  expect causes([(1, "a ="), (4, "b ="), (5, "b = b a"), (3, "= b")])[2] is none
}

test "a run number that two cells have doesn't fill a gap" {
  expect causes([(1, "a ="), (2, "b ="), (4, "a = a"), (2, "= a")])[2] == :maybe_twice
}

test "a gap may be of any size" {
  expect causes([(0, "a ="), (Int.max_value(), "a = a"), (1, "= a")])[1] == :maybe_twice
}
