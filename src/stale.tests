import ./samples { page }

fn causes(rows: [(Int?, Str)]) -> List<Cause?> {
  find(Linked.new(page(rows))).map(reason => reason?.cause)
}

test "a notebook that ran from top to bottom isn't stale" {
  expect causes([(1, "a ="), (2, "a = a"), (5, "= a"), (9, "a =")]) == [none, none, none, none]
}

test "unrelated cells may run in any order" {
  expect causes([(3, "a ="), (1, "b ="), (4, "= a"), (2, "= b")]) == [none, none, none, none]
}

test "a cell that ran before its supplier is stale, and so is all that depends on it" {
  expect causes([(4, "a ="), (2, "b = a"), (5, "c = b"), (6, "= c"), (7, "= a")])
    == [none, :ran_later, :supplier_is_stale, :supplier_is_stale, none]
}

test "a supplier that can't be shown to have run first makes a cell stale" {
  expect causes([(2, "a ="), (2, "= a")]) == [none, :same_run]
  expect causes([(none, "a ="), (2, "= a")]) == [none, :never_ran]
}

test "a cell that saw another cell's value is stale" {
  expect causes([(1, "a ="), (3, "= a"), (2, "a =")]) == [none, :overwritten(2), none]
  expect causes([(2, "a ="), (1, "a ="), (3, "= a")]) == [none, none, :overwritten(0)]
}

test "a cell that hasn't run is only stale by depending on one that is" {
  expect causes([(2, "a ="), (1, "b = a"), (none, "= a"), (none, "= b")])
    == [none, :ran_later, none, :supplier_is_stale]
}
