import ./samples { page }

fn gaps(cells: [Scanned]) -> List<List<Gap>> {
  find(Linked.new(copy cells)).map(names => names.map(each => each.gap))
}

test "a name that's defined nowhere is reported in every cell, run or not" {
  expect gaps(page([(1, "a = x"), (none, "= a x y")])) == [[:nowhere], [:nowhere, :nowhere]]
}

test "changing a name doesn't define it" {
  expect gaps(page([(1, "df = df"), (2, "= df")])) == [[:nowhere], [:nowhere]]
}

test "a name that's only mentioned has to be defined, but anywhere will do" {
  var cells = page([(1, "f ="), (2, "rate =")])
  cells[0].usage.mentions = ["rate", "typo"]
  expect find(Linked.new(cells)) == [[Missing { name: "typo", gap: :nowhere }], []]
}

test "a name may be defined too late, or deleted too soon" {
  expect gaps(page([(2, "= a"), (1, "a =")])) == [[:too_late(1)], []]

  var cells = page([(1, "a ="), (2, "a = a"), (3, "= a"), (4, "a ="), (5, "= a")])
  cells[1].usage.deletes.add("a")
  expect gaps(cells) == [[], [], [:deleted(1)], [], []]
}
