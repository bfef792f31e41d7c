import ./samples { page }

test "a supplier is the nearest cell before that changes the name" {
  linked = Linked.new(page([(1, "a b ="), (2, "a = a"), (3, "= a b c"), (4, "a c =")]))
  expect linked.supplies == [
    [],
    [Supply { name: "a", supplier: 0 }],
    [Supply { name: "a", supplier: 1 }, Supply { name: "b", supplier: 0 }],
    [],
  ]
}
