import ./samples { page }

// The number of the writer that's named for the first cell, whose input is f.
fn blamed(rows: [(Int?, Str)], listed: [Size]) -> Int? {
  var cells = page(rows)
  cells[0].usage.inputs = ["f"]
  find(Linked.new(cells), listed)[0].first().map(each => cells[each.writer].cell.number)
}

test "an input is overwritten by the topmost writer with a lower run number" {
  expect blamed([(5, "="), (6, "f ="), (3, "f ="), (2, "f =")], []) == 3
  expect blamed([(5, "f ="), (5, "f ="), (none, "f ="), (1, "g =")], []) is none
  expect blamed([(none, "="), (1, "f =")], []) is none
}

test "for a listed cell, any writer that has run counts, even itself" {
  expect blamed([(5, "="), (none, "f ="), (6, "f ="), (2, "f =")], [0]) == 3
  expect blamed([(5, "f ="), (2, "f =")], [0]) == 1
  expect blamed([(none, "f ="), (none, "f =")], [0, 1]) is none
}

test "a cell that writes its own input is reported if the run numbers show that it ran again" {
  expect blamed([(3, "f ="), (2, "= f")], [1]) == 1
  expect blamed([(4, "f kg ="), (2, "f ="), (3, "= kg")], [2]) == 2

  // These only ran out of order, or late.
  expect blamed([(2, "f ="), (1, "= f")], [1]) is none
  expect blamed([(9, "f ="), (1, "= f")], [1]) is none
  expect blamed([(8, "f ="), (9, "= f")], []) is none
}
