import ./samples { page }

fn numbers(lines: [Str]) -> List<Int> {
  var rows = List<(Int?, Str)>()
  for line in lines { rows.push((none, line)) }
  clean_run(page(rows)).map(scanned => scanned.cell.number)
}

test "the page's order is kept when names are defined before their use" {
  expect numbers(["a =", "b = a x", "a = a b", "= a"]) == [1, 2, 3, 4]
  expect numbers([]).is_empty()
}

test "a cell waits for a definition below it, with its dependents" {
  expect numbers(["b = a", "= b", "c =", "a =", "= a"]) == [3, 4, 1, 2, 5]
  expect numbers(["a = a", "= a", "a ="]) == [3, 1, 2]
}

test "a value that a waiting cell needs isn't replaced meanwhile" {
  expect numbers(["df =", "= df rate", "df =", "= df", "rate ="]) == [1, 5, 2, 3, 4]
}

test "the uses of a name keep their order, wherever its definition is" {
  expect numbers(["= a b", "a = a", "a =", "b ="]) == [3, 4, 1, 2]
  expect numbers(["= a b", "a =", "a = a", "b ="]) == [2, 4, 1, 3]
  expect numbers(["a = a b", "a =", "= a", "b ="]) == [2, 4, 1, 3]
  expect numbers(["a = a b", "a =", "a =", "b ="]) == [2, 4, 1, 3]
}

test "a definition comes first even if it replaces a value" {
  expect numbers(["df i = np", "i = df", "np i ="]) == [3, 1, 2]
}

test "cells that need each other keep their order, and others wait for them" {
  expect numbers(["= b", "a = b", "b = a"]) == [2, 3, 1]
}

test "a waiting cell's input isn't overwritten meanwhile, unless it waits for the writer" {
  writer: Str = each("f =", "f rate =")
  var cells = page([(none, "= rate"), (none, writer), (none, "rate =")])
  cells[0].usage.inputs = ["f"]
  expected: List<Int> = if writer == "f =" { [3, 1, 2] } else { [2, 1, 3] }
  expect clean_run(cells).map(scanned => scanned.cell.number) == expected
}

type Name = a | b | c | d | e

test "any page is ordered with each cell once" (drawn: List<(Name, Name?, Name?)>) {
  lines = drawn.map(((set, first, second)) => {
    "{set.name} = {first?.name else ""} {second?.name else ""}"
  })

  expect numbers(lines.map(line => line[..])).sorted() == List.filled_by(drawn.size, at => at + 1)
}
