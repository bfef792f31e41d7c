// Cells that wait for a name that's only defined further down.
import server/scenarios { CommandResult }
import ../scanner { Scanner }
import ./helpers/command { expect_run, findings, saved }

test "a supplier further down is rerun first" with scenarios {
  rows: List<(Int?, Str)> = [(3, "print(total)"), (4, "area = 6"), (2, "total = area * 3")]
  expect_run(
    "n.ipynb",
    saved(rows),
    findings("""
      Stale results:
        cell 1 [3]  print(total)
          needs total from cell 3 [2], which is stale
        cell 3 [2]  total = area * 3
          needs area from cell 2 [4], which has run since

      Missing definitions:
        cell 1 [3]  print(total)
          total is only defined further down, in cell 3 [2]

      Rerun in this order:
        cell 3 [2]  total = area * 3
        cell 1 [3]  print(total)
      """),
  )
}

test "a definition further down that has run since makes its reader stale" with scenarios {
  rows: List<(Int?, Str)> = [
    (1, "kg = 100"),
    (3, "total = kg * rate"),
    (4, "print(total)"),
    (5, "rate = 0.5"),
  ]

  expect_run(
    "n.ipynb",
    saved(rows),
    findings("""
      Stale results:
        cell 2 [3]  total = kg * rate
          needs rate from cell 4 [5], which has run since
        cell 3 [4]  print(total)
          needs total from cell 2 [3], which is stale

      Missing definitions:
        cell 2 [3]  total = kg * rate
          rate is only defined further down, in cell 4 [5]

      Rerun in this order:
        cell 2 [3]  total = kg * rate
        cell 3 [4]  print(total)
      """),
  )
}

test "a waiting cell isn't overtaken by a change through its value's other name" with scenarios {
  (shared, change): (Str, Str) = each(
    ("cuts = [30]; late = cuts", "late.append(28)"),
    ("cuts = [30]; years = [cuts]", "years[0].append(28)"),
  )

  rows: List<(Int?, Str)> = [
    (6, shared),
    (3, "cuts = cuts + [extra]"),
    (4, change),
    (2, "extra = 34"),
    (5, "print(cuts)"),
  ]

  warning = """
    Missing definitions:
      cell 2 [3]  cuts = cuts + [extra]
        extra is only defined further down, in cell 4 [2]
    """

  expected = CommandResult { exit_code: 1, stdout: "2\n3\n5\n", stderr: warning + "\n" }
  expect_run("--list n.ipynb", saved(rows), expected)
}

test "cells that need each other are reported" with scenarios {
  expect_run(
    "n.ipynb",
    saved([(2, "a = b"), (1, "b = a")]),
    findings("""
      Stale results:
        cell 2 [1]  b = a
          needs a from cell 1 [2], which has run since

      Missing definitions:
        cell 1 [2]  a = b
          b isn't defined until cell 2 [1], which depends on this cell

      Rerun in this order:
        cell 2 [1]  b = a
      """),
  )
}

test "cells that need each other aren't stale if they ran down the page" with scenarios {
  expect_run(
    "n.ipynb",
    saved([(1, "kg = maunds * 40"), (2, "maunds = kg / 40")]),
    findings("""
      Missing definitions:
        cell 1 [1]  kg = maunds * 40
          maunds isn't defined until cell 2 [2], which depends on this cell

      Nothing to rerun.
      """),
  )
}

test "a function that ran before any cell below didn't need their names" {
  sources: List<Text> = ["def f(x): return rate if x else a", "a = 1", "f(0), b", "rate = b = 1"]
  expect Scanner.scan(sources, run_first: 2, history: [], scratch: Set())[2].reads
    == ["f", "a", "rate", "b"]
  expect Scanner.scan(sources, run_first: 3, history: [], scratch: Set())[2].reads
    == ["f", "a", "b"]
}

test "a call that ran first isn't moved below a global that it didn't need" with scenarios {
  rows: List<(Int?, Str)> = [
    (1, "kg = 100"),
    (2, "def show(x, full=False): print(total if full else x)"),
    (3, "show(kg)"),
    (6, "kg *= 0.9"),
    (5, "total = kg * 8"),
  ]

  expect_run("--list n.ipynb", saved(rows), findings("1\n3\n4\n5"))
}

test "an exception to rule 4: after that list, the call is flagged for the global" with scenarios {
  rows: List<(Int?, Str)> = [
    (7, "kg = 100"),
    (2, "def show(x, full=False): print(total if full else x)"),
    (8, "show(kg)"),
    (9, "kg *= 0.9"),
    (10, "total = kg * 8"),
  ]

  warning = """
    Missing definitions:
      cell 3 [8]  show(kg)
        total is only defined further down, in cell 5 [10]
    """

  expected = CommandResult { exit_code: 1, stdout: "3\n", stderr: warning + "\n" }
  expect_run("--list n.ipynb", saved(rows), expected)
}

test "a call that ran first is listed with the deletion of a global that it names" with scenarios {
  rows: List<(Int?, Str)> = [
    (1, "kg = raw = 100"),
    (2, "del raw"),
    (3, "def show(full=False): print(raw if full else 0)"),
    (4, "show()"),
    (7, "kg *= 0.9"),
    (6, "print(kg)"),
  ]

  expect_run("--list n.ipynb", saved(rows), findings("1\n2\n4\n5\n6"))
}
