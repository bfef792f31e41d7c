// A cell that may have made its change twice.
import server/scenarios
import ./helpers/command { all_clear, expect_run, findings, saved }

test "a correction that may have been applied twice is made again from the start" with scenarios {
  rows: List<(Int?, Str)> = [
    (1, "kg = 100"),
    (2, "moisture = 0.1"),
    (5, "kg *= 1 - moisture"),
    (4, "print(kg)"),
  ]

  expect_run(
    "n.ipynb",
    saved(rows),
    findings("""
      Stale results:
        cell 3 [5]  kg *= 1 - moisture
          changes kg from cell 1 [1], and may have done so twice
        cell 4 [4]  print(kg)
          needs kg from cell 3 [5], which has run since

      Rerun in this order:
        cell 1 [1]  kg = 100
        cell 3 [5]  kg *= 1 - moisture
        cell 4 [4]  print(kg)
      """),
  )
}

test "a second run shows through any name that the cell supplies" with scenarios {
  rows: List<(Int?, Str)> = [
    (1, "plots = 0"),
    (4, "plots += 1\nacres = plots * 8"),
    (3, "print(acres)"),
    (5, "print(plots)"),
  ]

  expect_run(
    "n.ipynb",
    saved(rows),
    findings("""
      Stale results:
        cell 2 [4]  plots += 1
          changes plots from cell 1 [1], and may have done so twice
        cell 3 [3]  print(acres)
          needs acres from cell 2 [4], which has run since
        cell 4 [5]  print(plots)
          needs plots from cell 2 [4], which is stale

      Rerun in this order:
        cell 1 [1]  plots = 0
        cell 2 [4]  plots += 1
        cell 3 [3]  print(acres)
        cell 4 [5]  print(plots)
      """),
  )
}

test "a value that may have been changed twice is put back through each change" with scenarios {
  appended = """
    \{"nbformat": 4, "cells": [
      \{"cell_type": "code", "execution_count": 1, "source": "cuts = [30]"},
      \{"cell_type": "code", "execution_count": 2, "source": "print(cuts)"},
      \{"cell_type": "markdown", "source": "Late returns"},
      \{"cell_type": "code", "execution_count": 3, "source": "cuts.append(34)"},
      \{"cell_type": "code", "execution_count": 7, "source": "cuts.append(28)"},
      \{"cell_type": "code", "execution_count": 5, "source": "print(sum(cuts))"},
      \{"cell_type": "code", "execution_count": 6, "source": "year = 2026"}
    ]}
    """

  expect_run("--list n.ipynb", appended, findings("1\n2\n4\n5\n6"))
}

test "an update ran once if no run since its supplier's is unaccounted for" with scenarios {
  rows: List<(Int?, Str)> = [(1, "kg = 100"), (3, "kg *= 0.9"), (2, "print(kg)")]
  expect_run("--list n.ipynb", saved(rows), findings("3"))
}

test "a gap before the supplier, or before a cell that updates nothing, is harmless"
    with scenarios {
  rows: List<(Int?, Str)> = [
    (4, "kg = 100"),
    (5, "kg *= 0.9"),
    (3, "print(kg)"),
    (6, "acres = 8"),
    (9, "hectares = acres * 0.4"),
    (8, "print(hectares)"),
  ]

  expect_run("--list n.ipynb", saved(rows), findings("3\n6"))
}

test "updates that ran in order are left alone, despite gaps" with scenarios {
  rows: List<(Int?, Str)> = [
    (1, "kg = 100"),
    (4, "kg *= 0.9"),
    (7, "print(kg)"),
    (none, "print(kg / 40)"),
  ]

  expect_run("n.ipynb", saved(rows), all_clear)
}

test "a second run is only given as the reason if there's no other" with scenarios {
  rows: List<(Int?, Str)> = [
    (1, "kg = 100"),
    (6, "moisture = 0.1"),
    (5, "kg *= 1 - moisture"),
    (4, "print(kg)"),
  ]

  expect_run(
    "n.ipynb",
    saved(rows),
    findings("""
      Stale results:
        cell 3 [5]  kg *= 1 - moisture
          needs moisture from cell 2 [6], which has run since
        cell 4 [4]  print(kg)
          needs kg from cell 3 [5], which has run since

      Rerun in this order:
        cell 1 [1]  kg = 100
        cell 3 [5]  kg *= 1 - moisture
        cell 4 [4]  print(kg)
      """),
  )
}

test "of several updated names, the one that's used first is given" with scenarios {
  rows: List<(Int?, Str)> = [
    (1, "grain = 100"),
    (2, "straw = 150"),
    (5, "straw *= 0.8\ngrain *= 0.9"),
    (4, "print(grain)"),
  ]

  expect_run(
    "n.ipynb",
    saved(rows),
    findings("""
      Stale results:
        cell 3 [5]  straw *= 0.8
          changes straw from cell 2 [2], and may have done so twice
        cell 4 [4]  print(grain)
          needs grain from cell 3 [5], which has run since

      Rerun in this order:
        cell 1 [1]  grain = 100
        cell 2 [2]  straw = 150
        cell 3 [5]  straw *= 0.8
        cell 4 [4]  print(grain)
      """),
  )
}
