// These tests run the real main on a simulated machine, with the real Python.
import server/scenarios { CommandResult, run_command }

fn expect_run(arguments: Str, saved: Str, expected: CommandResult) {
  scenarios.run(main, autostart: false, files: [("n.ipynb", saved)], () => {
    expect run_command(arguments) == expected
  })
}

fn refusal(message: Str) -> CommandResult {
  CommandResult { exit_code: 2, stderr: "stale-cells: {message}\n" }
}

// A notebook with a cell for each run number and source.
fn saved(rows: [(Int?, Str)]) -> Text {
  cells = rows.map(((run, source)) => {
    count = if run is some(number) { "{number}" } else { "null" }
    `{"cell_type": "code", "execution_count": ` + "{count}, \"source\": {json.quote(source)}}"
  })

  `{"nbformat": 4, "cells": [` + cells.join(",") + "]}"
}

fn findings(report: Str) -> CommandResult { CommandResult { exit_code: 1, stdout: report + "\n" } }

test "a notebook that's up to date has nothing to rerun" with scenarios {
  fresh = saved([(1, "area = 5"), (2, "print(area)"), (none, "")])
  expect_run("n.ipynb", fresh, CommandResult { stdout: "Nothing to rerun.\n" })
}

const edited = saved([(4, "area = 6"), (2, "total = area * 3"), (3, "\nprint(total)\npass")])

test "stale results are explained, and listed to rerun" with scenarios {
  expect_run("n.ipynb", edited, findings("""
    Stale results:
      cell 2 [2]  total = area * 3
        needs area from cell 1 [4], which has run since
      cell 3 [3]  print(total)
        needs total from cell 2 [2], which is stale

    Rerun in this order:
      cell 2 [2]  total = area * 3
      cell 3 [3]  print(total)
    """))
}

test "--list prints only the cells' numbers" with scenarios {
  expect_run("--list n.ipynb", edited, findings("2\n3"))
}

test "each other cause of staleness is explained" with scenarios {
  rows: List<(Int?, Str)> = [
    (none, "a = 1"),
    (1, "a"),
    (2, "b = 1"),
    (2, "b"),
    (3, "c = 1"),
    (5, "c"),
    (4, "c = 2"),
  ]

  expect_run(
    "n.ipynb",
    saved(rows),
    findings("""
      Stale results:
        cell 2 [1]  a
          needs a from cell 1 [ ], which hasn't run
        cell 4 [2]  b
          needs b from cell 3 [2], which has the same run number
        cell 6 [5]  c
          needs c from cell 5 [3], but cell 7 [4] changed it in between

      Rerun in this order:
        cell 1 [ ]  a = 1
        cell 2 [1]  a
        cell 4 [2]  b
        cell 5 [3]  c = 1
        cell 6 [5]  c
      """),
  )
}

test "missing definitions are reported though nothing is stale" with scenarios {
  rows: List<(Int?, Str)> = [
    (1, "df = df.dropna()"),
    (2, "print(n); n = 1"),
    (3, "del n"),
    (none, "def f(): return typo\nn"),
  ]

  expect_run(
    "n.ipynb",
    saved(rows),
    findings("""
      Missing definitions:
        cell 1 [1]  df = df.dropna()
          df is defined nowhere
        cell 2 [2]  print(n); n = 1
          n is used before this cell defines it
        cell 4 [ ]  def f(): return typo
          typo is defined nowhere
          n is deleted by cell 3 [3]

      Nothing to rerun.
      """),
  )
}

test "a supplier further down is rerun first" with scenarios {
  rows: List<(Int?, Str)> = [(3, "print(total)"), (4, "area = 6"), (2, "total = area * 3")]
  expect_run(
    "n.ipynb",
    saved(rows),
    findings("""
      Stale results:
        cell 1 [3]  print(total)
          needs total from cell 3 [2], which is stale
        cell 3 [2]  total = area * 3
          needs area from cell 2 [4], which has run since

      Missing definitions:
        cell 1 [3]  print(total)
          total is only defined further down, in cell 3 [2]

      Rerun in this order:
        cell 3 [2]  total = area * 3
        cell 1 [3]  print(total)
      """),
  )
}

test "cells that need each other are reported" with scenarios {
  expect_run(
    "n.ipynb",
    saved([(2, "a = b"), (1, "b = a")]),
    findings("""
      Stale results:
        cell 2 [1]  b = a
          needs a from cell 1 [2], which has run since

      Missing definitions:
        cell 1 [2]  a = b
          b isn't defined until cell 2 [1], which depends on this cell

      Rerun in this order:
        cell 2 [1]  b = a
      """),
  )
}

test "importing a module again overwrites nothing" with scenarios {
  rows: List<(Int?, Str)> = [(1, "import math"), (3, "math.pi"), (2, "import math")]
  expect_run("n.ipynb", saved(rows), CommandResult { stdout: "Nothing to rerun.\n" })
}

test "a wildcard import doesn't hide a name that's defined nowhere" with scenarios {
  expect_run(
    "n.ipynb",
    saved([(3, "from units import *"), (2, "maund")]),
    findings("""
      Stale results:
        cell 2 [2]  maund
          needs maund from cell 1 [3], which has run since

      Missing definitions:
        cell 2 [2]  maund
          maund is defined nowhere, but cell 1 [3] may bring it in

      Rerun in this order:
        cell 2 [2]  maund
      """),
  )
}

test "a cell that can't be parsed is reported, with a safe and short excerpt" with scenarios {
  broken = saved([(1, "# \u{1b}[2J" + "گ".repeat(40) + "\n(")])
  warning = """
    Not checked, because Python can't parse them:
      cell 1 [1]  # \u{fffd}[2J{"گ".repeat(27)}...
        line 2: '(' was never closed
    """

  expect_run("n.ipynb", broken, findings(warning + "\n\nNothing to rerun."))
}

test "with --list, what a rerun can't mend goes to standard error" with scenarios {
  warning = """
    Missing definitions:
      cell 2 [2]  x
        x is defined nowhere

    Not checked, because Python can't parse them:
      cell 1 [1]  (
        line 1: '(' was never closed
    """

  expected = CommandResult { exit_code: 1, stderr: warning + "\n" }
  expect_run("--list n.ipynb", saved([(1, "("), (2, "x")]), expected)
}

test "a missing file is refused" with scenarios {
  expect_run("other.ipynb", "", refusal("other.ipynb: no such file or folder"))
}

test "a file that isn't a notebook is refused" with scenarios {
  expect_run("n.ipynb", "[]", refusal("n.ipynb: not a valid notebook: must be an object"))
}

test "an old format is refused" with scenarios {
  expect_run(
    "n.ipynb",
    `{"nbformat": 3}`,
    refusal("n.ipynb: its format is 3, and only format 4 is read"),
  )
}
