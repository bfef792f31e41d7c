// The report, --list and the notebooks that are refused. tests/ has a file for each other subject.
import server/scenarios { CommandResult }
import ./tests/helpers/command { all_clear, expect_run, findings, saved }

const edited = saved([(4, "area = 6"), (2, "total = area * 3"), (3, "\nprint(total)\npass")])

fn refusal(message: Str) -> CommandResult {
  CommandResult { exit_code: 2, stderr: "stale-cells: {message}\n" }
}

test "a notebook that's up to date has nothing to rerun" with scenarios {
  fresh = saved([(1, "area = 5"), (2, "print(area)"), (none, "")])
  expect_run("n.ipynb", fresh, all_clear)
}

test "stale results are explained, and listed to rerun" with scenarios {
  expect_run("n.ipynb", edited, findings("""
    Stale results:
      cell 2 [2]  total = area * 3
        needs area from cell 1 [4], which has run since
      cell 3 [3]  print(total)
        needs total from cell 2 [2], which is stale

    Rerun in this order:
      cell 2 [2]  total = area * 3
      cell 3 [3]  print(total)
    """))
}

test "--list prints only the cells' numbers" with scenarios {
  expect_run("--list n.ipynb", edited, findings("2\n3"))
}

test "each other cause of staleness is explained" with scenarios {
  rows: List<(Int?, Str)> = [
    (none, "a = 1"),
    (1, "a"),
    (2, "b = 1"),
    (2, "b"),
    (3, "c = 1"),
    (5, "c"),
    (4, "c = 2"),
  ]

  expect_run(
    "n.ipynb",
    saved(rows),
    findings("""
      Stale results:
        cell 2 [1]  a
          needs a from cell 1 [ ], which hasn't run
        cell 4 [2]  b
          needs b from cell 3 [2], which has the same run number
        cell 6 [5]  c
          needs c from cell 5 [3], but cell 7 [4] changed it in between

      Run numbers can't be trusted, so restart and run every cell:
        cell 4 [2]  b
          has the same run number as cell 3 [2]

      Rerun in this order:
        cell 1 [ ]  a = 1
        cell 2 [1]  a
        cell 4 [2]  b
        cell 5 [3]  c = 1
        cell 6 [5]  c
      """),
  )
}

test "a long first line is cut short wherever its cell is named" with scenarios {
  long = `print("Dry weight of the Punjab crop cuts, in kg:", 100 * (1 - moisture))`
  expect_run(
    "n.ipynb",
    saved([(none, "moisture = 0.12"), (1, long)]),
    findings("""
      Stale results:
        cell 2 [1]  print("Dry weight of the Punjab crop cuts, in kg:", 100 * (1...
          needs moisture from cell 1 [ ], which hasn't run

      Rerun in this order:
        cell 1 [ ]  moisture = 0.12
        cell 2 [1]  print("Dry weight of the Punjab crop cuts, in kg:", 100 * (1...
      """),
  )
}

test "a cell that can't be parsed is reported, with a safe and short excerpt" with scenarios {
  broken = saved([(1, "# \u{1b}[2J" + "گ".repeat(40) + "\n(")])
  warning = """
    Not checked, because Python can't parse them:
      cell 1 [1]  # \u{fffd}[2J{"گ".repeat(27)}...
        line 2: '(' was never closed
    """

  expect_run("n.ipynb", broken, findings(warning + "\n\nNothing to rerun."))
}

test "missing names come before the cells that can't be parsed" with scenarios {
  expect_run(
    "n.ipynb",
    saved([(1, "from units import *"), (2, "print(maund * 40)"), (3, "kg = (")]),
    findings("""
      Missing definitions:
        cell 2 [2]  print(maund * 40)
          maund is defined nowhere, but cell 1 [1] may bring it in

      Not checked, because Python can't parse them:
        cell 3 [3]  kg = (
          line 1: '(' was never closed

      Nothing to rerun.
      """),
  )
}

test "with --list, what a rerun can't mend goes to standard error" with scenarios {
  warning = """
    Missing definitions:
      cell 2 [2]  x
        x is defined nowhere

    Not checked, because Python can't parse them:
      cell 1 [1]  (
        line 1: '(' was never closed
    """

  expected = CommandResult { exit_code: 1, stderr: warning + "\n" }
  expect_run("--list n.ipynb", saved([(1, "("), (2, "x")]), expected)
}

test "a missing file is refused" with scenarios {
  expect_run("other.ipynb", "", refusal("other.ipynb: no such file or folder"))
}

test "a file that isn't a notebook is refused" with scenarios {
  expect_run("n.ipynb", "[]", refusal("n.ipynb: not a valid notebook: must be an object"))
}

test "an old format is refused" with scenarios {
  old_format: Str = each(`{"nbformat": 3}`, `{"nbformat": 3, "worksheets": []}`)
  expect_run("n.ipynb", old_format, refusal("n.ipynb: its format is 3, and only format 4 is read"))
}
