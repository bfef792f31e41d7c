// Names that are defined nowhere, too late or not any more.
import server/scenarios { CommandResult }
import ./helpers/command { all_clear, expect_run, findings, saved }

test "missing definitions are reported though nothing is stale" with scenarios {
  rows: List<(Int?, Str)> = [
    (1, "df = df.dropna()"),
    (2, "print(n); n = 1"),
    (3, "del n"),
    (none, "def f(): return typo\nn"),
  ]

  expect_run(
    "n.ipynb",
    saved(rows),
    findings("""
      Missing definitions:
        cell 1 [1]  df = df.dropna()
          df is defined nowhere
        cell 2 [2]  print(n); n = 1
          n is used before this cell defines it
        cell 4 [ ]  def f(): return typo
          typo is defined nowhere
          n is deleted by cell 3 [3]

      Nothing to rerun.
      """),
  )
}

test "a name that the same cell has deleted is reported" with scenarios {
  rows: List<(Int?, Str)> = [
    (1, "x = 1; del x; print(x)"),
    (2, "y = 1; del y; y = 2; print(y)"),
    (3, "del y; y; del z; z"),
  ]

  expect_run(
    "n.ipynb",
    saved(rows),
    findings("""
      Missing definitions:
        cell 1 [1]  x = 1; del x; print(x)
          x is deleted by cell 1 [1]
        cell 3 [3]  del y; y; del z; z
          z is defined nowhere
          y is deleted by cell 3 [3]

      Nothing to rerun.
      """),
  )
}

test "a deleted name is reported for a cell that hasn't run, which isn't listed" with scenarios {
  warning = """
    Missing definitions:
      cell 3 [ ]  print(kg)
        kg is deleted by cell 2 [2]
    """

  rows: List<(Int?, Str)> = [(1, "kg = 100"), (2, "del kg"), (none, "print(kg)")]
  expect_run("--list n.ipynb", saved(rows), CommandResult { exit_code: 1, stderr: warning + "\n" })
}

test "a cell that runs without an error isn't said to be missing a name" with scenarios {
  source: Str = each(
    "for at in range(3):\n  if at: kg += 30\n  else: kg = 28",
    "from __future__ import annotations\nclass Plot:\n  def dried(self) -> Plot: pass",
    "print(_3, _i2)",
    "cd /content/drive",
  )

  expect_run("n.ipynb", saved([(4, source)]), all_clear)
}
