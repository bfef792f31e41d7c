// Run numbers that can't be trusted.
import server/scenarios { CommandResult }
import ./helpers/command { expect_run, findings, saved }

test "run numbers that can't be trusted are reported in place of an all-clear" with scenarios {
  restarted = """
    \{"nbformat": 4, "cells": [
      \{"cell_type": "code", "execution_count": 1, "source": "moisture = 0.12"},
      \{"cell_type": "code", "execution_count": 2, "source": "kg = 100"},
      \{"cell_type": "code", "execution_count": 2, "source": "acres = 8"},
      \{"cell_type": "code", "execution_count": 5, "source": "print(kg * acres * moisture)"},
      \{"cell_type": "code", "execution_count": null, "source": "print(kg)", "outputs": [\{}]},
      \{"cell_type": "code", "execution_count": null, "source": "print(acres)", "outputs": []},
      \{"cell_type": "code", "execution_count": 2, "source": "year = 2026"}
    ]}
    """

  expect_run("n.ipynb", restarted, findings("""
    Run numbers can't be trusted, so restart and run every cell:
      cell 3 [2]  acres = 8
        has the same run number as cell 2 [2]
      cell 5 [ ]  print(kg)
        has output, but no run number
      cell 7 [2]  year = 2026
        has the same run number as cell 2 [2]
    """))
}

test "with --list, those run numbers go to standard error, and leave the list as it is"
    with scenarios {
  warning = """
    Run numbers can't be trusted, so restart and run every cell:
      cell 3 [3]  acres = 8
        has the same run number as cell 1 [3]
    """

  rows: List<(Int?, Str)> = [(3, "kg = 100"), (2, "print(kg)"), (3, "acres = 8")]
  expected = CommandResult { exit_code: 1, stdout: "2\n", stderr: warning + "\n" }
  expect_run("--list n.ipynb", saved(rows), expected)
}

test "a repeated run number goes by the page, and is the last finding before the list"
    with scenarios {
  expect_run(
    "n.ipynb",
    saved([(1, "print(kg)"), (1, "kg = 100"), (2, "(")]),
    findings("""
      Stale results:
        cell 1 [1]  print(kg)
          needs kg from cell 2 [1], which has the same run number

      Missing definitions:
        cell 1 [1]  print(kg)
          kg is only defined further down, in cell 2 [1]

      Not checked, because Python can't parse them:
        cell 3 [2]  (
          line 1: '(' was never closed

      Run numbers can't be trusted, so restart and run every cell:
        cell 2 [1]  kg = 100
          has the same run number as cell 1 [1]

      Rerun in this order:
        cell 1 [1]  print(kg)
      """),
  )
}
