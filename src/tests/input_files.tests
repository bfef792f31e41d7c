// The files that no cell above writes, which no rerun can put back.
import server/scenarios { CommandResult }
import ./helpers/command { expect_run, findings, saved }
import ./helpers/scanning { scan }

test "a file that no cell above writes is an input, and those are sorted by path" {
  usage = scan(["open('b', 'w')", "open('a b'), open('b'), open('a')", "open('a', 'w')"])[1]
  expect usage.inputs == [`file "a"`, `file "a b"`] and usage.reads == [`file "b"`]
  expect scan(["if c: open('a', 'w')", "open('a')"]).all(each => each.inputs.is_empty())
}

test "a cell that only sometimes writes a file has it as an input, if another cell writes it too" {
  sources: List<Text> = ["if not exists('a'): open('a', 'w')", "open('a', 'a')", "open('a')"]
  expect scan(sources)[0].inputs == [`file "a"`]
  expect scan([sources[0], "open('a', 'w')", "open('a')"])[0].inputs.is_empty()
}

test "the list can't put back an input that the notebook has overwritten" with scenarios {
  rows: List<(Int?, Str)> = [
    (1, "import pandas as pd"),
    (6, "moisture = 0.12"),
    (3, `cuts = pd.read_csv("cuts.csv")`),
    (4, `cuts["kg"] *= 1 - moisture`),
    (5, `cuts.to_csv("cuts.csv")`),
  ]

  expect_run(
    "n.ipynb",
    saved(rows),
    findings("""
      Stale results:
        cell 4 [4]  cuts["kg"] *= 1 - moisture
          needs moisture from cell 2 [6], which has run since
        cell 5 [5]  cuts.to_csv("cuts.csv")
          needs cuts from cell 4 [4], which is stale

      Input files were overwritten, so put them back and run every cell:
        cell 3 [3]  cuts = pd.read_csv("cuts.csv")
          needs file "cuts.csv" as it was before cell 5 [5] wrote it

      Rerun in this order:
        cell 3 [3]  cuts = pd.read_csv("cuts.csv")
        cell 4 [4]  cuts["kg"] *= 1 - moisture
        cell 5 [5]  cuts.to_csv("cuts.csv")
      """),
  )
}

test "there's no all-clear for a cell that read overwritten inputs" with scenarios {
  rows: List<(Int?, Str)> = [
    (1, "import pandas as pd"),
    (5, `pd.read_csv("cuts.csv").merge(pd.read_csv("acres.csv"))`),
    (3, `pd.read_csv("new_cuts.csv").to_csv("cuts.csv")`),
    (4, `pd.read_csv("new_acres.csv").to_csv("acres.csv")`),
  ]

  expect_run(
    "n.ipynb",
    saved(rows),
    findings("""
      Input files were overwritten, so put them back and run every cell:
        cell 2 [5]  pd.read_csv("cuts.csv").merge(pd.read_csv("acres.csv"))
          needs file "acres.csv" as it was before cell 4 [4] wrote it
          needs file "cuts.csv" as it was before cell 3 [3] wrote it
      """),
  )
}

test "with --list, an overwritten input goes to standard error, just before the run numbers"
    with scenarios {
  rows: List<(Int?, Str)> = [
    (4, "kg = 90"),
    (2, "with open(\"kg.txt\", \"a\") as f:\n    f.write(str(kg))"),
    (3, `print(open("kg.txt").read())`),
  ]

  warning = """
    Input files were overwritten, so put them back and run every cell:
      cell 2 [2]  with open("kg.txt", "a") as f:
        needs file "kg.txt" as it was before cell 2 [2] wrote it

    """

  expected = CommandResult { exit_code: 1, stdout: "2\n3\n", stderr: warning }
  expect_run("--list n.ipynb", saved(rows), expected)

  repeated = """

    Run numbers can't be trusted, so restart and run every cell:
      cell 4 [4]  pass
        has the same run number as cell 1 [4]

    """

  rows_with_repeat: List<(Int?, Str)> = [(4, "pass")]
  expect_run("--list n.ipynb", saved(rows + rows_with_repeat), CommandResult {
    ..expected,
    stderr: warning + repeated,
  })
}

test "an input is reported if the list itself would overwrite it first" with scenarios {
  rows: List<(Int?, Str)> = [
    (1, "print(open('cuts.csv').read(), rate)"),
    (none, "rate = 0.1; open('cuts.csv', 'w')"),
  ]

  expect_run(
    "n.ipynb",
    saved(rows),
    findings("""
      Stale results:
        cell 1 [1]  print(open('cuts.csv').read(), rate)
          needs rate from cell 2 [ ], which hasn't run

      Missing definitions:
        cell 1 [1]  print(open('cuts.csv').read(), rate)
          rate is only defined further down, in cell 2 [ ]

      Input files were overwritten, so put them back and run every cell:
        cell 1 [1]  print(open('cuts.csv').read(), rate)
          needs file "cuts.csv" as it was before cell 2 [ ] wrote it

      Rerun in this order:
        cell 2 [ ]  rate = 0.1; open('cuts.csv', 'w')
        cell 1 [1]  print(open('cuts.csv').read(), rate)
      """),
  )
}
