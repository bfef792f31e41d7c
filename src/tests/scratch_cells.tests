// Cells with the tag `scratch`: first those that only look, then their names, then their changes.
import server/scenarios { CommandResult }
import ./helpers/command {
  all_clear, code, expect_run, findings, scratch, scratch_tag, text_cell, with_cells,
}

test "a quick look at the data may be run again" with scenarios {
  cells: List<Text> = [
    text_cell,
    code(1, "import pandas as pd"),
    code(2, `cuts = pd.read_csv("crop_cuts.csv")`),
    scratch(6, "cuts.head()"),
    code(4, `cuts["dry"] = cuts["kg"] * 0.88`),
    code(5, `cuts["dry"].mean()`),
  ]

  expect_run("n.ipynb", with_cells(cells), all_clear)
}

test "a scratch cell is never stale or listed, but counts in the numbering" with scenarios {
  cells: List<Text> = [
    code(7, "moisture = 0.12"),
    code(2, "dry = 100 * (1 - moisture)"),
    code(3, "dry", `, "metadata": {"collapsed": true, "tags": ["hide-input", "scratch"]}`),
    text_cell,
    code(4, "total = dry * 8"),
    scratch(5, "print(total, moisture)"),
    code(6, "print(total)"),
  ]

  expect_run(
    "n.ipynb",
    with_cells(cells),
    findings("""
      Stale results:
        cell 2 [2]  dry = 100 * (1 - moisture)
          needs moisture from cell 1 [7], which has run since
        cell 5 [4]  total = dry * 8
          needs dry from cell 2 [2], which is stale
        cell 7 [6]  print(total)
          needs total from cell 5 [4], which is stale

      Rerun in this order:
        cell 2 [2]  dry = 100 * (1 - moisture)
        cell 5 [4]  total = dry * 8
        cell 7 [6]  print(total)
      """),
  )
}

test "only the exact tag makes a scratch cell" with scenarios {
  cells = [
    code(9, "kg = 100"),
    code(2, "print(kg)", `, "metadata": {"tags": ["Scratch", "scratchpad", " scratch"]}`),
    code(3, "print(kg)", `, "metadata": {"tags": "scratch"}`),
    code(4, "print(kg)", `, "metadata": null`),
    scratch(5, "print(kg)"),
    code(6, "print(kg)", `, "metadata": {"scratch": true, "tags": [7, null]}`),
    code(7, "# scratch\nprint(kg)", `, "tags": ["scratch"]`),
  ]

  expect_run("--list n.ipynb", with_cells(cells), findings("2\n3\n4\n6\n7"))
}

test "a scratch cell supplies nothing, and needn't parse" with scenarios {
  cells = [
    code(1, "kg = 100"),
    scratch(none, "kg = 5"),
    scratch(none, "print(kg"),
    code(2, "print(kg)"),
  ]
  expect_run("n.ipynb", with_cells(cells), all_clear)
}

test "a scratch cell isn't listed for a file that it reads" with scenarios {
  cells = [
    code(1, "import pandas as pd"),
    code(7, "moisture = 0.12"),
    code(3, `pd.DataFrame([100 * (1 - moisture)]).to_csv("dry.csv")`),
    scratch(4, `pd.read_csv("dry.csv").head()`),
    code(5, `final = pd.read_csv("dry.csv")`),
    scratch(6, "final.describe()"),
  ]

  expect_run("--list n.ipynb", with_cells(cells), findings("3\n5"))
}

test "a scratch cell has no inputs, and a log that it reads is still a log" with scenarios {
  cells = [
    scratch(4, "open('dry.csv').read(), open('log.txt').read()"),
    code(1, "open('dry.csv', 'w')"),
    code(3, "open('log.txt', 'a')"),
    code(2, "open('log.txt', 'a')"),
  ]

  expect_run("n.ipynb", with_cells(cells), all_clear)
}

test "a scratch cell's run isn't taken for a second run of an update" with scenarios {
  cells = [code(1, "kg = 100"), scratch(3, "kg"), code(4, "kg *= 0.9"), code(2, "print(kg)")]
  expect_run("--list n.ipynb", with_cells(cells), findings("4"))
}

test "a scratch cell's run number has to be one that can be trusted" with scenarios {
  cells = [
    code(1, "kg = 100"),
    scratch(1, "kg"),
    code(none, "kg", scratch_tag + `, "outputs": [{}]`),
  ]
  expect_run(
    "n.ipynb",
    with_cells(cells),
    findings("""
      Run numbers can't be trusted, so restart and run every cell:
        cell 2 [1]  kg
          has the same run number as cell 1 [1]
        cell 3 [ ]  kg
          has output, but no run number
      """),
  )
}

test "a call that ran first still did, after a scratch cell above has run again" with scenarios {
  cells = [
    code(1, "def dry(kg): return kg if kg else rate"),
    scratch(5, "dry(1)"),
    code(3, "dry(100)"),
    code(4, "rate = 0.9"),
  ]

  expect_run("n.ipynb", with_cells(cells), all_clear)
}

test "a name that only scratch cells define is missing, and the topmost is named" with scenarios {
  cells = [
    code(1, "kg = 100"),
    scratch(2, "acres = 8"),
    scratch(3, "acres = 9"),
    code(4, "print(kg * acres)"),
  ]
  expect_run(
    "n.ipynb",
    with_cells(cells),
    findings("""
      Missing definitions:
        cell 4 [4]  print(kg * acres)
          acres is only defined in scratch cell 2 [2]

      Nothing to rerun.
      """),
  )
}

test "no cell waits for a scratch cell further down" with scenarios {
  cells = [
    code(3, "kg = 100"),
    code(2, "print(kg)"),
    code(none, "print(kg * acres)"),
    scratch(none, "acres = 8"),
  ]
  warning = """
    Missing definitions:
      cell 3 [ ]  print(kg * acres)
        acres is only defined in scratch cell 4 [ ]

    """

  expect_run("--list n.ipynb", with_cells(cells), CommandResult {
    ..findings("2"),
    stderr: warning,
  })
}

test "a function can't count on a scratch cell's names, and a scratch cell's isn't followed"
    with scenarios {
  cells = [
    scratch(1, "rate = 0.9\ndef show(): print(kg)"),
    code(2, "def dry(kg): return kg * rate"),
    code(4, "kg = 100"),
    code(3, "show()"),
  ]

  expect_run(
    "n.ipynb",
    with_cells(cells),
    findings("""
      Missing definitions:
        cell 2 [2]  def dry(kg): return kg * rate
          rate is only defined in scratch cell 1 [1]
        cell 4 [3]  show()
          show is only defined in scratch cell 1 [1]

      Nothing to rerun.
      """),
  )
}

test "a scratch cell only misses a name that's defined nowhere" with scenarios {
  cells = [
    scratch(1, "print(top, kg, gone, kgs); count += 1"),
    scratch(2, "top = 5"),
    code(3, "kg = gone = 100; del gone"),
  ]

  expect_run(
    "n.ipynb",
    with_cells(cells),
    findings("""
      Missing definitions:
        cell 1 [1]  print(top, kg, gone, kgs); count += 1
          count is defined nowhere
          kgs is defined nowhere

      Nothing to rerun.
      """),
  )
}

test "a scratch cell's wildcard is only a hint to scratch cells" with scenarios {
  cells = [scratch(4, "from units import *"), scratch(2, "acre"), code(3, "maund")]
  expect_run(
    "n.ipynb",
    with_cells(cells),
    findings("""
      Missing definitions:
        cell 2 [2]  acre
          acre is defined nowhere, but cell 1 [4] may bring it in
        cell 3 [3]  maund
          maund is defined nowhere

      Nothing to rerun.
      """),
  )
}

test "an ordinary wildcard may bring in a name that a scratch cell defines" with scenarios {
  cells = [code(1, "from units import *"), scratch(4, "maund = 40"), code(2, "maund")]
  expect_run(
    "n.ipynb",
    with_cells(cells),
    findings("""
      Missing definitions:
        cell 3 [2]  maund
          maund is only defined in scratch cell 2 [4], but cell 1 [1] may bring it in

      Nothing to rerun.
      """),
  )
}

test "a cell that read what a scratch cell had changed is stale" with scenarios {
  change: Str = each("kg = [5]", "kg.sort()", "del kg", "dry()", "same[0] = 5", "k = kg; k *= 2")
  cells = [
    code(1, "kg = same = [100]\ndef dry(): kg[0] *= 0.9"),
    scratch(2, change),
    code(3, "print(kg)"),
  ]

  expect_run(
    "n.ipynb",
    with_cells(cells),
    findings("""
      Stale results:
        cell 3 [3]  print(kg)
          needs kg from cell 1 [1], but cell 2 [2] changed it in between

      Rerun in this order:
        cell 1 [1]  kg = same = [100]
        cell 3 [3]  print(kg)
      """),
  )
}

test "a list that a scratch cell sorted is made again" with scenarios {
  expect_run(
    "n.ipynb",
    with_cells([code(1, "kg = [2, 1]"), scratch(2, "kg.sort()"), code(3, "print(kg)")]),
    findings("""
      Stale results:
        cell 3 [3]  print(kg)
          needs kg from cell 1 [1], but cell 2 [2] changed it in between

      Rerun in this order:
        cell 1 [1]  kg = [2, 1]
        cell 3 [3]  print(kg)
      """),
  )
}

test "a scratch cell's later change only matters if the list needs the value" with scenarios {
  for (rate_run, expected) in [(2, CommandResult {}), (5, findings("1\n4"))] {
    cells = [
      code(1, "kg = 100"),
      code(rate_run, "rate = 0.9"),
      scratch(4, "kg = 5"),
      code(3, "kg * rate"),
    ]
    expect_run("--list n.ipynb", with_cells(cells), expected)
  }
}

test "a scratch cell changed what its names held when it ran" with scenarios {
  cells = [
    code(1, "raw = [100]"),
    code(2, "kg = [5]"),
    scratch(4, "kg.sort()"),
    code(3, "kg = raw"),
    code(5, "print(raw)"),
  ]

  expect_run("--list n.ipynb", with_cells(cells), findings("1\n4\n5"))
}

test "a value that was changed through a scratch cell's alias is made again" with scenarios {
  cells = [
    code(1, "raw = [100]"),
    code(2, "kg = [5]"),
    scratch(3, "kg = raw"),
    code(4, "kg.append(1)"),
    code(5, "print(raw)"),
  ]

  expect_run("--list n.ipynb", with_cells(cells), findings("1\n2\n4\n5"))
}

test "a scratch cell may repeat an import, but not replace it" with scenarios {
  for (library, expected) in [("pandas", CommandResult {}), ("polars", findings("1\n3"))] {
    cells = [code(1, "import pandas as pd"), scratch(2, "import {library} as pd"), code(3, "pd.NA")]
    expect_run("--list n.ipynb", with_cells(cells), expected)
  }
}

test "a file that a scratch cell wrote in between is put back" with scenarios {
  cells = [
    code(1, "open('dry.csv', 'w')"),
    scratch(2, "open('dry.csv', 'a')"),
    code(3, "open('dry.csv')"),
  ]

  expect_run("--list n.ipynb", with_cells(cells), findings("1\n3"))
}

test "an input that a scratch cell has overwritten is reported" with scenarios {
  cells = [scratch(1, "open('cuts.csv', 'w')"), code(2, "open('cuts.csv')")]
  expect_run(
    "n.ipynb",
    with_cells(cells),
    findings("""
      Input files were overwritten, so put them back and run every cell:
        cell 2 [2]  open('cuts.csv')
          needs file "cuts.csv" as it was before cell 1 [1] wrote it
      """),
  )
}

test "running a scratch cell again doesn't hide what it changed in a run down the page"
    with scenarios {
  cells = [
    code(1, "kg = 100"),
    scratch(5, "kg = 5; open('cuts.csv', 'w')"),
    code(3, "print(kg)"),
    code(4, "open('cuts.csv')"),
  ]

  expect_run(
    "n.ipynb",
    with_cells(cells),
    findings("""
      Stale results:
        cell 3 [3]  print(kg)
          needs kg from cell 1 [1], but an earlier run of cell 2 [5] changed it in between

      Input files were overwritten, so put them back and run every cell:
        cell 4 [4]  open('cuts.csv')
          needs file "cuts.csv" as it was before cell 2 [5] wrote it

      Rerun in this order:
        cell 1 [1]  kg = 100
        cell 3 [3]  print(kg)
      """),
  )
}

test "a cell that only sometimes writes a file may hand on what a scratch cell wrote"
    with scenarios {
  rest = [code(2, "if input(): open('dry.csv', 'w')"), code(3, "open('dry.csv')")]
  expect_run("n.ipynb", with_cells([scratch(none, "open('dry.csv', 'w')")] + rest), all_clear)
  expect_run(
    "n.ipynb",
    with_cells([scratch(1, "open('dry.csv', 'w')")] + rest),
    findings("""
      Input files were overwritten, so put them back and run every cell:
        cell 2 [2]  if input(): open('dry.csv', 'w')
          needs file "dry.csv" as it was before cell 1 [1] wrote it
      """),
  )
}
