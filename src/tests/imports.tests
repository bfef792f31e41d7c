// Repeated imports, a module's settings, and wildcards.
import server/scenarios { run_command }
import ../main
import ../scanner { Scanner, Usage }
import ./helpers/command { all_clear, code, expect_run, findings, saved, scratch, with_cells }
import ./helpers/scanning { changes, last_usage, reads, scan }

test "a name is only imported if nothing but the same import ever sets it" {
  pandas: Text = "import pandas as pd"
  expect last_usage([pandas, pandas]).only_imported == Set.of(["pd"])
  other: Text = each("import polars as pd", "pd = 1", pandas + "\npd.limit = 1")
  expect last_usage([other, pandas]).only_imported.is_empty()
}

test "a cell that changes a module does more than import it" {
  pandas: Text = "import pandas as pd"
  setting: Text = each("pd.limit = 1", pandas + "\npd.limit = 1", "pd.limit = 1\n" + pandas)
  expect last_usage([pandas, setting]).only_imported.is_empty()
  expect scan([pandas, setting])[0].only_imported == Set.of(["pd"])
  expect last_usage(["pd.limit = 1", pandas]).only_imported == Set.of(["pd"])
}

test "a repeated import is passed over if another cell changes the module, and the name has it" {
  setup: Text = "import os\nos.limit = 1"
  expect last_usage([setup, "import os"]) == Usage {}
  expect reads([setup, "import os\nos.limit"]) == "os the settings of os"
  expect changes([setup, "del os\nimport os"]) == "os"
  expect changes([setup, "os = 1", "import os"]) == "os"
  expect changes(["if c: import os", "os.limit = 1", "import os"]) == "os"
  expect reads(["import os", "import os\nos.limit = 1"]) == ""
}

test "a cell that first imports a module doesn't depend on a setting that waits for it" {
  expect reads(["os.limit = 1", "import os\nos.limit"]) == ""
}

test "importing a module again overwrites nothing" with scenarios {
  rows: List<(Int?, Str)> = [(1, "import math"), (3, "math.pi"), (2, "import math")]
  expect_run("n.ipynb", saved(rows), all_clear)
}

test "importing a module again isn't an update" with scenarios {
  rows: List<(Int?, Str)> = [(1, "import math"), (4, "math.e\nimport math"), (3, "math.pi")]
  expect_run("--list n.ipynb", saved(rows), findings("3"))
}

test "repeating an import doesn't hide a setting" with scenarios {
  rows: List<(Int?, Str)> = [
    (1, "import os"),
    (5, `year = "2024"`),
    (3, `os.environ["YEAR"] = year`),
    (4, `import os; print(os.environ["YEAR"])`),
  ]

  expect_run(
    "n.ipynb",
    saved(rows),
    findings("""
      Stale results:
        cell 3 [3]  os.environ["YEAR"] = year
          needs year from cell 2 [5], which has run since
        cell 4 [4]  import os; print(os.environ["YEAR"])
          needs os from cell 3 [3], which is stale

      Rerun in this order:
        cell 1 [1]  import os
        cell 3 [3]  os.environ["YEAR"] = year
        cell 4 [4]  import os; print(os.environ["YEAR"])
      """),
  )
}

test "repeating an import doesn't change a module that has a setting" with scenarios {
  setup = code(1, "import pandas as pd\npd.options.display.max_rows = 5")
  again = "import pandas as pd\npd.NA"
  load = `cuts = pd.read_csv("a.csv")`
  cells: List<Text> = each(
    [setup, scratch(2, again), code(3, load), code(4, "print(cuts)")],
    [setup, code(3, load), code(2, again)],
    [setup, code(3, again), code(2, load)],
    [code(2, again), setup, code(3, load)],
  )

  expect_run("n.ipynb", with_cells(cells), all_clear)
}

test "a cell that repeats an import is stale if it read another cell's setting out of turn"
    with scenarios {
  setting = `import os; os.environ["YEAR"] = "2024"`
  reader = code(3, `import os; print(os.getenv("YEAR"))`)
  cells: List<Text> = each(
    [code(1, "import os"), reader, code(2, setting)],
    [code(1, "import os"), reader, scratch(2, setting)],
  )

  scenarios.run(main.main, autostart: false, files: [("n.ipynb", with_cells(cells))], () => {
    expect run_command("n.ipynb").stdout
      .contains("needs os from cell 1 [1], but cell 3 [2] changed")
  })
}

test "a cell that imports a module's member depends on the module's settings" with scenarios {
  rows: List<(Int?, Str)> = [
    (1, "import os"),
    (3, `os.environ["YEAR"] = "2024"`),
    (2, "from os import environ\nprint(environ.get(\"YEAR\"))"),
  ]

  expect_run(
    "n.ipynb",
    saved(rows),
    findings("""
      Stale results:
        cell 3 [2]  from os import environ
          needs the settings of os from cell 2 [3], which has run since

      Rerun in this order:
        cell 3 [2]  from os import environ
      """),
  )
}

test "a wildcard supplies the names that nothing above explains" {
  usages = scan(["a = 1", "from units import *\nprint(d)", "print(a, b, c)", "c = 1"])
  expect usages[1] == Usage {
    mentions: ["d"],
    defines: Set.of(["c"]),
    changes: Set.of(["b", "c"]),
    has_wildcard: true,
  }
}

test "a wildcard supplies what a function or a method reads" {
  sources: List<Text> = [
    "from units import *",
    "def f(): return len(acre)\nclass C:\n  def g(self): return maund",
    "f(), C()",
  ]

  usages = Scanner.scan(sources, run_first: 3, history: [], scratch: Set())
  expect usages[0].changes == Set.of(["acre", "maund"])
  expect usages[2].reads == ["f", "acre", "C", "maund"]
}

test "a wildcard import doesn't hide a name that's defined nowhere" with scenarios {
  expect_run(
    "n.ipynb",
    saved([(3, "from units import *"), (2, "maund")]),
    findings("""
      Stale results:
        cell 2 [2]  maund
          needs maund from cell 1 [3], which has run since

      Missing definitions:
        cell 2 [2]  maund
          maund is defined nowhere, but cell 1 [3] may bring it in

      Rerun in this order:
        cell 2 [2]  maund
      """),
  )
}

test "a script that ran again isn't hidden by a later one" with scenarios {
  rows: List<(Int?, Str)> = [
    (5, "%run load_cuts.py"),
    (2, "%run charts.py"),
    (3, "print(cuts)"),
    (4, "cuts = []"),
  ]

  expect_run("--list n.ipynb", saved(rows), findings("2\n3"))
}

test "a name's reader is listed after any wildcard above it has run again" with scenarios {
  count = each(1..5)
  again = each(0..count)
  var rows = List<(Int?, Str)>()
  for at in 0..count {
    wildcard: Str = if at % 2 == 0 { "from units import *" } else { "%run load.py" }
    rows.push((if at == again { count + 3 } else { at + 1 }, wildcard))
  }

  rows.push((count + 1, "print(maund)"))
  rows.push((count + 2, "maund = 40"))

  // The wildcards below that one run again too, since they may have replaced what it brings in.
  listed = List.filled_by(count - again, at => "{again + at + 2}")
  expect_run("--list n.ipynb", saved(rows), findings(listed.join("\n")))
}
