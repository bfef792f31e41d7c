// Results that pass through files.
import server/scenarios
import ./helpers/command { all_clear, expect_run, findings, saved }
import ./helpers/scanning { changes, last_usage, needed, paths, scan, written, written_at }

test "each format of table is written and read" {
  format = each("csv", "excel", "json", "parquet", "pickle", "stata")
  expect written(["df.to_{format}('a')"]) == "a" and needed(["df.to_{format}('a')"]) == ""
  expect written(["pd.read_{format}('a')"]) == "" and needed(["pd.read_{format}('a')"]) == "a"
}

test "a file is written with its path and mode by position or by keyword" {
  source: Text = each(
    "df.to_csv(index=False, path_or_buf='a', mode='w')",
    "df.to_excel(excel_writer='a')",
    "df.to_parquet(path='a')",
    "import pandas as pd\npd.to_pickle(df, 'a')",
    "with pd.ExcelWriter('a') as book: df.to_excel(book, 'b')",
    "np.savetxt(X=kg, fname='a')",
    "from numpy import savetxt as save\nsave('a', kg)",
    "open('a', 'wb')",
    "open(mode='xt', file='a')",
  )

  expect written([source]) == "a" and needed([source]) == ""
}

test "a file is read in the same ways" {
  source: Text = each(
    "pd.read_csv(filepath_or_buffer='a')",
    "pd.read_excel(sheet_name='b', io='a')",
    "read_json(path_or_buf='a')",
    "np.loadtxt('a')",
    "open('a')",
    "open('a', 'rb')",
    "io.open('a', mode='rt')",
  )

  expect written([source]) == "" and needed([source]) == "a"
}

test "adding to a file both needs it and changes it" {
  source: Text = each("open('a', 'ab')", "df.to_csv('a', mode='a')", "ExcelWriter('a', mode='a')")
  expect needed([source]) == "a" and written(["open('a')", source]) == "a"
}

test "a file that cells only add to is ignored" {
  usage = last_usage(["open('log', 'a')", "open('log', 'a')"])
  expect usage.reads.is_empty() and usage.changes.is_empty()
}

test "other calls use no file" {
  source: Text = each(
    "df.to_csv()",
    "df.to_csv(*rest, 'a')",
    "archive.open('a')",
    "open('a', 'r+')",
    "open('a', mode)",
    "open(1, 'w')",
    "def read_csv(name): pass\nread_csv('a')",
  )

  expect written([source]) == "" and needed([source]) == ""
}

test "%%writefile writes its file, or adds to it" {
  expect written(["%%writefile ./a\nopen('b', 'w')"]) == "a" and needed(["%%writefile a\n90"]) == ""
  expect written([`%%writefile "crop cuts.csv"`]) == "crop cuts.csv"
  expect needed([each("%%writefile -a a\n90", "%%writefile 'a' --append\n90")]) == "a"
  expect written([each("%%writefile", "%%writefile $name", `%%writefile {out}/a`)]) == ""
  expect last_usage(["%%writefile a"]).mentions.is_empty()
}

test "a mode may be in a name too" {
  expect needed(["mode = 'a'", "df.to_csv('a', mode=mode)"]) == "a"
}

test "a write whose mode isn't known may keep what was in the file" {
  sources: List<Text> = ["open('a', 'w')", "df.to_csv('a', mode='a' if n else 'w')", "open('a')"]
  expect written_at(1, sources) == "a" and paths(scan(sources)[1].reads) == "a"
  expect paths(scan(sources[..2])[1].reads) == ""
}

test "a cell doesn't need a file that it's sure to have written first" {
  expect needed(["df.to_csv('a')\nopen('a', 'a')\npd.read_csv('./a')"]) == ""
  expect needed(["if c: df.to_csv('a')\nelse: open('a', 'w')\npd.read_csv('a')"]) == ""
  expect needed(["if c: df.to_csv('a')\npd.read_csv('a')"]) == "a"
  expect needed(["pd.read_csv('a').to_csv('a')"]) == "a"
}

test "a cell that may keep a file depends on it only if a cell below reads it" {
  expect paths(scan(["open('a', 'w')", "if c: open('a', 'w')", "open('a')"])[1].reads) == "a"
  expect paths(scan(["open('a', 'w')", "if c: open('a', 'w')"])[1].reads) == ""
}

test "a function's files count for the cell that calls it or passes it on" {
  functions =
    "def load(): return open('a')\ndef save(): open('b', 'w')\nboth = lambda: (load(), save())"
  expect needed([functions]) == "" and written([functions]) == ""

  call: Text = each("load(); save()", "both()", "list(map(both, xs))", "%timeit both()")
  expect needed([functions, call]) == "a" and written([functions, call]) == "b"
}

test "a call may be sure to have written a file first" {
  setup = "def save(df=0): open('a', 'w')\ndef load(): return open('a')"
  source: Text = each(
    "save()\nload()",
    "df.pipe(save)\nopen('a')",
    "open('a', 'w')\nload()",
    "def f(): save(); return load()\nf()",
    "def f():\n  save()\n  if c: f()\nf()\nload()",
  )

  expect needed([setup, source]) == ""
}

test "a function that may not get to its write leaves the file needed" {
  setup = "def save(df=0): open('a', 'w')"
  source: Text = each(
    "map(save, xs)",
    "if c: save()",
    "def f():\n  if c: return\n  save()\nf()",
    "def f(): yield save()\nf()",
    "steps = [save, lambda: 0]\nsteps[n]()",
  )

  expect needed([setup, source + "\nopen('a')"]) == "a" and written([setup, source]) == "a"
}

test "only the methods that a cell may run use their files" {
  setup = """
    class Store:
      def __init__(self): open('b')
      def load(self): return open('a')
      def save(self): open('a', 'w')
    class Survey:
      def __init__(self): self.store = Store()
      def finish(self): self.store.save()
      def __len__(self): return len(open('b').read())
    def finish(store): store.save()
    store = Store()
    survey = Survey()
    """

  expect needed([setup]) == "b" and written([setup]) == ""
  expect needed([setup, "store.load()"]) == "a" and written([setup, "store.load()"]) == ""
  expect written([setup, "import numpy as np\nnp.save(store)"]) == ""
  expect needed([setup, "len(survey)"]) == "b"
  expect written([setup, each("store.save()", "survey.finish()", "finish(store)")]) == "a"
}

test "timed code uses files, though the names that it sets are its own" {
  source: Text =
    each("%timeit -n 1 open(p); open('b', 'w')", "%%timeit q = 'b'\nopen(p)\nopen(q, 'w')")
  expect needed(["p = 'a'", source]) == "a" and changes(["p = 'a'", source]) == `file "b"`
  expect last_usage(["%%timeit\nfrom units import *\nopen('a')"]).syntax_error is none
}

test "a result is followed through a file" with scenarios {
  rows: List<(Int?, Str)> = [
    (1, "import pandas as pd"),
    (7, "moisture = 0.12"),
    (3, `cuts = pd.read_csv("cuts.csv")`),
    (4, `(cuts * (1 - moisture)).to_csv("out/dry.csv")`),
    (5, `final = pd.read_csv("./out/dry.csv")`),
    (6, "final.sum()"),
  ]

  expect_run(
    "n.ipynb",
    saved(rows),
    findings("""
      Stale results:
        cell 4 [4]  (cuts * (1 - moisture)).to_csv("out/dry.csv")
          needs moisture from cell 2 [7], which has run since
        cell 5 [5]  final = pd.read_csv("./out/dry.csv")
          needs file "out/dry.csv" from cell 4 [4], which is stale
        cell 6 [6]  final.sum()
          needs final from cell 5 [5], which is stale

      Rerun in this order:
        cell 4 [4]  (cuts * (1 - moisture)).to_csv("out/dry.csv")
        cell 5 [5]  final = pd.read_csv("./out/dry.csv")
        cell 6 [6]  final.sum()
      """),
  )
}

test "a file that may have been added to twice is written again" with scenarios {
  rows: List<(Int?, Str)> = [
    (1, "import pandas as pd"),
    (2, `pd.read_csv("punjab.csv").to_csv("all.csv")`),
    (5, `pd.read_csv("sindh.csv").to_csv("all.csv", mode="a")`),
    (4, `pd.read_csv("all.csv").sum()`),
  ]

  expect_run(
    "n.ipynb",
    saved(rows),
    findings("""
      Stale results:
        cell 3 [5]  pd.read_csv("sindh.csv").to_csv("all.csv", mode="a")
          changes file "all.csv" from cell 2 [2], and may have done so twice
        cell 4 [4]  pd.read_csv("all.csv").sum()
          needs file "all.csv" from cell 3 [5], which has run since

      Rerun in this order:
        cell 2 [2]  pd.read_csv("punjab.csv").to_csv("all.csv")
        cell 3 [5]  pd.read_csv("sindh.csv").to_csv("all.csv", mode="a")
        cell 4 [4]  pd.read_csv("all.csv").sum()
      """),
  )
}

test "an input, a log and a cell's own temporary file are left alone" with scenarios {
  rows: List<(Int?, Str)> = [
    (1, "import pandas as pd"),
    (2, `cuts = pd.read_csv("cuts.csv")`),
    (3, `cuts.dropna().to_csv("cuts.csv")`),
    (8, `print("start", file=open("run.log", "a"))`),
    (5, `print("end", file=open("run.log", "a"))`),
    (9, `pd.read_csv("old.csv").to_pickle("tmp.pkl")`),
    (7, "pd.read_csv(\"new.csv\").to_pickle(\"tmp.pkl\")\npd.read_pickle(\"tmp.pkl\").sum()"),
  ]

  expect_run("n.ipynb", saved(rows), all_clear)
}

test "a file that another cell wrote in between is put back" with scenarios {
  rows: List<(Int?, Str)> = [
    (1, "import pandas as pd"),
    (2, "%%writefile tmp.csv\nkg\n90"),
    (6, `pd.read_csv("tmp.csv").sum()`),
    (4, "with open(\"tmp.csv\", \"w\") as f:\n    f.write(\"kg\\n80\")"),
    (5, `pd.read_csv("tmp.csv").mean()`),
  ]

  expect_run(
    "n.ipynb",
    saved(rows),
    findings("""
      Stale results:
        cell 3 [6]  pd.read_csv("tmp.csv").sum()
          needs file "tmp.csv" from cell 2 [2], but cell 4 [4] changed it in between

      Rerun in this order:
        cell 2 [2]  %%writefile tmp.csv
        cell 3 [6]  pd.read_csv("tmp.csv").sum()
      """),
  )
}

test "a workbook that's filled in by several cells is opened again, and its reader follows"
    with scenarios {
  rows: List<(Int?, Str)> = [
    (1, "import pandas as pd"),
    (7, "kg = pd.read_csv('cuts.csv')"),
    (3, "book = pd.ExcelWriter('wheat.xlsx')"),
    (4, "kg.to_excel(book)"),
    (5, "book.close()"),
    (6, "pd.read_excel('wheat.xlsx')"),
  ]

  expect_run("--list n.ipynb", saved(rows), findings("3\n4\n5\n6"))
}
