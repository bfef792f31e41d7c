// Iterators, which reading uses up.
import server/scenarios
import ./helpers/command { expect_run, findings, saved }
import ./helpers/scanning { changes, scan }

test "reading an iterator changes it" {
  made: Text = each("zip(a, b)", "open(p)", "csv.reader(f)", "(x for x in a)", "chain(a)", "g()")
  expect changes(["from itertools import chain\ndef g(): yield", "it = {made}", "list(it)"]) == "it"
  expect changes(["it = {made}", "it = list(it)", "list(it)"]) == ""
}

test "a name that's set on one path is no iterator there, but may still be one afterwards" {
  expect changes(["f = open(p)", "for f in files: load(f)"]) == "f"
  expect changes(["f = open(p)", "if c: f = []", "list(f)"]) == "f"
  expect changes(["t = [a]", "for t in tables: t[0].sort()"]) == "t tables"
}

test "reading what only looks like an iterator changes nothing" {
  made: Text = each("a = s.map(f)", "a, b = zip(*rows)", "a = list(zip(b))", "a = g()")
  expect changes(["def g():\n  def h(): yield\n  return list(h())", made, "list(a)"]) == ""
}

test "a table that's read in pieces is an iterator, and a picture that's opened isn't" {
  setup = "import gzip, pandas as pd\nfrom PIL import Image"
  made: Text = each("pd.read_csv(p, chunksize=9)", "gzip.open(p)", "p.open()")
  expect changes([setup, "a = {made}", "list(a)"]) == "a"
  other: Text = each("pd.read_csv(p, chunksize=None)", "Image.open(p)")
  expect changes([setup, "a = {other}", "list(a)"]) == ""
}

test "a folder's glob is an iterator, even if the folder is imported" {
  setup = "import config, glob as g\nfrom config import DATA"
  expect changes([setup, "a = {each("DATA", "config.DATA")}.glob(p)", "list(a)"]) == "a"
  expect changes([setup, "a = g.glob(p)", "list(a)"]) == ""
}

test "a value doesn't keep an iterator whose items it has taken" {
  taking: Text = each(
    "a.extend(zip(b))",
    "a += zip(b)",
    "a[:] = zip(b)",
    "a.update(zip(b))",
    "a.columns = map(f, b)",
    "import pandas as pd\na = pd.read_csv(p)\na['kg'] = zip(b)",
    "import a\na.stdout = open(p)",
  )

  expect changes([taking, "print(a)"]) == ""
}

test "an iterator may be defined further down" {
  expect scan(["list(it)", "it = zip(a)", "it = []"])[0].changes == Set.of(["it"])
}

test "collections of an iterator inside each other don't take exponential time" {
  doubled = "a = zip(b)\n" + "a = \{'x': a, 'y': a}\n".repeat(40)
  expect changes([doubled + "c = a", "del a", "print(c)"]) == "c"
  expect changes(["def f(x): return f([x]) or f((x, x)) or x", "a = f(zip(b))", "a"]) == "a"
}

test "an iterator that a listed cell has used up is made again" with scenarios {
  rows: List<(Int?, Str)> = [
    (1, "cuts = zip([30, 34], [8, 9])"),
    (4, "rate = 0.9"),
    (3, "print(rate * sum(kg * acres for kg, acres in cuts))"),
  ]

  expect_run("--list n.ipynb", saved(rows), findings("1\n3"))
}

test "an iterator is made again, however the notebook came by it" with scenarios {
  (made, used): (Str, Str) = each(
    (`files = Path(".").glob("*.csv")`, "files"),
    (`files = Path(".").rglob("*.csv")`, "files"),
    (`files = glob.iglob("*.csv")`, "files"),
    (`files = os.walk(".")`, "files"),
    ("a, b = itertools.tee([100])", "b"),
    (`kept = {"a": zip([100], [8])}`, `kept["a"]`),
    ("rows = Rows()", "rows"),
    ("rows = load()", "rows"),
  )

  setup = """
    import glob, itertools, os
    from pathlib import Path
    def load(): return (k for k in [100])
    class Rows:
      def __iter__(self): return self
      def __next__(self): raise StopIteration
    """

  rows: List<(Int?, Str)> = [(1, setup), (2, made), (5, "rate = 0.5"), (4, "rate * sum({used})")]
  expect_run("--list n.ipynb", saved(rows), findings("2\n4"))
}

test "a list of files isn't used up" with scenarios {
  made: Str =
    each("import glob; names = glob.glob('*')", "from glob import glob; names = glob('*')")
  rows: List<(Int?, Str)> = [(1, made), (4, "rate = 0.5"), (3, "print(rate * len(names))")]
  expect_run("--list n.ipynb", saved(rows), findings("3"))
}
