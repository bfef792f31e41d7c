// These tests call the real Python.
import ./tests/helpers/scanning {
  changes, defines, last_usage, needed, paths, reads, scan, written, written_at,
}

test "nested calls of a method that has several versions don't take exponential time" {
  classes: Text = "class A:\n  def m(self, x): pass\nclass B(A):\n  def m(self, x): pass\nb = B()"
  expect reads([classes, "b.m(".repeat(40) + "x" + ")".repeat(40)]) == "b x"
}

const scale: Text = "def scale(x, unit=base):\n  y = x * rate\n  return y"

test "a function's globals are read by the cell that uses it" {
  expect reads([scale]) == "base"
  expect reads([scale, "scale(2)"]) == "scale rate"
  expect reads([scale, "map(scale, xs)"]) == "scale rate xs"
  expect reads([scale, "rate = 2\nscale(2)"]) == "scale"
  expect reads([scale, "def scale(x): return x", "scale(2)"]) == "scale"
  expect scan(["scale(2)", scale])[0].reads == ["scale", "rate"]
}

test "calls are followed through other functions, aliases and recursion" {
  expect reads([scale, "def f(n): return f(n - 1) + scale(n)", "f(2)"]) == "f scale rate"
  holder: Text = each("g = scale", "g = \{1: [scale]}", "g = partial(scale, 1)", "g = lambda: rate")
  expect not reads([scale, holder]).contains("rate")
  expect reads([scale, holder, "g"]).ends_with("rate")
  expect reads([scale, "y = scale(2)", "y"]) == "y"
}

test "a function is kept by a wrapper, a decorator or a collection that it's added to" {
  kept: Text = each("g = np.vectorize(scale)", "g = []\ng += [scale]", "g = \{}\ng[1] = scale")
  expect reads([scale, kept, "g"]) == "g rate"

  times: Text = "def times(k):\n  def decorate(f): return lambda: f() * k * rate\n  return decorate"
  expect reads([times, "@times(2)\ndef g(): pass", "g()"]) == "g rate"
  expect reads([times, "@times(2)\ndef g(): pass", "y = g()", "y"]) == "y"
  expect reads([scale, "def f(): scale(1)", "[f() for scale in xs]"]) == "xs f scale rate"
}

test "a function's own names aren't the notebook's" {
  expect reads(["def f(a):\n  b = 1\n  return lambda: a + b + c", "f(1)"]) == "f c"
  expect reads(["def top(rows, n):\n  best = rows[:n]\n  return best", "top([], 1)"]) == "top"
  expect reads(["[apply(lambda v: v * k * rate) for k in ks]"]) == "ks apply rate"
  expect reads([scale, "[scale(1) for rate in rates]"]) == "rates scale rate"
}

test "a lambda is read at once unless a name keeps it" {
  expect reads(["f = lambda x: x * rate"]) == ""
  expect reads(["ys = apply(lambda x: x * rate)"]) == "apply rate"
  expect reads(["ys = apply(lambda x: x * rate)", "ys"]) == "ys"
}

test "a function's assignments to globals belong to its caller" {
  load: Text = "def load():\n  global rows, loads\n  rows = []\n  loads += 1\n  return rows"
  expect changes([load]) == "load"
  expect changes([load, "load()"]) == "loads rows"
  expect defines([load, "load()"]) == "rows"
  expect reads([load, "load()\nprint(rows)"]) == "load loads"
}

test "an object's methods read their globals where the object is used" {
  model: Text = """
    class Model:
      def __init__(self): super().__init__(seed)
      def predict(self): return rate
    """

  expect reads([model, "m = Model()"]) == "Model seed"
  expect reads([model, "m = Model()", "m.predict()"]).ends_with("rate")
  expect reads([model, "class Sub(Model): pass", "Sub().predict()"]).ends_with("rate")
  expect reads([model, "m = Model()", "rate = 1", "score(m)"]).ends_with("rate")
}

test "a value can be changed in place" {
  source: Text = each(
    `df["kg"] = 0`,
    `df.loc[0, "kg"] *= 40`,
    `del df["kg"]`,
    "df.columns = []",
    "df.kg.fillna(0, inplace=True)",
    "df.get(1).append(2)",
    "last = df.pop()",
    "df.add(1)",
    "np.random.shuffle(df)",
    "np.sqrt(1, out=df)",
  )

  usage = last_usage(["import numpy as np", source])
  expect usage.reads.has("df") and usage.changes.difference(usage.defines) == Set.of(["df"])
}

test "calls that make a new value change nothing" {
  source: Text = each(
    "df.dropna()",
    "df.dropna(inplace=False)",
    "df.copy().sort()",
    "print(df.add(1))",
    "np.append(df, 1)",
    "print(stats.norm.fit(df))",
    "[row.sort() for row in df.tolist()]",
  )

  expect changes(["import numpy as np\nfrom scipy import stats", source]) == ""
}

test "reading an iterator changes it" {
  made: Text = each("zip(a, b)", "open(p)", "csv.reader(f)", "(x for x in a)", "chain(a)", "g()")
  expect changes(["from itertools import chain\ndef g(): yield", "it = {made}", "list(it)"]) == "it"
  expect changes(["it = {made}", "it = list(it)", "list(it)"]) == ""
}

test "a name that's set on one path is no iterator there, but may still be one afterwards" {
  expect changes(["f = open(p)", "for f in files: load(f)"]) == "f"
  expect changes(["f = open(p)", "if c: f = []", "list(f)"]) == "f"
  expect changes(["t = [a]", "for t in tables: t[0].sort()"]) == "t tables"
}

test "reading what only looks like an iterator changes nothing" {
  made: Text = each("a = s.map(f)", "a, b = zip(*rows)", "a = list(zip(b))", "a = g()")
  expect changes(["def g():\n  def h(): yield\n  return list(h())", made, "list(a)"]) == ""
}

test "a change reaches the other names of the same value" {
  expect changes(["a = []\nb = a", "b.append(1)"]) == "a b"
  expect changes(["a = []\nb = a", "a.append(1)"]) == "a b"
  expect changes(["a = []\nb = a", "a = []", "b.append(1)"]) == "b"
  expect changes(["a = []\nb = a.copy()", "b.append(1)"]) == "b"
}

test "names that are assigned together share only what each was given" {
  expect changes(["b, d = a, c", "b.append(1)"]) == "a b"
  expect changes(["b = a\nd = c", "b, d = d, b", "b.append(1)"]) == "b c"
  expect changes(["b, d = pair()", "b.append(1)"]) == "b"
  expect changes(["b = d = 0", "b += 1"]) == "b"
  expect changes(["b = a if x else c", "a.append(1)"]) == "a b"
  expect changes(["class C: b = a", "a.append(1)"]) == "a"
}

test "an operator such as *= changes the other names of a value too, unless it's a literal" {
  expect changes(["raw = load()\nkg = raw", "kg *= 0.9"]) == "kg raw"
  expect changes(["a = []\nb = a", "b += [1]", "b.append(2)"]) == "a b"
  expect changes(["raw = load()\nkg = raw", "kg = kg * 0.9"]) == "kg"
  expect changes(["start = 0\nfirst = start", "total = first", "total += 1"]) == "total"
  expect changes(["a = []\nif c: a = 0", "b = a", "b *= 2"]) == "a b"
}

test "*= changes the whole, the argument or what a loop is over" {
  source: Text = each("p = w['a']\np *= 2", "for p in w: p += 1", "p = 0\ndry(w)", "p = dry(w.kg)")
  expect changes(["def dry(a): a *= 2", source]) == "p w"
  expect changes(["def dry(a): a *= 2", "%store -r w", "dry(w)"]) == "w"
  expect changes(["w = load()\nrow = w[0]", "w *= 2"]) == "row w"
  expect changes(["w = [[1]]\nrow = w[0]", "w += [2]"]) == "w"
}

test "*= changes an argument that's packed or unpacked on the way" {
  expect changes(["def dry(**all):\n  for a in all.values(): a *= 2", "dry(punjab=w)"]) == "w"
  expect changes(["def dry(m, a): a *= m", "dry(*pair)"]) == "pair"
  expect changes(["def dry(m, a): a *= m", "dry(moisture, **named)"]) == "named"
  expect changes(["def dry(a, m): a *= m", "dry(w, *rest, **named)"]) == "w"
}

test "*= leaves alone a name that was set to a literal" {
  functions: Text = "def dry(a): a *= 2\ndef dry_each(a):\n  for x in a: dry(x)"
  literal: Text = each("w = 'kg'", "w = -0.1", "v = 1; w = v", "if c: w = 0\nelse: w = 1")
  source: Text = each("p = w[0]\np *= 2", "for p in w: p += 1", "p = dry(w)", "p = dry_each(w)")
  expect changes([functions, literal, source]) == "p"
}

test "*= leaves alone what a copy was made from, and a module" {
  source: Text = each("dry(w[w.kg > 0])", "dry(w.copy())", "dry(w + 1)", "dry(np.pi)")
  expect changes(["import numpy as np\ndef dry(a): a *= 2", source]) == ""
  expect changes(["for p in w: p = p + 1; p *= 2"]) == "p"
}

test "a name that a loop sets may no longer be a literal" {
  carried: Text = "last = kg = 0\nfor _ in 'ab': last = kg; kg = load()"
  expect changes(["def dry(a): a *= 2", carried, "dry(last)"]).contains("last")
}

test "a name may keep its value through an assignment" {
  kept: Text = each("b = b", "if c: b = []", "if c: del b", "for b in (): pass")
  expect changes(["a = []\nb = a", kept, "b.append(1)"]) == "a b"
  expect changes(["b = a\nif c: b = d", "b.append(1)"]) == "a b d"
  expect changes(["b = a", "if c: b = []\nelse: b.append(1)"]) == "a b"
  expect changes(["b = a", "if c: b = []\nelse: b = [1]", "b.append(1)"]) == "b"
}

test "a change to a loop's item changes what the loop is over" {
  expect changes(["for df in (a, b): df.dropna(inplace=True)"]) == "a b df"
  expect changes(["for k, row in rows.items(): row[k] = 0"]) == "k row rows"
  expect changes(["[row.sort() for row in rows]"]) == "rows"
  expect changes(["for row in a: pass", "for row in b: row.sort()"]) == "b row"
  expect changes(["for row in rows: pass", "rows.sort()"]) == "rows"
}

test "a loop's variable is still an item after the loop" {
  expect changes(["for row in rows: pass", "rows[0].sort()"]) == "row rows"
  expect reads(["for row in rows: pass", "rows[0].sort()"]) == "rows"
  expect scan(["for row in rows: pass", "rows[0].sort()", "row"])[1].reads == ["rows", "row"]
}

test "a change to a part that was taken by single keys changes the whole" {
  taken: Text = each(
    "p = w['a']",
    "p = w[-1][2.5]",
    "k = 'a'\nj = k\np = w[j]",
    "if c: k = 0\nelse: k = 1\np = w[k]",
    "for k in ks: p = w[k]",
    "q = w['a']\np = q['b']\ndel q",
  )

  expect changes([taken, "p.append(1)"]) == "p w"
}

test "any other selection is a copy" {
  selected: Text =
    each("w[w.kg > 0]", "w[mask]", "w[1:]", "w[['a']]", "w[0, 1]", "w[k + 1]", "w.loc[0]", "w.kg")
  expect changes(["k = mask = 0\nmask = f()", "p = {selected}", "p['kg'] = 1"]) == "p"
}

test "a name that's given another value is no longer a part or its whole" {
  expect changes(["p = w['a']", "p = p.copy()", "p.append(1)"]) == "p"
  expect changes(["w = load()\np = w['a']", "w = load()", "p.append(1)"]) == "p"
  expect changes(["w = load()\np = w['a']", "w = load()", "w['a'].append(1)"]) == "w"
}

test "a change through the whole or another part reaches only the parts that it may be in" {
  taken: Text = "a = w['a']; b = w['b']; again = w['a']; kg = a['kg']"
  expect changes([taken, "b.append(1)"]) == "b w"
  expect changes([taken, "a['acres'] = 1"]) == "a again w"
  expect changes([taken, "w['a']['kg'].append(1)"]) == "a again kg w"
  expect changes([taken, "w['a'] = 1; w.pop('b')"]) == "w"
  expect changes([taken, "for t in w.values(): t.sort()"]) == "a again b kg t w"
}

test "a part may be taken from a whole, or by a key, that's only defined further down" {
  expect changes(["p = w['a']", "w = load()", "p.sort()"]) == "p w"
  expect changes(["w = load()", "p = w[k]", "k = 'a'", "p.sort()"]) == "p w"
  expect changes(["p = w['a']", "w = load()", "w = load()", "p.sort()"]) == "p"
  expect changes(["%run load.py", "p = w['a']", "w = load()", "p.sort()"]) == "p"
  expect changes(["n = k", "k = 1", "n += 1"]) == "n"
}

test "positions only tell parts apart until the items may have moved" {
  expect changes(["a = w[0]", "a.sort()", "b = w[1]", "b.sort()"]) == "b w"
  expect changes(["a = w[0]", "w.reverse()", "b = w[1]", "b.sort()"]) == "a b w"
  expect changes(["a = w[0]", "b = w[-1]", "b.sort()"]) == "a b w"
}

test "a write to an array shows in its rows, but one to a list leaves its items alone" {
  write: Text = each("w[0] = 1", "w[:, 0] = 1", "w.fill(0)")
  expect changes(["w = load()\nrow = w[0]", write]) == "row w"
  expect changes(["w = [[1], [2]]\nrow = w[0]", write]) == "w"
}

test "a function takes a part if the key is a single one" {
  tidy: Text = "def tidy(t, k):\n  t = t[k]\n  t.sort()"
  expect changes([tidy, "tidy(w, 'a')"]) == "w"
  expect changes([tidy, "[tidy(w, k) for k in w]"]) == "w"
  expect changes([tidy, "tidy(w, *keys)"]) == "w"
  expect changes([tidy, "tidy(w, w.kg > 0)"]) == ""
  expect changes(["def f():\n  p = w[k]\n  p.sort()", "k = 'a'", "f()"]) == "w"
}

test "a collection changes with its named items, and they only change through it in part" {
  both: Text = "both = [a, b]"
  expect changes([both, "a.sort()"]) == "a both"
  expect changes([both, "both[0].sort()"]) == "a b both"
  expect changes([both, "for kg in both: kg *= 0.9"]) == "a b both kg"
  expect changes([both, "both.append(c); both[0] = 1"]) == "both"
  expect changes(["a = []", both, "a = []", "a.sort()"]) == "a"
  expect changes([both, "a = []", "a.sort()"]) == "a both"
  expect changes(["class C: pass\na = C()\nc = C()", both, "both[0].k = 1"]) == "a b both"
  expect changes(["n = 1\nrow = [n]", "n += 1"]) == "n"
}

test "collections aren't linked by the variable of a loop over each" {
  loops: Text = "c = [a]; d = [b]\nfor t in c: pass\nfor t in d: pass\nfor t in c: pass"
  expect changes([loops, "for u in c: u.sort()"]) == "a c t u"
}

test "a function's changes to a global belong to its caller" {
  expect changes(["def log(x): rows.append(x)"]) == "log"
  expect changes(["def log(x): rows.append(x)", "def f(): log(1)", "f()"]) == "rows"
  expect changes(["def f():\n  rows = []\n  rows.append(1)", "f()"]) == ""
  expect changes(["import numpy as np\ndef f(a): np.append(a, 1)", "f(xs)"]) == ""
}

test "a function can change its arguments" {
  clean: Text = "def clean(n, frame): frame.dropna(inplace=True)"
  expect changes([clean, "clean(a, b)"]) == "b"
  expect changes([clean, "clean(frame=a.part, n=b)"]) == "a"
  expect changes([clean, "clean(a, b.copy())"]) == ""
  expect changes([clean, "a.pipe(clean, b)"]) == "b"
  expect changes([clean, "def f(g): f(lambda: g)\nf(clean)"]) == "f"
  expect changes([clean, "def f(xs):\n  for x in xs: f(x); clean(1, x)", "f(a)"]) == "a"
  expect changes(["def f(df):\n  df = df.copy()\n  df[0] = 1", "f(a)"]) == ""
  expect changes(["def f(xs):\n  n = 0\n  def g():\n    nonlocal n\n    xs.pop()", "f(a)"]) == "a"
}

test "a method can change its object" {
  model: Text = """
    class Model:
      def __init__(self): self.k = 0
      def reset(self): self.k = 0
      def calibrate(self): self.reset()
      def predict(self): return self.k
      @staticmethod
      def tidy(rows): rows.sort()
    m = Model()
    """

  expect changes([model, "m.calibrate()"]) == "m"
  expect changes([model, "m.predict(); Model()"]) == ""
  expect changes([model, "m.tidy(a)"]) == "a"
}

test "a change to a class reaches its subclasses and objects" {
  model: Text = "class Model: k = 0\nclass Sub(Model): pass\nm = Model()\ns = Sub()"
  expect changes([model, "Model.k = 1"]) == "Model Sub m s"
  expect changes([model, "Sub.k = 1"]) == "Sub s"
  expect changes([model, "m.k = 1"]) == "m"
  expect changes([model, "s = 0", "Sub.k = 1"]) == "Sub"
}

test "a name is only imported if nothing but the same import ever sets it" {
  pandas: Text = "import pandas as pd"
  expect last_usage([pandas, pandas]).only_imported == Set.of(["pd"])
  other: Text = each("import polars as pd", "pd = 1", pandas + "\npd.limit = 1")
  expect last_usage([other, pandas]).only_imported.is_empty()
}

test "a cell that changes a module does more than import it" {
  pandas: Text = "import pandas as pd"
  setting: Text = each("pd.limit = 1", pandas + "\npd.limit = 1", "pd.limit = 1\n" + pandas)
  expect last_usage([pandas, setting]).only_imported.is_empty()
  expect scan([pandas, setting])[0].only_imported == Set.of(["pd"])
  expect last_usage(["pd.limit = 1", pandas]).only_imported == Set.of(["pd"])
}

test "a repeated import is passed over if another cell changes the module, and the name has it" {
  setup: Text = "import os\nos.limit = 1"
  expect last_usage([setup, "import os"]) == Usage {}
  expect reads([setup, "import os\nos.limit"]) == "os the settings of os"
  expect changes([setup, "del os\nimport os"]) == "os"
  expect changes([setup, "os = 1", "import os"]) == "os"
  expect changes(["if c: import os", "os.limit = 1", "import os"]) == "os"
  expect reads(["import os", "import os\nos.limit = 1"]) == ""
}

test "a cell that first imports a module doesn't depend on a setting that waits for it" {
  expect reads(["os.limit = 1", "import os\nos.limit"]) == ""
}

test "a wildcard supplies the names that nothing above explains" {
  usages = scan(["a = 1", "from units import *\nprint(d)", "print(a, b, c)", "c = 1"])
  expect usages[1] == Usage {
    mentions: ["d"],
    defines: Set.of(["c"]),
    changes: Set.of(["b", "c"]),
    has_wildcard: true,
  }
}

test "IPython's own lines are understood" {
  line: Text = each(
    "%matplotlib inline",
    "!echo it's (here $HOME",
    "!pip install \\\n  pandas",
    "pip install pandas",
    "df.head?",
    "??df",
    "if True:\n  !ls",
    "%timeit -n 5 y = len('a')",
  )

  expect last_usage(["{line}\nx = rate"])
    == Usage { reads: ["rate"], defines: Set.of(["x"]), changes: Set.of(["x"]) }
}

test "a magic without its % may be a formula" {
  source: Text = each("pwd", "ls -la", "cd /content/drive\n")
  expect last_usage([source]) == Usage {}
  expect reads(["ls = 1", "ls"]) == "ls"
  expect reads(["ls - typo"]) == "ls typo" and changes(["cd /= 2"]) == "cd"
}

test "magics can read and define names" {
  expect reads(["%time y = f(x)"]) == "f x" and defines(["%time y = f(x)"]) == "y"
  expect reads(["y = %time f(x)"]) == "f x"
  expect reads(["a = b = c = 1", "files = !ls $a \{b} c"]) == "a b"
  expect defines(["files = !ls\n%store -r a b"]) == "a b files"
  expect last_usage(["%run helpers.py"]).has_wildcard
}

test "timed code needs the names that it uses, and sets none" {
  expect last_usage(["%timeit -n 5 y = f(x)"]) == Usage { reads: ["f", "x"] }
  expect reads(["n = kg = y = 1", "%%timeit -n 5 y = df.kg\ny * rate"]) == "df rate"
  expect reads(["x = 1", `%timeit df.query("kg > @limit"); os.system(f"ls {x}")`])
    == "df limit os x"
}

test "timed code that Python can't parse only reads names from above" {
  expect last_usage(["x = 1", "%timeit f(x"]) == Usage { reads: ["x"] }
}

test "a cell magic's body may or may not be Python" {
  expect reads(["\n%%time\n!ls\ny = x"]) == "x"
  expect defines(["%%capture --no-stderr log\ny = x"]) == "log y"
  expect last_usage(["%%bash\ny = x; ls ("]) == Usage {}
}

test "Python that looks like a magic is left alone" {
  expect reads(["y = (a\n  % b\n  != c)\n!ls"]) == "a b c"
  expect reads(["y = '''\n%time f(x)\n'''"]) == ""
  expect last_usage(["!ls \\\n  a\r\nb = = 1"]).syntax_error == "line 3: invalid syntax"
}

test "a query reads the names after its @ signs" {
  expect reads(["limit = kg = 1", `df.query("kg > @limit")`]) == "df limit"
}

test "an @ that may not be a variable's is only read from a cell above" {
  source: Text = each(
    `df.query("mail == 'crops@bureau'")`,
    `df.query("select kg from cuts where year = @year")`,
    `df.query("kg > @limit", local_dict={})`,
    `df.query(f"kg > @limit_{1}")`,
  )

  expect last_usage([source]) == Usage { reads: ["df"] }
  expect last_usage(["def f(df): {source}", "f(1)"]) == Usage { reads: ["f"] }
}

test "a shell line in a function, and a function in a magic, read their globals" {
  expect reads(["url = 1", "def f(out):\n  !wget $url $out $HOME", "f(1)"]) == "f url"
  expect reads([scale, "%timeit scale(2)"]) == "scale rate"
}

test "a wildcard supplies what a function or a method reads" {
  sources: List<Text> = [
    "from units import *",
    "def f(): return len(acre)\nclass C:\n  def g(self): return maund",
    "f(), C()",
  ]

  usages = Scanner.scan(sources, run_first: 3, history: [], scratch: Set())
  expect usages[0].changes == Set.of(["acre", "maund"])
  expect usages[2].reads == ["f", "acre", "C", "maund"]
}

test "each format of table is written and read" {
  format = each("csv", "excel", "json", "parquet", "pickle", "stata")
  expect written(["df.to_{format}('a')"]) == "a" and needed(["df.to_{format}('a')"]) == ""
  expect written(["pd.read_{format}('a')"]) == "" and needed(["pd.read_{format}('a')"]) == "a"
}

test "a file is written with its path and mode by position or by keyword" {
  source: Text = each(
    "df.to_csv(index=False, path_or_buf='a', mode='w')",
    "df.to_excel(excel_writer='a')",
    "df.to_parquet(path='a')",
    "import pandas as pd\npd.to_pickle(df, 'a')",
    "with pd.ExcelWriter('a') as book: df.to_excel(book, 'b')",
    "np.savetxt(X=kg, fname='a')",
    "from numpy import savetxt as save\nsave('a', kg)",
    "open('a', 'wb')",
    "open(mode='xt', file='a')",
  )

  expect written([source]) == "a" and needed([source]) == ""
}

test "a file is read in the same ways" {
  source: Text = each(
    "pd.read_csv(filepath_or_buffer='a')",
    "pd.read_excel(sheet_name='b', io='a')",
    "read_json(path_or_buf='a')",
    "np.loadtxt('a')",
    "open('a')",
    "open('a', 'rb')",
    "io.open('a', mode='rt')",
  )

  expect written([source]) == "" and needed([source]) == "a"
}

test "adding to a file both needs it and changes it" {
  source: Text = each("open('a', 'ab')", "df.to_csv('a', mode='a')", "ExcelWriter('a', mode='a')")
  expect needed([source]) == "a" and written(["open('a')", source]) == "a"
}

test "a file that cells only add to is ignored" {
  usage = last_usage(["open('log', 'a')", "open('log', 'a')"])
  expect usage.reads.is_empty() and usage.changes.is_empty()
}

test "other calls use no file" {
  source: Text = each(
    "df.to_csv()",
    "df.to_csv(*rest, 'a')",
    "archive.open('a')",
    "open('a', 'r+')",
    "open('a', mode)",
    "open(1, 'w')",
    "def read_csv(name): pass\nread_csv('a')",
  )

  expect written([source]) == "" and needed([source]) == ""
}

test "a path has one spelling" {
  expect written([`open('.//out\\./x//dry.csv', 'w')`]) == "out/x/dry.csv"
  expect written(["open('/a./../.b', 'w')"]) == "/a./../.b"
  expect written([`open('گندم\ud800', 'w')`]) == `گندم\ud800`
}

test "a cell doesn't need a file that it's sure to have written first" {
  expect needed(["df.to_csv('a')\nopen('a', 'a')\npd.read_csv('./a')"]) == ""
  expect needed(["if c: df.to_csv('a')\nelse: open('a', 'w')\npd.read_csv('a')"]) == ""
  expect needed(["if c: df.to_csv('a')\npd.read_csv('a')"]) == "a"
  expect needed(["pd.read_csv('a').to_csv('a')"]) == "a"
}

test "a cell that may keep a file depends on it only if a cell below reads it" {
  expect paths(scan(["open('a', 'w')", "if c: open('a', 'w')", "open('a')"])[1].reads) == "a"
  expect paths(scan(["open('a', 'w')", "if c: open('a', 'w')"])[1].reads) == ""
}

test "%%writefile writes its file, or adds to it" {
  expect written(["%%writefile ./a\nopen('b', 'w')"]) == "a" and needed(["%%writefile a\n90"]) == ""
  expect written([`%%writefile "crop cuts.csv"`]) == "crop cuts.csv"
  expect needed([each("%%writefile -a a\n90", "%%writefile 'a' --append\n90")]) == "a"
  expect written([each("%%writefile", "%%writefile $name", `%%writefile {out}/a`)]) == ""
  expect last_usage(["%%writefile a"]).mentions.is_empty()
}

test "a known path is made of texts, whole numbers and the names that hold them" {
  path = each(
    "out + '/kg_2026'",
    "Path(out) / ('kg_' + f'\{year}')",
    "f'\{folder}/kg_\{last + 1}'",
    "pathlib.Path('.', out, name)",
    "Path() / 'out/' / name",
    "os.path.join(folder, name)",
    "join(out + '\\\\', name)",
  )

  setup = """
    import os.path, pathlib
    from os.path import join
    from pathlib import Path
    out, last = 'out', 2025
    year: int = 2026
    folder = Path('./out/')
    name = 'kg'
    name += f'_\{year}'
    """

  expect written([setup, "open({path}, 'w')"]) == "out/kg_2026"
}

test "a step that starts at the root or a drive drops those before it" {
  expect written(["open(Path('out') / '/a', 'w')"]) == "/a"
  expect written([`open(os.path.join('out', 'D:\\a'), 'w')`]) == "D:/a"
}

test "a mode may be in a name too" {
  expect needed(["mode = 'a'", "df.to_csv('a', mode=mode)"]) == "a"
}

test "any other path isn't followed" {
  path = each(
    "f'\{year:04}'",
    "f'\{out!r}'",
    "f'\{0.5}'",
    "f'\{True}'",
    "f'\{year - 1}'",
    "f'\{year / 2}'",
    "out + year",
    "str(year)",
    "out.upper()",
    "'/'.join(out, out)",
    "Path(*out)",
    "other",
  )

  expect written(["out, year = 'out', 2026", "open({path}, 'w')"]) == ""
}

test "a name is known while it's sure to hold one value" {
  between: Text = each(
    "p = 'b'\np = 'a'",
    "q = p\nq += 'b'",
    "if c: p = 'a'",
    "if c: p = 'b'; p = 'a'\nelse: pass",
    "for q in qs: print(p)",
    "[p for p in ps]",
    "class C: p = 'b'",
    "def f(): p = 'b'\nf()",
  )

  expect written(["p = 'a'", between, "open(p, 'w')"]) == "a"
  expect written(["p = 'a'\nif c: p = 'b'\nelse: open(p, 'w')\np = 'c'"]) == "a"
  expect written(["for q in qs: p = 'a'; open(p, 'w')"]) == "a"
}

test "a name that may hold another value isn't" {
  source: Text = each(
    "p = input()\nopen(p, 'w')",
    "p *= 2\nopen(p, 'w')",
    "del p\nopen(p, 'w')",
    "if c: p = 'b'\nopen(p, 'w')",
    "if c: q = 'b'\nopen(q, 'w')",
    "for p in ['a']: open(p, 'w')",
    "[open(p, 'w') for p in ps]",
    "while c: open(p, 'w'); p += 'b'",
    "while c: open(p, 'w'); move()",
    "move()\nopen(p, 'w')",
    "try: p = 'b'; load(); p = 'a'\nexcept OSError: open(p, 'w')",
  )

  expect written(["p = 'a'\ndef move():\n  global p\n  p = 'b'", source]) == ""
}

test "a path may be built in thousands of steps, but can't fill the memory" {
  expect written(["n = 0\n" + "if c: n += 0\n".repeat(6000) + "open(f'a\{n}', 'w')"]) == "a0"
  doubled = "p, n = 'a', 1\n" + "p += p\n".repeat(99) + "n += n\n".repeat(15_000)
  expect last_usage([doubled + "open(p, 'w'), open(f'\{n}', 'w')"]).changes == Set.of(["p", "n"])
}

test "a path may be made of names that are only defined further down" {
  expect written_at(0, ["open(p, 'w')", "p = 'a'", "p = 'b'"]) == "a"
  expect written_at(0, ["open(p, 'w')", "p = q + 'c'", "q = r + 'b'", "r = 'a'"]) == "abc"
  expect written(["p += 'b'", "p = 'a'", "open(p, 'w')"]) == "ab"
}

test "such a name isn't known if the cell doesn't wait for it, or it has no one value" {
  expect written_at(0, ["open(dir, 'w')", "dir = 'a'"]) == ""
  expect written_at(1, ["from paths import *", "open(p, 'w')", "p = 'a'"]) == ""
  expect written_at(0, ["open(p, 'w')", "if c: p = 'a'"]) == ""
  expect written_at(0, ["open(p, 'w')", "p = q + 'a'", "q = p"]) == ""
}

test "a cell that ran out of turn may have written another file" {
  sources: List<Text> = ["p = 'a'", "open(p, 'w')", "p = 'b'"]
  usage = Scanner.scan(sources, run_first: 0, history: [0, 2, 1], scratch: Set())[1]
  expect paths(usage.changes.keys()) == "a" and paths(usage.side_effects.keys()) == "b"
}

test "a function's files count for the cell that calls it or passes it on" {
  functions =
    "def load(): return open('a')\ndef save(): open('b', 'w')\nboth = lambda: (load(), save())"
  expect needed([functions]) == "" and written([functions]) == ""

  call: Text = each("load(); save()", "both()", "list(map(both, xs))", "%timeit both()")
  expect needed([functions, call]) == "a" and written([functions, call]) == "b"
}

test "a function's path is made of its own names, and of its globals as they are at each call" {
  save = "def save():\n  name = f'kg_\{year}'\n  open(name, 'w')"
  expect written(["year = 1", save, "year = 2\nsave()\nyear = 3\nsave()"]) == "kg_2 kg_3"
  expect written([save, "def run(year): save()", "year = 2", "run(1)"]) == "kg_2"
  expect written(["def f():\n  from numpy import savetxt as s\n  s('a', kg)", "f()"]) == "a"
  expect written(["def f():\n  p = 'a'\n  def g(): open(p, 'w')\n  g()", "f()"]) == "a"
}

test "a path that's made from a parameter isn't followed, nor one that may have changed" {
  function: Text = each(
    "def f(p='a'): open(p, 'w')",
    "def f():\n  print(p)\n  def g(p): open(p, 'w')\n  g('b')",
    "def f():\n  q = 'a'\n  g = lambda: open(q, 'w')\n  q = input()\n  g()",
  )

  expect written(["p = 'a'", function, "f()"]) == ""
}

test "a call may be sure to have written a file first" {
  setup = "def save(df=0): open('a', 'w')\ndef load(): return open('a')"
  source: Text = each(
    "save()\nload()",
    "df.pipe(save)\nopen('a')",
    "open('a', 'w')\nload()",
    "def f(): save(); return load()\nf()",
    "def f():\n  save()\n  if c: f()\nf()\nload()",
  )

  expect needed([setup, source]) == ""
}

test "a function that may not get to its write leaves the file needed" {
  setup = "def save(df=0): open('a', 'w')"
  source: Text = each(
    "map(save, xs)",
    "if c: save()",
    "def f():\n  if c: return\n  save()\nf()",
    "def f(): yield save()\nf()",
    "steps = [save, lambda: 0]\nsteps[n]()",
  )

  expect needed([setup, source + "\nopen('a')"]) == "a" and written([setup, source]) == "a"
}

test "only the methods that a cell may run use their files" {
  setup = """
    class Store:
      def __init__(self): open('b')
      def load(self): return open('a')
      def save(self): open('a', 'w')
    class Survey:
      def __init__(self): self.store = Store()
      def finish(self): self.store.save()
      def __len__(self): return len(open('b').read())
    def finish(store): store.save()
    store = Store()
    survey = Survey()
    """

  expect needed([setup]) == "b" and written([setup]) == ""
  expect needed([setup, "store.load()"]) == "a" and written([setup, "store.load()"]) == ""
  expect written([setup, "import numpy as np\nnp.save(store)"]) == ""
  expect needed([setup, "len(survey)"]) == "b"
  expect written([setup, each("store.save()", "survey.finish()", "finish(store)")]) == "a"
}

test "timed code uses files, though the names that it sets are its own" {
  source: Text =
    each("%timeit -n 1 open(p); open('b', 'w')", "%%timeit q = 'b'\nopen(p)\nopen(q, 'w')")
  expect needed(["p = 'a'", source]) == "a" and changes(["p = 'a'", source]) == `file "b"`
  expect last_usage(["%%timeit\nfrom units import *\nopen('a')"]).syntax_error is none
}

test "a write whose mode isn't known may keep what was in the file" {
  sources: List<Text> = ["open('a', 'w')", "df.to_csv('a', mode='a' if n else 'w')", "open('a')"]
  expect written_at(1, sources) == "a" and paths(scan(sources)[1].reads) == "a"
  expect paths(scan(sources[..2])[1].reads) == ""
}

test "a file that no cell above writes is an input, and those are sorted by path" {
  usage = scan(["open('b', 'w')", "open('a b'), open('b'), open('a')", "open('a', 'w')"])[1]
  expect usage.inputs == [`file "a"`, `file "a b"`] and usage.reads == [`file "b"`]
  expect scan(["if c: open('a', 'w')", "open('a')"]).all(each => each.inputs.is_empty())
}

test "a cell that only sometimes writes a file has it as an input, if another cell writes it too" {
  sources: List<Text> = ["if not exists('a'): open('a', 'w')", "open('a', 'a')", "open('a')"]
  expect scan(sources)[0].inputs == [`file "a"`]
  expect scan([sources[0], "open('a', 'w')", "open('a')"])[0].inputs.is_empty()
}

test "a list that's made from another has the same items" {
  made: Text = each("[q for q in a if q]", "a + []", "a.copy()", "a[1:]", "sorted(a)", "[*iter(a)]")
  setup = "a = [f()]\nb = {made}"
  expect changes([setup, each("b[0].sort()", "a[0].sort()")]) == "a b"
  expect changes([setup, each("b.sort()", "b[0] = 1", "b += [1]", "shuffle(b)")]) == "b"
  expect changes([setup, "def f(rows): rows.sort()", "f(a)"]) == "a"
}

test "a copy of what may be a table only shares what a loop takes from it" {
  setup = "a = load()\nb = {each("a.copy()", "a + a", "a[1:]")}"
  expect changes([setup, each("for p in b: p.sort()", "for p in a: p.sort()")]) == "a b p"
  expect changes([setup, each("b['kg'] *= 2", "b[0] *= 2", "b.loc[0] = 1", "b *= 2")]) == "b"
  expect changes([setup, "a['kg'] *= 2"]) == "a"
}

test "a table's copy or selection shares nothing" {
  made: Text = each("a.copy()", "a + a", "a[1:]", "a[a.kg > 0].copy()", "a.filter(None, a)")
  loaded: Text = each("pd.read_csv(path).dropna()", "ones(3) * 2")
  setup = "import pandas as pd\nfrom numpy import ones\na = {loaded}\nb = {made}"
  expect changes([setup, "for _, p in b.items(): p *= 2"]) == "_ b p"
  expect changes([setup, "for p in a.copy(): p *= 2"]) == "p"
  expect changes([setup, "for p in a: p *= 2"]) == "a p"
}

test "comprehensions inside each other don't take exponential time" {
  nested = "[q for q in ".repeat(40) + "a" + "]".repeat(40)
  expect changes(["for p in {nested}: p.sort()"]) == "a p"
}

test "a table that's read in pieces is an iterator, and a picture that's opened isn't" {
  setup = "import gzip, pandas as pd\nfrom PIL import Image"
  made: Text = each("pd.read_csv(p, chunksize=9)", "gzip.open(p)", "p.open()")
  expect changes([setup, "a = {made}", "list(a)"]) == "a"
  other: Text = each("pd.read_csv(p, chunksize=None)", "Image.open(p)")
  expect changes([setup, "a = {other}", "list(a)"]) == ""
}

test "a value doesn't keep an iterator whose items it has taken" {
  taking: Text = each(
    "a.extend(zip(b))",
    "a += zip(b)",
    "a[:] = zip(b)",
    "a.update(zip(b))",
    "a.columns = map(f, b)",
    "import pandas as pd\na = pd.read_csv(p)\na['kg'] = zip(b)",
    "import a\na.stdout = open(p)",
  )

  expect changes([taking, "print(a)"]) == ""
}

test "an iterator may be defined further down" {
  expect scan(["list(it)", "it = zip(a)", "it = []"])[0].changes == Set.of(["it"])
}

test "collections of an iterator inside each other don't take exponential time" {
  doubled = "a = zip(b)\n" + "a = \{'x': a, 'y': a}\n".repeat(40)
  expect changes([doubled + "c = a", "del a", "print(c)"]) == "c"
  expect changes(["def f(x): return f([x]) or f((x, x)) or x", "a = f(zip(b))", "a"]) == "a"
}

test "a text in a name is only read from a cell above, if it may not be a query as it stands" {
  kept: Text = each(
    `q = "mail == 'crops@bureau'"`,
    `q = "crops@bureau"`,
    `q = "select kg from cuts where year = @year"`,
    `q = "kg > @limit_"; q += "1"`,
    `qs = ["kg > @limit", "kg > 0"]; q = qs[1]`,
    "qs = ['kg > @limit', 'kg > 0']; del qs[0]\nfor q in qs: pass",
  )

  expect last_usage([kept, "df.query(q)"]) == Usage { reads: ["df", "q"] }
  expect reads(["q = 'kg > @limit'", "df.query(q, local_dict=\{})"]) == "df q"
}

test "a text in a name may be defined further down, or used in timed code" {
  expect scan(["df.eval(q)", "q = 'kg * @rate'"])[0].reads == ["df", "q", "rate"]
  expect reads(["q = 'kg > @limit'", "%timeit df.query(q)"]) == "df q limit"
}

test "a function may name itself in a query" {
  expect reads(["q = 'kg > @f(df)'\ndef f(df): df.query(q)", "f(1)"]) == "f q"
}

test "a name that's misspelled in a function's own query isn't put down to a call that ran first" {
  sources: List<Text> = ["def f(df): df.query('kg > @limt')", "f(1)"]
  usages = Scanner.scan(sources, run_first: 2, history: [], scratch: Set())
  expect usages[0].mentions == ["limt"] and usages[1] == Usage { reads: ["f"] }
}

test "a folder's glob is an iterator, even if the folder is imported" {
  setup = "import config, glob as g\nfrom config import DATA"
  expect changes([setup, "a = {each("DATA", "config.DATA")}.glob(p)", "list(a)"]) == "a"
  expect changes([setup, "a = g.glob(p)", "list(a)"]) == ""
}
