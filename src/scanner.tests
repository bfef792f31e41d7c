// These tests call the real Python.
import ./tests/helpers/scanning {
  changes, defines, last_usage, needed, paths, reads, scan, written, written_at,
}

test "a name is only imported if nothing but the same import ever sets it" {
  pandas: Text = "import pandas as pd"
  expect last_usage([pandas, pandas]).only_imported == Set.of(["pd"])
  other: Text = each("import polars as pd", "pd = 1", pandas + "\npd.limit = 1")
  expect last_usage([other, pandas]).only_imported.is_empty()
}

test "a cell that changes a module does more than import it" {
  pandas: Text = "import pandas as pd"
  setting: Text = each("pd.limit = 1", pandas + "\npd.limit = 1", "pd.limit = 1\n" + pandas)
  expect last_usage([pandas, setting]).only_imported.is_empty()
  expect scan([pandas, setting])[0].only_imported == Set.of(["pd"])
  expect last_usage(["pd.limit = 1", pandas]).only_imported == Set.of(["pd"])
}

test "a repeated import is passed over if another cell changes the module, and the name has it" {
  setup: Text = "import os\nos.limit = 1"
  expect last_usage([setup, "import os"]) == Usage {}
  expect reads([setup, "import os\nos.limit"]) == "os the settings of os"
  expect changes([setup, "del os\nimport os"]) == "os"
  expect changes([setup, "os = 1", "import os"]) == "os"
  expect changes(["if c: import os", "os.limit = 1", "import os"]) == "os"
  expect reads(["import os", "import os\nos.limit = 1"]) == ""
}

test "a cell that first imports a module doesn't depend on a setting that waits for it" {
  expect reads(["os.limit = 1", "import os\nos.limit"]) == ""
}

test "a wildcard supplies the names that nothing above explains" {
  usages = scan(["a = 1", "from units import *\nprint(d)", "print(a, b, c)", "c = 1"])
  expect usages[1] == Usage {
    mentions: ["d"],
    defines: Set.of(["c"]),
    changes: Set.of(["b", "c"]),
    has_wildcard: true,
  }
}

test "IPython's own lines are understood" {
  line: Text = each(
    "%matplotlib inline",
    "!echo it's (here $HOME",
    "!pip install \\\n  pandas",
    "pip install pandas",
    "df.head?",
    "??df",
    "if True:\n  !ls",
    "%timeit -n 5 y = len('a')",
  )

  expect last_usage(["{line}\nx = rate"])
    == Usage { reads: ["rate"], defines: Set.of(["x"]), changes: Set.of(["x"]) }
}

test "a magic without its % may be a formula" {
  source: Text = each("pwd", "ls -la", "cd /content/drive\n")
  expect last_usage([source]) == Usage {}
  expect reads(["ls = 1", "ls"]) == "ls"
  expect reads(["ls - typo"]) == "ls typo" and changes(["cd /= 2"]) == "cd"
}

test "magics can read and define names" {
  expect reads(["%time y = f(x)"]) == "f x" and defines(["%time y = f(x)"]) == "y"
  expect reads(["y = %time f(x)"]) == "f x"
  expect reads(["a = b = c = 1", "files = !ls $a \{b} c"]) == "a b"
  expect defines(["files = !ls\n%store -r a b"]) == "a b files"
  expect last_usage(["%run helpers.py"]).has_wildcard
}

test "timed code needs the names that it uses, and sets none" {
  expect last_usage(["%timeit -n 5 y = f(x)"]) == Usage { reads: ["f", "x"] }
  expect reads(["n = kg = y = 1", "%%timeit -n 5 y = df.kg\ny * rate"]) == "df rate"
  expect reads(["x = 1", `%timeit df.query("kg > @limit"); os.system(f"ls {x}")`])
    == "df limit os x"
}

test "timed code that Python can't parse only reads names from above" {
  expect last_usage(["x = 1", "%timeit f(x"]) == Usage { reads: ["x"] }
}

test "a cell magic's body may or may not be Python" {
  expect reads(["\n%%time\n!ls\ny = x"]) == "x"
  expect defines(["%%capture --no-stderr log\ny = x"]) == "log y"
  expect last_usage(["%%bash\ny = x; ls ("]) == Usage {}
}

test "Python that looks like a magic is left alone" {
  expect reads(["y = (a\n  % b\n  != c)\n!ls"]) == "a b c"
  expect reads(["y = '''\n%time f(x)\n'''"]) == ""
  expect last_usage(["!ls \\\n  a\r\nb = = 1"]).syntax_error == "line 3: invalid syntax"
}

test "a wildcard supplies what a function or a method reads" {
  sources: List<Text> = [
    "from units import *",
    "def f(): return len(acre)\nclass C:\n  def g(self): return maund",
    "f(), C()",
  ]

  usages = Scanner.scan(sources, run_first: 3, history: [], scratch: Set())
  expect usages[0].changes == Set.of(["acre", "maund"])
  expect usages[2].reads == ["f", "acre", "C", "maund"]
}

test "each format of table is written and read" {
  format = each("csv", "excel", "json", "parquet", "pickle", "stata")
  expect written(["df.to_{format}('a')"]) == "a" and needed(["df.to_{format}('a')"]) == ""
  expect written(["pd.read_{format}('a')"]) == "" and needed(["pd.read_{format}('a')"]) == "a"
}

test "a file is written with its path and mode by position or by keyword" {
  source: Text = each(
    "df.to_csv(index=False, path_or_buf='a', mode='w')",
    "df.to_excel(excel_writer='a')",
    "df.to_parquet(path='a')",
    "import pandas as pd\npd.to_pickle(df, 'a')",
    "with pd.ExcelWriter('a') as book: df.to_excel(book, 'b')",
    "np.savetxt(X=kg, fname='a')",
    "from numpy import savetxt as save\nsave('a', kg)",
    "open('a', 'wb')",
    "open(mode='xt', file='a')",
  )

  expect written([source]) == "a" and needed([source]) == ""
}

test "a file is read in the same ways" {
  source: Text = each(
    "pd.read_csv(filepath_or_buffer='a')",
    "pd.read_excel(sheet_name='b', io='a')",
    "read_json(path_or_buf='a')",
    "np.loadtxt('a')",
    "open('a')",
    "open('a', 'rb')",
    "io.open('a', mode='rt')",
  )

  expect written([source]) == "" and needed([source]) == "a"
}

test "adding to a file both needs it and changes it" {
  source: Text = each("open('a', 'ab')", "df.to_csv('a', mode='a')", "ExcelWriter('a', mode='a')")
  expect needed([source]) == "a" and written(["open('a')", source]) == "a"
}

test "a file that cells only add to is ignored" {
  usage = last_usage(["open('log', 'a')", "open('log', 'a')"])
  expect usage.reads.is_empty() and usage.changes.is_empty()
}

test "other calls use no file" {
  source: Text = each(
    "df.to_csv()",
    "df.to_csv(*rest, 'a')",
    "archive.open('a')",
    "open('a', 'r+')",
    "open('a', mode)",
    "open(1, 'w')",
    "def read_csv(name): pass\nread_csv('a')",
  )

  expect written([source]) == "" and needed([source]) == ""
}

test "a path has one spelling" {
  expect written([`open('.//out\\./x//dry.csv', 'w')`]) == "out/x/dry.csv"
  expect written(["open('/a./../.b', 'w')"]) == "/a./../.b"
  expect written([`open('گندم\ud800', 'w')`]) == `گندم\ud800`
}

test "a cell doesn't need a file that it's sure to have written first" {
  expect needed(["df.to_csv('a')\nopen('a', 'a')\npd.read_csv('./a')"]) == ""
  expect needed(["if c: df.to_csv('a')\nelse: open('a', 'w')\npd.read_csv('a')"]) == ""
  expect needed(["if c: df.to_csv('a')\npd.read_csv('a')"]) == "a"
  expect needed(["pd.read_csv('a').to_csv('a')"]) == "a"
}

test "a cell that may keep a file depends on it only if a cell below reads it" {
  expect paths(scan(["open('a', 'w')", "if c: open('a', 'w')", "open('a')"])[1].reads) == "a"
  expect paths(scan(["open('a', 'w')", "if c: open('a', 'w')"])[1].reads) == ""
}

test "%%writefile writes its file, or adds to it" {
  expect written(["%%writefile ./a\nopen('b', 'w')"]) == "a" and needed(["%%writefile a\n90"]) == ""
  expect written([`%%writefile "crop cuts.csv"`]) == "crop cuts.csv"
  expect needed([each("%%writefile -a a\n90", "%%writefile 'a' --append\n90")]) == "a"
  expect written([each("%%writefile", "%%writefile $name", `%%writefile {out}/a`)]) == ""
  expect last_usage(["%%writefile a"]).mentions.is_empty()
}

test "a known path is made of texts, whole numbers and the names that hold them" {
  path = each(
    "out + '/kg_2026'",
    "Path(out) / ('kg_' + f'\{year}')",
    "f'\{folder}/kg_\{last + 1}'",
    "pathlib.Path('.', out, name)",
    "Path() / 'out/' / name",
    "os.path.join(folder, name)",
    "join(out + '\\\\', name)",
  )

  setup = """
    import os.path, pathlib
    from os.path import join
    from pathlib import Path
    out, last = 'out', 2025
    year: int = 2026
    folder = Path('./out/')
    name = 'kg'
    name += f'_\{year}'
    """

  expect written([setup, "open({path}, 'w')"]) == "out/kg_2026"
}

test "a step that starts at the root or a drive drops those before it" {
  expect written(["open(Path('out') / '/a', 'w')"]) == "/a"
  expect written([`open(os.path.join('out', 'D:\\a'), 'w')`]) == "D:/a"
}

test "a mode may be in a name too" {
  expect needed(["mode = 'a'", "df.to_csv('a', mode=mode)"]) == "a"
}

test "any other path isn't followed" {
  path = each(
    "f'\{year:04}'",
    "f'\{out!r}'",
    "f'\{0.5}'",
    "f'\{True}'",
    "f'\{year - 1}'",
    "f'\{year / 2}'",
    "out + year",
    "str(year)",
    "out.upper()",
    "'/'.join(out, out)",
    "Path(*out)",
    "other",
  )

  expect written(["out, year = 'out', 2026", "open({path}, 'w')"]) == ""
}

test "a name is known while it's sure to hold one value" {
  between: Text = each(
    "p = 'b'\np = 'a'",
    "q = p\nq += 'b'",
    "if c: p = 'a'",
    "if c: p = 'b'; p = 'a'\nelse: pass",
    "for q in qs: print(p)",
    "[p for p in ps]",
    "class C: p = 'b'",
    "def f(): p = 'b'\nf()",
  )

  expect written(["p = 'a'", between, "open(p, 'w')"]) == "a"
  expect written(["p = 'a'\nif c: p = 'b'\nelse: open(p, 'w')\np = 'c'"]) == "a"
  expect written(["for q in qs: p = 'a'; open(p, 'w')"]) == "a"
}

test "a name that may hold another value isn't" {
  source: Text = each(
    "p = input()\nopen(p, 'w')",
    "p *= 2\nopen(p, 'w')",
    "del p\nopen(p, 'w')",
    "if c: p = 'b'\nopen(p, 'w')",
    "if c: q = 'b'\nopen(q, 'w')",
    "for p in ['a']: open(p, 'w')",
    "[open(p, 'w') for p in ps]",
    "while c: open(p, 'w'); p += 'b'",
    "while c: open(p, 'w'); move()",
    "move()\nopen(p, 'w')",
    "try: p = 'b'; load(); p = 'a'\nexcept OSError: open(p, 'w')",
  )

  expect written(["p = 'a'\ndef move():\n  global p\n  p = 'b'", source]) == ""
}

test "a path may be built in thousands of steps, but can't fill the memory" {
  expect written(["n = 0\n" + "if c: n += 0\n".repeat(6000) + "open(f'a\{n}', 'w')"]) == "a0"
  doubled = "p, n = 'a', 1\n" + "p += p\n".repeat(99) + "n += n\n".repeat(15_000)
  expect last_usage([doubled + "open(p, 'w'), open(f'\{n}', 'w')"]).changes == Set.of(["p", "n"])
}

test "a path may be made of names that are only defined further down" {
  expect written_at(0, ["open(p, 'w')", "p = 'a'", "p = 'b'"]) == "a"
  expect written_at(0, ["open(p, 'w')", "p = q + 'c'", "q = r + 'b'", "r = 'a'"]) == "abc"
  expect written(["p += 'b'", "p = 'a'", "open(p, 'w')"]) == "ab"
}

test "such a name isn't known if the cell doesn't wait for it, or it has no one value" {
  expect written_at(0, ["open(dir, 'w')", "dir = 'a'"]) == ""
  expect written_at(1, ["from paths import *", "open(p, 'w')", "p = 'a'"]) == ""
  expect written_at(0, ["open(p, 'w')", "if c: p = 'a'"]) == ""
  expect written_at(0, ["open(p, 'w')", "p = q + 'a'", "q = p"]) == ""
}

test "a cell that ran out of turn may have written another file" {
  sources: List<Text> = ["p = 'a'", "open(p, 'w')", "p = 'b'"]
  usage = Scanner.scan(sources, run_first: 0, history: [0, 2, 1], scratch: Set())[1]
  expect paths(usage.changes.keys()) == "a" and paths(usage.side_effects.keys()) == "b"
}

test "a function's files count for the cell that calls it or passes it on" {
  functions =
    "def load(): return open('a')\ndef save(): open('b', 'w')\nboth = lambda: (load(), save())"
  expect needed([functions]) == "" and written([functions]) == ""

  call: Text = each("load(); save()", "both()", "list(map(both, xs))", "%timeit both()")
  expect needed([functions, call]) == "a" and written([functions, call]) == "b"
}

test "a function's path is made of its own names, and of its globals as they are at each call" {
  save = "def save():\n  name = f'kg_\{year}'\n  open(name, 'w')"
  expect written(["year = 1", save, "year = 2\nsave()\nyear = 3\nsave()"]) == "kg_2 kg_3"
  expect written([save, "def run(year): save()", "year = 2", "run(1)"]) == "kg_2"
  expect written(["def f():\n  from numpy import savetxt as s\n  s('a', kg)", "f()"]) == "a"
  expect written(["def f():\n  p = 'a'\n  def g(): open(p, 'w')\n  g()", "f()"]) == "a"
}

test "a path that's made from a parameter isn't followed, nor one that may have changed" {
  function: Text = each(
    "def f(p='a'): open(p, 'w')",
    "def f():\n  print(p)\n  def g(p): open(p, 'w')\n  g('b')",
    "def f():\n  q = 'a'\n  g = lambda: open(q, 'w')\n  q = input()\n  g()",
  )

  expect written(["p = 'a'", function, "f()"]) == ""
}

test "a call may be sure to have written a file first" {
  setup = "def save(df=0): open('a', 'w')\ndef load(): return open('a')"
  source: Text = each(
    "save()\nload()",
    "df.pipe(save)\nopen('a')",
    "open('a', 'w')\nload()",
    "def f(): save(); return load()\nf()",
    "def f():\n  save()\n  if c: f()\nf()\nload()",
  )

  expect needed([setup, source]) == ""
}

test "a function that may not get to its write leaves the file needed" {
  setup = "def save(df=0): open('a', 'w')"
  source: Text = each(
    "map(save, xs)",
    "if c: save()",
    "def f():\n  if c: return\n  save()\nf()",
    "def f(): yield save()\nf()",
    "steps = [save, lambda: 0]\nsteps[n]()",
  )

  expect needed([setup, source + "\nopen('a')"]) == "a" and written([setup, source]) == "a"
}

test "only the methods that a cell may run use their files" {
  setup = """
    class Store:
      def __init__(self): open('b')
      def load(self): return open('a')
      def save(self): open('a', 'w')
    class Survey:
      def __init__(self): self.store = Store()
      def finish(self): self.store.save()
      def __len__(self): return len(open('b').read())
    def finish(store): store.save()
    store = Store()
    survey = Survey()
    """

  expect needed([setup]) == "b" and written([setup]) == ""
  expect needed([setup, "store.load()"]) == "a" and written([setup, "store.load()"]) == ""
  expect written([setup, "import numpy as np\nnp.save(store)"]) == ""
  expect needed([setup, "len(survey)"]) == "b"
  expect written([setup, each("store.save()", "survey.finish()", "finish(store)")]) == "a"
}

test "timed code uses files, though the names that it sets are its own" {
  source: Text =
    each("%timeit -n 1 open(p); open('b', 'w')", "%%timeit q = 'b'\nopen(p)\nopen(q, 'w')")
  expect needed(["p = 'a'", source]) == "a" and changes(["p = 'a'", source]) == `file "b"`
  expect last_usage(["%%timeit\nfrom units import *\nopen('a')"]).syntax_error is none
}

test "a write whose mode isn't known may keep what was in the file" {
  sources: List<Text> = ["open('a', 'w')", "df.to_csv('a', mode='a' if n else 'w')", "open('a')"]
  expect written_at(1, sources) == "a" and paths(scan(sources)[1].reads) == "a"
  expect paths(scan(sources[..2])[1].reads) == ""
}

test "a file that no cell above writes is an input, and those are sorted by path" {
  usage = scan(["open('b', 'w')", "open('a b'), open('b'), open('a')", "open('a', 'w')"])[1]
  expect usage.inputs == [`file "a"`, `file "a b"`] and usage.reads == [`file "b"`]
  expect scan(["if c: open('a', 'w')", "open('a')"]).all(each => each.inputs.is_empty())
}

test "a cell that only sometimes writes a file has it as an input, if another cell writes it too" {
  sources: List<Text> = ["if not exists('a'): open('a', 'w')", "open('a', 'a')", "open('a')"]
  expect scan(sources)[0].inputs == [`file "a"`]
  expect scan([sources[0], "open('a', 'w')", "open('a')"])[0].inputs.is_empty()
}
