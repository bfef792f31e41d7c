// Which paths are known, and when two are the same file.
import server/scenarios
import ../scanner { Scanner }
import ./helpers/command { expect_run, findings, saved }
import ./helpers/scanning { last_usage, paths, written, written_at }

test "a path has one spelling" {
  expect written([`open('.//out\\./x//dry.csv', 'w')`]) == "out/x/dry.csv"
  expect written(["open('/a./../.b', 'w')"]) == "/a./../.b"
  expect written([`open('گندم\ud800', 'w')`]) == `گندم\ud800`
}

test "a known path is made of texts, whole numbers and the names that hold them" {
  path = each(
    "out + '/kg_2026'",
    "Path(out) / ('kg_' + f'\{year}')",
    "f'\{folder}/kg_\{last + 1}'",
    "pathlib.Path('.', out, name)",
    "Path() / 'out/' / name",
    "os.path.join(folder, name)",
    "join(out + '\\\\', name)",
  )

  setup = """
    import os.path, pathlib
    from os.path import join
    from pathlib import Path
    out, last = 'out', 2025
    year: int = 2026
    folder = Path('./out/')
    name = 'kg'
    name += f'_\{year}'
    """

  expect written([setup, "open({path}, 'w')"]) == "out/kg_2026"
}

test "a step that starts at the root or a drive drops those before it" {
  expect written(["open(Path('out') / '/a', 'w')"]) == "/a"
  expect written([`open(os.path.join('out', 'D:\\a'), 'w')`]) == "D:/a"
}

test "any other path isn't followed" {
  path = each(
    "f'\{year:04}'",
    "f'\{out!r}'",
    "f'\{0.5}'",
    "f'\{True}'",
    "f'\{year - 1}'",
    "f'\{year / 2}'",
    "out + year",
    "str(year)",
    "out.upper()",
    "'/'.join(out, out)",
    "Path(*out)",
    "other",
  )

  expect written(["out, year = 'out', 2026", "open({path}, 'w')"]) == ""
}

test "a name is known while it's sure to hold one value" {
  between: Text = each(
    "p = 'b'\np = 'a'",
    "q = p\nq += 'b'",
    "if c: p = 'a'",
    "if c: p = 'b'; p = 'a'\nelse: pass",
    "for q in qs: print(p)",
    "[p for p in ps]",
    "class C: p = 'b'",
    "def f(): p = 'b'\nf()",
  )

  expect written(["p = 'a'", between, "open(p, 'w')"]) == "a"
  expect written(["p = 'a'\nif c: p = 'b'\nelse: open(p, 'w')\np = 'c'"]) == "a"
  expect written(["for q in qs: p = 'a'; open(p, 'w')"]) == "a"
}

test "a name that may hold another value isn't" {
  source: Text = each(
    "p = input()\nopen(p, 'w')",
    "p *= 2\nopen(p, 'w')",
    "del p\nopen(p, 'w')",
    "if c: p = 'b'\nopen(p, 'w')",
    "if c: q = 'b'\nopen(q, 'w')",
    "for p in ['a']: open(p, 'w')",
    "[open(p, 'w') for p in ps]",
    "while c: open(p, 'w'); p += 'b'",
    "while c: open(p, 'w'); move()",
    "move()\nopen(p, 'w')",
    "try: p = 'b'; load(); p = 'a'\nexcept OSError: open(p, 'w')",
  )

  expect written(["p = 'a'\ndef move():\n  global p\n  p = 'b'", source]) == ""
}

test "a path may be built in thousands of steps, but can't fill the memory" {
  expect written(["n = 0\n" + "if c: n += 0\n".repeat(6000) + "open(f'a\{n}', 'w')"]) == "a0"
  doubled = "p, n = 'a', 1\n" + "p += p\n".repeat(99) + "n += n\n".repeat(15_000)
  expect last_usage([doubled + "open(p, 'w'), open(f'\{n}', 'w')"]).changes == Set.of(["p", "n"])
}

test "a path may be made of names that are only defined further down" {
  expect written_at(0, ["open(p, 'w')", "p = 'a'", "p = 'b'"]) == "a"
  expect written_at(0, ["open(p, 'w')", "p = q + 'c'", "q = r + 'b'", "r = 'a'"]) == "abc"
  expect written(["p += 'b'", "p = 'a'", "open(p, 'w')"]) == "ab"
}

test "such a name isn't known if the cell doesn't wait for it, or it has no one value" {
  expect written_at(0, ["open(dir, 'w')", "dir = 'a'"]) == ""
  expect written_at(1, ["from paths import *", "open(p, 'w')", "p = 'a'"]) == ""
  expect written_at(0, ["open(p, 'w')", "if c: p = 'a'"]) == ""
  expect written_at(0, ["open(p, 'w')", "p = q + 'a'", "q = p"]) == ""
}

test "a cell that ran out of turn may have written another file" {
  sources: List<Text> = ["p = 'a'", "open(p, 'w')", "p = 'b'"]
  usage = Scanner.scan(sources, run_first: 0, history: [0, 2, 1], scratch: Set())[1]
  expect paths(usage.changes.keys()) == "a" and paths(usage.side_effects.keys()) == "b"
}

test "a function's path is made of its own names, and of its globals as they are at each call" {
  save = "def save():\n  name = f'kg_\{year}'\n  open(name, 'w')"
  expect written(["year = 1", save, "year = 2\nsave()\nyear = 3\nsave()"]) == "kg_2 kg_3"
  expect written([save, "def run(year): save()", "year = 2", "run(1)"]) == "kg_2"
  expect written(["def f():\n  from numpy import savetxt as s\n  s('a', kg)", "f()"]) == "a"
  expect written(["def f():\n  p = 'a'\n  def g(): open(p, 'w')\n  g()", "f()"]) == "a"
}

test "a path that's made from a parameter isn't followed, nor one that may have changed" {
  function: Text = each(
    "def f(p='a'): open(p, 'w')",
    "def f():\n  print(p)\n  def g(p): open(p, 'w')\n  g('b')",
    "def f():\n  q = 'a'\n  g = lambda: open(q, 'w')\n  q = input()\n  g()",
  )

  expect written(["p = 'a'", function, "f()"]) == ""
}

test "a file is known however its path is put together" with scenarios {
  rows: List<(Int?, Str)> = [
    (1, "import os\nimport pandas as pd\nfrom pathlib import Path"),
    (2, "out = Path(\"out\")\nyear = 2026"),
    (3, "def load():\n    return pd.read_excel(os.path.join(\"out\", \"wheat_2026.xlsx\"))"),
    (8, `pd.read_csv("cuts.csv").to_excel(out / f"wheat_{year}.xlsx")`),
    (5, "load().sum()"),
    (6, `pd.read_excel("out/wheat_2025.xlsx").sum()`),
    (7, `pd.read_excel(io="out\\wheat_" + "2026.xlsx").mean()`),
  ]

  expect_run(
    "n.ipynb",
    saved(rows),
    findings("""
      Stale results:
        cell 5 [5]  load().sum()
          needs file "out/wheat_2026.xlsx" from cell 4 [8], which has run since
        cell 7 [7]  pd.read_excel(io="out\\\\wheat_" + "2026.xlsx").mean()
          needs file "out/wheat_2026.xlsx" from cell 4 [8], which has run since

      Rerun in this order:
        cell 5 [5]  load().sum()
        cell 7 [7]  pd.read_excel(io="out\\\\wheat_" + "2026.xlsx").mean()
      """),
  )
}
