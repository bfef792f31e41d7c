// Which names a cell reads, defines and deletes, in each kind of statement and scope.
import server/scenarios
import ../scanner { Usage }
import ./helpers/command { expect_run, findings, saved }
import ./helpers/scanning { changes, defines, last_usage, reads, scan }

const plot_class = "class Plot:\n    acres = 8\n    sizes = [acres * n for n in range(3)]"

test "a cell reads only what it hasn't set itself" {
  expect reads(["area = 5\ntotal = area * rate"]) == "rate"
  expect reads(["total = area * rate\narea = 5"]) == "area rate"
  expect reads([`print(f"{total:{width}}")`]) == "total width"
  expect reads(["رقبہ = گندم"]) == "گندم"
  expect reads(["rows = await fetch()"]) == "fetch"
}

test "every kind of binding defines a name" {
  expect defines(["a, (b, *c) = d = rows"]) == "a b c d"
  expect defines(["import os.path, numpy as np\nfrom math import pi as p, e"]) == "e np os p"
  expect defines(["def f(x): y = 1\nclass C: z = 1"]) == "C f"
  expect defines(["with open(p) as f: pass\nfor i in r: pass\n(n := 1)"]) == "f i n"
  expect defines(["match v:\n  case [a, *b]: pass\n  case \{1: c, **d}: pass"]) == "a b c d"
  expect defines(["a: int = 1\nb: int"]) == "a"
}

test "an update changes a name without defining it" {
  source: Text = each("n += 1", "n = n + 1", "n, _ = n + 1, 0", "for _ in (1, 2): n += 1")
  usage = last_usage([source])
  expect usage.reads == ["n"] and usage.changes.has("n") and not usage.defines.has("n")
  expect defines(["n = 0\nn += 1"]) == "n"
  expect defines(["from units import *\nn += 1"]) == ""
  expect defines(["try: n += 1\nexcept NameError: pass"]) == ""
  expect defines(["n = apply(lambda n: n)"]) == "n"
}

test "a builtin is only read from a cell above that replaces it" {
  expect reads(["display(sum(xs))"]) == "xs"
  expect reads(["sum = 3", "print(sum)"]) == "sum"
}

test "a name that's set on only some paths may come from above" {
  expect reads(["x = 0", "if a: x = 1\nprint(x)"]) == "a x"
  expect reads(["if a: x = 1\nprint(x)"]) == "a"
  expect reads(["x = 0", "if a: x = 1\nelse: x = 2\nprint(x)"]) == "a"
  expect reads(["x = 0", "for x in xs: pass\nprint(x)"]) == "xs x"
  expect reads(["x = 0", "for x in xs: print(x)"]) == "xs"
  expect reads(["x = 0", "try: x = f()\nexcept OSError: pass\nprint(x)"]) == "f x"
}

test "a cell that may keep a value depends on it only if a cell below reads it" {
  expect scan(["x = 0", "if True: x = 1", "print(x)"])[1].reads == ["x"]
  expect scan(["x = 0", "if True: x = 1", "x = 2", "print(x)"])[1].reads.is_empty()
}

test "a cell may manage without a name" {
  expect reads(["try: cache\nexcept NameError: cache = []"]) == ""
  expect reads(["for x in xs:\n  if x: print(last)\n  last = x"]) == "xs"
  expect reads(["for x in xs:\n  if x: total = total + x"]) == "xs total"
  expect reads(["for x in xs:\n  if x > best: best = x"]) == "xs best"
}

test "a name is deleted unless that's conditional or undone" {
  expect last_usage(["del a"])
    == Usage { reads: ["a"], changes: Set.of(["a"]), deletes: Set.of(["a"]) }
  expect last_usage(["del a\na = 1"]).deletes.is_empty()
  expect last_usage(["if True: del a"]) == Usage { mentions: ["a"], changes: Set.of(["a"]) }
}

test "a cell that can do without a name still depends on its deletion" with scenarios {
  source = "try: cache\nexcept NameError: cache = []"
  rows: List<(Int?, Str)> = [(1, "cache = [30]"), (3, "del cache"), (2, source)]
  expect_run("--list n.ipynb", saved(rows), findings("1\n2\n3"))
}

test "a name is mentioned even where the cell doesn't read it" {
  expect last_usage(["def f(x): return len(x) * rate + f(typo)"]).mentions == ["rate", "typo"]
  expect last_usage(["class C:\n  def f(self): return rate"]).mentions == ["rate"]
  expect last_usage(["try: print(x)\nexcept NameError: pass"]).mentions == ["x"]
  expect last_usage(["def f():\n  global n\n  n += 1"]).mentions == ["n"]
}

test "the names of inner scopes aren't the notebook's" {
  expect reads(["[x * k for x in xs if x]"]) == "xs k"
  expect reads(["\{k: v for row in rows for k, v in row}"]) == "rows"
  expect reads(["[x for x in x]"]) == "x"
  expect reads(["[0 for row[k] in xs]"]) == "xs row k"
  expect changes(["[x for x in xs if (last := x)]"]) == "last"
  expect reads(["class C(Base):\n  rate = rate\n  twice = rate * 2"]) == "Base rate"
  expect changes(["try: pass\nexcept OSError as e: print(e)"]) == ""
}

test "a comprehension in a class only sees the class's names in what it's over" with scenarios {
  trial = "class Trial:\n    cuts = [1, 2]\n    doubled = [2 * n for n in cuts]"
  expect_run(
    "n.ipynb",
    saved([(1, plot_class), (2, trial)]),
    findings("""
      Missing definitions:
        cell 1 [1]  class Plot:
          acres is defined nowhere

      Nothing to rerun.
      """),
  )
}

test "a comprehension in a class depends on the notebook's own name" with scenarios {
  expect_run("--list n.ipynb", saved([(3, "acres = 5"), (2, plot_class)]), findings("2"))
}

test "a cell that can't be parsed says why" {
  expect last_usage(["a = 1\nb = ("]) == Usage { syntax_error: "line 2: '(' was never closed" }
  source: Text = each("def f(a, a): pass", "a\u{0}", "-".repeat(100_000) + "a")
  expect last_usage([source]).syntax_error is not none
}

test "a long formula is followed to its end" {
  expect reads(["first" + " + 1".repeat(2000)]) == "first"
  expect reads(["total = first" + " - first".repeat(6000)]) == "first"
}
