// Names that share a value, a part of one or a collection's items.
import server/scenarios
import ./helpers/command { expect_run, findings, saved }
import ./helpers/scanning { changes, reads, scan }

const load_sheets = `sheets = pd.read_excel("cuts.xlsx", sheet_name=None)`

test "a change reaches the other names of the same value" {
  expect changes(["a = []\nb = a", "b.append(1)"]) == "a b"
  expect changes(["a = []\nb = a", "a.append(1)"]) == "a b"
  expect changes(["a = []\nb = a", "a = []", "b.append(1)"]) == "b"
  expect changes(["a = []\nb = a.copy()", "b.append(1)"]) == "b"
}

test "names that are assigned together share only what each was given" {
  expect changes(["b, d = a, c", "b.append(1)"]) == "a b"
  expect changes(["b = a\nd = c", "b, d = d, b", "b.append(1)"]) == "b c"
  expect changes(["b, d = pair()", "b.append(1)"]) == "b"
  expect changes(["b = d = 0", "b += 1"]) == "b"
  expect changes(["b = a if x else c", "a.append(1)"]) == "a b"
  expect changes(["class C: b = a", "a.append(1)"]) == "a"
}

test "a change reaches a value's other name, however that was assigned" with scenarios {
  shared: Str =
    each("kg = raw = [30]", "raw = [30]; kg, acres = raw, 8", "raw = [30]; kg: list = raw")
  rows: List<(Int?, Str)> = [(1, shared), (4, "kg.append(28)"), (3, "print(raw)")]
  expect_run("--list n.ipynb", saved(rows), findings("1\n2\n3"))
}

test "a name may keep its value through an assignment" {
  kept: Text = each("b = b", "if c: b = []", "if c: del b", "for b in (): pass")
  expect changes(["a = []\nb = a", kept, "b.append(1)"]) == "a b"
  expect changes(["b = a\nif c: b = d", "b.append(1)"]) == "a b d"
  expect changes(["b = a", "if c: b = []\nelse: b.append(1)"]) == "a b"
  expect changes(["b = a", "if c: b = []\nelse: b = [1]", "b.append(1)"]) == "b"
}

test "a change to a part that was taken by single keys changes the whole" {
  taken: Text = each(
    "p = w['a']",
    "p = w[-1][2.5]",
    "k = 'a'\nj = k\np = w[j]",
    "if c: k = 0\nelse: k = 1\np = w[k]",
    "for k in ks: p = w[k]",
    "q = w['a']\np = q['b']\ndel q",
  )

  expect changes([taken, "p.append(1)"]) == "p w"
}

test "any other selection is a copy" {
  selected: Text =
    each("w[w.kg > 0]", "w[mask]", "w[1:]", "w[['a']]", "w[0, 1]", "w[k + 1]", "w.loc[0]", "w.kg")
  expect changes(["k = mask = 0\nmask = f()", "p = {selected}", "p['kg'] = 1"]) == "p"
}

test "a name that's given another value is no longer a part or its whole" {
  expect changes(["p = w['a']", "p = p.copy()", "p.append(1)"]) == "p"
  expect changes(["w = load()\np = w['a']", "w = load()", "p.append(1)"]) == "p"
  expect changes(["w = load()\np = w['a']", "w = load()", "w['a'].append(1)"]) == "w"
}

test "a change through the whole or another part reaches only the parts that it may be in" {
  taken: Text = "a = w['a']; b = w['b']; again = w['a']; kg = a['kg']"
  expect changes([taken, "b.append(1)"]) == "b w"
  expect changes([taken, "a['acres'] = 1"]) == "a again w"
  expect changes([taken, "w['a']['kg'].append(1)"]) == "a again kg w"
  expect changes([taken, "w['a'] = 1; w.pop('b')"]) == "w"
  expect changes([taken, "for t in w.values(): t.sort()"]) == "a again b kg t w"
}

test "a part may be taken from a whole, or by a key, that's only defined further down" {
  expect changes(["p = w['a']", "w = load()", "p.sort()"]) == "p w"
  expect changes(["w = load()", "p = w[k]", "k = 'a'", "p.sort()"]) == "p w"
  expect changes(["p = w['a']", "w = load()", "w = load()", "p.sort()"]) == "p"
  expect changes(["%run load.py", "p = w['a']", "w = load()", "p.sort()"]) == "p"
  expect changes(["n = k", "k = 1", "n += 1"]) == "n"
}

test "positions only tell parts apart until the items may have moved" {
  expect changes(["a = w[0]", "a.sort()", "b = w[1]", "b.sort()"]) == "b w"
  expect changes(["a = w[0]", "w.reverse()", "b = w[1]", "b.sort()"]) == "a b w"
  expect changes(["a = w[0]", "b = w[-1]", "b.sort()"]) == "a b w"
}

test "a write to an array shows in its rows, but one to a list leaves its items alone" {
  write: Text = each("w[0] = 1", "w[:, 0] = 1", "w.fill(0)")
  expect changes(["w = load()\nrow = w[0]", write]) == "row w"
  expect changes(["w = [[1], [2]]\nrow = w[0]", write]) == "w"
}

test "a function takes a part if the key is a single one" {
  tidy: Text = "def tidy(t, k):\n  t = t[k]\n  t.sort()"
  expect changes([tidy, "tidy(w, 'a')"]) == "w"
  expect changes([tidy, "[tidy(w, k) for k in w]"]) == "w"
  expect changes([tidy, "tidy(w, *keys)"]) == "w"
  expect changes([tidy, "tidy(w, w.kg > 0)"]) == ""
  expect changes(["def f():\n  p = w[k]\n  p.sort()", "k = 'a'", "f()"]) == "w"
}

test "a change to a part is a change to the whole" with scenarios {
  rows: List<(Int?, Str)> = [
    (1, "import pandas as pd"),
    (2, load_sheets),
    (3, `punjab = sheets["Punjab"]`),
    (7, "moisture = 0.12"),
    (5, `punjab["kg"] *= 1 - moisture`),
    (6, "print(sheets)"),
  ]

  expect_run(
    "n.ipynb",
    saved(rows),
    findings("""
      Stale results:
        cell 5 [5]  punjab["kg"] *= 1 - moisture
          needs moisture from cell 4 [7], which has run since
        cell 6 [6]  print(sheets)
          needs sheets from cell 5 [5], which is stale

      Rerun in this order:
        cell 2 [2]  sheets = pd.read_excel("cuts.xlsx", sheet_name=None)
        cell 3 [3]  punjab = sheets["Punjab"]
        cell 5 [5]  punjab["kg"] *= 1 - moisture
        cell 6 [6]  print(sheets)
      """),
  )
}

test "a loop's variable takes a part, and a condition takes a copy" with scenarios {
  rows: List<(Int?, Str)> = [
    (1, "import pandas as pd"),
    (2, load_sheets),
    (3, `plots = pd.read_csv("plots.csv")`),
    (9, "moisture = 0.12"),
    (5, "for name in sheets:\n    table = sheets[name]\n    table['kg'] *= 1 - moisture"),
    (6, "sown = plots[plots.kg > 0]\nsown['kg'] *= 1 - moisture"),
    (7, "print(sheets)"),
    (8, "print(plots)"),
  ]

  expect_run("--list n.ipynb", saved(rows), findings("2\n5\n6\n7"))
}

test "a change to a loop's item changes what the loop is over" {
  expect changes(["for df in (a, b): df.dropna(inplace=True)"]) == "a b df"
  expect changes(["for k, row in rows.items(): row[k] = 0"]) == "k row rows"
  expect changes(["[row.sort() for row in rows]"]) == "rows"
  expect changes(["for row in a: pass", "for row in b: row.sort()"]) == "b row"
  expect changes(["for row in rows: pass", "rows.sort()"]) == "rows"
}

test "a loop's variable is still an item after the loop" {
  expect changes(["for row in rows: pass", "rows[0].sort()"]) == "row rows"
  expect reads(["for row in rows: pass", "rows[0].sort()"]) == "rows"
  expect scan(["for row in rows: pass", "rows[0].sort()", "row"])[1].reads == ["rows", "row"]
}

test "a collection changes with its named items, and they only change through it in part" {
  both: Text = "both = [a, b]"
  expect changes([both, "a.sort()"]) == "a both"
  expect changes([both, "both[0].sort()"]) == "a b both"
  expect changes([both, "for kg in both: kg *= 0.9"]) == "a b both kg"
  expect changes([both, "both.append(c); both[0] = 1"]) == "both"
  expect changes(["a = []", both, "a = []", "a.sort()"]) == "a"
  expect changes([both, "a = []", "a.sort()"]) == "a both"
  expect changes(["class C: pass\na = C()\nc = C()", both, "both[0].k = 1"]) == "a b both"
  expect changes(["n = 1\nrow = [n]", "n += 1"]) == "n"
}

test "collections aren't linked by the variable of a loop over each" {
  loops: Text = "c = [a]; d = [b]\nfor t in c: pass\nfor t in d: pass\nfor t in c: pass"
  expect changes([loops, "for u in c: u.sort()"]) == "a c t u"
}

test "a change to each of a list of tables reaches the tables" with scenarios {
  rows: List<(Int?, Str)> = [
    (1, "punjab = [30]; sindh = [28]"),
    (2, "provinces = [punjab, sindh]"),
    (5, "for cuts in provinces: cuts.append(34)"),
    (4, "print(sindh)"),
  ]

  expect_run("--list n.ipynb", saved(rows), findings("1\n2\n3\n4"))
}

test "a list that's made from another has the same items" {
  made: Text = each("[q for q in a if q]", "a + []", "a.copy()", "a[1:]", "sorted(a)", "[*iter(a)]")
  setup = "a = [f()]\nb = {made}"
  expect changes([setup, each("b[0].sort()", "a[0].sort()")]) == "a b"
  expect changes([setup, each("b.sort()", "b[0] = 1", "b += [1]", "shuffle(b)")]) == "b"
  expect changes([setup, "def f(rows): rows.sort()", "f(a)"]) == "a"
}

test "a copy of what may be a table only shares what a loop takes from it" {
  setup = "a = load()\nb = {each("a.copy()", "a + a", "a[1:]")}"
  expect changes([setup, each("for p in b: p.sort()", "for p in a: p.sort()")]) == "a b p"
  expect changes([setup, each("b['kg'] *= 2", "b[0] *= 2", "b.loc[0] = 1", "b *= 2")]) == "b"
  expect changes([setup, "a['kg'] *= 2"]) == "a"
}

test "a table's copy or selection shares nothing" {
  made: Text = each("a.copy()", "a + a", "a[1:]", "a[a.kg > 0].copy()", "a.filter(None, a)")
  loaded: Text = each("pd.read_csv(path).dropna()", "ones(3) * 2")
  setup = "import pandas as pd\nfrom numpy import ones\na = {loaded}\nb = {made}"
  expect changes([setup, "for _, p in b.items(): p *= 2"]) == "_ b p"
  expect changes([setup, "for p in a.copy(): p *= 2"]) == "p"
  expect changes([setup, "for p in a: p *= 2"]) == "a p"
}

test "comprehensions inside each other don't take exponential time" {
  nested = "[q for q in ".repeat(40) + "a" + "]".repeat(40)
  expect changes(["for p in {nested}: p.sort()"]) == "a p"
}

test "a change in a loop over a filtered or joined list reaches the list" with scenarios {
  over: Str = each(
    `[q for q in plots if q["kg"]]`,
    `(q for q in plots if q["kg"])`,
    "plots + []",
    "itertools.chain([], plots)",
    "filter(None, plots)",
    "tuple(plots)",
    "plots.copy()",
  )

  rows: List<(Int?, Str)> = [
    (1, `import itertools; plots = [{"kg": 100}]`),
    (5, "rate = 0.5"),
    (3, "for p in {over}: p['kg'] *= rate"),
    (4, "print(plots)"),
  ]

  expect_run("--list n.ipynb", saved(rows), findings("1\n3\n4"))
}

test "a change reaches the lists that another cell joined, but not a copied table" with scenarios {
  rows: List<(Int?, Str)> = [
    (1, `rabi = [{"kg": 100}]; kharif = [{"kg": 40}]`),
    (2, "both = rabi + kharif"),
    (3, `import pandas as pd; cuts = pd.read_csv("cuts.csv")`),
    (4, "dry = cuts.copy()"),
    (10, "rate = 0.5"),
    (6, `for p in both: p["kg"] *= rate`),
    (7, `dry["kg"] *= rate`),
    (8, "print(kharif)"),
    (9, "print(cuts)"),
  ]

  expect_run("--list n.ipynb", saved(rows), findings("1\n2\n4\n6\n7\n8"))
}
