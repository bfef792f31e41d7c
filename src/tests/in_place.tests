// Changes in place, by a method or by an operator such as `*=`.
import server/scenarios
import ./helpers/command { expect_run, findings, saved }
import ./helpers/scanning { changes, last_usage }

test "a value can be changed in place" {
  source: Text = each(
    `df["kg"] = 0`,
    `df.loc[0, "kg"] *= 40`,
    `del df["kg"]`,
    "df.columns = []",
    "df.kg.fillna(0, inplace=True)",
    "df.get(1).append(2)",
    "last = df.pop()",
    "df.add(1)",
    "np.random.shuffle(df)",
    "np.sqrt(1, out=df)",
  )

  usage = last_usage(["import numpy as np", source])
  expect usage.reads.has("df") and usage.changes.difference(usage.defines) == Set.of(["df"])
}

test "calls that make a new value change nothing" {
  source: Text = each(
    "df.dropna()",
    "df.dropna(inplace=False)",
    "df.copy().sort()",
    "print(df.add(1))",
    "np.append(df, 1)",
    "print(stats.norm.fit(df))",
    "[row.sort() for row in df.tolist()]",
  )

  expect changes(["import numpy as np\nfrom scipy import stats", source]) == ""
}

test "an operator such as *= changes the other names of a value too, unless it's a literal" {
  expect changes(["raw = load()\nkg = raw", "kg *= 0.9"]) == "kg raw"
  expect changes(["a = []\nb = a", "b += [1]", "b.append(2)"]) == "a b"
  expect changes(["raw = load()\nkg = raw", "kg = kg * 0.9"]) == "kg"
  expect changes(["start = 0\nfirst = start", "total = first", "total += 1"]) == "total"
  expect changes(["a = []\nif c: a = 0", "b = a", "b *= 2"]) == "a b"
}

test "*= changes the whole, the argument or what a loop is over" {
  source: Text = each("p = w['a']\np *= 2", "for p in w: p += 1", "p = 0\ndry(w)", "p = dry(w.kg)")
  expect changes(["def dry(a): a *= 2", source]) == "p w"
  expect changes(["def dry(a): a *= 2", "%store -r w", "dry(w)"]) == "w"
  expect changes(["w = load()\nrow = w[0]", "w *= 2"]) == "row w"
  expect changes(["w = [[1]]\nrow = w[0]", "w += [2]"]) == "w"
}

test "*= changes an argument that's packed or unpacked on the way" {
  expect changes(["def dry(**all):\n  for a in all.values(): a *= 2", "dry(punjab=w)"]) == "w"
  expect changes(["def dry(m, a): a *= m", "dry(*pair)"]) == "pair"
  expect changes(["def dry(m, a): a *= m", "dry(moisture, **named)"]) == "named"
  expect changes(["def dry(a, m): a *= m", "dry(w, *rest, **named)"]) == "w"
}

test "*= leaves alone a name that was set to a literal" {
  functions: Text = "def dry(a): a *= 2\ndef dry_each(a):\n  for x in a: dry(x)"
  literal: Text = each("w = 'kg'", "w = -0.1", "v = 1; w = v", "if c: w = 0\nelse: w = 1")
  source: Text = each("p = w[0]\np *= 2", "for p in w: p += 1", "p = dry(w)", "p = dry_each(w)")
  expect changes([functions, literal, source]) == "p"
}

test "*= leaves alone what a copy was made from, and a module" {
  source: Text = each("dry(w[w.kg > 0])", "dry(w.copy())", "dry(w + 1)", "dry(np.pi)")
  expect changes(["import numpy as np\ndef dry(a): a *= 2", source]) == ""
  expect changes(["for p in w: p = p + 1; p *= 2"]) == "p"
}

test "a name that a loop sets may no longer be a literal" {
  carried: Text = "last = kg = 0\nfor _ in 'ab': last = kg; kg = load()"
  expect changes(["def dry(a): a *= 2", carried, "dry(last)"]).contains("last")
}

test "*= on a parameter changes the argument, unless that's a literal" with scenarios {
  rows: List<(Int?, Str)> = [
    (1, "import numpy as np"),
    (2, "kg = np.ones(3)"),
    (3, "acres = 8"),
    (
      4,
      "def dry(a, m):\n  a *= 1 - m\n  return a.sum()\ndef sown(n, m):\n  n *= 1 - m\n  return n",
    ),
    (11, "moisture = 0.12"),
    (6, "dry(kg, moisture)"),
    (7, "sown(acres, moisture)"),
    (8, "print(kg)"),
    (9, "print(acres)"),
  ]

  expect_run("--list n.ipynb", saved(rows), findings("2\n6\n7\n8"))
}

test "*= on a loop's variable changes what it's over, but not on a copy" with scenarios {
  rows: List<(Int?, Str)> = [
    (1, "import numpy as np"),
    (2, "fields = [np.ones(3) for _ in range(2)]"),
    (3, "kg = np.ones(3)"),
    (4, "def dried(a, m):\n    a = a.copy()\n    a *= 1 - m\n    return a"),
    (10, "moisture = 0.12"),
    (6, "for field in fields:\n    field *= 1 - moisture"),
    (7, "dried(kg, moisture)"),
    (8, "print(fields)"),
    (9, "print(kg)"),
  ]

  expect_run("--list n.ipynb", saved(rows), findings("2\n6\n7\n8"))
}
