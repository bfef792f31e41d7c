// What a cell changed by running out of turn, and the guess at the runs that are missing.
import server/scenarios
import ../scanner { Scanner }
import ./helpers/command { all_clear, expect_run, findings, saved }

test "a cell that ran out of turn may have changed another value" {
  sources: List<Text> = each(
    ["a, b = [], []", "b.append(1)", "b = a"],
    ["a = []\ndef f(): pass", "f()", "def f(): a.append(1)"],
  )

  expect Scanner.scan(sources, run_first: 1, history: [0, 2, 1], scratch: Set())[1].side_effects
    == Set.of(["a"])
  expect Scanner.scan(sources, run_first: 2, history: [0, 1], scratch: Set())[1].side_effects
    .is_empty()
}

test "a cell that ran before what it needs may have left an alias as it was" {
  sources: List<Text> = ["a = []\nb = a", "c = []", "b = c", "b.append(1)"]
  expect Scanner.scan(sources, run_first: 1, history: [0, 2, 3, 1], scratch: Set())[3].side_effects
    == Set.of(["a"])
}

test "a change that would reach a part doesn't make that part exist" {
  sources: List<Text> = [
    "a = []\nb = a", "w = [[]]", "p = w[0]", "w[0].sort()", "b = p", "b.sort()",
  ]
  expect Scanner.scan(
    sources,
    run_first: 2,
    history: [0, 1, 3, 4, 5, 2],
    scratch: Set(),
  )[5].side_effects == Set.of(["a"])
}

test "a value that a stale cell changed by running out of turn is made again" with scenarios {
  rows: List<(Int?, Str)> = [
    (1, "cuts = [30]"),
    (2, "checked = [34]"),
    (4, "cuts.append(28)"),
    (3, "cuts = checked"),
    (5, "print(checked)"),
  ]

  expect_run("--list n.ipynb", saved(rows), findings("1\n2\n3\n4\n5"))
}

test "a change through another name is given as the cause" with scenarios {
  rows: List<(Int?, Str)> = [
    (1, "cuts = [30]; late = cuts"),
    (3, "cuts = sorted(cuts)"),
    (2, "late.append(28)"),
  ]

  expect_run(
    "n.ipynb",
    saved(rows),
    findings("""
      Stale results:
        cell 2 [3]  cuts = sorted(cuts)
          needs cuts from cell 1 [1], but cell 3 [2] changed it in between

      Rerun in this order:
        cell 1 [1]  cuts = [30]; late = cuts
        cell 2 [3]  cuts = sorted(cuts)
        cell 3 [2]  late.append(28)
      """),
  )
}

test "a copy that was made again isn't taken to have been missing before" with scenarios {
  rows: List<(Int?, Str)> = [
    (1, "raw = [30]"),
    (2, "cuts = raw"),
    (5, "cuts = list(raw)"),
    (4, "cuts.append(28)"),
  ]

  expect_run("--list n.ipynb", saved(rows), findings("4"))
}

test "several cells aren't taken to have run at one missing number" with scenarios {
  rows: List<(Int?, Str)> = [
    (1, "cuts = [30]"),
    (5, "rate = 0.9"),
    (2, "def note(): pass"),
    (8, "print(cuts, rate)"),
    (6, "note()"),
    (7, "def note(): cuts.append(0)"),
    (4, "year = 2026"),
  ]

  expect_run("n.ipynb", saved(rows), all_clear)
}

// Cells 3 and 4 ran as 3 and 4, and then by the list. Nothing shows that it wasn't cells 6 and 7.
test "an exception to rule 4: a gap that the list left is put down to other cells" with scenarios {
  rows: List<(Int?, Str)> = [
    (1, "cuts = [30]"),
    (6, "rate = 0.9"),
    (9, "print(cuts, rate)"),
    (10, "print(rate)"),
    (2, "def note(): pass"),
    (7, "note()"),
    (8, "def note(): cuts.append(0)"),
    (5, "year = 2026"),
  ]

  expect_run("--list n.ipynb", saved(rows), findings("1\n3"))
}
