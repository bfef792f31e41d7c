// The names that a query looks up by their text.
import server/scenarios
import ../scanner { Scanner, Usage }
import ./helpers/command { expect_run, findings, saved }
import ./helpers/scanning { last_usage, reads, scan }

const load_cuts = `import pandas as pd; cuts = pd.read_csv("cuts.csv")`

test "a query reads the names after its @ signs" {
  expect reads(["limit = kg = 1", `df.query("kg > @limit")`]) == "df limit"
}

test "an @ that may not be a variable's is only read from a cell above" {
  source: Text = each(
    `df.query("mail == 'crops@bureau'")`,
    `df.query("select kg from cuts where year = @year")`,
    `df.query("kg > @limit", local_dict={})`,
    `df.query(f"kg > @limit_{1}")`,
  )

  expect last_usage([source]) == Usage { reads: ["df"] }
  expect last_usage(["def f(df): {source}", "f(1)"]) == Usage { reads: ["f"] }
}

test "a name in a query counts wherever the query is" with scenarios {
  source: Str = each(`heavy(df)`, `df.query(f"{df.kg} > @limit")`, `df.query(expr="kg > @limit")`)
  setup = "import df\n" + `def heavy(plots): return plots.query("kg > @limit")`
  expect_run("--list n.ipynb", saved([(1, setup), (4, "limit = 30"), (3, source)]), findings("3"))
}

test "a misspelled name in a query is reported" with scenarios {
  expect_run(
    "n.ipynb",
    saved([(1, "import df; limit = 30"), (2, `df.query("kg > @limt")`)]),
    findings("""
      Missing definitions:
        cell 2 [2]  df.query("kg > @limt")
          limt is defined nowhere

      Nothing to rerun.
      """),
  )
}

test "a query's text may be in a name" with scenarios {
  rows: List<(Int?, Str)> = [
    (1, load_cuts),
    (5, "limit = 5"),
    (3, `q = "kg > @limit"`),
    (4, "print(cuts.query(q))"),
  ]

  expect_run(
    "n.ipynb",
    saved(rows),
    findings("""
      Stale results:
        cell 4 [4]  print(cuts.query(q))
          needs limit from cell 2 [5], which has run since

      Rerun in this order:
        cell 4 [4]  print(cuts.query(q))
      """),
  )
}

test "a loop may be over the texts of queries" with scenarios {
  rows: List<(Int?, Str)> = [
    (1, load_cuts),
    (5, "limit = 5"),
    (3, `queries = ["kg > 0", "kg > @limit"]`),
    (4, "for q in queries: print(cuts.query(q))"),
  ]

  expect_run("--list n.ipynb", saved(rows), findings("4"))
}

test "a text in a name is only read from a cell above, if it may not be a query as it stands" {
  kept: Text = each(
    `q = "mail == 'crops@bureau'"`,
    `q = "crops@bureau"`,
    `q = "select kg from cuts where year = @year"`,
    `q = "kg > @limit_"; q += "1"`,
    `qs = ["kg > @limit", "kg > 0"]; q = qs[1]`,
    "qs = ['kg > @limit', 'kg > 0']; del qs[0]\nfor q in qs: pass",
  )

  expect last_usage([kept, "df.query(q)"]) == Usage { reads: ["df", "q"] }
  expect reads(["q = 'kg > @limit'", "df.query(q, local_dict=\{})"]) == "df q"
}

test "a text in a name may be defined further down, or used in timed code" {
  expect scan(["df.eval(q)", "q = 'kg * @rate'"])[0].reads == ["df", "q", "rate"]
  expect reads(["q = 'kg > @limit'", "%timeit df.query(q)"]) == "df q limit"
}

test "a function may name itself in a query" {
  expect reads(["q = 'kg > @f(df)'\ndef f(df): df.query(q)", "f(1)"]) == "f q"
}

test "a name that's misspelled in a function's own query isn't put down to a call that ran first" {
  sources: List<Text> = ["def f(df): df.query('kg > @limt')", "f(1)"]
  usages = Scanner.scan(sources, run_first: 2, history: [], scratch: Set())
  expect usages[0].mentions == ["limt"] and usages[1] == Usage { reads: ["f"] }
}
