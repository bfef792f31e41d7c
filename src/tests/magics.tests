// IPython's magics and shell lines.
import server/scenarios
import ../scanner { Usage }
import ./helpers/command { expect_run, findings, saved }
import ./helpers/scanning { changes, defines, last_usage, reads }

test "IPython's own lines are understood" {
  line: Text = each(
    "%matplotlib inline",
    "!echo it's (here $HOME",
    "!pip install \\\n  pandas",
    "pip install pandas",
    "df.head?",
    "??df",
    "if True:\n  !ls",
    "%timeit -n 5 y = len('a')",
  )

  expect last_usage(["{line}\nx = rate"])
    == Usage { reads: ["rate"], defines: Set.of(["x"]), changes: Set.of(["x"]) }
}

test "a magic without its % may be a formula" {
  source: Text = each("pwd", "ls -la", "cd /content/drive\n")
  expect last_usage([source]) == Usage {}
  expect reads(["ls = 1", "ls"]) == "ls"
  expect reads(["ls - typo"]) == "ls typo" and changes(["cd /= 2"]) == "cd"
}

test "magics can read and define names" {
  expect reads(["%time y = f(x)"]) == "f x" and defines(["%time y = f(x)"]) == "y"
  expect reads(["y = %time f(x)"]) == "f x"
  expect reads(["a = b = c = 1", "files = !ls $a \{b} c"]) == "a b"
  expect defines(["files = !ls\n%store -r a b"]) == "a b files"
  expect last_usage(["%run helpers.py"]).has_wildcard
}

test "a cell magic's body may or may not be Python" {
  expect reads(["\n%%time\n!ls\ny = x"]) == "x"
  expect defines(["%%capture --no-stderr log\ny = x"]) == "log y"
  expect last_usage(["%%bash\ny = x; ls ("]) == Usage {}
}

test "Python that looks like a magic is left alone" {
  expect reads(["y = (a\n  % b\n  != c)\n!ls"]) == "a b c"
  expect reads(["y = '''\n%time f(x)\n'''"]) == ""
  expect last_usage(["!ls \\\n  a\r\nb = = 1"]).syntax_error == "line 3: invalid syntax"
}

test "timed code needs the names that it uses, and sets none" {
  expect last_usage(["%timeit -n 5 y = f(x)"]) == Usage { reads: ["f", "x"] }
  expect reads(["n = kg = y = 1", "%%timeit -n 5 y = df.kg\ny * rate"]) == "df rate"
  expect reads(["x = 1", `%timeit df.query("kg > @limit"); os.system(f"ls {x}")`])
    == "df limit os x"
}

test "timed code that Python can't parse only reads names from above" {
  expect last_usage(["x = 1", "%timeit f(x"]) == Usage { reads: ["x"] }
}

test "the code that's timed or profiled is checked for missing names" with scenarios {
  rows: List<(Int?, Str)> = [
    (1, "kg = [1, 2]"),
    (2, "%timeit -n 10 sum(kgs)"),
    (3, "%%timeit\nt = sum(kg)\nt * acres"),
    (4, "%prun -l 5 total = sum(kg)"),
    (5, "print(total, t)"),
    (6, "!ls $HOME"),
  ]

  expect_run(
    "n.ipynb",
    saved(rows),
    findings("""
      Missing definitions:
        cell 2 [2]  %timeit -n 10 sum(kgs)
          kgs is defined nowhere
        cell 3 [3]  %%timeit
          acres is defined nowhere
        cell 5 [5]  print(total, t)
          t is defined nowhere

      Nothing to rerun.
      """),
  )
}
