// The notebook's own functions and classes, whose globals and changes count for the caller.
import server/scenarios
import ./helpers/command { expect_run, findings, saved }
import ./helpers/scanning { changes, defines, reads, scan }

const scale: Text = "def scale(x, unit=base):\n  y = x * rate\n  return y"

test "a function's globals are read by the cell that uses it" {
  expect reads([scale]) == "base"
  expect reads([scale, "scale(2)"]) == "scale rate"
  expect reads([scale, "map(scale, xs)"]) == "scale rate xs"
  expect reads([scale, "rate = 2\nscale(2)"]) == "scale"
  expect reads([scale, "def scale(x): return x", "scale(2)"]) == "scale"
  expect scan(["scale(2)", scale])[0].reads == ["scale", "rate"]
}

test "calls are followed through other functions, aliases and recursion" {
  expect reads([scale, "def f(n): return f(n - 1) + scale(n)", "f(2)"]) == "f scale rate"
  holder: Text = each("g = scale", "g = \{1: [scale]}", "g = partial(scale, 1)", "g = lambda: rate")
  expect not reads([scale, holder]).contains("rate")
  expect reads([scale, holder, "g"]).ends_with("rate")
  expect reads([scale, "y = scale(2)", "y"]) == "y"
}

test "a function is kept by a wrapper, a decorator or a collection that it's added to" {
  kept: Text = each("g = np.vectorize(scale)", "g = []\ng += [scale]", "g = \{}\ng[1] = scale")
  expect reads([scale, kept, "g"]) == "g rate"

  times: Text = "def times(k):\n  def decorate(f): return lambda: f() * k * rate\n  return decorate"
  expect reads([times, "@times(2)\ndef g(): pass", "g()"]) == "g rate"
  expect reads([times, "@times(2)\ndef g(): pass", "y = g()", "y"]) == "y"
  expect reads([scale, "def f(): scale(1)", "[f() for scale in xs]"]) == "xs f scale rate"
}

test "a function's globals count however the cell came by the function" with scenarios {
  (kept, used): (Str, Str) = each(
    ("import numpy as np\ndef dry(kg): return kg * rate\nf = np.vectorize(dry)", "f(30)"),
    ("def scaler(k): return lambda kg: kg * k * rate\nf = scaler(40)", "f(30)"),
    ("class Plot:\n  def kg(self): return rate\nplots = [Plot() for _ in 'ab']", "plots[0].kg()"),
  )

  expect_run("--list n.ipynb", saved([(1, kept), (4, "rate = 0.9"), (3, used)]), findings("3"))
}

test "a function's own names aren't the notebook's" {
  expect reads(["def f(a):\n  b = 1\n  return lambda: a + b + c", "f(1)"]) == "f c"
  expect reads(["def top(rows, n):\n  best = rows[:n]\n  return best", "top([], 1)"]) == "top"
  expect reads(["[apply(lambda v: v * k * rate) for k in ks]"]) == "ks apply rate"
  expect reads([scale, "[scale(1) for rate in rates]"]) == "rates scale rate"
}

test "a lambda is read at once unless a name keeps it" {
  expect reads(["f = lambda x: x * rate"]) == ""
  expect reads(["ys = apply(lambda x: x * rate)"]) == "apply rate"
  expect reads(["ys = apply(lambda x: x * rate)", "ys"]) == "ys"
}

test "a function's assignments to globals belong to its caller" {
  load: Text = "def load():\n  global rows, loads\n  rows = []\n  loads += 1\n  return rows"
  expect changes([load]) == "load"
  expect changes([load, "load()"]) == "loads rows"
  expect defines([load, "load()"]) == "rows"
  expect reads([load, "load()\nprint(rows)"]) == "load loads"
}

test "an object's methods read their globals where the object is used" {
  model: Text = """
    class Model:
      def __init__(self): super().__init__(seed)
      def predict(self): return rate
    """

  expect reads([model, "m = Model()"]) == "Model seed"
  expect reads([model, "m = Model()", "m.predict()"]).ends_with("rate")
  expect reads([model, "class Sub(Model): pass", "Sub().predict()"]).ends_with("rate")
  expect reads([model, "m = Model()", "rate = 1", "score(m)"]).ends_with("rate")
}

test "a shell line in a function, and a function in a magic, read their globals" {
  expect reads(["url = 1", "def f(out):\n  !wget $url $out $HOME", "f(1)"]) == "f url"
  expect reads([scale, "%timeit scale(2)"]) == "scale rate"
}

test "a function's changes to a global belong to its caller" {
  expect changes(["def log(x): rows.append(x)"]) == "log"
  expect changes(["def log(x): rows.append(x)", "def f(): log(1)", "f()"]) == "rows"
  expect changes(["def f():\n  rows = []\n  rows.append(1)", "f()"]) == ""
  expect changes(["import numpy as np\ndef f(a): np.append(a, 1)", "f(xs)"]) == ""
}

test "a function can change its arguments" {
  clean: Text = "def clean(n, frame): frame.dropna(inplace=True)"
  expect changes([clean, "clean(a, b)"]) == "b"
  expect changes([clean, "clean(frame=a.part, n=b)"]) == "a"
  expect changes([clean, "clean(a, b.copy())"]) == ""
  expect changes([clean, "a.pipe(clean, b)"]) == "b"
  expect changes([clean, "def f(g): f(lambda: g)\nf(clean)"]) == "f"
  expect changes([clean, "def f(xs):\n  for x in xs: f(x); clean(1, x)", "f(a)"]) == "a"
  expect changes(["def f(df):\n  df = df.copy()\n  df[0] = 1", "f(a)"]) == ""
  expect changes(["def f(xs):\n  n = 0\n  def g():\n    nonlocal n\n    xs.pop()", "f(a)"]) == "a"
}

test "a method can change its object" {
  model: Text = """
    class Model:
      def __init__(self): self.k = 0
      def reset(self): self.k = 0
      def calibrate(self): self.reset()
      def predict(self): return self.k
      @staticmethod
      def tidy(rows): rows.sort()
    m = Model()
    """

  expect changes([model, "m.calibrate()"]) == "m"
  expect changes([model, "m.predict(); Model()"]) == ""
  expect changes([model, "m.tidy(a)"]) == "a"
}

test "a change to a class reaches its subclasses and objects" {
  model: Text = "class Model: k = 0\nclass Sub(Model): pass\nm = Model()\ns = Sub()"
  expect changes([model, "Model.k = 1"]) == "Model Sub m s"
  expect changes([model, "Sub.k = 1"]) == "Sub s"
  expect changes([model, "m.k = 1"]) == "m"
  expect changes([model, "s = 0", "Sub.k = 1"]) == "Sub"
}

test "a method changes its object however the cell came by the object" with scenarios {
  source: Str = each("for plot in plots: plot.weigh()", "plots[0].weigh()", "visit(plots[0])")
  rows: List<(Int?, Str)> = [
    (1, "class Plot:\n  def weigh(self): self.kg = 30\ndef visit(plot): plot.weigh()"),
    (2, "plots = [Plot(), Plot()]"),
    (5, source),
    (4, "print(plots[0].kg)"),
  ]

  expect_run("--list n.ipynb", saved(rows), findings("2\n3\n4"))
}

test "nested calls of a method that has several versions don't take exponential time" {
  classes: Text = "class A:\n  def m(self, x): pass\nclass B(A):\n  def m(self, x): pass\nb = B()"
  expect reads([classes, "b.m(".repeat(40) + "x" + ")".repeat(40)]) == "b x"
}
