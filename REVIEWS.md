# Reviews

The ticket "Five ways to get an all-clear with a wrong result on the page" fixed bugs 1 and 5 of the
first review below, and bugs 2, 4 and 7 of the second. A cell that ended in an error is now
reported, and the questions on scratch cells are settled.

## 2027-01-08, after "Leave scratch cells alone"
What was tried, all on the built program:
- 65 hand-written notebooks in real Python, each with every cell run again or run early. The list
  was followed, and the results were compared with a clean run's. The bugs below were then replayed
  in IPython 8.12. There's no pandas here, so its calls were only tried as text.
- About 50 notebooks with magics, odd text and scratch cells. Files that are empty, cut short,
  linked or deeply nested, or have NaN or a byte order mark. Nothing panicked.
- 1,500 generated sessions. Without scratch cells, the report was the same as before the ticket.
  Adding a scratch cell that ran once and read nothing never changed the list.
- 24 large or deep notebooks. The slowest, a chain of 500 functions that each call the one before,
  took 50 s. The others took under 10 s.

Each line of an input is a cell, with its run number. "All-clear" is "Nothing to rerun." and exit 0.

### Bugs, worst first

**1. A change through a loop's variable is missed if the loop is over a filtered or joined list.**

    [1] plots = [{"kg": 100}]
    [5] rate = 0.5                      # was 0.9 in the run from the top
    [3] for p in [q for q in plots if q["kg"]]: p["kg"] *= rate
    [4] print(plots)

- Right: cells 3 and 4 are stale, and the list is 1, 3, 4, as it is with `for p in plots`. NOTES.md
  says that a loop is "over all that its items come from", and rule 5 promises a clean run's 50.0.
- Got: the list is only 3. Following it applies both rates to the data, cell 4 still shows 90.0, and
  the next check is an all-clear.
- The change is also missed in a loop over `a + b`, `itertools.chain(a, b)`, `filter(None, a)`,
  `tuple(a)` or `a.copy()`, or over a filtered list that an earlier cell made.

**2. With a cached function, following the list leaves the old result and gets an all-clear.**

    [4] rate = 0.5                      # was 0.9
    [2] from functools import cache
        @cache
        def dry(kg): return kg * rate
    [3] print(dry(100))

- Right: the list is 2, 3, so that cell 3 shows a clean run's 50.0 (rule 5).
- Got: the list is only 3. It prints 90.0 again, under a new run number, and then it's an all-clear.

**3. A function is lost when one of the notebook's functions puts it in a collection.**

    [1] steps = []
        def add(f): steps.append(f)
    [2] def dry(kg): return kg * rate
        add(dry)
    [5] rate = 0.5                      # was 0.9
    [4] print([f(100) for f in steps])

- Right: cell 4 is stale, since it shows [90.0] and a clean run gives [50.0]. NOTES.md says that a
  function is followed "into a collection and out again, through the notebook's own functions".
- Got: an all-clear. It's the same with a decorator that appends the function and returns it.

**4. Some calls of the notebook's own functions aren't seen to change a value.**

    [1] from functools import partial
        def add(k, rows): rows.append(k)
        add5 = partial(add, 5)
    [2] kg = [1]
    [4] add5(kg)
    [3] print(kg)

- Right: cell 4 is stale, since it shows [1] and a clean run gives [1, 5] (rules 1 and 5). A change
  is said to be followed from a parameter to its argument, and a function through `partial`.
- Got: an all-clear. So do these, when the print ran before the call:
  - `add5 = Dry()`, where Dry has `def __call__(self, rows): rows.append(5)`;
  - `list(map(lambda r: r.append(5), kg))`, with `kg = [[1]]`;
  - `farm.plot.dry()` and then `print(farm.plot.kg)`, where Farm's `__init__` has
    `self.plot = Plot()`, and Plot has `def dry(self): self.kg *= 0.9`.

**5. A scratch cell that repeats an import makes cells stale, if the module has an option set.**

    [1] import pandas as pd
        pd.options.display.max_rows = 5
    [2] import pandas as pd             # scratch
        pd.NA
    [3] cuts = pd.read_csv("a.csv")
    [4] print(cuts)

- Right: an all-clear. This is "Run all", the scratch cell only looks (rule 7), and NOTES.md says
  that repeating the same import isn't a change.
- Got: "needs pd from cell 1 [1], but cell 2 [2] changed it in between", and the list 1, 3, 4. That
  has the slow load, which the ticket set out to spare.
- It's the same with `import os` and `os.environ["TZ"] = ...`, and when the repeat is in an ordinary
  cell further down that ran in between. Without the assignment, it's an all-clear.

**6. A cell magic under `%%capture` or `%%time` isn't read as one.** IPython runs all of these.

    [3] %%capture
        %%writefile cuts.csv
        200                             # was 100
    [2] print(open("cuts.csv").read())

- Right: cell 2 is stale, as it shows 100 and the file has 200 (rule 1).
- Got: an all-clear.
- A sound cell of `%%time`, `%%bash` and `date` gets "date is defined nowhere". One of `%%capture`,
  `%%bash` and `export YEAR=2024` "can't be parsed". Both should be left alone (rule 7).

**7. A scratch cell that only looks is taken to do what a method that it doesn't call does.**

    [1] rows = []
        class Survey:
            def add(self, x): rows.append(x)
            def head(self): return rows[:5]
        s = Survey()
    [2] s.head()                        # scratch
    [3] print(rows)

- Right: an all-clear. README.md says "Run one whenever you like, so long as it only looks".
- Got: cell 3 is stale because "cell 2 [2] changed it in between", and the list is 1, 3.

**8. A scratch cell that has never run makes an ordinary cell stale.**

    [1] raw = [2, 1]; kg = [4, 3]
    [ ] kg = raw                        # scratch
    [2] kg.sort()                       # scratch
    [3] print(raw)

- Right: an all-clear. Nothing changed raw (rule 7), and a scratch cell supplies nothing.
- Got: "needs raw from cell 1 [1], but cell 3 [2] changed it in between", and the list 1, 4.

**9. A cell whose first line alone is indented is refused, though IPython runs it.**
- Input: `"  kg = 1\nacres = 2"` [1], and `print(kg)` [2], which printed 1.
- Right: an all-clear (rule 7).
- Got: cell 1 can't be parsed, and "kg is defined nowhere".

### For the owner to decide
README.md or NOTES.md allows each of these, but each could hurt a user.
- **An ordinary cell's earlier run isn't seen.** `rate = 0.9` [1], `print(100 * rate)` [3] and
  `rate = 0.5` [4], which also ran as [2], get an all-clear with 50.0 on the page for 90.0. So does
  `kg *= 0.9` run twice before `print(kg)`, with 81.0 for 90.0. Should such a gap get a warning?
- **Two looks hide what a scratch cell changed.** Take `kg = [2, 1]`, a scratch `kg.sort()`,
  `print(kg)` and a scratch `len(kg)`. Run all, and then both scratch cells again. That's an
  all-clear with [1, 2] on the page for [2, 1]. The ticket says that analysts run them at any time.
- **`%reset -f` isn't seen to delete anything.** With `%reset -f` and `import math` [4],
  `rate = 0.9` [2] and `print(math.floor(100 * rate))` [3], the list is only 3. That ends in a
  NameError, and the next check is an all-clear. `%xdel` isn't seen either.
- **A cell that ended in an error counts as up to date.** That's so in the case above, and when a
  scratch `sum = 0` makes an ordinary `sum([kg])` fail.
- **Some common writes aren't followed.** A reader of the file is left stale without warning after
  `Path("a.txt").write_text(...)` or `%%file`, and after `f.write(...)` in a cell below the `open`.
- **Some common changes in place aren't followed.** That's `tables.append(a)` and then a change to
  a, `Counter.subtract`, `StringIO.write`, and `for p in tqdm(plots)`, where a call hands the items
  back.
- **A name that a magic sets is "defined nowhere",** as res is after `%%bash --out res`.
- **A typo in a scratch cell keeps the exit code at 1,** even if that cell has never run. That's
  open question 2 in NOTES.md.

## 2027-01-08, a second look at the same code
The bugs above are still open, and aren't repeated. What was tried, all on the built program:
- About 200 hand-written notebooks, run in IPython 8.12, on imports, wildcards, iterators, classes,
  closures, files and odd syntax. The list was followed, and the results were compared with a clean
  run's. There's still no pandas here, so bug 7 used a small stand-in for `query`.
- 266 files of Python's own library, cut into cells and numbered as after "Run all". None was called
  stale or refused, and nothing panicked.
- About 30 large or tangled notebooks, with pasted tables, long `elif` chains and recursion. The
  slowest took 19 s.
- Odd run numbers and JSON. The released program through a link, from a pipe, to a full disk, and in
  a folder that has its own ast.py. These held up.

Inputs are written as above. Each was run from the top, and then one cell was edited and run again,
unless its run numbers are 1, 2, 3.

### Bugs, worst first
Bugs 1 to 9 leave a wrong result or an error on the page, and the last check is an all-clear.

**1. The list counts on an import to put a value back, and so applies a change twice.**

    [1] from settings import kg         # settings.py has kg = {"Punjab": 100}
    [5] rate = 0.5                      # was 0.9
    [3] kg["Punjab"] *= rate
    [4] print(kg)

- Right: a clean run gives 50.0 (rule 5). Python doesn't load a module twice, so no rerun can put kg
  back, and the report should say so, as it does for an overwritten input.
- Got: the list 1, 3, 4, with no warning. Following it shows 45.0.
- It's the same with `import settings` and `settings.kg *= rate`.

**2. Some iterators aren't seen to be used up, so following the list gives 0.**

    [1] from pathlib import Path
        files = Path(".").glob("*.csv")     # one file, which holds 100
    [4] rate = 0.5                          # was 0.9
    [3] print(rate * sum(int(f.read_text()) for f in files))

- Right: the list is 1, 3, as it is with `iterdir`, and gives 50.0. `glob` returns a generator, and
  NOTES.md says that reading one changes it.
- Got: the list is only 3, which then shows 0.0.
- It's the same with `rglob`, `os.walk`, `a, b = tee(kg)`, `{"a": zip(kg, acres)}` and a class with
  `__next__`. So it is with `rows = load()`, if load returns `csv.reader(...)` or `(k for k in kg)`.

**3. A wildcard or `%run` isn't seen to replace a name that another cell sets.**

    [4] from math import *
        z = 1.96                        # was 1.64
    [2] e = 0.05
    [3] print(round(z**2 * 0.25 / e**2))

- Right: the list is 2, 3, as it is with `from math import e`, and gives 384 (rule 5). README.md
  gives a wildcard's changes as a limit only for scratch cells.
- Got: the list is only 3, which then uses math's e and shows 0. No warning is given at any point.
- It's the same with `%run settings.py` in cell 1, whose default cell 2 overrides. If the default is
  in the cell above the `%run`, and is edited, the list skips the `%run` and the default wins.

**4. A cell that repeats an import loses a setting that was made through the module.**

    [1] import os
    [4] os.environ["YEAR"] = "2024"     # was "2023"
    [3] import os
        print(os.environ["YEAR"])

- Right: cell 3 is stale, since it shows 2023 and a clean run gives 2024 (rule 5).
- Got: only cell 2 is called stale, and the list is 1, 2. Cell 3 keeps 2023. This is the harmful
  side of bug 5 in the first review, which only had the false alarm.
- With `import settings`, `import settings as s`, `settings.kg = 2` and `print(s.kg)`, even the
  first check is an all-clear.

**5. A change that a method makes through `super()` is missed.**

    [1] class Plot:
            kg = 100
            def dry(self, r): self.kg *= r
        class Irrigated(Plot):
            def clean(self, r): super().dry(r)
    [2] p = Irrigated()
    [6] rate = 0.5                      # was 0.9
    [4] p.clean(rate)
    [5] print(p.kg)

- Right: the list is 2, 4, 5, as it is with `self.dry(r)`, and gives 50.0 (rules 2 and 5).
- Got: the list is only 4. That applies both rates, and cell 5 keeps 90.0.
- A method's change is also missed after `with Plot() as p`, after `dry = p.dry`, in
  `plots.get("a").dry(rate)`, and for a method that's added later, as by `Plot.wet = wet`.

**6. A function is lost in `dict(...)`, in joined lists, or in one of the notebook's objects.**

    [1] def dry(kg): return kg * rate
        steps = dict(dry=dry)
    [4] rate = 0.5                      # was 0.9
    [3] print(steps["dry"](100))

- Right: cell 3 is stale, as it is with `{"dry": dry}`. NOTES.md says that a function is followed
  "into a collection and out again".
- Got: an all-clear, with 90.0 on the page for 50.0.
- It's the same with `[abs] + [dry]`, and with `Survey(dry)` whose `__init__` keeps the function.
  Objects are lost too: `plots["a"].dry(rate)` changes nothing if plots is `dict(a=Plot())` or
  `defaultdict(Plot)`.

**7. A query isn't read if its text is in a name.**

    [1] cuts = ...                      # a table with kg 2 and 9
    [4] limit = 5                       # was 1
    [3] q = "kg > @limit"
        print(cuts.query(q))

- Right: cell 3 is stale, as it is with the text in the call (rule 1). NOTES.md says that even a
  text that's put together reads the names that a cell above defines.
- Got: an all-clear, with both rows on the page. So does `for q in ["kg > @limit"]`.

**8. What a function keeps between calls isn't seen to change.**

    [1] def tally():
            n = 0
            def add(kg):
                nonlocal n
                n += kg
                return n
            return add
    [2] add = tally()
    [5] rate = 0.5                      # was 0.9
    [4] print(add(100 * rate))

- Right: the list is 2, 4, and gives 50.0 (rule 5). README.md says that it knows the changes of the
  notebook's own functions, and this isn't among the exceptions.
- Got: the list is only 4, which then shows 140.0. It's the same if add appends to a list of tally's.

**9. Two kinds of statement are misread.**
- `kg = 0` [1], `text = "n/a"` [5] (was "100"), `with suppress(ValueError): kg = int(text)` [3] and
  `print(kg)` [4]. Right: the list is 1, 3, 4, as it is with `try`, and gives 0. Got: 3, 4 and 100.
- `e = 0.05` [1], `rate = 0.5` [5], `print(rate / e)` [3], and then `try: int("n/a")` with
  `except ValueError as e: pass` [4], which deletes e. Right: the list is 1, 3. Got: only 3, which
  ends in a NameError.

**10. Sound code is refused or reported.** Each ran in IPython, and should get an all-clear (rule 7).
- A function with a zero-width non-joiner or a no-break space between an f-string's braces, as in
  `def label(r): return f"{r['KEY']} acres"`, where KEY is Urdu text with a U+200C in it. Got: "Unable
  to avoid backslash in f-string expression part", and every use of label is "defined nowhere".
- `try: cache` with `except: cache = {}`, or with `except Exception`. Both catch NameError, which
  NOTES.md allows for. Got: "cache is used before this cell defines it".
- `total = 0` and then `global total`, in one cell. Got: it can't be parsed.
- Pasted code that still has its `>>>` prompts, an indented body under `%%capture`, and
  `files["a-b"] = !ls`. Got: they can't be parsed.
- A notebook whose `kernelspec` has `"language": ""`, and whose `language_info` says "python". Got:
  "its language is , not Python", and exit 2.

**11. The text under `%%writefile` is taken to read names, though IPython fills in none there.**
- Input: `rate = 0.5` [4], `%%writefile c.json` with the line `{"rate": 3}` [2], and
  `print(open("c.json").read())` [3].
- Right: an all-clear, since the file is the same whatever rate is.
- Got: cell 2 "needs rate from cell 1 [4]", and the list is 2, 3. A `%%bash` cell with a `$year` of
  its own is flagged in the same way.

### For the owner to decide
README.md or NOTES.md allows each of these, or doesn't say, but each could hurt a user.
- **A builtin that an ordinary cell replaces.** After `sum = sum(kg) * rate`, the list reruns that
  cell, which ends in a TypeError. The next check is an all-clear, with the old total below. So it
  is when `max = 500` is below a listed cell that calls `max`. README.md warns only of scratch cells.
- **A script that the notebook writes.** Editing a `%%writefile helpers.py` cell makes nothing stale
  that came from `%run helpers.py` or `import helpers`.
- **Paths that are kept in a dict or a class,** as in `open(paths["dry"])`, or set in an `if` or a
  `try`, aren't known. A reader stays stale with no warning. Should an unknown path get a note?
- **A listed cell that opens a file with mode "x"** fails, since the file is there by then. Its
  reader shows the old value under a new run number, and then it's an all-clear.
- **A part taken by `a = rows.get("a")`** is treated as a copy, so the list applies a change to it
  twice. `rows["a"]` is followed.
- **Settings that are made by a call or a magic,** such as `%env YEAR=2024` or
  `getcontext().prec = 5`, make nothing stale.
- **Newer Python.** Built with 3.11, the program can't parse 3.12's `f"{r["kg"]}"`, and calls that
  cell's names missing. README.md doesn't say to build with a Python as new as the analysts'.
- **Magics without their `%`,** such as `run settings.py`, `time x = f()` and `history`, are reported.
