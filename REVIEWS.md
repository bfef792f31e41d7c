# Reviews

## 2027-01-08, after "Leave scratch cells alone"
What was tried, all on the built program:
- 65 hand-written notebooks in real Python, each with every cell run again or run early. The list
  was followed, and the results were compared with a clean run's. The bugs below were then replayed
  in IPython 8.12. There's no pandas here, so its calls were only tried as text.
- About 50 notebooks with magics, odd text and scratch cells. Files that are empty, cut short,
  linked or deeply nested, or have NaN or a byte order mark. Nothing panicked.
- 1,500 generated sessions. Without scratch cells, the report was the same as before the ticket.
  Adding a scratch cell that ran once and read nothing never changed the list.
- 24 large or deep notebooks. The slowest, a chain of 500 functions that each call the one before,
  took 50 s. The others took under 10 s.

Each line of an input is a cell, with its run number. "All-clear" is "Nothing to rerun." and exit 0.

### Bugs, worst first

**1. A change through a loop's variable is missed if the loop is over a filtered or joined list.**

    [1] plots = [{"kg": 100}]
    [5] rate = 0.5                      # was 0.9 in the run from the top
    [3] for p in [q for q in plots if q["kg"]]: p["kg"] *= rate
    [4] print(plots)

- Right: cells 3 and 4 are stale, and the list is 1, 3, 4, as it is with `for p in plots`. NOTES.md
  says that a loop is "over all that its items come from", and rule 5 promises a clean run's 50.0.
- Got: the list is only 3. Following it applies both rates to the data, cell 4 still shows 90.0, and
  the next check is an all-clear.
- The change is also missed in a loop over `a + b`, `itertools.chain(a, b)`, `filter(None, a)`,
  `tuple(a)` or `a.copy()`, or over a filtered list that an earlier cell made.

**2. With a cached function, following the list leaves the old result and gets an all-clear.**

    [4] rate = 0.5                      # was 0.9
    [2] from functools import cache
        @cache
        def dry(kg): return kg * rate
    [3] print(dry(100))

- Right: the list is 2, 3, so that cell 3 shows a clean run's 50.0 (rule 5).
- Got: the list is only 3. It prints 90.0 again, under a new run number, and then it's an all-clear.

**3. A function is lost when one of the notebook's functions puts it in a collection.**

    [1] steps = []
        def add(f): steps.append(f)
    [2] def dry(kg): return kg * rate
        add(dry)
    [5] rate = 0.5                      # was 0.9
    [4] print([f(100) for f in steps])

- Right: cell 4 is stale, since it shows [90.0] and a clean run gives [50.0]. NOTES.md says that a
  function is followed "into a collection and out again, through the notebook's own functions".
- Got: an all-clear. It's the same with a decorator that appends the function and returns it.

**4. Some calls of the notebook's own functions aren't seen to change a value.**

    [1] from functools import partial
        def add(k, rows): rows.append(k)
        add5 = partial(add, 5)
    [2] kg = [1]
    [4] add5(kg)
    [3] print(kg)

- Right: cell 4 is stale, since it shows [1] and a clean run gives [1, 5] (rules 1 and 5). A change
  is said to be followed from a parameter to its argument, and a function through `partial`.
- Got: an all-clear. So do these, when the print ran before the call:
  - `add5 = Dry()`, where Dry has `def __call__(self, rows): rows.append(5)`;
  - `list(map(lambda r: r.append(5), kg))`, with `kg = [[1]]`;
  - `farm.plot.dry()` and then `print(farm.plot.kg)`, where Farm's `__init__` has
    `self.plot = Plot()`, and Plot has `def dry(self): self.kg *= 0.9`.

**5. A scratch cell that repeats an import makes cells stale, if the module has an option set.**

    [1] import pandas as pd
        pd.options.display.max_rows = 5
    [2] import pandas as pd             # scratch
        pd.NA
    [3] cuts = pd.read_csv("a.csv")
    [4] print(cuts)

- Right: an all-clear. This is "Run all", the scratch cell only looks (rule 7), and NOTES.md says
  that repeating the same import isn't a change.
- Got: "needs pd from cell 1 [1], but cell 2 [2] changed it in between", and the list 1, 3, 4. That
  has the slow load, which the ticket set out to spare.
- It's the same with `import os` and `os.environ["TZ"] = ...`, and when the repeat is in an ordinary
  cell further down that ran in between. Without the assignment, it's an all-clear.

**6. A cell magic under `%%capture` or `%%time` isn't read as one.** IPython runs all of these.

    [3] %%capture
        %%writefile cuts.csv
        200                             # was 100
    [2] print(open("cuts.csv").read())

- Right: cell 2 is stale, as it shows 100 and the file has 200 (rule 1).
- Got: an all-clear.
- A sound cell of `%%time`, `%%bash` and `date` gets "date is defined nowhere". One of `%%capture`,
  `%%bash` and `export YEAR=2024` "can't be parsed". Both should be left alone (rule 7).

**7. A scratch cell that only looks is taken to do what a method that it doesn't call does.**

    [1] rows = []
        class Survey:
            def add(self, x): rows.append(x)
            def head(self): return rows[:5]
        s = Survey()
    [2] s.head()                        # scratch
    [3] print(rows)

- Right: an all-clear. README.md says "Run one whenever you like, so long as it only looks".
- Got: cell 3 is stale because "cell 2 [2] changed it in between", and the list is 1, 3.

**8. A scratch cell that has never run makes an ordinary cell stale.**

    [1] raw = [2, 1]; kg = [4, 3]
    [ ] kg = raw                        # scratch
    [2] kg.sort()                       # scratch
    [3] print(raw)

- Right: an all-clear. Nothing changed raw (rule 7), and a scratch cell supplies nothing.
- Got: "needs raw from cell 1 [1], but cell 3 [2] changed it in between", and the list 1, 4.

**9. A cell whose first line alone is indented is refused, though IPython runs it.**
- Input: `"  kg = 1\nacres = 2"` [1], and `print(kg)` [2], which printed 1.
- Right: an all-clear (rule 7).
- Got: cell 1 can't be parsed, and "kg is defined nowhere".

### For the owner to decide
README.md or NOTES.md allows each of these, but each could hurt a user.
- **An ordinary cell's earlier run isn't seen.** `rate = 0.9` [1], `print(100 * rate)` [3] and
  `rate = 0.5` [4], which also ran as [2], get an all-clear with 50.0 on the page for 90.0. So does
  `kg *= 0.9` run twice before `print(kg)`, with 81.0 for 90.0. Should such a gap get a warning?
- **Two looks hide what a scratch cell changed.** Take `kg = [2, 1]`, a scratch `kg.sort()`,
  `print(kg)` and a scratch `len(kg)`. Run all, and then both scratch cells again. That's an
  all-clear with [1, 2] on the page for [2, 1]. The ticket says that analysts run them at any time.
- **`%reset -f` isn't seen to delete anything.** With `%reset -f` and `import math` [4],
  `rate = 0.9` [2] and `print(math.floor(100 * rate))` [3], the list is only 3. That ends in a
  NameError, and the next check is an all-clear. `%xdel` isn't seen either.
- **A cell that ended in an error counts as up to date.** That's so in the case above, and when a
  scratch `sum = 0` makes an ordinary `sum([kg])` fail.
- **Some common writes aren't followed.** A reader of the file is left stale without warning after
  `Path("a.txt").write_text(...)` or `%%file`, and after `f.write(...)` in a cell below the `open`.
- **Some common changes in place aren't followed.** That's `tables.append(a)` and then a change to
  a, `Counter.subtract`, `StringIO.write`, and `for p in tqdm(plots)`, where a call hands the items
  back.
- **A name that a magic sets is "defined nowhere",** as res is after `%%bash --out res`.
- **A typo in a scratch cell keeps the exit code at 1,** even if that cell has never run. That's
  open question 2 in NOTES.md.
