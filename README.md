# Stale Notebook Cells

The cells of a Jupyter notebook can be run in any order, so a result on the page may come from a
value that has changed since. This command reads a saved notebook, finds those results, and tells
you which cells to rerun and in what order. It also reports names that the notebook uses but doesn't
define. It reads the code with Python's `ast` and `symtable`, and never runs it.

## Running it
Build it from this folder. That needs Stet, a C compiler, and a Python that's at least 3.11 and as
new as the one that runs your notebooks. Keep the whole of out/ together, since Python ships in it.

    $ stet release -o out/stale-cells

Then save your notebook, and give the command its path. In this example, an analyst ran every cell,
and then corrected the moisture and ran only that cell again.

    $ out/stale-cells examples/wheat.ipynb
    Stale results:
      cell 5 [4]  plots["kg"] *= 1 - moisture
        needs moisture from cell 4 [7], which has run since
      cell 6 [5]  by_district = plots.groupby("district")["kg"].mean()
        needs plots from cell 5 [4], which is stale
      cell 7 [6]  by_district * sown_acres
        needs by_district from cell 6 [5], which is stale

    Missing definitions:
      cell 7 [6]  by_district * sown_acres
        sown_acres is defined nowhere

    Rerun in this order:
      cell 3 [2]  plots = pd.read_csv("crop_cuts.csv")
      cell 5 [4]  plots["kg"] *= 1 - moisture
      cell 6 [5]  by_district = plots.groupby("district")["kg"].mean()
      cell 7 [6]  by_district * sown_acres

`cell 5 [4]` is the fifth cell on the page, counting text cells. Its *run number*, which Jupyter
shows beside it, is 4. Nothing is wrong with cell 3, but it has to load `plots` again, or cell 5
would take the moisture off twice.

The list is for the kernel that the notebook was saved from. If that has been restarted, run every
cell instead.

`out/stale-cells --list examples/wheat.ipynb` prints only the numbers of the cells to rerun, one on
each line. The findings that a rerun can't mend, such as missing definitions, then go to standard
error.

The command exits with 0 if it found nothing, which is called an *all-clear*. It exits with 1 if it
found something, and with 2 if it couldn't check the notebook. An all-clear doesn't prove that every
result is right, so read "What it can't see" below.

## How it decides
A *clean run* is what you'd get by restarting the kernel and running each cell once, down the page.
If a cell needs a name that's only defined further down, a clean run has it wait for that
definition.

A cell's *supplier* of a name is the last cell before it, in a clean run, that sets the name or
changes its value. In the example, cell 4 supplies `moisture` to cell 5, and cell 5 supplies `plots`
to cell 6. A cell *depends* on its suppliers.

A cell that has run is *stale* if one of its suppliers has run since, has no run number or has the
same one. It's also stale if another cell changed the name between the supplier's run and its own,
or if it may have made a change twice. Every cell that depends on a stale one is stale too.

The *rerun list* has the stale cells, the suppliers that must put a value back for them, and every
cell that depends on a listed one. NOTES.md has the finer rules.

## A change that may have been made twice
A cell *updates* a name if it both needs that name from a supplier and changes it, as
`kg *= 1 - moisture` does. A saved notebook doesn't say how often a cell ran, so such a cell is
taken to be stale when both of these hold:
- Some cell that it supplies, with any name, has a lower run number than it has.
- Some whole number between the run number of the updated name's supplier and its own is the run
  number of no code cell.

If no other reason applies, it gets this one, with the first such name that it uses:

    cell 3 [5]  kg *= 1 - moisture
      changes kg from cell 1 [1], and may have done so twice

What depends on it is stale too, and the list has the cells that put its value back.

## Files
Results are followed through files as they are through names, so the nearest cell above that writes
a file or adds to it is its supplier. The files are never opened.

    cell 5 [5]  final = pd.read_csv("./out/dry.csv")
      needs file "out/dry.csv" from cell 4 [4], which is stale

- Writing is `to_csv`, `to_excel`, `to_json`, `to_parquet`, `to_pickle`, `to_stata`, `ExcelWriter`,
  `savetxt`, `%%writefile`, and `open` with mode "w" or "x".
- Reading is the six matching `read_` calls, `loadtxt`, and `open` with no mode or "r".
- Adding is writing with mode "a", or `%%writefile -a`. That both needs the file and changes it. A
  file that cells only add to, such as a log, is ignored.

**Only a known path is followed.** That's one made of literal texts, whole numbers and names that
are sure to hold one or a known path, joined by `+`, `/`, a plain f-string, `Path` or
`os.path.join`. Any other isn't, such as one made from a loop's variable, a parameter, `str(year)`
or `f"{year:04}"`. Two paths are the same file if they're equal once `\` is read as `/`, and `./`
steps and doubled slashes are dropped.

A file that a cell needs, and that no cell above writes or adds to, is that cell's *input*. No rerun
can put one back, so it's reported if a cell with a lower run number writes it, or if the cell is on
the list and any cell that writes it has run. NOTES.md has two rarer cases.

    Input files were overwritten, so put them back and run every cell:
      cell 3 [3]  cuts = pd.read_csv("cuts.csv")
        needs file "cuts.csv" as it was before cell 5 [5] wrote it

## Scratch cells
To keep a cell for a quick look at the data, give it the tag `scratch`. In JupyterLab and Notebook
7, select the cell, open the property inspector in the right sidebar, and choose "Add Tag". In the
classic notebook, choose View, Cell Toolbar, Tags. It's saved as
`"metadata": {"tags": ["scratch"]}`, and has to be spelled just so. The other code cells are called
*ordinary*.

A scratch cell is no part of the analysis, and a clean run skips it. It's never stale or on the
list, it supplies nothing, and it isn't reported if it can't be parsed or ended in an error. It
still counts in the numbering. A name that only scratch cells define is missing for the other cells:

    Missing definitions:
      cell 4 [4]  print(kg * acres)
        acres is only defined in scratch cell 2 [2]

If it only looks, you can run it at any time, though a few looks raise a false alarm. If it changes
a value or a file, as `cuts.dropna(inplace=True)` does, a cell that then reads that is stale, and
the list puts it back for that cell. It can't do so for a module's setting. An input file that it
overwrites is reported. So are a name in it that's defined nowhere, and a run number that can't be
trusted.

## Run numbers that can't be trusted
A code cell is reported if it has output but no run number, or if a cell above has its run number,
as can happen after a restart. The topmost cell with that number is named:

    Run numbers can't be trusted, so restart and run every cell:
      cell 3 [2]  acres = 8
        has the same run number as cell 2 [2]
      cell 5 [ ]  print(kg)
        has output, but no run number

## Cells that ended in an error
The cells below one that failed may show what an earlier run left. So each ordinary cell whose
`outputs` list has an object whose `output_type` is "error" is reported, in the page's order:

    These cells ended in an error, so fix them and check again:
      cell 2 [4]  total = kg["Sind"]

An error, a run number that can't be trusted or an overwritten input gives the exit code 1, and the
report then never says "Nothing to rerun." It still gives any stale cells and the list.

## What it can't see
It reads the code and never runs it, so it has limits. Some can leave a **wrong result** or an error
on the page, with no warning or even after you follow the list. Others only raise a **false alarm**,
in which a sound cell is reported or listed. If in doubt, restart the kernel and run every cell. The
subjects that you're likeliest to meet come first.

### How the cells were run
A wrong result can be left by:
- A cell that was edited and not run again, or that ran and was then deleted.
- A cell's earlier run. If you run `kg *= 1 - moisture` twice and then `print(kg)`, nothing is
  reported. Nor is it if a cell read a `rate` from further down, whose cell has run again since.
- A restart that repeats no run number. If you restart and run only the top cells, those below may
  keep higher numbers and look up to date.
- `%reset` and `%xdel`, which aren't seen to delete anything.

A false alarm, though rarely, comes from its guess at which cells ran at the missing run numbers.
That gives a second list which isn't needed.

### Changes in place
It knows assignments to items and attributes, `inplace=True`, `out=`, `*=`, the usual methods such
as `append` and `fit`, reading an iterator, and most of what the notebook's own functions do. It
follows a change through `b = a`, `rows = tables["a"]` and `tables = [a, b]`, from a parameter to
its argument, from a loop's variable to what the loop is over, between a list and one that's
filtered, joined or copied from it, and from a class to its objects.

A wrong result can be left by a change that's made:
- By a method that it doesn't know, such as `Counter.subtract` or `StringIO.write`.
- To a part that isn't taken by single keys in brackets, as in `rows = plot.cuts`,
  `rows = tables.get("a")`, `rows = tables[f"{year}"]`, `a, b = tables` or an array's
  `rows = kg[1:]`.
- To the items that an unknown call hands back, as in `for p in tqdm(plots)`.
- To a value that a function hands back or leaves in a global, as in `b = clean(a)` where clean
  returns a itself.
- To a part that was put in later, as by `tables.append(a)`.
- To an item of a copy of what may be a table, unless that's through a loop's variable. An example
  is `a = load()`, `b = a.copy()` and `b[0]["kg"] = 0`.
- Through the old list, to a part that a new one picked out of each item, as in
  `[p["cuts"] for p in plots]`.
- To a value that a loop hands from round to round through two names, as in `old = new; new = row`.
- By reading an iterator that comes from a library call that it doesn't know, from `with ... as`, or
  from a method of an object whose class isn't known, as in `farm.plot.rows()`.

Rarely, a loop that hands a shared value from round to round makes a cell stale in one check but not
in the next, though the notebook is the same.

### Files
A wrong result can be left by:
- A file whose path isn't known. That includes a path that's kept in a dict or a class, that's set
  in an `if` or a `try`, or that a function leaves in a global. It also includes one that's given a
  new value by a cell further down which the reader waits for.
- A file that's used in another way, as by `Path.write_text`, `Path.open`, `np.save`, `gzip.open`,
  `%%file`, a shell line or `open` with a "+" in its mode.
- `os.chdir`, `..`, links, and changes from outside the notebook.
- An output file that was overwritten, which isn't put back unless a listed cell reads it.
  `a.to_csv("o.csv")` and then a scratch `a.head().to_csv("o.csv")` gets an all-clear.
- `f.write(...)` in a cell below the `open`. The cell that opens the file is taken to be its writer,
  so a reader that ran before the write isn't flagged.
- A script that the notebook writes. Editing a `%%writefile helpers.py` cell makes nothing stale
  that came from `import helpers` or `%run helpers.py`.
- Mode "x". A listed cell that has it fails, since the file is there by then.
- A file whose only writer wrote it under a condition that a clean run doesn't meet.

### Imports and settings
A wrong result can be left by:
- A change to a module, which no rerun takes back, since Python doesn't load a module twice. The
  list applies `settings.kg *= rate` a second time, and a cell that it reruns still finds a setting
  from further down or from a scratch cell. There's no warning, and only a restart mends it.
- A setting that's made by a call or a magic, as in `pd.set_option(...)`, `os.environ.update(...)`,
  `getcontext().prec = 5` or `%env`.
- `from math import *` or `%run`, which aren't seen to replace a name that another cell sets.

### Scratch cells
A wrong result can be left by:
- What a scratch cell changed before its last run. That's only seen after a run down the whole page,
  if that cell alone has run since, and just once. So two more looks can hide a change.
- What it changed by a wildcard, or if it can't be parsed.
- A builtin that it replaced, as `sum = 0` does. Only a restart mends that.

A false alarm comes from:
- A setting. A scratch `pd.options.display.max_rows = 500` flags the later users of pd, though
  importing again puts nothing back.
- A look at one of the notebook's objects, as in `survey.head()`. It's taken to change all the
  globals that any of the object's methods would.
- A scratch cell that has never run. Its `kg = raw` still makes a later scratch `kg.sort()` count as
  changing raw.
- A misspelled name, which is reported even if its scratch cell has never run.

### Names and queries
A wrong result can be left by:
- A builtin that an ordinary cell replaces, as `sum = sum(kg)` or `max = 500` does. No rerun brings
  it back, so a listed cell that calls it fails.
- Values that pass through databases, `exec`, `globals()`, `Out[3]`, `_` or a random generator's
  state.
- A query whose text can't be told from the notebook's code. That's a text that's read from a file
  or from `input()`, that a library hands back, that's set in a class's body, or that a loop sets
  for its next round. So is a name that's spelled from unknown pieces, as in `f"kg > @{name}"` in a
  loop.
- A missing name that's only used in a query whose text is put together or picked from several.
- A cell that can do without a name, such as `try: cache` with `except NameError`, if it found one
  that's only defined further down or in a scratch cell. Only a restart mends that.
- `with suppress(...)`, whose body is taken to run to its end, and `except ... as e`, which isn't
  seen to delete the notebook's own e.

A false alarm comes from `try: cache` with a bare `except:` or `except Exception`, where cache is
called missing. Write `except NameError`.

### The notebook's own functions and classes
A wrong result can be left by:
- What a function keeps between calls, by `@cache` or in a closure. The list doesn't make it anew.
- A function that's put in `dict(...)` or in one of the notebook's objects, or that one of the
  notebook's functions or decorators appends to a list. Its globals aren't followed from there.
- A function or an object that a library hands back, as `max(plots)` does, or keeps for later, as a
  `Pipeline` does. What an iterator uses counts where it's made.
- A change to an argument through `partial`, `__call__` or a lambda in `map`, or to a parameter's
  default, as in `def dry(a=kg)`.
- A change that a method makes through `super()`, as a bound `dry = p.dry`, or after being added by
  `Plot.wet = wet`.
- A method's change to an object whose class isn't known. That's so in `farm.plot.dry()` and
  `plots.get("a").dry()`, after `with Plot() as p`, and in `dict(a=Plot())` or `defaultdict(Plot)`.

A false alarm comes from a global that a function names but a call doesn't use, if it's only defined
further down. The call may be flagged even after you follow the list, and is then under "Missing
definitions" too. Move the definition up, and run every cell.

### Magics and unusual code
A wrong result can be left by:
- A missing name that's only used in a shell line, or in a magic such as `%%bash`.
- A cell magic under `%%capture` or `%%time`, which isn't read as one. So a `%%writefile` there is
  missed.
- What the code in `%timeit` changes in place, as `%timeit kg.sort()` does.

A false alarm comes from:
- Code that's newer than the Python that built the program, such as 3.12's `f"{r["kg"]}"`. A cell
  that can't be parsed is reported, and so are the uses of the names that it defines.
- Other code that IPython runs but that isn't parsed here. That's a cell whose first line alone is
  indented, pasted `>>>` prompts, an indented body under `%%capture`, `files["a-b"] = !ls`, and a
  `global total` after `total = 0` outside a function.
- A function with a zero-width non-joiner, as Urdu text may have, or a no-break space between an
  f-string's braces. That isn't parsed either.
- Most magics without their `%`, such as `run`, `time` and `history`, and `%%bash` under `%%capture`
  or `%%time`. They're read as Python.
- A name that a magic sets, as `%%bash --out res` does. It's said to be defined nowhere.
- `{rate}` or `$year` in the text under `%%writefile` or `%%bash`, which is taken to read that name.
- A `kernelspec` whose language is blank. The notebook is refused.

## What's proved
Stet's compiler proves the statements below for every notebook, apart from those that say they're
only tested. The claims are in src/audit.stet. They hold whenever the program finishes, with three
limits:
- They take on trust what the Python part finds that each cell reads, defines and changes. That's
  only tested, and a change that it misses can leave a wrong result unreported.
- They know only each cell's last run, apart from one earlier run of a scratch cell (see "What it
  can't see"). So "nothing is stale" doesn't prove that the results are a clean run's.
- They end before the report is worded.

A file that a cell above writes counts as a name here, and NOTES.md says when a repeated import
counts as a change. A notebook is *clean* if the program finds nothing in it.

### The order
- Every code cell is checked, once.
- If no cell reads a name that's only defined further down, the order of a clean run is the page's.
- If every ordinary cell has run, in the order of a clean run, nothing is stale and the list is
  empty, whatever gaps the run numbers have. Scratch cells may have run at any time, if they changed
  nothing that an ordinary cell reads.

### Stale cells
- A cell that ran before one of its suppliers last ran is stale, and so is everything that depends
  on a stale cell.
- So is a cell that has run, if its supplier has no run number or the same one.
- So is a cell that read a name after a third cell's last run had changed what the supplier left. If
  the third cell only changed it by running out of turn, that counts when it's stale, comes after
  the reader in a clean run, or is a scratch cell.
- So is a cell that may have updated a name twice, by the rule above.
- No other cell is stale, and the reason that's found for a stale one is true of it.

### The rerun list
- It has every stale cell, and every cell that depends on a listed one. No cell is in it twice, or
  before one of its suppliers.
- A listed cell's supplier is listed too, unless its value will be there in that cell's turn. That
  is, the supplier has run, no cell's last run has changed the name since, and no cell that's listed
  earlier does. So if a listed cell has already updated a value, that value's supplier is listed.
- Every listed cell is needed: any list that keeps those two rules has it.
- Say that every code cell ran in its turn, as 1, 2, 3 and so on, with none skipped, and then one
  ran again. If it updates a name and any cell depends on it, the list has both it and that name's
  supplier.
- After you follow the list, a second check finds nothing stale (src/after_rerun.stet). This
  supposes that it finds the same order, the same scratch cells, and the same reads and changes, and
  nothing new about what the cells off the list did. The new run numbers can upset that, and rule 4
  in NOTES.md says when.

### Scratch cells
- A scratch cell is never stale, never on the list and no cell's supplier. This rests on the Python
  part giving it no reads or changes in a clean run, which the program checks for every notebook.
- Reading the tag, and finding what a scratch cell changed and whether it had an earlier run, are
  only tested.

### Missing names
- A name that no cell defines is found for each cell that uses it, and no other name is said to be
  defined nowhere.
- A name that only scratch cells define is found for each ordinary cell that uses it, with the
  topmost of them. No other name is said to be so.

### Input files
- An input is found to be overwritten just in the two cases under "Files" and the two in NOTES.md.
  In the first two, the topmost such writer is named, and a scratch cell's earlier run counts too.
- A listed cell's input is always found to be overwritten if a cell that writes it has run, or is
  earlier in the list.
- A notebook with such an input is never taken to be clean. Which files are a cell's inputs, and
  which it writes, is only tested.

### Run numbers
- A cell's run number is doubted just when a cell above has the same one, or the cell has output but
  no number. The topmost cell with the repeated number is named.
- A notebook that has such a cell is never taken to be clean. Leaving out "Nothing to rerun." and
  exiting with 1 are only tested.

### Errors
- A notebook is found to have a failed cell just when an ordinary cell has an error, and it's then
  never taken to be clean. Reading the error from the outputs, listing those cells, leaving out
  "Nothing to rerun." and exiting with 1 are only tested.

## What's only tested
These parts have tests, and no proofs:
- Reading the notebook, all that Python finds, printing the report and the exit code are only
  tested.
- So is the order of a clean run when a cell waits for a definition below. The proofs allow any
  order then, and so don't say that each cell gets the right supplier.
- So are the choice among several reasons or names, and names that are defined too late or deleted.
- Tests show that a notebook's code isn't run, and that its files aren't opened. Apart from that,
  package.stet lets the program read only the notebook and write no file, and Python runs in a
  sandbox.

It isn't proved that following the list gives a clean run's results, as rule 5 in NOTES.md promises.
That's tried against a model of the kernel, and on generated notebooks that real Python runs. Those
leave out what the program can't see. Lists and dicts stand in for arrays and tables, so the calls
of pandas and NumPy, a table's copy and `%%writefile` are only tried as text.
- test/real_kernel.py and test/themes.py try names defined further down, aliases, parts, `+=` on
  shared values, `del`, collections, iterators, queries, classes, and functions that change globals
  or are passed around. test/arguments.py tries each way to pass a value to a function.
- test/exception.py finds just one exception in those notebooks, to that promise and to leaving
  nothing stale. It's a call whose function names a global from further down. Far longer searches
  also find a needless second list, about once in 36,000 shuffled sessions.
- test/same_items.py, test/used_up.py, test/query_texts.py and test/settings.py edit a value, and
  check that each outdated result is flagged and mended. They try a list that's made from another's
  items, an iterator that's kept, a query's text in a name and a module's setting. A table's `query`
  and the modules are stand-ins.
- test/through_files.py tries results that pass through files, by running `open` on files in memory.
  It also checks that a clean run is left alone.
- test/scratch_cells.py tries scratch cells that change values and files. Longer searches find a
  needless second list about once in 3,500 of those sessions, and more often if a cell waits for a
  definition below. In each, a scratch cell changed a value in place, and the guess at the missing
  runs gave that value a second name.

Other scripts try missing names. test/undefined.py misspells a name everywhere in Python's syntax,
and test/defined.py checks that one which a loop sets in an earlier round isn't reported.
test/deleted.py tries a `del` in the same cell, and test/scopes.py tries scopes inside each other.
test/timed.py tries the magics that run Python, against Python itself and not IPython.

Speed is measured on notebooks far larger than an analyst's. 5,000 cells with 50 MB of pictures take
three to twelve seconds (test/large.py and test/large_shared.py). They take about ten if each builds
on the list before (test/long_chains.py) or uses files (test/many_files.py). That grows to half a
minute or more if each changes a numbered part of one value by a name of its own, keeps an iterator
of its own, or defines and calls a function that loops and uses a file. A cell of 2,000 shell lines
takes about as long as one of ordinary lines (test/long_cell.py). A notebook with any scratch cell
takes up to twice as long.

## Working on it
src/main.stet is the command, and src/audit.stet puts the findings together. The Python part starts
at src/scanner.py, and `src/cellscan/__init__.py` says where each subject is. src/tests/ has a file
of tests for each subject. The scripts in test/ run the built program, and share what's in
test/helpers/. .ci/run runs the proofs and all of the tests.
