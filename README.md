# Stale Notebook Cells

Finds the results in a saved Jupyter notebook that were computed from outdated cells, reports
missing definitions, and gives the order in which to rerun the cells. It reads the cells with
Python's `ast` and `symtable`, and never runs them.

## Running it
Build it with `stet release -o out/stale-cells`, which needs Python 3.11 or later and a C compiler.
Keep the whole of out/ together, since Python ships in it.

    $ out/stale-cells examples/wheat.ipynb
    Stale results:
      cell 5 [4]  plots["kg"] *= 1 - moisture
        needs moisture from cell 4 [7], which has run since
      cell 6 [5]  by_district = plots.groupby("district")["kg"].mean()
        needs plots from cell 5 [4], which is stale
      cell 7 [6]  by_district * sown_acres
        needs by_district from cell 6 [5], which is stale

    Missing definitions:
      cell 7 [6]  by_district * sown_acres
        sown_acres is defined nowhere

    Rerun in this order:
      cell 3 [2]  plots = pd.read_csv("crop_cuts.csv")
      cell 5 [4]  plots["kg"] *= 1 - moisture
      cell 6 [5]  by_district = plots.groupby("district")["kg"].mean()
      cell 7 [6]  by_district * sown_acres

`cell 5 [4]` is the fifth cell on the page, counting text cells, and its run number is 4. Cell 3
isn't stale, but it has to load `plots` again, or cell 5 would take the moisture off twice.

`out/stale-cells --list examples/wheat.ipynb` prints only the numbers of the cells to rerun, one on
each line. Missing definitions, cells that can't be parsed, overwritten inputs, run numbers that
can't be trusted and cells that ended in an error then go to standard error.

It exits with 0 if it found nothing, 1 if it found something, and 2 if it couldn't check the
notebook. The list is for the kernel that the notebook was saved from. If that has been restarted,
run every cell. NOTES.md has the exact rules.

## Scratch cells
To keep a cell for a quick look at the data, give it the tag `scratch`. In JupyterLab and Notebook
7, select the cell, open the property inspector in the right sidebar, and choose "Add Tag". In the
classic notebook, choose View, Cell Toolbar, Tags. It's saved as
`"metadata": {"tags": ["scratch"]}`, and has to be spelled just so.

A scratch cell is no part of the analysis, and a clean run skips it. It's never stale or on the
list, it supplies nothing, and it isn't reported if it can't be parsed or ended in an error. It
still counts in the numbering. A name that only scratch cells define is missing for the other cells:

    Missing definitions:
      cell 4 [4]  print(kg * acres)
        acres is only defined in scratch cell 2 [2]

Run one whenever you like, so long as it only looks. If it changes a value or a file, as
`cuts.dropna(inplace=True)` does, a cell that then reads that is stale, and the list puts the value
back. An input that it overwrites is reported. So are a name in it that's defined nowhere, and a run
number that can't be trusted.

## Files
Results are followed through files as they are through names. The files are never opened.

    cell 5 [5]  final = pd.read_csv("./out/dry.csv")
      needs file "out/dry.csv" from cell 4 [4], which is stale

- Writing is `to_csv`, `to_excel`, `to_json`, `to_parquet`, `to_pickle`, `to_stata`, `ExcelWriter`,
  `savetxt`, `%%writefile`, and `open` with mode "w" or "x".
- Reading is the six matching `read_` calls, `loadtxt`, and `open` with no mode or "r".
- Adding is writing with mode "a", or `%%writefile -a`. That both needs the file and changes it. A
  file that cells only add to, such as a log, is ignored.

**Only a known path is followed.** That's one made of literal texts, whole numbers and names that
are sure to hold one or a known path, joined by `+`, `/`, a plain f-string, `Path` or
`os.path.join`. Any other isn't, such as one made from a loop's variable, a parameter, `str(year)`
or `f"{year:04}"`. Two paths are the same file if they're equal once `\` is read as `/`, and `./`
steps and doubled slashes are dropped.

A file that a cell needs, and that no cell above writes or adds to, is that cell's *input*. No rerun
can put one back, so it's reported if a cell with a lower run number writes it, or if the cell is on
the list and any cell that writes it has run. NOTES.md has two rarer cases.

    Input files were overwritten, so put them back and run every cell:
      cell 3 [3]  cuts = pd.read_csv("cuts.csv")
        needs file "cuts.csv" as it was before cell 5 [5] wrote it

The exit code is then 1, and "Nothing to rerun." is left out. What's stale and the list stay as they
are.

## Run numbers that can't be trusted
A code cell is reported if it has output but no run number, or if a cell above has its run number,
as can happen after a restart. The topmost cell with that number is named:

    Run numbers can't be trusted, so restart and run every cell:
      cell 3 [2]  acres = 8
        has the same run number as cell 2 [2]
      cell 5 [ ]  print(kg)
        has output, but no run number

The exit code is then 1, and "Nothing to rerun." is left out. What's stale and the list stay as they
are.

## Cells that ended in an error
The cells below one that failed may show what an earlier run left. So each ordinary cell whose
`outputs` list has an object whose `output_type` is "error" is reported, in the page's order:

    These cells ended in an error, so fix them and check again:
      cell 2 [4]  total = kg["Sind"]

The exit code is then 1, and "Nothing to rerun." is left out. What's stale and the list stay as they
are.

## A change that may have been made twice
A cell *updates* a name if it both needs that name from a supplier and changes it, as
`kg *= 1 - moisture` does. A saved notebook doesn't say how often a cell ran, so such a cell is
taken to be stale when both of these hold:
- Some cell that it supplies, with any name, has a lower run number than it has.
- Some whole number between the run number of the updated name's supplier and its own is the run
  number of no code cell.

If no other reason applies, it gets this one, with the first such name that it uses:

    cell 3 [5]  kg *= 1 - moisture
      changes kg from cell 1 [1], and may have done so twice

What depends on it is stale too, and the list has the cells that put its value back.

## What it can't see
- A cell that was edited and not run again, or that ran and was then deleted.
- A restart that repeats no run number. If you restart and run only the top cells, those below may
  keep higher numbers and look up to date. It doesn't guess at a restart from gaps.
- A second run of an updating cell, when no cell that it supplies has a lower run number. So if you
  run `kg *= 1 - moisture` twice and then `print(kg)`, the result is wrong and nothing is reported.
- Whether a call really uses each global that its function names. If one is only defined further
  down, the call may be flagged wrongly, even after you follow the list. It's then reported under
  "Missing definitions" too. Move the definition up, and run every cell.
- Which cells ran at the missing run numbers. It guesses, and rarely that gives a second list that
  isn't needed.
- That a cell which can do without a name, such as `try: cache` with `except NameError`, found one
  that's only defined further down. Only a restart mends that.
- That such a cell found a scratch cell's name, or that a scratch cell replaced a builtin, as
  `sum = 0` does. Only a restart mends those too.
- What a scratch cell changed before its last run, unless that was in a run down the whole page and
  it alone has run since, once. Nor what it changed by a wildcard, or if it can't be parsed.
- Values that pass through databases, `exec`, `globals()`, `Out[3]`, `_` or a random generator's
  state.
- A file whose path isn't known, or that's used in another way, as by `np.save`, `Path.open`,
  `gzip.open`, a shell line or `open` with a "+" in its mode. It knows nothing of `os.chdir`, `..`,
  links or changes from outside the notebook. Nor does it know a path that a function leaves in a
  global, or that the cell which another waits for further down also gives a new value.
- When a file that one cell opens is written by the cells below. The cell that opens it is the
  writer, so a reader that ran before the others isn't flagged.
- That a file's only writer wrote it under a condition which a clean run doesn't meet.
- A missing name that's only used in a shell line, in a magic such as `%%bash`, or in a query
  whose text is put together or picked from several.
- The names in a query whose text can't be told from the notebook's code, so a change to one isn't
  flagged. That's a text that's read from a file or from `input()`, that a library hands back, that's
  set in a class's body, or that a loop sets for its next round. So is a name that's spelled from
  pieces which aren't known, as in `f"kg > @{name}"` with a loop's variable.
- What the code in `%timeit` changes in place, as `%timeit kg.sort()` does.
- One of the notebook's functions or objects that a library hands back, as `max(plots)` does, or
  keeps for later, as a `Pipeline` does. What an iterator uses counts where it's made.
- That an import doesn't put a module back as it was. So the list applies `settings.kg *= rate` a
  second time, and a cell that it reruns still finds a setting from further down or from a scratch
  cell. Only a restart mends those. Nor does it see a setting that's made by a module's function or
  a magic, as in `pd.set_option(...)`, `os.environ.update(...)` or `%env`.
- An iterator that comes from a library call that it doesn't know, from `with ... as`, or from a
  method of an object whose class isn't known, as in `farm.plot.rows()`.
- Some changes in place. It knows assignments to items and attributes, `inplace=True`, `out=`, `*=`,
  the usual methods such as `append` and `fit`, reading an iterator, and the notebook's own
  functions. It follows a change through `b = a`, `rows = tables["a"]` and `tables = [a, b]`, from a
  parameter to its argument, from a loop's variable to what the loop is over, between a list and
  one that's filtered, joined or copied from it, and from a class to its objects. It doesn't follow:
  - a part that isn't taken by single keys in brackets, as in `rows = plot.cuts`,
    `rows = tables[f"{year}"]`, `a, b = tables` or an array's `rows = kg[1:]`;
  - a change that isn't through a loop's variable, to an item of a copy of what may be a table, as
    in `a = load()`, `b = a.copy()` and `b[0]["kg"] = 0`;
  - a change through the old list to a part that a new one picked out of each item, as in
    `[p["cuts"] for p in plots]`;
  - a part that's put in later, as in `tables.append(a)`;
  - a value that a call hands back, as in `b = clean(a)` where clean returns a itself, or
    leaves in a global;
  - a parameter's default, as in `def dry(a=kg)`;
  - a value that a loop hands from round to round through two names, as in `old = new; new = row`.

## What's proved
The claims are in src/audit.stet. They hold whenever the program finishes, with three limits:
- They take on trust what the Python part finds that each cell reads, defines and changes. That's
  only tested, and a change that it misses can leave a wrong result unreported.
- They know only each cell's last run, apart from one earlier run of a scratch cell (see "What it
  can't see"). So "nothing is stale" doesn't prove that the results are a clean run's.
- They end before the report is worded.

A cell's *supplier* of a name is the last cell before it, in the order of a clean run, that changes
the name. A file that a cell above writes counts as a name. Repeating an import makes a cell the
supplier, unless another cell changes the module (NOTES.md). It isn't otherwise a change, so long as
every ordinary cell that sets the name does so by that same import.

The order:
- Every code cell is checked, once.
- If no cell reads a name that's only defined further down, the order of a clean run is the page's.
- If every ordinary cell has run, in the order of a clean run, nothing is stale and the list is
  empty, whatever gaps the run numbers have. Scratch cells may have run at any time, if they changed
  nothing that an ordinary cell reads.

Stale cells:
- A cell that ran before one of its suppliers last ran is stale, and so is everything that depends
  on a stale cell.
- So is a cell that has run, if its supplier has no run number or the same one.
- So is a cell that read a name after a third cell's last run had changed what the supplier left. If
  the third cell only changed it by running out of turn, that counts when it's stale, comes after
  the reader in a clean run, or is a scratch cell.
- So is a cell that may have updated a name twice, by the rule above.
- No other cell is stale, and the reason that's found for a stale one is true of it.

The rerun list:
- It has every stale cell, and every cell that depends on a listed one. No cell is in it twice, or
  before one of its suppliers.
- A listed cell's supplier is listed too, unless its value will be there in that cell's turn. That
  is, the supplier has run, no cell's last run has changed the name since, and no cell that's listed
  earlier does. So if a listed cell has already updated a value, that value's supplier is listed.
- Every listed cell is needed: any list that keeps those two rules has it.
- Say that every code cell ran in its turn, as 1, 2, 3 and so on, with none skipped, and then one
  ran again. If it updates a name and any cell depends on it, the list has both it and that name's
  supplier.
- After you follow the list, a second check finds nothing stale (src/after_rerun.stet). This
  supposes that it finds the same order, the same scratch cells, and the same reads and changes, and
  nothing new about what the cells off the list did. The new run numbers can upset that, and rule 4
  in NOTES.md says when.

Scratch cells:
- A scratch cell is never stale, never on the list and no cell's supplier. This rests on the Python
  part giving it no reads or changes in a clean run, which the program checks for every notebook.
- Reading the tag, and finding what a scratch cell changed and whether it had an earlier run, are
  only tested.

Missing names:
- A name that no cell defines is found for each cell that uses it, and no other name is said to be
  defined nowhere.
- A name that only scratch cells define is found for each ordinary cell that uses it, with the
  topmost of them. No other name is said to be so.

Input files:
- An input is found to be overwritten just in the two cases under "Files" and the two in NOTES.md.
  In the first two, the topmost such writer is named, and a scratch cell's earlier run counts too.
- A listed cell's input is always found to be overwritten if a cell that writes it has run, or is
  earlier in the list.
- A notebook with such an input is never taken to be clean. Which files are a cell's inputs, and
  which it writes, is only tested.

Run numbers:
- A cell's run number is doubted just when a cell above has the same one, or the cell has output but
  no number. The topmost cell with the repeated number is named.
- A notebook that has such a cell is never taken to be clean. Leaving out "Nothing to rerun." and
  exiting with 1 are only tested.

Errors:
- A notebook is found to have a failed cell just when an ordinary cell has an error, and it's then
  never taken to be clean. Reading the error from the outputs, listing those cells, leaving out
  "Nothing to rerun." and exiting with 1 are only tested.

## What's only tested
- Reading the notebook, all that Python finds, printing the report, and the exit code.
- The order of a clean run when a cell waits for a definition below. The proofs allow any order
  then, and so don't say that each cell gets the right supplier.
- Which reason and name are given when several apply, and names that are defined too late or
  deleted.
- That following the list gives a clean run's results, in the two cases that NOTES.md promises.
  That's tried on generated notebooks, against a model of the kernel and against real Python
  (test/real_kernel.py and test/themes.py). They have names defined further down, aliases, parts,
  `+=` on shared values, `del`, collections, iterators, queries, classes, and functions that change
  globals or are passed around. Lists and dicts stand in for arrays and tables. They leave out the
  other things that it can't see. test/arguments.py tries each way to pass a value to a function.
- That after an edit, each outdated result is flagged and the list gives a clean run's results, where
  a list is made from another's items (test/same_items.py), an iterator is kept (test/used_up.py), a
  query's text is in a name (test/query_texts.py) or a module has a setting (test/settings.py). Real
  Python judges those, with stand-ins for a table's `query` and for the modules. That a table's copy
  stays a copy is only tried as text.
- That in those notebooks, a call whose function names a global from further down is the only
  exception to that and to leaving nothing stale (test/exception.py). Far longer searches also find
  a needless second list, about once in 36,000 shuffled sessions.
- That results which pass through files get the same promises, unless an overwritten input is
  reported, and that a clean run is left alone (test/through_files.py). That runs `open` on files in
  memory. The calls of pandas and NumPy, and `%%writefile`, are only tried as text.
- That the same promises hold when scratch cells change values and files (test/scratch_cells.py).
  Longer searches find a needless second list about once in 3,500 of those sessions, and more often
  if a cell waits for a definition below. In each, a scratch cell changed a value in place, and the
  guess at the missing runs gave that value a second name.
- That a misspelled name is reported, wherever in Python's syntax it's used (test/undefined.py), and
  that a name which a loop sets in an earlier round isn't (test/defined.py). test/timed.py tries the
  magics that run Python, against Python itself and not IPython. test/deleted.py tries a `del` in the
  same cell, and test/scopes.py tries scopes inside each other.
- That a notebook's code isn't run, and its files aren't opened. Apart from that, package.stet lets
  the program read only the notebook and write no file, and Python runs in a sandbox.
- Size: 5,000 cells with 50 MB of pictures take three to twelve seconds (test/large.py and
  test/large_shared.py). They take about ten if each builds on the list before (test/long_chains.py)
  or uses files (test/many_files.py). That grows to half a minute or more if each changes a numbered
  part of one value by a name of its own, keeps an iterator of its own, or defines and calls a
  function that loops and uses a file. A cell of 2,000 shell lines takes about as long as one of
  ordinary lines (test/long_cell.py). A notebook with any scratch cell takes up to twice as long.
