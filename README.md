# Stale Notebook Cells

Finds the results in a saved Jupyter notebook that were computed from outdated cells, reports
missing definitions, and gives the order in which to rerun the cells. It reads the cells with
Python's `ast` and `symtable`, and never runs them.

## Running it
Build it with `stet release -o out/stale-cells`, which needs Python 3.11 or later and a C compiler.
Keep the whole of out/ together, since Python ships in it.

    $ out/stale-cells examples/wheat.ipynb
    Stale results:
      cell 5 [4]  plots["kg"] *= 1 - moisture
        needs moisture from cell 4 [7], which has run since
      cell 6 [5]  by_district = plots.groupby("district")["kg"].mean()
        needs plots from cell 5 [4], which is stale
      cell 7 [6]  by_district * sown_acres
        needs by_district from cell 6 [5], which is stale

    Missing definitions:
      cell 7 [6]  by_district * sown_acres
        sown_acres is defined nowhere

    Rerun in this order:
      cell 3 [2]  plots = pd.read_csv("crop_cuts.csv")
      cell 5 [4]  plots["kg"] *= 1 - moisture
      cell 6 [5]  by_district = plots.groupby("district")["kg"].mean()
      cell 7 [6]  by_district * sown_acres

`cell 5 [4]` is the fifth cell on the page, counting text cells, and its run number is 4. Cell 3
isn't stale, but it has to load `plots` again, or cell 5 would take the moisture off twice.

`out/stale-cells --list examples/wheat.ipynb` prints only the numbers of the cells to rerun, one on
each line. Missing definitions and cells that can't be parsed then go to standard error.

It exits with 0 if it found nothing, 1 if it found something, and 2 if it couldn't check the
notebook. The list is for the kernel that the notebook was saved from. If that has been restarted,
run every cell. NOTES.md has the exact rules.

## What it can't see
- A cell that was edited and not run again, and any run of a cell but its last. So it misses a cell
  such as `df["kg"] *= 40` that was run twice in a row.
- Values that pass through files, databases, `exec`, `globals()` or a random generator's state.
- Some changes in place. It knows assignments to items and attributes, `inplace=True`, `out=`, the
  usual methods such as `append` and `fit`, and the notebook's own functions. It follows `b = a` and
  loop variables, but not a part that's taken out, as in `rows = tables["a"]`.

## What's proved
These hold for whatever Python says that each cell reads, defines and changes (`Audit.of` in
src/audit.stet). A cell's supplier of a name is the last cell before it, in the order of a clean
run, that changes the name.
- Every code cell is checked, once.
- A cell that ran before one of its suppliers last ran is stale, and so is everything that depends
  on a stale cell.
- The rerun list has every stale cell, and every cell that depends on a listed one. No cell is in it
  twice, or before one of its suppliers.
- If every cell has run, in the order of a clean run, the list is empty.
- A name that no cell defines is found for each cell that uses it.

## What's only tested
- Reading the notebook, all that Python finds, and printing the report.
- That the order of a clean run is the page's, apart from cells that wait for a definition below.
- The other causes of staleness, and names that are defined too late or deleted.
- That following the list gives the results of a clean run. That's tried on generated notebooks,
  against a model of the kernel and against real Python (test/real_kernel.py).
- That a notebook's code isn't run. Apart from that, package.stet lets the program write no file,
  and Python runs in a sandbox.
- Size: 5,000 cells with 50 MB of pictures take about a second (test/large.py).
