# Notes

## Rules that must always hold
README.md says what a supplier and a clean run are. These rules go by the reads and changes that the
program can see, and "What it can't see" there lists those that it can't.

1. A cell that ran before one of its suppliers last ran is flagged as stale.
2. Everything that depends on a stale cell is flagged too.
3. The rerun list has every stale cell, has no cell twice, and has each cell after its suppliers.
4. Following the rerun list leaves nothing stale. There are two exceptions:
   - A function's global that's only defined further down. If a call doesn't really use it, the call
     may be flagged once that cell or one above has run again, even by the list.
   - A wrong guess at which cells ran at the missing run numbers. Rarely, that gives a second list
     that isn't needed.
5. Following the list gives a clean run's results, short of README.md's limits that leave a wrong
   result:
   - for every cell that has run, if none had run more than once;
   - for every other cell, after a run from the top and then any one cell again.

   That includes a value that's shared through a part, a parameter or a loop's variable, or that
   passes through a known file. After other repeats it may not, since a second run can go unseen
   (README.md). There are four exceptions even where the program sees the dependencies:
   - A change to a module that the list would have to take back. It reruns the import, but Python
     doesn't load a module twice. The report gives no warning of that.
   - A notebook whose report says that an input file was overwritten.
   - A function's global that's only defined further down. A call that doesn't use it may be put
     after its definition. One that ran first, and failed for want of it, isn't flagged until it or
     a cell above has run again.
   - A cell that can do without a name, such as `try: cache` with `except NameError`, if it ran
     after the name's only definition, further down or in a scratch cell. No rerun can take the
     name away.
6. These are always reported, so a notebook that has one never gets an all-clear:
   - A name that's defined nowhere, in any code cell. The exceptions are shell lines and other
     magics whose code isn't read as Python, where `$HOME` looks just like a name, and the queries
     and unparsed code that are named below.
   - A repeated run number, or output with no run number, in any code cell.
   - An ordinary cell that ended in an error, even if it has no run number.
7. A sound notebook that was run once from top to bottom, with each name defined before its use, is
   left alone. So is one whose cells last ran in the order of a clean run, whatever gaps its run
   numbers have. Scratch cells may have run at any time, but a notebook isn't sound if an ordinary
   cell read what one of them changed. The exceptions are README.md's false alarms. One is a
   function's global that's only defined further down: a call that doesn't use it is flagged, unless
   the run numbers down to the call are 1, 2, 3 and so on.
8. Checking a notebook never runs its code, changes a file, or opens one that the notebook names.
9. The list never has a cell read an input file that the notebook has overwritten, unless the
   report says so.
10. A scratch cell is never called stale, and never put on the list. But one that has run, and
    changes a value or a file, isn't harmless. A cell that then read it is stale, even after "Run
    all", since a clean run skips the scratch cell. The list puts the value or the file back for
    the listed cells that read it, unless it's a module's setting. An input that it overwrote is
    reported.

## Other rules

### Reading the notebook
- Only notebooks in format 4 are read, and one that names a language other than Python is refused.
- A cell has output if its `outputs` is a list that isn't empty.
- Metadata or tags in any other form than README.md gives mean an ordinary cell, and aren't an
  error.
- A cell that Python can't parse is reported, and is taken to read and define nothing.

### The order, stale cells and the list
- A clean run goes down the page, except that a cell waits for a name that's only defined further
  down. The first cell to define it then runs before those above that use it, and the name is
  reported as well. The other cells that use or change it keep their order, where they can. So do
  those that use one value by different names.
- Cells that need each other keep the page's order, and the upper one is reported as missing a
  definition.
- A cell that ran out of turn also changed what its names held at the time, and wrote the files that
  its paths named then, even an input. If `cuts.append(28)` ran after a `cuts = checked` that's
  further down, it changed `checked`. In working this out, cells that were passed over at a gap in
  the run numbers, and ran later, are taken to have run there too, one for each missing number.
- Where a reason could give one of several names, the globals of a function that the cell calls come
  in alphabetical order, and a name that it only sets under a condition comes after those it reads.
- A cell that hasn't run is only listed if a listed cell needs it or supplies it.

### Names
- `x = x + 1` and `x["a"] = 1` change x, but don't define it.
- A cell that sets a name only under a condition, or in a loop or a `try`, depends on the cell above
  that set it, if the old value could then be read.
- A cell that can do without a name, as a `try` can if its `except` names NameError, still depends
  on the cell above that deletes it. The name isn't reported as missing.
- A cell that needs a name after its own `del` is reported if the name is gone on every path there,
  and isn't missing already.
- As in Python, a class's own names aren't seen in a class inside it, or in a comprehension apart
  from what its first `for` is over. A name there is the notebook's.
- Python's and IPython's builtins are never missing. Calling a module's function doesn't change it.

### Functions
- A function's globals count for the cell that calls it or passes it on, and not for the one that
  defines it. A name that's defined nowhere is reported even in a function that's never called.
- A function or an object is followed into a collection that a cell writes out or adds to, and out
  again. It's also followed into a function's parameter, out of its result, and through the usual
  wrappers such as `partial` and `np.vectorize`. Using a collection counts as passing on each
  function in it.
- In the cells at the top whose run numbers are 1, 2, 3 and so on, a function is taken not to have
  needed a name from further down, since none existed yet. Any other call needs all that it names.

### Shared values
- After `b = a`, `b *= 2` is taken to change a too, as it does an array, unless a was set to a
  literal such as `0.1`. If b is then set only under a condition, it may still be a.
  Unpacking, `a = b = []`, `:=`, `a if c else d` and `a or d` share a value in the same way.
- After `punjab = sheets["Punjab"]`, a change to punjab in place changes sheets too. That holds for
  any part that's taken by single keys in brackets. A single key is a literal text or number, a name
  set to one, or a loop's variable. Any other selection, such as `plots[plots.kg > 0]`, is a copy.
- A function's parameter is taken to be a single key too. Where it selects from another parameter,
  what the call passes decides.
- A change through the whole, or through another part, changes each part that it may be in. Parts
  with different keys are apart, but numbers only until the items may have moved. `append` and its
  like, or setting a text key, leave the parts alone. Other writes may be to an array, and so show
  in its rows, unless the whole is known to be a list or a dict.
- `*=` and its like change a part, a parameter or a loop's variable in place. So they change the
  whole, the argument or what the loop is over, unless that was set to a literal such as `0.1`. A
  list such as `[1, 2]` isn't a literal, and nor is a name after `+=`.
- `dry(plot.kg)` changes plot if dry uses `*=` on its parameter. `dry(np.pi)` leaves the module
  alone, and `dry(plots[plots.kg > 0])` or `dry(kg[1:])` is given a copy.
- What's unpacked in a call, as in `dry(*pair)` or `dry(**named)`, may go to any parameter that has
  no other argument. So may an argument after a `*`.
- A loop is taken to be over all that its items come from: both of `zip(fields, rates)`, or the
  whole of `fields[1:]`. That stops at a call which isn't known to hand its items on.
- A list that's filtered, joined or copied from others has their items, so a change to an item shows
  in both. That's by a comprehension, a generator, `+`, `+=`, `extend`, a slice, `copy`, itertools
  or a call such as `filter`, `tuple` and `sorted`. A change to the new list itself, such as
  `append`, spares the old, and so does any change if the old is still as it was written out, with
  only literals. Otherwise its items aren't known to be numbers, so `b[0] *= 2` is taken to change
  both.
- A copy, a slice or a sum of what comes from pandas, NumPy or Polars is a copy. If it isn't known
  whether the value is a list or a table, the two only share a change through a loop's variable.
- A name that has been given another value no longer shares the old one. A first definition further
  down isn't another value, since the cells above wait for it.
- After a loop, its variable is still one of the items, so a change to those is a change to it.
- After `tables = [a, b]`, or the same with a tuple, a set or a dict, a change to a changes tables.
  A change to an item of tables is taken to change both a and b. They may be parts, as in
  `[sheets["Punjab"], sheets["Sindh"]]`.
- A change to one of the notebook's classes is a change to its subclasses and to the objects that
  were made from it, as by `plot = Plot()`.

### Iterators and queries
- Reading a name that holds an iterator changes it. That's a generator, or what comes from `open`,
  itertools or the usual functions such as `zip`, `map`, `csv.reader`, `os.walk` and a Path's
  `glob`. So is an object whose class has `__next__`, and a table that's read with `chunksize`.
  Using an `ExcelWriter` changes it in the same way.
- An iterator is followed into a collection or an attribute and out again, and through the
  notebook's own functions. Any use of a value that holds one is taken to change that value, and its
  iterators.
- `df.query("kg > @limit")` needs limit, and so does `df.eval`. If the text is put together, looks
  like SQL or is given its own names, it only reads those that a cell above defines.
- A query's text is followed as an iterator is, and into a loop's variable. Its names count for the
  cell that makes the call. If it's one of several that may be picked, as by `queries[0]`, the names
  of each are read, but only those that a cell above defines. So it is if a text that comes from a
  name has an @ in the middle of a word.

### Imports and magics
- A change to an import in place, as by `os.environ["YEAR"] = year`, is a *setting*. If another cell
  makes one, a cell's repeat of an import from above counts as if it weren't there. That supposes
  that nothing else sets or deletes the name. Any other repeat makes its cell the supplier. It isn't
  otherwise a change, so long as every ordinary cell that sets the name does so by that same import.
- A cell that uses a module by any other import, or calls a function that imports it, depends on the
  last cell above that made a setting in it. The report calls that "the settings of os". What `from`
  imports shares the settings of its module, but two members don't share each other's.
- `from m import *` and `%run` supply the names that nothing above defines. Those that are defined
  nowhere else are still reported, with a hint. Any of these wildcards above the reader may be the
  source, so each depends on the one before it.
- The code in `%time`, `%prun`, their `%%` forms and `%%capture` counts as Python, after any
  options, even if it starts with another cell magic.
- The code in `%timeit` and `%%timeit` needs the names that it uses, but what it sets counts
  only inside it.
- Shell lines, other magics and timed code that Python can't parse only read the names that they
  use, if a cell above defines them. `cd`, `ls`, `pwd` and a few others count as magics without
  their `%`.

### Files
- A file is never a missing definition, and no cell waits for a writer below. Such a writer stays
  after a cell that needs the file as an input, where it can.
- A cell doesn't need a file that it's sure to have written first, itself or by a call.
- What a function does with files counts for the cell that calls it or passes it on. A method's only
  counts where it's asked for by name, apart from special ones such as `__len__`. The files of the
  code in `%timeit` count too.
- A path is worked out as at that point of a clean run, so its names may be defined further down.
  `+` adds two numbers. A step that starts with `/` or a drive drops those before it. The path of
  `%%writefile` isn't known if it has `$name` or `{name}`, nor is one that no system could take, of
  over 32,767 characters.
- A "b" or "t" in a mode makes no difference, and a mode may be in a name. If it isn't known, `open`
  isn't followed, and a call such as `to_csv` is taken to write the file only sometimes.
- A cell that only sometimes writes a file needs it, if a cell below could then read what was there
  and any other cell writes it too.
- An overwritten input is reported in two more cases than README.md's two:
  - A cell writes its own input and has run again, but isn't listed. It's taken to have run again if
    it supplies a cell with a lower run number, and some number from 1 up to that one is no cell's.
  - A listed cell waits for a name from a cell further down, which writes its input and has never
    run. The list itself would overwrite the input first.
- If an input is overwritten in one of README.md's two cases, the topmost such writer is named.
  Otherwise it's the cell itself, or the first writer on the list.
- One of the notebook's own functions that's called `read_csv`, or the like, only does what its body
  does.

### Scratch cells
- A scratch cell has no suppliers or inputs, and no cell waits for it.
- A name that only scratch cells define is missing for an ordinary cell even in a function that's
  never called. A scratch cell itself only misses a name that no cell of either kind defines.
- A wildcard in a scratch cell only gives a hint to scratch cells.
- What a scratch cell changes counts as a change made out of turn, wherever it is on the page.
  Repeating the same import isn't one. Once it has run, it's another writer of the files it writes.
- Its run number isn't a missing one. In finding the cells at the top that ran as 1, 2, 3 and so on,
  scratch cells and their numbers are skipped. Running one doesn't pass over the cells above it, in
  the guess at later gaps.
- Only its last run counts, unless the run numbers are just those of a run down the whole page and
  then that scratch cell once more. It's then taken to have run in its place too.
