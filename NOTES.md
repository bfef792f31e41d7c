# Notes

## Open questions
- SPEC.md doesn't say which cell is the supplier when several set a name. We take the page as what
  the analyst means: the nearest cell above that sets the name or changes its value.
- Is the analyst's kernel still running? We assume so, and list only what has to run again in it.

## Rules that must always hold
1. A cell that ran before one of its suppliers last ran is flagged as stale.
2. Everything that depends on a stale cell is flagged too.
3. The rerun list has every stale cell, has no cell twice, and has each cell after its suppliers.
4. Following the rerun list leaves nothing stale, and gives the results of a clean run.
5. A name that is defined nowhere is always reported.
6. A notebook that was run once from top to bottom, with each name defined before its use, is left
   alone.
7. Checking a notebook never runs its code or changes a file.
