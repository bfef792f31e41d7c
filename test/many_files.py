#!/usr/bin/env python3
"""Checks notebooks of 5,000 cells that each use files. The first cell has been run again."""
from helpers.kernel import check_notebook

COUNT = 5000
RUNS = [COUNT + 1, *range(2, COUNT + 1)]
BELOW_FIRST = list(range(1, COUNT))

# Every cell reads the file that the one above wrote, by a path that builds on all of those above.
step = "n += 1\nopen(f'{n}.csv', 'w').write(load())\nlast = n"
sources = ["n = last = 0\ndef load(): return open(f'{last}.csv').read()"] + [step] * (COUNT - 1)
assert check_notebook(sources, RUNS) == (BELOW_FIRST, "")

# Every cell has two inputs, and overwrites one of them.
template = "print(open('{0}.csv').read(), open('cuts.csv').read(), kg, file=open('{0}.csv', 'a'))"
listed, warnings = check_notebook(["kg = 0"] + [template.format(at) for at in BELOW_FIRST], RUNS)
assert listed == BELOW_FIRST and warnings.count("as it was before") == COUNT - 1
