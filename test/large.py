#!/usr/bin/env python3
"""Checks a notebook far larger than an analyst's: 5,000 cells and 50 MB of pictures."""
from helpers.pictures import COUNT, rerun_list

# Every cell changes one table, and the first has been run again.
sources = ["import numpy as np\ndf = {}"] + [f"df[{at}] = np.log(len(df))" for at in range(1, COUNT)]
assert rerun_list(sources, [COUNT + 1, *range(2, COUNT + 1)]) == list(range(2, COUNT + 1))

# Every cell needs the one below it, but they ran from the top.
sources = [f"v{at} = v{at + 1}" for at in range(1, COUNT)] + [f"v{COUNT} = 0"]
assert rerun_list(sources, range(1, COUNT + 1)) == list(range(COUNT - 1, 0, -1))

# Every cell changes one table, and one in the middle has been run again.
sources = ["df = {}"] + [f"df[{at}] = len(df)" for at in range(1, COUNT)]
runs = [COUNT + 1 if run == COUNT // 2 else run for run in range(1, COUNT + 1)]
assert rerun_list(sources, runs) == list(range(1, COUNT + 1))

# Many updates ran after their reader and long after their supplier, but no run is unaccounted for.
names = [f"v{at}" for at in range(COUNT // 2 - 1)]
sources = [f"{name} = 0" for name in names] + [f"{name} += 1" for name in names] + [", ".join(names)]
runs = [*range(2, len(sources) + 1), 1]
assert rerun_list(sources, runs) == [len(sources)]
