#!/usr/bin/env python3
"""Checks a notebook far larger than an analyst's: 5,000 cells and 50 MB of pictures."""
import json
import os
import subprocess

COUNT = 5000
picture = {"output_type": "display_data", "data": {"image/png": "A" * 10_000}}


def rerun_list(sources, runs, scratch=()):
    cells = [
        {"cell_type": "code", "source": source, "execution_count": run, "outputs": [picture]}
        for source, run in zip(sources, runs)
    ]
    for at in scratch:
        cells[at]["metadata"] = {"tags": ["scratch"]}
    with open("large.ipynb", "w") as file:
        json.dump({"nbformat": 4, "cells": cells}, file)
    command = [os.environ["PROGRAM"], "--list", "large.ipynb"]
    done = subprocess.run(command, capture_output=True, text=True, timeout=120)
    assert done.returncode == 1, done
    return [int(line) for line in done.stdout.split()]


# Every cell changes one table, and the first has been run again.
sources = ["import numpy as np\ndf = {}"] + [f"df[{at}] = np.log(len(df))" for at in range(1, COUNT)]
assert rerun_list(sources, [COUNT + 1, *range(2, COUNT + 1)]) == list(range(2, COUNT + 1))

# Every cell needs the one below it, but they ran from the top.
sources = [f"v{at} = v{at + 1}" for at in range(1, COUNT)] + [f"v{COUNT} = 0"]
assert rerun_list(sources, range(1, COUNT + 1)) == list(range(COUNT - 1, 0, -1))

# Every cell changes one table, and one in the middle has been run again.
sources = ["df = {}"] + [f"df[{at}] = len(df)" for at in range(1, COUNT)]
runs = [COUNT + 1 if run == COUNT // 2 else run for run in range(1, COUNT + 1)]
assert rerun_list(sources, runs) == list(range(1, COUNT + 1))

# Many updates ran after their reader and long after their supplier, but no run is unaccounted for.
names = [f"v{at}" for at in range(COUNT // 2 - 1)]
sources = [f"{name} = 0" for name in names] + [f"{name} += 1" for name in names] + [", ".join(names)]
runs = [*range(2, len(sources) + 1), 1]
assert rerun_list(sources, runs) == [len(sources)]

# Thousands of aliases and objects are alive at each condition and loop, and the first cell ran again.
sources = ["import numpy as np\nclass Plot: pass"]
for at in range(COUNT // 4):
    sources += [
        f"raw{at} = np.load()\nkg{at} = raw{at}",
        f"if len(kg{at}) and raw{at}: kg{at} *= 2",
        f"for row{at} in kg{at}: print([x for x in row{at}])",
        f"plot{at} = Plot()",
    ]
count = len(sources)
assert rerun_list(sources, [count + 1, *range(2, count + 1)]) == list(range(2, count + 1))

# Every group of cells has a collection and an iterator, and one variable loops over all of those.
sources = ["import numpy as np"]
for at in range(COUNT // 4):
    sources += [
        f"kg{at} = np.load()",
        f"tables{at} = [kg{at}]",
        f"for table in tables{at}: table.sort()",
        f"rows{at} = zip(kg{at})",
    ]
count = len(sources)
assert rerun_list(sources, [count + 1, *range(2, count + 1)]) == list(range(2, count + 1))

# The same few names are given a collection or a part again and again, and what's in those changes.
group = ["tables = [kg]", "for table in tables: table *= 2", "if len(kg): both = [kg]", "row = kg[0]"]
sources = ["import numpy as np\nkg = np.load()"] + group * (COUNT // 4)
count = len(sources)
assert rerun_list(sources, [count + 1, *range(2, count + 1)]) == list(range(2, count + 1))

# Every cell takes another part of one value and changes it, by one name or by a name of its own.
for template in "row = kg[{0}]\nrow *= 2", "row{0} = kg['{0}']\nrow{0} *= 2":
    sources = ["kg = dict()"] + [template.format(at) for at in range(1, COUNT)]
    assert rerun_list(sources, [COUNT + 1, *range(2, COUNT + 1)]) == list(range(2, COUNT + 1))

# Every other cell is a scratch cell that looks at the table, and the first cell ran again.
sources = ["df = {}", "df"] + ["df[len(df)] = 0", "top = sorted(df)"] * (COUNT // 2 - 1)
runs = [COUNT + 1, *range(2, COUNT + 1)]
assert rerun_list(sources, runs, scratch=range(1, COUNT, 2)) == list(range(3, COUNT, 2))
