#!/usr/bin/env python3
"""As large.py, for cells that share their values in many ways."""
from helpers.pictures import COUNT, rerun_list

# Thousands of aliases and objects are alive at each condition and loop, and the first cell ran again.
sources = ["import numpy as np\nclass Plot: pass"]
for at in range(COUNT // 4):
    sources += [
        f"raw{at} = np.load()\nkg{at} = raw{at}",
        f"if len(kg{at}) and raw{at}: kg{at} *= 2",
        f"for row{at} in kg{at}: print([x for x in row{at}])",
        f"plot{at} = Plot()",
    ]
count = len(sources)
assert rerun_list(sources, [count + 1, *range(2, count + 1)]) == list(range(2, count + 1))

# Every group of cells has a collection and an iterator, and one variable loops over all of those.
sources = ["import numpy as np"]
for at in range(COUNT // 4):
    sources += [
        f"kg{at} = np.load()",
        f"tables{at} = [kg{at}]",
        f"for table in tables{at}: table.sort()",
        f"rows{at} = zip(kg{at})",
    ]
count = len(sources)
assert rerun_list(sources, [count + 1, *range(2, count + 1)]) == list(range(2, count + 1))

# The same few names are given a collection or a part again and again, and what's in those changes.
group = ["tables = [kg]", "for table in tables: table *= 2", "if len(kg): both = [kg]", "row = kg[0]"]
sources = ["import numpy as np\nkg = np.load()"] + group * (COUNT // 4)
count = len(sources)
assert rerun_list(sources, [count + 1, *range(2, count + 1)]) == list(range(2, count + 1))

# Every cell takes another part of one value and changes it, by one name or by a name of its own.
for template in "row = kg[{0}]\nrow *= 2", "row{0} = kg['{0}']\nrow{0} *= 2":
    sources = ["kg = dict()"] + [template.format(at) for at in range(1, COUNT)]
    assert rerun_list(sources, [COUNT + 1, *range(2, COUNT + 1)]) == list(range(2, COUNT + 1))

# Every other cell is a scratch cell that looks at the table, and the first cell ran again.
sources = ["df = {}", "df"] + ["df[len(df)] = 0", "top = sorted(df)"] * (COUNT // 2 - 1)
runs = [COUNT + 1, *range(2, COUNT + 1)]
assert rerun_list(sources, runs, scratch=range(1, COUNT, 2)) == list(range(3, COUNT, 2))
