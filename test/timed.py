#!/usr/bin/env python3
"""Puts code in each magic that runs Python, and lets real Python say which names are missing."""
import re
from itertools import product

from helpers.kernel import Kernel, check_notebook

# X is defined nowhere else, and kg is defined at the top.
CODE = [
    "X",
    "sum(kg) * X",
    "X = sum(kg)",
    "X = 1; X * kg",
    "X += 1",
    "X = X + 1",
    "kg.X if not kg else dict(X='X')  # X",
    "[X for X in kg]",
    "X = 1; [X * n for n in kg]",
    "[X * n for n in kg]",
    "(lambda X: X)(1)",
    "for X in kg: X + 1",
    "import math as X; X.pi",
    "def X(): return X",
]

TIMEIT = ["", "-n 10", "-n10 -r3", "-qo -p 4", "-qn 1 -c --"]
PRUN = ["", "-l 5", "-r -s cumulative -l0.5", "-q -T 'wheat times.txt'", "-qD out.prof"]

# Each has a place for the code, and says whether what that sets is still there afterwards.
MAGICS = [
    ("%time {}", True),
    ("%%time\n{}", True),
    *((f"%prun {options} {{}}", True) for options in PRUN),
    *((f"%%prun {options}\n{{}}", True) for options in PRUN),
    *((f"%%prun {options} {{}}\npass", True) for options in PRUN),
    *((f"%timeit {options} {{}}", False) for options in TIMEIT),
    *((f"%%timeit {options}\n{{}}", False) for options in TIMEIT),
    *((f"%%timeit {options} {{}}\n!ls $HOME", False) for options in TIMEIT),
    ("for _ in kg:\n  best = %timeit -o {}", False),
    ("def race():\n  %timeit {}", False),
]

cells, missing = ["kg = [1, 2]"], set()
for (magic, is_kept), code in product(MAGICS, CODE):
    at = len(cells)
    name = f"name{at}"
    code = code.replace("X", name)
    cells += [magic.format(code), name]
    kernel = Kernel([cells[0], code]).run([0, 1])
    if kernel.failed:
        missing.add((at, name))
    if not (is_kept and name in kernel.names):
        missing.add((at + 1, name))

_, warnings = check_notebook(cells, range(1, len(cells) + 1))
reported = {
    (int(number) - 1, remark.split()[0])
    for number, remarks in re.findall(r"^  cell (\d+) .*\n((?:    .*\n)+)", warnings, re.M)
    for remark in remarks.splitlines()
}
wrong = [(cells[at - (at + 1) % 2], name, (at, name) in missing) for at, name in sorted(reported ^ missing)]
assert not wrong, f"{len(wrong)} names are judged wrongly, such as {wrong[0]}"
