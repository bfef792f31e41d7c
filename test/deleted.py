#!/usr/bin/env python3
"""Sets and deletes a name along every kind of path, and lets real Python say if it's sure to be gone."""
from itertools import product

from helpers.kernel import Kernel, check_notebook

# Each condition is a name of its own, and `1 / c` fails if c is 0.
STEPS = [
    "pass",
    "del X",
    "X = 2",
    "import math as X",
    "def load():\n global X\n X = 2\nload()",
    "if C: X = 2",
    "if C: X = 2\nelse: X = 3; del X",
    "if C: X = 2; del X\nelse: X = 3; del X",
    "for _ in range(C): X = 2",
    "for _ in range(C): X = 2; del X",
    "for _ in 0, 1:\n X = 2\n if C: break\n del X",
    "try: X = 2; 1 / C; del X\nexcept ZeroDivisionError: pass",
]

USES = [
    "X",
    "del X",
    "X = X",
    "[X for _ in 'a']",
    "[X for X in 'a']",
    "(lambda: X)()",
    "def f(): X",
    "if C: X = 2\nelse: X",
    "for at in 0, 1:\n if at: X\n X = 2",
    "try: X\nexcept NameError: pass",
]


def fails(steps, conditions):
    """Whether the last of these steps ends in a NameError."""
    return bool(Kernel([f"c0, c1, c2 = {conditions}", "\n".join(steps)]).run([0, 1]).failed)


# The run numbers start at 2, so that a call needs its function's globals.
cells, is_missing = ["c0 = c1 = c2 = 1"], [False]
for first, second, use in product(STEPS, STEPS, USES):
    steps = [step.replace("C", f"c{at}") for at, step in enumerate([first, second, use])]
    steps = [step.replace("X", f"name{len(cells)}") for step in ["X = 1", *steps]]
    paths = list(product([0, 1], [0, 1], [0]))
    if not any(fails(steps[:-1], path) for path in paths):
        cells.append("\n".join(steps))
        is_missing.append(all(fails(steps, path) for path in paths))

_, warnings = check_notebook(cells, range(2, len(cells) + 2))
remarks = [f"  name{at} is deleted by cell {at + 1} [" for at in range(len(cells))]
wrong = [cell for at, cell in enumerate(cells) if (remarks[at] in warnings) != is_missing[at]]
assert not wrong, f"{len(wrong)} cells, such as:\n{wrong[0]}"
assert warnings.count("\n    ") == sum(is_missing) > 0
