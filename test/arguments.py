#!/usr/bin/env python3
"""Makes each kind of call to each kind of function, and lets real Python say what it changes."""
from contextlib import suppress
from itertools import product

from helpers.kernel import Kernel, check_notebook

# Each has its parameters, and the ways to reach what they were given.
FUNCTIONS = [
    ("a, b", ["[a]", "[b]"]),
    ("a, /, b=[]", ["[a]", "[b]"]),
    ("a, *, b", ["[a]", "[b]"]),
    ("a, *rest", ["[a]", "rest"]),
    ("a, **named", ["[a]", "named.values()"]),
    ("a=[], /, **named", ["[a]", "named.values()"]),
    ("*rest, **named", ["rest", "named.values()"]),
]

VALUES = "X = []; Y = []; Xs = [X]; Ys = [Y]; X_pair = X, Y; Y_named = {'b': Y}; Y_none = []"

CALLS = [
    "X, Y",
    "X, b=Y",
    "b=Y, a=X",
    "*X_pair",
    "X, *Ys",
    "*Xs, Y",
    "*Xs, *Ys",
    "*Y_none, X, Y",
    "*Xs, b=Y",
    "X, **Y_named",
    "a=X, **Y_named",
    "*Xs, **Y_named",
]

# Each call needs the first cell, so a cell that shows what it changed is stale once that runs again.
cells, stale = ["k = 1"], {}
for (parameters, reached), call in product(FUNCTIONS, CALLS):
    for values in reached:
        at = len(cells)
        function = f"def grow{at}({parameters}):\n for v in {values}: v += [k]"
        group = [VALUES, function, f"grow{at}({call})", "display(X)", "display(Y)"]
        cells += [cell.replace("X", f"x{at}").replace("Y", f"y{at}") for cell in group]
        with suppress(TypeError):  # The call doesn't fit the parameters.
            shown = Kernel(cells).run([0, *range(at, len(cells))]).shown
            stale |= {reader: group[1:3] for reader, text in shown.items() if "1" in text}

listed, warnings = check_notebook(cells, [len(cells) + 1, *range(2, len(cells) + 1)])
missed = [case for reader, case in stale.items() if reader not in listed]
assert stale and not warnings, warnings
assert not missed, f"{len(missed)} of {len(stale)} changes are missed, such as {missed[0]}"
