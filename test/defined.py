#!/usr/bin/env python3
"""Puts a use of a name before each kind of definition, and lets real Python say if it's missing."""
from itertools import product

from helpers.kernel import Kernel, check_notebook

DEFINITIONS = [
    "X = 1",
    "X: int = 1",
    "X, _ = 1, 2",
    "(X := 1)",
    "for X in [1]: pass",
    "with memoryview(b'') as X: X = 1",
    "from math import pi as X",
    "def X(): pass",
    "class X: pass",
]

USES = ["X", "X += 0", "X = X", "def f(x: X) -> X: pass", "def f(*x: X): pass", "x: X = 1"]

LAYOUTS = [
    "{use}\n{definition}",
    "for at in 0, 1:\n {use}\n {definition}",
    "for at in 0, 1:\n if at:\n  {use}\n else:\n  {definition}",
    "at = 0\nwhile at < 2:\n if at:\n  {use}\n {definition}\n at += 1",
]

for first_cell in ("", "from __future__ import annotations"):
    cells, is_missing = [first_cell], [False]
    for layout, use, definition in product(LAYOUTS, USES, DEFINITIONS):
        if use == "X += 0" and definition.startswith(("def", "class")):
            continue  # Python can't add to those.
        cell = layout.format(use=use, definition=definition).replace("X", f"name{len(cells)}")
        cells.append(cell)
        is_missing.append(bool(Kernel([f"{first_cell}\n{cell}"]).run([0]).failed))

    _, warnings = check_notebook(cells, range(1, len(cells) + 1))
    wrong = [cell for at, cell in enumerate(cells) if (f"  name{at} is" in warnings) != is_missing[at]]
    assert not wrong, f"{len(wrong)} cells after {first_cell!r}, such as:\n{wrong[0]}"
    assert any(is_missing) and not all(is_missing[1:])
