#!/usr/bin/env python3
"""Uses a name inside each nest of scopes, and lets real Python say if it's the notebook's own."""
import textwrap
from itertools import product

from helpers.kernel import Kernel, check_notebook

# A name is set in some of these, and what's inside each runs.
BLOCKS = [
    "class A:\n{}",
    "class A:\n X = 1\n{}",
    "class A:\n def X(self): pass\n{}",
    "def f():\n{}\nf()",
    "def f():\n X = 1\n{}\nf()",
]

EXPRESSIONS = [
    "{}",
    "[{} for _ in 'a']",
    "[{} for X in 'a']",
    "[0 for _ in [{}]]",
    "[0 for _ in 'a' if {}]",
    "{{0 for _ in 'a' for _ in [{}]}}",
    "{{0: {} for _ in 'a'}}",
    "list({} for _ in 'a')",
    "(lambda: {})()",
    "(lambda _={}: 0)()",
]

cells = []
for depth in (1, 2):
    for blocks, outer, inner in product(product(BLOCKS, repeat=depth), EXPRESSIONS, EXPRESSIONS):
        cell = outer.format(inner.format("X"))
        for block in blocks:
            cell = block.format(textwrap.indent(cell, " "))
        cells.append(cell.replace("X", f"name{len(cells)}"))

_, warnings = check_notebook(cells, range(1, len(cells) + 1))
is_missing = [bool(Kernel([cell]).run([0]).failed) for cell in cells]
wrong = [cell for at, cell in enumerate(cells) if (f"  name{at} is" in warnings) != is_missing[at]]
assert not wrong, f"{len(wrong)} cells, such as:\n{wrong[0]}"
assert any(is_missing) and not all(is_missing)
