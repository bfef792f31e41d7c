#!/usr/bin/env python3
"""Checks notebooks of 5,000 cells, each of which builds on the value that the one before left."""
import signal

from helpers.kernel import check_notebook

COUNT = 5000

TEMPLATES = [
    "rows = rows + [plot]\nrows[0].clear()",
    "if rows: rows = [row for row in rows if row]",
    "rows = [iter(plot), *iter(rows)]",
]

for template in TEMPLATES:
    signal.alarm(120)  # Quadratic work takes far longer.
    sources = ["rows = [dict()]; plot = dict()"] + [template] * (COUNT - 1)
    assert check_notebook(sources, [COUNT + 1, *range(2, COUNT + 1)]) == (list(range(1, COUNT)), "")
