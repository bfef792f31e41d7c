#!/usr/bin/env python3
"""Checks that a cell of 2,000 of IPython's lines takes about as long as one of ordinary lines."""
import time

from kernel import check_notebook

COUNT = 2000


def seconds_for(source):
    start = time.monotonic()
    _, warnings = check_notebook([f"{source}\ntypo"], [1])
    assert warnings.count("\n    ") == 1 and "typo is defined nowhere" in warnings, warnings
    return time.monotonic() - start


def expect_quick(source):
    """Other tests run alongside, so each try is compared with a fresh one of ordinary lines."""
    for _ in range(3):
        seconds, ordinary = seconds_for(source), seconds_for("print('cuts.csv', len('wheat'))\n" * COUNT)
        if seconds < 4 * ordinary:
            return
    raise AssertionError(f"{source[:40]!r}... took {seconds:.1f} s, and ordinary lines {ordinary:.1f} s")


expect_quick("!cp cuts.csv $HOME\n" * COUNT)
