#!/usr/bin/env python3
"""Checks that a cell of 2,000 of IPython's lines takes about as long as one of ordinary lines."""
import textwrap
import time

from helpers.kernel import check_notebook

COUNT = 2000

LINES = [
    "!cp cuts.csv $HOME",
    "!echo it's (here",
    "!pip install \\\n  pandas",
    "files = !ls",
    "vars()['files'], _ = !ls",
    "%matplotlib inline",
    "%time len('wheat')",
    "%time !ls",
    "%timeit len('wheat')",
    "len?",
    "pip install pandas",
]

# Python that comes first, and mustn't be mistaken for those or hide them.
OPENINGS = [
    "if len('('):  # it's [\n pass\n",
    "n = (7\n % 2\n != 1)\n",
    "n = 7 \\\n % 2\n",
    "text = '''it's\n%time other \\'''\n''' + '#'\n",
    "if len('n = %d'):\n pass\n",
]


def seconds_for(source):
    start = time.monotonic()
    _, warnings = check_notebook([f"{source}\ntypo"], [1])
    assert warnings.count("\n    ") == 1 and "typo is defined nowhere" in warnings, warnings
    return time.monotonic() - start


def expect_quick(source):
    """Other tests run alongside, so each try is compared with a fresh one of ordinary lines."""
    for _ in range(3):
        seconds, ordinary = seconds_for(source), seconds_for("print('cuts.csv', len('wheat'))\n" * COUNT)
        if seconds < 4 * ordinary:
            return
    raise AssertionError(f"{source[:40]!r}... took {seconds:.1f} s, and ordinary lines {ordinary:.1f} s")


sources = [f"{line}\n" * COUNT for line in LINES]
sources += [opening + sources[0] for opening in OPENINGS]
sources += [f"{header}\n{textwrap.indent(sources[0], ' ')}" for header in ("if 1:", "def f():")]
for source in sources:
    expect_quick(source)
