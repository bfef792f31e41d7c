#!/usr/bin/env python3
"""Checks that rules 4 and 5 have no exception but the one in NOTES.md.

That's a call whose function names a global that's only defined further down, in a cell that's among
those at the top that ran as 1, 2, 3 and so on. So here each notebook is checked alone, with its own
run numbers. This takes the same arguments as test/themes.py.
"""
import random
import re
import sys
from collections import Counter

from helpers.drawn import broken_rule, describe, make_up, sessions_of
from helpers.kernel import Kernel, check_notebook
from helpers.themes import THEMES


def calls_above_their_global(sources):
    """The cells that call f while it names p, above the definition of p."""
    calls, names_p = [], False
    for at, source in enumerate(sources):
        if source == "p = 7":
            return calls
        if "def f()" in source:
            names_p = re.search(r"\bp\b", source)
        elif "f()" in source and names_p:
            calls.append(at)
    return []


def ran_first(runs, at):
    """Whether the numbers are 1, 2, 3 and so on, down to this cell or the next that has run."""
    numbers = [run for run in runs if run]
    count = len([run for run in runs[:at] if run]) + 1
    return numbers[:count] == list(range(1, count + 1))


def check_alone(session):
    """Says whether the session kept the rules or met the exception. Anything else fails."""
    kernel = Kernel(session.notebook.sources).run(session.history)
    is_excused = any(ran_first(kernel.runs, at) for at in calls_above_their_global(kernel.sources))
    listed, _ = check_notebook(kernel.sources, kernel.runs)
    kernel.run(listed)
    listed_after, warnings = check_notebook(kernel.sources, kernel.runs) if listed else ([], "")

    rule = broken_rule(session, kernel, listed, listed_after)
    assert not rule or is_excused and not rule.startswith("7"), describe(rule, session, listed)
    assert not listed_after or "p is only defined further down" in warnings, warnings
    return "exception" if rule else "kept"


count, *names = sys.argv[1:] or [15, "later_globals", "deletions", "mixed"]
outcomes = Counter()
for name in names or THEMES:
    for rng in map(random.Random, range(int(count))):
        outcomes.update(map(check_alone, sessions_of(make_up(THEMES[name], rng), rng)))

# If this fails, the exception is gone or the sessions no longer reach it.
assert outcomes["exception"] or sys.argv[1:], outcomes
print(dict(outcomes))
