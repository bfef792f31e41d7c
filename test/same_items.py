#!/usr/bin/env python3
"""Makes a list from another's items in each way, and changes either one in each way."""
from itertools import product

from helpers.edits import check_cases

SETUP = """\
import copy, itertools, json
from collections import deque
from itertools import chain as joined
class Plot(dict):
    def dry(self, rate): self['kg'] *= rate
def dry(p): p['kg'] *= k
def dry_all(rows):
    for p in rows: dry(p)
def dry_first(rows): rows[0]['kg'] *= k
def dry_each(*rows): dry_all(rows)
def add(rows): rows.append({'kg': k})"""

WRITTEN = "a_ = [{'kg': 100}, {'kg': 7}]; b_ = [{'kg': 40}]"
FILLED = "a_ = []; a_.append({'kg': 100}); b_ = [{'kg': 40} for _ in 'ab']"
LOADED = """a_ = json.loads('[{"kg": 100}]'); b_ = json.loads('[{"kg": 40}]')"""
OBJECTS = "a_ = [Plot(kg=100)]; b_ = [Plot(kg=40)]"

LISTS = [
    "[q for q in a_ if q['kg']]",
    "[q for rows in (a_, b_) for q in rows]",
    "[q for q in [r for r in a_ + b_ if r] if q]",
    "[q if q['kg'] else {} for _, q in enumerate(a_)]",
    "a_ + b_",
    "[] + b_ + a_[:1]",
    "sum([a_, b_], [])",
    "[*filter(None, a_), *b_]",
    "a_.copy()",
    "copy.copy(a_)",
    "a_[:]",
    "list(a_)",
    "sorted(a_ + b_, key=len)",
    "list({at: q for at, q in enumerate(a_)}.values())",
    "a_.copy() if b_ else []",
    "list(reversed(a_))",
]

OTHERS = [
    "tuple(a_)",
    "deque(a_)",
    "iter(a_)",
    "(q for q in a_ if q['kg'])",
    "filter(None, a_)",
    "itertools.chain(a_, b_)",
    "joined(b_, a_)",
    "joined.from_iterable([a_, b_])",
    "itertools.islice(a_, 1)",
    "itertools.takewhile(len, a_)",
]

LOOPS = [
    "for p_ in NEW: p_['kg'] *= k",
    "for _, p_ in enumerate(NEW): dry(p_)",
    "[p.update(kg=p['kg'] * k) for p in NEW]",
    "dry_all(NEW)",
    "dry_each(*NEW)",
    "list(map(dry, NEW))",
    "def f_():\n    for p in NEW: p['kg'] *= k\nf_()",
]

cases, results = [], ["display(a_)", "display(b_)"]


def add_cases(originals, made, changes):
    for original, new, change in product(originals, made, changes):
        cases.append([original, change.replace("NEW", f"({new})"), *results])
        cases.append([original, f"c_ = {new}", change.replace("NEW", "c_"), *results])


add_cases([WRITTEN, LOADED], LISTS + OTHERS, LOOPS)
add_cases([FILLED], LISTS, [LOOPS[0], "dry_first(NEW)"])
add_cases([OBJECTS], LISTS + OTHERS, ["for p_ in NEW: p_.dry(k)"])

for original, new in product([WRITTEN, LOADED], LISTS):
    # A change to the old list's items shows in the new one.
    cases.append([original, f"c_ = {new}", "for p_ in a_: p_['kg'] *= k", "display(c_)"])

    # Neither has anything else of the other's.
    for change in "c_.append(k)", "c_[0] = k", "c_ += [k]", "add(c_)":
        cases.append([original, f"c_ = {new}", change, "display(c_)", "display(a_, b_)  # spared"])

for joining in "c_ += a_", "c_.extend(a_)":
    cases.append([WRITTEN, "c_ = []", joining, "c_[0]['kg'] *= k", *results])
for fresh in "dict(q)", "{**q}", "q.copy()", "{'kg': q['kg']}":
    cases.append([WRITTEN, f"c_ = [{fresh} for q in a_]", "dry_all(c_)", "display(a_)  # spared"])
cases.append([WRITTEN, "c_ = [q['kg'] for q in a_]", "c_[0] *= k", "display(a_)  # spared"])
cases.append([WRITTEN, "p_ = {'kg': 1}", "c_ = a_ + [p_]", "dry(p_)", "display(c_)"])
cases.append(["a_ = [1, 2]", "c_ = a_.copy()", "c_[0] *= k", "display(a_)  # spared"])

check_cases(SETUP, cases)
