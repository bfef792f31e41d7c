#!/usr/bin/env python3
"""Makes each kind of iterator and list, and keeps it in each way. Only an iterator is made again."""
from itertools import product
from pathlib import Path

from helpers.edits import check_cases

Path("cuts").mkdir(exist_ok=True)
Path("cuts/a.csv").write_text("100\n")

SETUP = """\
import csv, glob, itertools, os
from glob import glob as find, iglob
from itertools import tee
from pathlib import Path
from types import SimpleNamespace
class Countdown:
    def __init__(self): self.left = 2
    def __iter__(self): return self
    def __next__(self):
        if not self.left: raise StopIteration
        self.left -= 1
class Heir(Countdown): pass
class Again:
    def __iter__(self): yield 1
class Box:
    def __init__(self, rows): self.rows = rows
def same(value): return value
def walk(top): return [top]
def count(rows): return sum(1 for _ in rows)"""

ITERATORS = [
    "Path('cuts').glob('*.csv')",
    "Path('cuts').rglob('*.csv')",
    "Path('cuts').iterdir()",
    "Path('cuts/a.csv').open()",
    "glob.iglob('cuts/*')",
    "iglob('cuts/*')",
    "os.walk('cuts')",
    "os.scandir('cuts')",
    "csv.reader(['1'])",
    "zip('ab', 'cd')",
    "(kg for kg in [100])",
    "tee([100])[1]",
    "Countdown()",
    "Heir()",
]

LISTS = [
    "glob.glob('cuts/*')",
    "find('cuts/*')",
    "os.listdir('cuts')",
    "sorted(Path('cuts').glob('*.csv'))",
    "list(tee([100])[0])",
    "[kg for kg in iter([100])]",
    "walk('cuts')",
    "Again()",
]

# Each has a cell that keeps the value, and the way to get it back.
ROUTES = [
    ("a_ = NEW", "a_"),
    ("n_, a_ = 1, NEW", "a_"),
    ("a_, b_ = [NEW for _ in 'ab']", "b_"),
    ("a_, *b_ = NEW, NEW", "b_[0]"),
    ("a_ = {'rows': NEW}", "a_['rows']"),
    ("a_ = dict(rows=NEW)", "a_.get('rows')"),
    ("a_ = [[NEW]] + []", "a_[0][-1]"),
    ("a_ = {name: NEW for name in 'ab'}.copy()", "a_['b']"),
    ("a_ = []; a_.append(NEW)", "a_[0]"),
    ("a_ = []; a_ += [NEW]", "a_[0]"),
    ("a_ = {}; a_['rows'] = NEW", "a_['rows']"),
    ("a_ = {}; a_.update(rows=NEW)", "a_['rows']"),
    ("a_ = {}; b_ = a_; b_['rows'] = NEW", "a_['rows']"),
    ("a_ = SimpleNamespace(); a_.rows = NEW", "a_.rows"),
    ("a_ = Box(NEW)", "a_.rows"),
    ("b_ = {'rows': NEW}; a_ = b_['rows']", "a_"),
    ("b_ = NEW; a_ = [b_]", "a_[0]"),
    ("for _, a_ in {'rows': NEW}.items(): pass", "a_"),
    ("def f_(): return NEW\na_ = f_()", "a_"),
    ("f_ = lambda: NEW\na_ = f_()", "a_"),
    ("def f_():\n    rows = NEW\n    if rows: return rows\ndef g_(): return f_()\na_ = g_()", "a_"),
    ("def f_(): return 1, NEW\nn_, a_ = f_()", "a_"),
    ("def f_(): yield NEW\na_ = list(f_())", "a_[0]"),
    ("def f_():\n    global a_\n    a_ = NEW\nf_()", "a_"),
    ("def f_(rows): rows.append(NEW)\na_ = []; f_(a_)", "a_[0]"),
    ("def f_(): a_.append(NEW)\na_ = []; f_()", "a_[0]"),
    ("class C_:\n    def rows(self): return NEW\nc_ = C_(); a_ = c_.rows()", "a_"),
    ("class C_:\n    @property\n    def rows(self): return NEW\nc_ = C_(); a_ = c_.rows", "a_"),
    ("a_ = same(NEW)", "a_"),
    ("a_ = list(map(same, [NEW]))", "a_[0]"),
]

USES = [["display(k * count(OLD))"], ["def h_(): return count(OLD)", "display(k * h_())"]]

cases = []
for new, (keeping, old), uses in product(ITERATORS + LISTS, ROUTES, USES):
    remark = "  # spared" if new in LISTS else ""
    cases.append([keeping.replace("NEW", new) + remark, *(use.replace("OLD", old) for use in uses)])

cases += [
    ["a_, b_ = tee([100])", "display(k * count(a_))", "display(count(b_))"],
    ["b_ = iter([100])", "a_ = [b_]", "display(count(b_))", "display(k * count(a_[0]))"],
    ["b_ = iter([100])", "a_ = [b_]", "display(k * count(a_[0]))", "display(count(b_))"],
    ["def f_(): return [1], iter([2])", "a_, b_ = f_()  # spared", "display(k * count(a_))"],
    ["b_ = {'n': [1], 'rows': iter([2])}", "a_ = b_['n']  # spared", "display(k * count(a_))"],
]

check_cases(SETUP, cases)
