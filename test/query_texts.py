#!/usr/bin/env python3
"""Gets a query's text to the call in each way. Its names count as if it were written there."""
from itertools import product

from helpers.edits import check_cases
from helpers.kernel import check_notebook

# helpers/kernel.py stands in for a table here.
SETUP = """\
import helpers.kernel as table, textwrap
def same(text): return text
def ask(text): return table.query(text)
def ask_twice(text): return ask(text), ask(text=text)
def ask_each(*texts): return [table.query(text) for text in texts]
class Filter:
    def __init__(self, text): self.text = text
    def rows(self): return table.query(self.text)"""

# Each has a cell that keeps the text, and the way to get it back. In these it's sure to be used.
SURE = [
    ("q_ = TEXT", "q_"),
    ("n_, q_ = 'a@b', TEXT", "q_"),
    ("r_ = TEXT; q_: str = r_", "q_"),
    ("q_ = {'big': TEXT, 'other': 'kg > @other'}", "q_['big']"),
    ("q_ = 'kg > @other', TEXT", "q_[1]"),
    ("q_ = {}; q_['big'] = TEXT", "q_.get('big')"),
    ("q_ = 'kg > @0'\nif table: q_ = TEXT", "q_"),
    ("def f_(): return TEXT", "f_()"),
    ("q_ = same(TEXT)", "q_"),
]

OTHERS = [
    ("q_ = [TEXT]", "q_[-1]"),
    ("q_ = TEXT if table else ''", "q_"),
    ("r_ = TEXT; q_ = 'acres > 0 and ' + r_", "q_"),
    ("q_ = 'acres > 0 and '; q_ += TEXT", "q_"),
    ("q_ = TEXT", "f'acres > 0 and {q_}'"),
    ("q_ = TEXT", "'acres > 0 and %s' % (q_,)"),
    ("q_ = '{} > 0 and {}'.format('acres', TEXT)", "q_"),
    ("q_ = ['acres > 0']; q_.append(TEXT)", "' and '.join(q_)"),
    ("q_ = textwrap.dedent(TEXT).strip()", "q_"),
    ("q_ = TEXT.split(';')", "q_[0]"),
]

CALLS = [
    "display(table.query(OLD))",
    "display(table.query(expr=OLD))",
    "display(ask_twice(OLD))",
    "display(ask_each(OLD))",
    "g_ = Filter(OLD)\ndisplay(g_.rows())",
    "def g_(): return table.query(OLD)\ndisplay(g_())",
    "def g_():\n    text = OLD\n    return table.query(text)\ndef h_(): return g_()\ndisplay(h_())",
]

LOOPS = [
    ("q_ = [TEXT]", "for t_ in q_: display(table.query(t_))"),
    ("pass", "for t_ in ('kg > @0', TEXT): display(table.query(t_))"),
    ("q_ = [TEXT]", "display([table.query(t) for t in sorted(q_ + [])])"),
    ("q_ = [TEXT]", "for _, t_ in enumerate(q_): display(ask(t_))"),
    ("q_ = [TEXT]", "for _, t_ in zip(['@label'], q_): display(table.query(t_))"),
    ("q_ = [('@label', TEXT)]", "for _, t_ in q_: display(table.query(t_))"),
    ("q_ = {'big': TEXT}", "for t_ in q_.values(): display(table.query(t_))"),
    ("q_ = dict(big=TEXT)", "display({n: table.query(t) for n, t in q_.items()})"),
]

OTHER_LOOPS = [
    ("q_ = {'big': TEXT}", "for n_ in q_: display(table.query(q_[n_]))"),
    ("q_ = {TEXT: 'big'}", "for t_, _ in q_.items(): display(table.query(t_))"),
    ("q_ = [t for t in [TEXT, '@other'] if 'kg' in t]", "display(list(map(ask, q_)))"),
    ("q_ = [TEXT]", "display(list(map(table.query, q_)))"),
    ("q_ = [TEXT]", "display(ask_each(*q_))"),
    ("def f_(text=TEXT): return table.query(text)", "display(f_())"),
    ("n_ = 'k'; q_ = f'kg > @{n_}'", "display(table.query(q_))"),
]


def with_calls(routes):
    return [(keeping, call.replace("OLD", old)) for (keeping, old), call in product(routes, CALLS)]


def with_text(text, pairs):
    return [[cell.replace("TEXT", repr(text)) for cell in pair] for pair in pairs]


sure, others = with_calls(SURE) + LOOPS, with_calls(OTHERS) + OTHER_LOOPS
cases = [[f"{keeping}  # spared", call] for keeping, call in with_text("kg > @k", sure + others)]
cases += [
    ["q_ = 'kg > @k'", "q_ = 'kg > @0'", "display(table.query(q_))  # spared"],
    ["q_ = 'kg > @k'", "display(q_)  # spared"],
    ["q_ = {'a': 'kg > @k', 'b': 'kg > @0'}", "display(table.query(q_['b']))  # spared"],
    ["q_ = 'kg > @k'", "def f_(k): return table.query(q_)", "display(f_(1))  # spared"],
    ["def f_(): return k", "q_ = 'kg > @f_()'", "display(table.query(q_))"],
]
check_cases(SETUP, cases)

# A misspelled name is reported, for the cell that makes the call.
sources = [SETUP, *(cell for pair in with_text("kg > @limt", sure) for cell in pair)]
_, warnings = check_notebook(sources, range(1, len(sources) + 1))
for number in range(3, len(sources) + 1, 2):
    assert f"cell {number} [" in warnings, sources[number - 2 : number]
assert warnings.count("limt is defined nowhere") == warnings.count("    ") == len(sure), warnings
