#!/usr/bin/env python3
"""Misspells each use of a name in turn, in every kind of Python, and expects it to be reported.

It does that again with the name in a query's text.
"""
import ast

from helpers.kernel import check_notebook

SAMPLES = [
    "a = b = [c, *d, (e, -f), {g: h, **i}, {j}, k[l:m:n], o.p, q if r else s, t < u or v]",
    "a[b], c.d = e(f, *g, h=i, **j); k[l] += m; n: o = p; q: r; (s := t); del u[v], w.x",
    "print(f'{a!r:{b}}'); assert c, d; await e; raise f from g",
    "if a: b\nelif c: d\nelse: e",
    "for a[b] in c: d\nelse: e\nwhile f: g\nelse: h\nasync for i in j: k",
    "with a as b, c as d[e]: f\nasync with g: h",
    "try: a\nexcept (b, c) as d: e\nexcept NameError: f\nelse: g\nfinally: h",
    "try: a\nexcept* b: c",
    "match a:\n case b.c | d(e=[f, *g]) if h: i\n case {j.k: l, **m}: n",
    "[a for b in c if d for e in f]; {g: h for i in j}; {k for l[m] in n}; (o for p in q)",
    "f = lambda a=b, *, c=d: e + (lambda: g)(); map(lambda h: i, j); k = [lambda: l, {m: n}]",
    "@a\ndef f(b: c = d, *e: g, h: i = j, **k: l) -> m:\n n: int = o\n yield p\n return q",
    "def f():\n def g(a=b): return [c for d in e]\n class H(i):\n  j = k\n  def l(self): m",
    "async def f():\n global a\n a = await b\n try: c\n except d: e",
    "@a\nclass B(c, d=e):\n f: g = h\n i = [j for k in l]\n m = lambda n: o\n class P(q): r = s",
    "class A:\n @b\n def c(self, d=e): return f\n @staticmethod\n def g(): h.append(i)",
    "from units import *\na(b)",
]

# A pattern can't have a call in it, so `match` only gets the first of these.
SPELLINGS = ["typo{}", 'df.query("kg > @typo{}")']

cells = []
for sample in SAMPLES:
    tree = ast.parse(sample)
    for node in ast.walk(tree):
        if isinstance(node, ast.Name) and isinstance(node.ctx, ast.Load):
            name = node.id
            for spelling in SPELLINGS[:1] if sample.startswith("match") else SPELLINGS:
                node.id = spelling.format(len(cells))
                cells.append(ast.unparse(tree))
            node.id = name

for runs in (range(1, len(cells) + 1), range(len(cells), 0, -1), [None] * len(cells)):
    _, warnings = check_notebook(cells, runs)
    missed = [cell for at, cell in enumerate(cells) if f" typo{at} is defined nowhere" not in warnings]
    assert not missed, "\n\n".join(missed)
