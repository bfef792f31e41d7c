"""The cells that made-up notebooks draw on, for each part of the language."""
from .drawn import Theme

# t is set at the top, since no list can take a name away from a `try` that should find none.
DELETIONS = Theme(
    setup=["t = 5"],
    templates=[
        "del {n}",
        "del {v}",
        "del {v}[1:]",
        "del f",
        "t = {n} + {k}",
        "del t",
        "if {m} % 2: del t",
        "{n} = t\ndel t",
        "t = {k}\n{n} += t\ndel t",
        "display(t)",
        "try: {n} += t\nexcept NameError: pass",
        "try: display(t)\nexcept NameError: pass",
        "def f(): return t if {n} < 0 else {k}",
    ],
    results=["t"],
)

PLOT = """\
class Plot:
    rate = {n}
    def __init__(self): self.kg = {m}
    def weigh(self, kg): self.kg += kg
    def total(self): return self.kg * self.rate + {n}"""

CLASSES = Theme(
    setup=[PLOT, "plot = Plot()"],
    templates=[
        PLOT,
        "class Trial(Plot):\n    def total(self): return super().total() * {n}",
        "plot = Plot()",
        "plot = Trial()",
        "plot.weigh({n})",
        "plot.kg = {k}",
        "Plot.rate = {k}",
        "{n} = plot.total()",
        "display(plot.total())",
        "display(Plot().total())",
    ],
    results=["plot.total()"],
)

FURTHER_DOWN = Theme(
    misplaced=[
        "p = 7",
        "r = 3",
        "q = r + 1",
        "us = [0]",
        "import math as lib",
        "def g(x): return x + a",
        "class Scale:\n    def total(self): return b",
    ],
    templates=[
        "{n} = p + {k}",
        "{n} = lib.floor({m} / q)",
        "p += {k}",
        "p += q",
        "{v}.append(q)",
        "us.append({n})",
        "display(p, q, {n})",
        "display(g(p))",
        "display(Scale().total(), us)",
    ],
    results=["p", "us"],
)

ALIASES = Theme(
    setup=["zs = [{k}]"],
    templates=[
        "zs = {v}",
        "{v} = {w}",
        "{v} = zs",
        "if {m} % 2: zs = [{k}]",
        "if {m} % 2: zs = {v}",
        "zs.append({k})",
        "zs += [{k}]",
        "{v} += [{k}]",
        "for row in (xs, ys): row.append({k})",
        "display(zs)",
    ],
    results=["zs"],
)

# Python's other ways of giving one value several names.
SPELLINGS = Theme(
    setup=["zs = [{k}]"],
    templates=[
        "zs = {v} = [{k}]",
        "zs = {v} = {w}",
        "zs, {n} = {v}, {k}",
        "zs, {v} = {v}, zs",
        "[zs, ({v}, {n})] = {w}, ({w}, {k})",
        "zs: list = {v}",
        "display(len(zs := {v}))",
        "{v} = (zs := [{k}])",
        "zs = xs if {m} % 2 else ys",
        "zs = {v} or [{k}]",
        "zs = [{k}]",
        "zs.append({k})",
        "zs += [{k}]",
        "display(zs)",
    ],
    results=["zs"],
)

# `both` holds lists that have names of their own.
COLLECTIONS = Theme(
    setup=["both = [xs, ys]", "named = {{1: xs}}"],
    templates=[
        "both = [{v}, {w}]",
        "both = [[{k}], {v}]",
        "both = [{v}, *both]",
        "if {m} % 2: both = [{v}]",
        "named = {{1: {v}, 2: {w}}}",
        "both, named = [{v}], {{1: {w}}}",
        "for row in both: row.append({k})",
        "for row in named.values(): row[0] += {k}",
        "[row.append({k}) for row in both]",
        "[row.append({k}) for group in [both] for row in group]",
        "both[0].append({k})",
        "named[1][0] = {k}",
        "push(both[-1], {k})",
        "def f():\n    for row in both: row.append({k})\n    return 0",
        "display(f())",
        "display(both, named)",
    ],
    results=["both", "named"],
)

# `both` is a new list of the items of `sheet`, or of lists that have names of their own.
DERIVED = Theme(
    setup=["sheet = [[{k}], [1]]", "both = [xs, ys]"],
    templates=[
        "sheet = [[{k}], [2]]",
        "sheet = [row for row in sheet if row]",
        "both = [row for row in sheet if row[0] >= 0]",
        "both = sheet + [{v}]",
        "both = both + sheet",
        "both += sheet",
        "both = sheet.copy()",
        "both = list(filter(None, both))",
        "if {m} % 2: both = sheet[:]",
        "both.append([{k}])",
        "both[0].append({k})",
        "sheet[-1].append({k})",
        "push(both, [{k}])",
        "push(both[-1], {k})",
        "for row in both: row.append({k})",
        "for row in tuple(sheet): row[0] += {k}",
        "[row.append({k}) for row in both + sheet]",
        "def f():\n    for row in both.copy(): row.append({k})\n    return 0",
        "display(f())",
        "display(both, sheet)",
    ],
    results=["both", "sheet"],
)

# A cell that waits for p reads a shared list, or takes one of its names away.
WAITING_ALIASES = Theme(
    misplaced=["p = 7"],
    setup=["zs = xs", "both = [xs, ys]"],
    templates=[
        "zs = {v}",
        "{v} = {v} + [p]",
        "{n} = sum({v}) + p",
        "{v} = [{k}]",
        "del {v}",
        "zs.append({k})",
        "both[0].append({k})",
        "both[-1].append({k})",
    ],
    results=["zs", "both"],
)

# zs and the other lists may be parts of `book`, and so may `sheet`, which holds lists itself.
BOOK = "book = {{'P': [[{k}], [1]], 'S': [[2], [{k}]]}}"

PARTS = Theme(
    setup=[
        BOOK,
        "tab = 'P'",
        "sheet = book['P']",
        "zs = sheet[0]",
        "both = [xs, ys]",
        "def mark(name, k):\n    row = book[name][0]\n    row.append(k)",
        "def mark_in(v, at):\n    v = v[at]\n    v.append(0)",
    ],
    templates=[
        BOOK,
        "tab = 'S'",
        "if {m} % 2: tab = 'P'",
        "sheet = book['P']",
        "sheet = book['S']",
        "sheet = book[tab]",
        "sheet = [[{k}], [3]]",
        "zs = sheet[0]",
        "zs = sheet[-1]",
        "zs = book[tab][1]",
        "zs, {v} = book['S'][0], sheet[1]",
        "zs = both[0]",
        "zs = zs[:]",
        "if {m} % 2: zs = sheet[1]",
        "{v} = zs",
        "both = [zs, {v}]",
        "both = [sheet[0], book['S'][1]]",
        "for tab in book: sheet = book[tab]",
        "for zs in sheet: pass",
        "for at in range(2):\n    row = sheet[at]\n    row.append({k})",
        "zs.append({k})",
        "zs[0] += {k}",
        "sheet.reverse()",
        "sheet.insert(0, [{k}])",
        "sheet[1].append({k})",
        "book['P'][0].append({k})",
        "both[0].append({k})",
        "push(book[tab][-1], {k})",
        "mark('S', {k})",
        "[mark(name, {k}) for name in book]",
        "mark_in(sheet, 1)",
        "del book",
        "display(book, sheet, zs)",
    ],
    results=["book", "sheet", "zs", "both"],
)

# `+=` changes a list in place, as `*=` does an array, but leaves a number or a text alone.
OPERATORS = Theme(
    setup=[
        BOOK,
        "sheet = book['P']",
        "zs = sheet[0]",
        "both = [xs, ys]",
        "def grow(v, k):\n    v += [k]",
        "def bump(n):\n    n += 1\n    return n",
        "def grow_all(*lists):\n    for v in lists: grow(v, 0)",
    ],
    templates=[
        BOOK,
        "sheet = book['S']",
        "zs = sheet[-1]",
        "zs = {v}",
        "zs = list(zs)",
        "zs += [{k}]",
        "sheet[0] += [{k}]",
        "both[-1] += [{k}]",
        "for row in sheet: row += [{k}]",
        "for zs in book['P']: zs += [{k}]",
        "for at, row in enumerate(both): row += [at]",
        "for row in sheet:\n    row = row + [1]\n    row += [{k}]",
        "last = []\nfor row in sheet:\n    last += [{k}]\n    last = row",
        "def grow(v, k):\n    v += [k]",
        "def grow(v, k):\n    v = v[:]\n    v += [k]",
        "def grow(v, k):\n    row, v = v, []\n    row += [k]",
        "def grow(v, k):\n    if k % 2: v = []\n    v += [k]",
        "grow({v}, {k})",
        "grow(k={k}, v=zs)",
        "grow(book['P'][0], {k})",
        "grow(zs if {m} % 2 else {v}, {k})",
        "grow_all({v}, zs)",
        "[grow(row, {k}) for row in sheet]",
        "list(map(grow, both, [1, 2]))",
        "{n} = bump({m})",
        "def f():\n    global zs\n    zs += [{k}]\n    return 0",
        "def f():\n    for row in sheet: row += [{k}]\n    return 0",
        "def f():\n    grow({v}, {k})\n    return 0",
        "display(f())",
        "display(book, sheet, zs)",
    ],
    results=["book", "sheet", "zs", "both"],
)

# The cells that take a part of `shelf` may wait for it, or for their key.
WAITING_PARTS = Theme(
    misplaced=["shelf = {'P': [1], 'S': [2]}", "slot = 'P'", "p = 7"],
    setup=["zs = [{k}]"],
    templates=[
        "zs = shelf['P']",
        "zs = shelf[slot]",
        "{v} = shelf['S']",
        "zs = zs + [p]",
        "zs += [{k}]",
        "shelf['P'].append({k})",
        "for row in shelf.values(): row += [{k}]",
        "display(zs, p)",
    ],
    results=["shelf", "zs"],
)

# f changes other names, and which ones depends on the cell that defined it.
SIDE_EFFECTS = Theme(
    templates=[
        "def f():\n    {v}.append({k})\n    return 0",
        "def f():\n    global {n}\n    {n} += 1\n    return 0",
        "def f():\n    global {n}\n    {n} = {k}\n    return 0",
        "def push(v, k): return len(v) + k",
        "push({v}, {k})",
        "display(f())",
    ],
)

CUT = """\
class Cut:
    def __init__(self): self.kg = 1
    def weigh(self, kg): self.kg += kg
    def total(self): return self.kg + {n}
    def dried(self): return self"""

# h and the methods of `cuts` get there by way of other values, and a global may be set after that.
ROUTES = Theme(
    setup=[
        "import functools as memo",
        CUT,
        "def new_cut():\n    cut = Cut()\n    return cut",
        "def adder(k): return lambda: {n} + k",
        "def plus(fn):\n    def wrapper(): return fn() + {n}\n    return wrapper",
        "def visit(cut, k): cut.weigh(k)",
        "def each(step, v): step(v, 1)",
        "h = adder(0)",
        "steps = [adder(1)]",
        "cuts = [Cut()]",
    ],
    templates=[
        "h = adder({k})",
        "h = plus(f)",
        "h = memo.lru_cache(maxsize=0)(f)",
        "h = f if {m} % 2 else adder({k})",
        "@plus\ndef h(): return {k}",
        "steps.append(f)",
        "steps[0] = adder({k})",
        "cuts = [Cut() for _ in range(2)]",
        "cuts = [new_cut(), Cut().dried()]",
        "cuts = sorted([new_cut()], key=id)",
        "cuts[0].weigh({k})",
        "for cut in cuts: cut.weigh({k})",
        "[cut.weigh({k}) for cut in cuts]",
        "visit(cuts[-1], {k})",
        "each(push, {v})",
        "list(map(push, [{v}], [{k}]))",
        "{n} = {k}",
        "{n} = h()",
    ],
    results=["h()", "[step() for step in steps]", "[cut.total() for cut in cuts]"],
)

# kernel.py stands in for a table here.
QUERIES = Theme(
    setup=["import helpers.kernel as table", "cond = 'kg > @{n}'", "conds = ['kg > @{n}']"],
    templates=[
        "cond = 'kg > @{n}'",
        "if {m} % 2: cond = 'kg > @{n}'",
        "conds = [cond, 'kg > @{n}']",
        "{n} = table.query(cond) + {k}",
        "display([table.query(text) for text in conds])",
        "def f(): return table.query(cond)",
        "{n} = table.query('kg > @{m}') + {k}",
        "{n} = table.query('kg > @f()') + {k}",
        "display(table.query(expr='kg > @{n}'))",
        "display(table.query(f'{{{k}}} > @{n}'))",
        "display(table.query('kg' + ' > @{n}'))",
        "display(list(map(lambda _: table.query('kg > @{n}'), {v})))",
        "def f(): return table.query('kg > @{n}')",
        "def f({n}={k}): return table.query('kg > @{n}')",
        "def f(): return table.query(f'{{{k}}} > @{n}')",
    ],
    results=["f()"],
)

# f names a global that may be defined further down, and may or may not use it.
LATER_GLOBALS = Theme(
    misplaced=["p = 7"],
    templates=[
        "def f(): return p + {n}",
        "def f(): return p if {n} < 0 else {k}",
        "p += {k}",
        "{n} = f() + {k}",
        "display(f(), {n})",
    ],
    results=["f()"],
)

# Reading `it` uses it up, unless it's a list just then. Each is made from a copy, since what an
# iterator only looks up later can't be seen.
ITERATORS = Theme(
    setup=[
        "import itertools as tools",
        "def count_to(end): yield from range(end)",
        "def evens(end): return filter(None, range(0, end, 2))",
        "it = iter(range({k}))",
        "rest = it",
        "kept = {{'it': iter(range({k}))}}",
    ],
    templates=[
        "it = list({v})",
        "it = map(abs, list({v}))",
        "it = (item + {k} for item in list({v}))",
        "it = count_to({k})",
        "it = tools.islice(range(99), {k})",
        "it = evens({k})",
        "it, rest = tools.tee(range({k}))",
        "kept = {{'it': it}}",
        "kept['it'] = evens({k})",
        "rest = kept['it']",
        "{n} += next(iter(kept['it']), 0)",
        "if {m} % 2: it = list({v})",
        "if {m} % 2: it = reversed(range({k}))",
        "rest = it",
        "{n} = sum(it)",
        "{n} += next(iter(rest), 0)",
        "for {n} in it: break",
        "def f(): return sum(it)",
        "display(f())",
        "display({n}, list(it))",
    ],
    results=["list(it)", "list(rest)", "list(kept['it'])"],
)

# No import takes a setting back, so the first cell to make one sets all that the others do.
SETTINGS = Theme(
    setup=["import conf", "conf.year, conf.env['Y'] = {k}, {k}"],
    templates=[
        "import conf",
        "import conf as other",
        "from conf import env",
        "conf.year = {n}",
        "import conf\nconf.year += {k}",
        "conf.env['Y'] = {n}\nimport conf",
        "other.year = {k}",
        "env['Y'] = {n}",
        "import conf\ndisplay(conf.year)",
        "import conf\n{n} = conf.env['Y']",
        "from conf import env\ndisplay(env)",
        "display(other.year)",
        "def f():\n    import conf\n    return conf.year",
        "display(f())",
    ],
    results=["conf.year", "conf.env"],
)

THEMES = {
    "deletions": DELETIONS,
    "classes": CLASSES,
    "further_down": FURTHER_DOWN,
    "aliases": ALIASES,
    "spellings": SPELLINGS,
    "collections": COLLECTIONS,
    "derived": DERIVED,
    "waiting_aliases": WAITING_ALIASES,
    "parts": PARTS,
    "operators": OPERATORS,
    "waiting_parts": WAITING_PARTS,
    "side_effects": SIDE_EFFECTS,
    "routes": ROUTES,
    "queries": QUERIES,
    "later_globals": LATER_GLOBALS,
    "iterators": ITERATORS,
    "settings": SETTINGS,
}

# Each field of this one has what all of the others have in it.
THEMES["mixed"] = Theme(*(list(dict.fromkeys(sum(lists, []))) for lists in zip(*THEMES.values())))
