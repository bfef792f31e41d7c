"""Makes up notebooks and the sessions in which they're run, and checks NOTES.md's rules on them."""
import random
import re
from multiprocessing import Pool
from typing import NamedTuple

from .kernel import Kernel, check_notebook

# Every global that a template may use.
NAMES = """a b t xs ys zs row f push Plot Trial plot p q r us g Scale lib tools it rest count_to
    both named memo Cut cut cuts new_cut adder plus visit each h steps table book sheet tab
    mark mark_in grow grow_all bump last shelf slot evens kept cond conds conf other env"""
GLOBALS = re.compile(rf"\b(?!f')({'|'.join(NAMES.split())})\b")  # but not the f of an f-string

SETUP = ["a, b = 1, 2", "xs = [1]", "ys = [2]", "def f(): return 0", "def push(v, k): v.append(k)"]

# {n} and {m} are numbers, {v} and {w} are lists, and {k} is a constant. Those that are
# editable end in a value and don't read what they change, so they can be edited and run again.
IS_EDITABLE = {
    "{n} = {k}": True,
    "{n} += {m}": False,
    "{n} = sum({v}) + {k}": True,
    "{n} = f() + {k}": False,
    "def f(): return {n} + {k}": True,
    "if {m} % 2: {n} = {k}": False,
    "for {n} in {v}[1:]: pass": False,
    "{v} = [{n}, {k}]": True,
    "{v} = [item * {n} for item in {v}]": False,
    "{v}.append({n})": False,
    "{v}[0] += {k}": False,
    "push({v}, {k})": False,
    "display({n}, {v})": False,
    "display(f())": False,
}
PLAIN = list(IS_EDITABLE)


class Theme(NamedTuple):
    """The cells that a notebook draws on besides the plain ones."""

    templates: list
    setup: list = []
    results: list = []  # what's displayed at the end, if it still exists
    misplaced: list = []  # definitions that a clean run needs first, but may be anywhere on the page


class Notebook(NamedTuple):
    sources: list
    clean_order: list


def fill(template, rng, numbers="ab"):
    n, m, v, w = *rng.choices(numbers, k=2), *rng.choices(["xs", "ys"], k=2)
    return template.format(n=n, m=m, v=v, w=w, k=rng.randrange(100))


def make_up(theme, rng):
    """Returns a notebook whose clean run has no errors."""
    setup = SETUP + [fill(template, rng) for template in theme.setup]
    sources = theme.misplaced + (setup if rng.randrange(2) else ["\n".join(setup)])

    def add_if_it_runs(source):
        if not Kernel([*sources, source]).run(range(len(sources) + 1)).failed:
            sources.append(source)

    for _ in range(rng.randrange(3, 12)):
        add_if_it_runs(fill(rng.choice(theme.templates if rng.randrange(3) else PLAIN), rng))
    for result in ["a", "b", "xs", "ys", *theme.results]:
        add_if_it_runs(f"display({result})")

    page = list(range(len(theme.misplaced), len(sources)))
    for at in range(len(theme.misplaced)):
        page.insert(rng.randrange(len(page) + 1), at)
    return Notebook([sources[at] for at in page], [page.index(at) for at in range(len(page))])


class Session(NamedTuple):
    notebook: Notebook
    history: list
    promised: list  # the cells whose results rule 5 promises


def sessions_of(notebook, rng):
    clean = notebook.clean_order
    moved = list(clean)
    for _ in range(rng.randrange(1, 4)):
        moved.insert(rng.randrange(len(moved)), moved.pop(rng.randrange(len(moved))))
    skipping = [at for at in moved if rng.randrange(6)]
    again = rng.choice(clean)

    once_each = [clean, moved, skipping, rng.sample(clean, len(clean))]
    if clean != sorted(clean):
        once_each.append(sorted(clean))
    return [
        *(Session(notebook, history, history) for history in once_each),
        Session(notebook, [*clean, again], [at for at in clean if at != again]),
        Session(notebook, clean + rng.choices(clean, k=4), []),
    ]


def lists_together(kernels):
    """Starting the program takes longer than checking a notebook, so this checks many as one.

    Each gets its own names and its own range of run numbers. Two empty cells come first, and keep
    those from being 1, 2, 3 and so on. test/exception.py tries notebooks whose numbers are.
    """
    sources, runs, places, earlier_runs = ["", ""], [2, 1], [None, None], 2
    for index, kernel in enumerate(kernels):
        sources += [GLOBALS.sub(rf"\1_{index}", source) for source in kernel.sources]
        runs += [run and run + earlier_runs for run in kernel.runs]
        places += [(index, at) for at in range(len(kernel.sources))]
        earlier_runs += len(kernel.history)

    lists = [[] for _ in kernels]
    listed, warnings = check_notebook(sources, runs)
    assert "can't parse" not in warnings, warnings
    for position in listed:
        index, at = places[position]
        lists[index].append(at)
    return lists


def broken_rule(session, kernel, listed, listed_after):
    sources, clean_order = session.notebook
    clean = type(kernel)(sources).run(clean_order)
    if session.history == clean_order and listed:
        return "7: a clean run isn't left alone"
    if any(kernel.result(at) != clean.result(at) for at in session.promised):
        return "5: a result isn't that of a clean run"
    if listed_after:
        return f"4: the next list is {listed_after}"


def describe(rule, session, listed):
    cells = dict(enumerate(session.notebook.sources))
    return f"rule {rule}\ncells: {cells}\nran: {session.history}, listed: {listed}"


def check_sessions(sessions):
    kernels = [Kernel(each.notebook.sources).run(each.history) for each in sessions]
    lists = lists_together(kernels)
    for kernel, listed in zip(kernels, lists):
        kernel.run(listed)

    for session, kernel, listed, listed_after in zip(sessions, kernels, lists, lists_together(kernels)):
        rule = broken_rule(session, kernel, listed, listed_after)
        assert not rule, describe(rule, session, listed)


def check_seeds(theme, seeds):
    rngs = map(random.Random, seeds)
    check_sessions([each for rng in rngs for each in sessions_of(make_up(theme, rng), rng)])


def check_themes(themes, seeds):
    batches = [(theme, seeds[at : at + 10]) for theme in themes for at in range(0, len(seeds), 10)]
    with Pool(4) as pool:
        pool.starmap(check_seeds, batches, chunksize=1)
