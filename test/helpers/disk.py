"""Makes up notebooks that pass their results through files, and checks sessions with those in memory."""
import io
import os
import sys
from collections import Counter
from multiprocessing import Pool

from .drawn import Notebook, broken_rule, describe
from .kernel import Kernel, check_notebook

SETUP = """\
import os
from pathlib import Path
a, b = 1, 2
name = "x.txt"
def save(): open(name, "w").write(str(a))
def load(): return open("y.txt").read()
def redo():
    save()
    return open(name).read()
"""

# {n} and {m} are numbers, {f} and {g} are paths, and {k} is a constant.
TEMPLATES = [
    "{n} = {k}",
    "{n} += {m}",
    "name = '{x}.txt'",
    "open({f}, 'w').write(str({n} + {k}))",
    "with open({f}, mode='wt') as out: out.write(str({k}))",
    "if {k} % 2: open({f}, 'w').write(str({n}))",
    "open({f}, 'a').write(str({n}))",
    "text = open({f}).read()\nopen({g}, 'w').write(text + '{k}')",
    "open({f}, 'w').write(str({n}))\ndisplay(open({g}).read())",
    "{n} = int('0' + open({f}).read()) % 97",
    "display(open({f}).read())",
    "save()",
    "display(load())",
    "display(redo())",
]

# The last two need a definition that may be anywhere on the page.
PATHS = ["'{x}.txt'", "'./{x}' + '.txt'", "Path('.') / '{x}.txt'", "name"]
PATHS += ["os.path.join(here, '{x}.txt')", "f'{{here}}//{x}.txt'"]


class File(io.StringIO):
    """Saves each write at once."""

    def __init__(self, disk, path):
        super().__init__(disk[path])
        self.disk, self.path = disk, path

    def write(self, text):
        self.disk[self.path] += text


class DiskKernel(Kernel):
    """Has its files in memory, and notes which cell last wrote each, for each cell that needs it."""

    def __init__(self, sources):
        super().__init__(sources)
        self.disk, self.writers, self.needs = {"x.txt": "3", "y.txt": "4"}, {}, []
        self.names["open"] = self.open

    def open(self, path, mode="r"):
        path, at = os.path.normpath(path), self.history[-1]
        if "w" in mode:
            self.disk[path] = ""
        else:
            self.needs.append((at, path, self.writers.get(path)))
        if "r" not in mode:
            self.writers[path] = at
        return File(self.disk, path)


def fill(template, rng):
    f, g = (path.format(x=rng.choice("xy")) for path in rng.choices(PATHS, k=2))
    n, m = rng.choices("ab", k=2)
    return template.format(n=n, m=m, f=f, g=g, x=rng.choice("xy"), k=rng.randrange(100))


def make_up(rng):
    templates = rng.choices(TEMPLATES, k=rng.randrange(2, 8))
    sources = [SETUP] + [fill(template, rng) for template in templates]
    if rng.randrange(2):  # Otherwise the files are inputs.
        sources[0] += "open('x.txt', 'w').write('5'), open('y.txt', 'w').write('6')"
    sources += ["display(a, b)", "display(open('x.txt').read())", "display(load())"]
    at = rng.choice([0, rng.randrange(len(sources))])
    sources.insert(at, "here = '.'")
    return Notebook(sources, [at, *range(at), *range(at + 1, len(sources))])


def check_session(session, kernel_type=DiskKernel, scratch=()):
    """Says how the session ended. A broken rule fails."""
    clean = kernel_type(session.notebook.sources).run(session.notebook.clean_order)
    inputs = {(at, path) for at, path, writer in clean.needs if writer is None}
    kernel = kernel_type(session.notebook.sources).run(session.history)
    listed, warnings = check_notebook(kernel.sources, kernel.runs, scratch)

    def told(rule):
        return f"{describe(rule, session, listed)}, scratch: {scratch}"

    assert not set(listed) & set(scratch), told("10: a scratch cell is listed")
    if "Input files were overwritten" in warnings:
        assert session.history != clean.history, told("7: a clean run is reported")
        return "reported"

    kernel.needs.clear()
    kernel.run(listed)
    spoiled = inputs & {(at, path) for at, path, writer in kernel.needs if writer is not None}
    assert not spoiled, told("9: an overwritten input is read")

    listed_after = check_notebook(kernel.sources, kernel.runs, scratch)[0] if listed else []
    rule = broken_rule(session, kernel, listed, listed_after)
    assert not rule, told(rule)
    return "mended" if listed else "left alone"


def count_outcomes(check_seed, usual_count):
    """Checks as many seeds as the script's argument says, and prints how their sessions ended."""
    seeds = range(int(sys.argv[1]) if sys.argv[1:] else usual_count)
    with Pool(4) as pool:
        outcomes = Counter(outcome for each in pool.map(check_seed, seeds) for outcome in each)
    print(dict(outcomes))
    return outcomes
