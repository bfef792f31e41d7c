#!/usr/bin/env python3
"""Runs made-up notebooks out of order in real Python, and follows the program's rerun list.

Every result then has to be that of a run from the top, with nothing left to report.
"""
import random

from helpers.kernel import Kernel, check_notebook

SETUP = """\
a, b, c = 1, 2, 3
xs, ys = [1], [2]
def f(): return 0
def push(items, item): items.append(item)
"""

# These don't read what they change, so they can be edited and run again.
ASSIGNMENTS = ["{n} = {k}", "{v} = [{n}, {k}]", "{n} = sum({v}) + {k}", "def f(): return {n} + {k}"]

OTHERS = [
    "{n} += {m}",
    "{n} = f() + {k}",
    "{v}.append({n})",
    "{v}[0] += {k}",
    "push({v}, {k})",
    "if {m} % 2: {n} = {k}",
    "for {n} in {v}[1:]: pass",
    "{v} = [item * {n} for item in {v}]",
    "display({n}, {v})",
    "display(f())",
    "display(list(map(lambda item: item + {n}, {v})))",
]


def fill(template, rng):
    n, m, v = rng.choice("abc"), rng.choice("abc"), rng.choice(["xs", "ys"])
    return template.format(n=n, m=m, v=v, k=rng.randrange(100))


def rerun_list(kernel):
    listed, warnings = check_notebook(kernel.sources, kernel.runs)
    assert not warnings and not kernel.failed, (warnings, kernel.sources, kernel.history)
    return listed


def make_up(rng):
    templates = rng.choices(ASSIGNMENTS + OTHERS, k=rng.randrange(2, 10)) + ["display(a, b, c, xs, ys)"]
    return templates, [SETUP] + [fill(template, rng) for template in templates]


def expect_mended(kernel, seed):
    clean = Kernel(kernel.sources)
    clean.run(range(len(kernel.sources)))
    assert rerun_list(clean) == [], (seed, kernel.sources)

    kernel.run(rerun_list(kernel))
    assert kernel.shown == clean.shown, (seed, kernel.sources, kernel.runs)
    assert rerun_list(kernel) == [], (seed, kernel.sources, kernel.runs)


def check_out_of_order(seed):
    rng = random.Random(seed)
    templates, sources = make_up(rng)
    everything = range(len(sources))

    kernel = Kernel(sources)
    editable = [at for at, template in enumerate(templates, 1) if template in ASSIGNMENTS]
    if editable and seed % 2:
        kernel.run(everything)
        at = rng.choice(editable)
        sources[at] += " + 1" if templates[at - 1].endswith("{k}") else " * 2"
        kernel.run([at])
    else:
        kernel.run([0] + rng.sample(everything[1:], len(templates)))
    expect_mended(kernel, seed)


def check_any_cell_again(seed):
    rng = random.Random(seed)
    _, sources = make_up(rng)
    kernel = Kernel(sources)
    kernel.run([*range(len(sources)), rng.randrange(len(sources))])
    expect_mended(kernel, seed)


for seed in range(100):
    check_out_of_order(seed)
    check_any_cell_again(seed)
