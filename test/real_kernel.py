#!/usr/bin/env python3
"""Runs made-up notebooks out of order in real Python, and follows the program's rerun list.

Every result then has to be that of a run from the top, with nothing left to report.
"""
import random

from helpers.drawn import IS_EDITABLE, PLAIN, SETUP, fill
from helpers.kernel import Kernel, check_notebook

FIRST_CELL = "\n".join([*SETUP, "c = 3"])
TEMPLATES = [*PLAIN, "display(list(map(lambda item: item + {n}, {v})))"]


def rerun_list(kernel):
    listed, warnings = check_notebook(kernel.sources, kernel.runs)
    assert not warnings and not kernel.failed, (warnings, kernel.sources, kernel.history)
    return listed


def make_up(rng):
    templates = rng.choices(TEMPLATES, k=rng.randrange(2, 10)) + ["display(a, b, c, xs, ys)"]
    return templates, [FIRST_CELL] + [fill(template, rng, numbers="abc") for template in templates]


def expect_mended(kernel, seed):
    clean = Kernel(kernel.sources)
    clean.run(range(len(kernel.sources)))
    assert rerun_list(clean) == [], (seed, kernel.sources)

    kernel.run(rerun_list(kernel))
    assert kernel.shown == clean.shown, (seed, kernel.sources, kernel.runs)
    assert rerun_list(kernel) == [], (seed, kernel.sources, kernel.runs)


def check_out_of_order(seed):
    rng = random.Random(seed)
    templates, sources = make_up(rng)
    everything = range(len(sources))

    kernel = Kernel(sources)
    editable = [at for at, template in enumerate(templates, 1) if IS_EDITABLE.get(template)]
    if editable and seed % 2:
        kernel.run(everything)
        at = rng.choice(editable)
        sources[at] += " + 1" if templates[at - 1].endswith("{k}") else " * 2"
        kernel.run([at])
    else:
        kernel.run([0] + rng.sample(everything[1:], len(templates)))
    expect_mended(kernel, seed)


def check_any_cell_again(seed):
    rng = random.Random(seed)
    _, sources = make_up(rng)
    kernel = Kernel(sources)
    kernel.run([*range(len(sources)), rng.randrange(len(sources))])
    expect_mended(kernel, seed)


for seed in range(100):
    check_out_of_order(seed)
    check_any_cell_again(seed)
