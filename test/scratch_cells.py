#!/usr/bin/env python3
"""Follows the rerun list in real Python, for notebooks with scratch cells that may do anything.

To search longer, run this with $PROGRAM set, and give it a number of notebooks.
"""
import random
from contextlib import suppress

from helpers import disk, drawn
from helpers.drawn import Notebook, Session, sessions_of
from helpers.themes import THEMES

# A scratch cell has no place in a clean run that waits for a definition further down.
IN_PAGE_ORDER = [theme for theme in THEMES.values() if not theme.misplaced]


class Kernel(disk.DiskKernel):
    def run(self, positions):
        for at in positions:
            with suppress(LookupError, TypeError):  # A scratch cell may have left anything.
                super().run([at])
        return self


def make_up(rng):
    """Returns a notebook whose clean run skips some cells, and the positions of those."""
    if rng.randrange(4):
        theme = rng.choice(IN_PAGE_ORDER)
        sources = drawn.make_up(theme, rng).sources
        looks = [drawn.fill(each, rng) for each in rng.choices(theme.templates + drawn.PLAIN, k=3)]
    else:
        sources, order = disk.make_up(rng)
        sources = [sources[at] for at in order]
        looks = [disk.fill(each, rng) for each in rng.choices(disk.TEMPLATES, k=3)]

    scratch = sorted(rng.sample(range(len(sources) + len(looks)), len(looks)))
    for at, look in zip(scratch, looks):
        sources.insert(at, look)
    return Notebook(sources, [at for at in range(len(sources)) if at not in scratch]), scratch


def sessions_with_scratch(notebook, scratch, rng):
    page = list(range(len(notebook.sources)))
    for _, history, promised in sessions_of(Notebook(notebook.sources, page), rng):
        yield Session(notebook, history, [at for at in promised if at not in scratch])
    for history in notebook.clean_order, [*page, rng.choice(scratch)]:
        yield Session(notebook, history, notebook.clean_order)


def check_seed(seed):
    rng = random.Random(seed)
    notebook, scratch = make_up(rng)
    sessions = sessions_with_scratch(notebook, scratch, rng)
    return [disk.check_session(each, Kernel, scratch) for each in sessions]


if __name__ == "__main__":
    outcomes = disk.count_outcomes(check_seed, usual_count=30)
    assert outcomes["mended"] and outcomes["left alone"] and outcomes["reported"], outcomes
