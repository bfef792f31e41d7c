#!/usr/bin/env python3
"""Follows the rerun list in real Python, for notebooks that pass their results through files.

To search longer, run this with $PROGRAM set, and give it a number of notebooks.
"""
import random
import sys
from collections import Counter
from multiprocessing import Pool

from helpers.disk import DiskKernel, make_up
from helpers.drawn import broken_rule, describe, sessions_of
from helpers.kernel import check_notebook


def check_session(session):
    """Says how the session ended. A broken rule fails."""
    clean = DiskKernel(session.notebook.sources).run(session.notebook.clean_order)
    inputs = {(at, path) for at, path, writer in clean.needs if writer is None}

    kernel = DiskKernel(session.notebook.sources).run(session.history)
    listed, warnings = check_notebook(kernel.sources, kernel.runs)
    if "Input files were overwritten" in warnings:
        assert session.history != clean.history, describe("7: a clean run is reported", session, listed)
        return "reported"

    kernel.needs.clear()
    kernel.run(listed)
    spoiled = inputs & {(at, path) for at, path, writer in kernel.needs if writer is not None}
    assert not spoiled, describe("9: an overwritten input is read", session, listed)

    listed_after = check_notebook(kernel.sources, kernel.runs)[0] if listed else []
    rule = broken_rule(session, kernel, listed, listed_after)
    assert not rule, describe(rule, session, listed)
    return "mended" if listed else "left alone"


def check_seed(seed):
    rng = random.Random(seed)
    return Counter(map(check_session, sessions_of(make_up(rng), rng)))


if __name__ == "__main__":
    with Pool(4) as pool:
        outcomes = sum(pool.map(check_seed, range(int(sys.argv[1]) if sys.argv[1:] else 60)), Counter())
    assert outcomes["mended"] > outcomes["reported"] > 0, outcomes
    print(dict(outcomes))
