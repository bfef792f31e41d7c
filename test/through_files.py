#!/usr/bin/env python3
"""Follows the rerun list in real Python, for notebooks that pass their results through files.

To search longer, run this with $PROGRAM set, and give it a number of notebooks.
"""
import random

from helpers.disk import check_session, count_outcomes, make_up
from helpers.drawn import sessions_of


def check_seed(seed):
    rng = random.Random(seed)
    return [check_session(each) for each in sessions_of(make_up(rng), rng)]


if __name__ == "__main__":
    outcomes = count_outcomes(check_seed, usual_count=60)
    assert outcomes["mended"] > outcomes["reported"] > 0, outcomes
