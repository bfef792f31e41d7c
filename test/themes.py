#!/usr/bin/env python3
"""Follows the rerun list in real Python, for notebooks that each dwell on one part of the language.

To search longer, run this with $PROGRAM set, and give it a number of notebooks and some themes.
"""
import sys

from helpers.drawn import check_themes
from helpers.themes import THEMES

if __name__ == "__main__":
    count, *names = sys.argv[1:] or [60]
    check_themes([THEMES[name] for name in names or THEMES], range(int(count)))
