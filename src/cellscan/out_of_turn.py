"""Finds the changes that a clean run doesn't make: those of scratch cells, and of runs out of turn."""
from .clean_run import ChangedOutside
from .files import is_file
from .page import Page
from .page_walk import walk_cell, walk_page


class ScratchCells:
    """They see the ordinary cells but mustn't be seen by them, so they get a walk of their own."""

    def __init__(self, page, positions, history):
        walked = walk_page(page)[0] if positions else {}
        self.effects = {at: walked[at] for at in positions}
        ran = [self.effects[at] for at in positions.intersection(history)]
        self.changed = ChangedOutside(
            altered={name for cell in ran for name in cell.altered},
            files={file for cell in ran for file in cell.changes if is_file(file)},
        )


def find_side_effects(page, history, in_turn, clean_run):
    """Walks the cells in the order that they ran, to find what else each changed in its last run.

    `in_turn` has each cell's Effects in its own place on the page.
    """
    found, kernel, existing = {}, Page(), set()
    for at in history:
        may_fail = not existing.issuperset(in_turn[at].needed_names())
        as_run = walk_cell(page[at].source, kernel, may_fail=may_fail)
        found[at] = clean_run.overwritten_by(as_run) - in_turn[at].changes
        if not may_fail:
            existing |= in_turn[at].newly_set()
        existing -= in_turn[at].deletes
    return found
