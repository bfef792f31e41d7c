"""The Python side of scanner.stet."""
import gc
import sys
import warnings

from cellscan.clean_run import CleanRun
from cellscan.names import is_builtin
from cellscan.out_of_turn import ScratchCells, find_side_effects
from cellscan.page_walk import Cell
from stet import Usage

# A long chain such as a + b + c is a deep tree, and the walk takes several calls for each level.
sys.setrecursionlimit(20_000)

# Most of what a walk makes is kept to the end, so looking for garbage often only wastes time.
gc.set_threshold(50_000)

# Warnings about an analyst's code, such as a doubtful escape in a string, aren't ours to print.
warnings.simplefilter("ignore")


def ordinary_usage(cell, side_effects, clean_run):
    return Usage(
        reads=list(cell.reads),
        may_be_absent=cell.may_be_absent,
        inputs=cell.inputs,
        reads_deleted=list(cell.reads_deleted),
        mentions=without_builtins(cell.mentions - cell.reads.keys() - cell.defines),
        defines=cell.defines,
        changes=cell.changes,
        deletes=cell.deletes,
        parts_from=cell.parts_from,
        only_imported=clean_run.only_imported(cell),
        side_effects=side_effects,
        has_wildcard=cell.has_wildcard,
        syntax_error=cell.syntax_error,
    )


def scratch_usage(cell, side_effects, clean_run):
    return Usage(
        mentions=without_builtins((cell.mentions - cell.defines).union(cell.needed_names())),
        scratch_defines=cell.defines,
        side_effects=clean_run.overwritten_by(cell) | side_effects,
        has_wildcard=cell.has_wildcard,
    )


def without_builtins(names):
    return sorted(name for name in names if not is_builtin(name))


def scan(sources: list[str], run_first: int, history: list[int], scratch: set[int]) -> list[Usage]:
    page = {at: Cell(source, ran_first=at < run_first) for at, source in enumerate(sources)}
    scratch_cells = ScratchCells(page, scratch, history)
    ordinary = {at: cell for at, cell in page.items() if at not in scratch}
    clean_run = CleanRun(ordinary, scratch_cells.changed)

    in_turn = clean_run.effects | scratch_cells.effects
    was_clean = history == list(page) and not scratch
    side_effects = {} if was_clean else find_side_effects(page, history, in_turn, clean_run)

    usage_of = dict.fromkeys(ordinary, ordinary_usage) | dict.fromkeys(scratch, scratch_usage)
    return [usage_of[at](in_turn[at], side_effects.get(at, set()), clean_run) for at in page]
