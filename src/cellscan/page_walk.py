"""Walks the cells of a page from the top, to find the Effects of each in its turn."""
import symtable
from collections import Counter
from functools import cache
from typing import NamedTuple

from .cell_walker import CellWalker
from .effects import Effects
from .magics import parse_cell
from .names import is_builtin
from .page import Page
from .sharing import key_of


class Cell(NamedTuple):
    source: str
    ran_first: bool  # whether no cell below had run when this one did


@cache
def parse(source):
    python, tree = parse_cell(source)
    symtable.symtable(python, "cell", "exec")  # This finds mistakes of scope, which ast allows.
    return tree


def walk_cell(source, page, ran_first=False, repeats=(), may_fail=False):
    """Returns the cell's Effects."""
    walker = CellWalker(page, ran_first, repeats)
    try:
        if may_fail:
            walker.branches([parse(source)], [])
        else:
            walker.visit(parse(source))
    except SyntaxError as error:
        return Effects(syntax_error=f"line {error.lineno}: {error.msg}" if error.lineno else error.msg)
    except ValueError as error:
        return Effects(syntax_error=str(error))
    except (RecursionError, MemoryError):
        return Effects(syntax_error="it is nested too deeply")
    walker.effects.parts_from = page.sharing.end_cell()
    return walker.effects


def note_values(cell, page):
    if not cell.changes:
        return
    defined = {name for name in cell.defines if not is_builtin(name)}  # No cell waits for those.
    page.paths.end_cell(defined, cell.changes.intersection(cell.needed_names()))
    page.iterators_and_queries.end_cell(defined)


def steady_imports(cells):
    """The Origin of each name that's only ever set by the same import."""
    origins = {}
    for cell in cells:
        for name, origin in cell.origins.items():
            origins.setdefault(name, set()).add(origin)
    return {name: found.pop() for name, found in origins.items() if len(found) == 1 and None not in found}


def find_repeats(cells, altered_outside):
    """Gives each cell's repeated imports of what another cell changes, which supply nothing new."""
    steady, imported_above = steady_imports(cells), set()
    changers = Counter(name for cell in cells for name in cell.altered) + Counter(altered_outside)
    for cell in cells:
        repeated = imported_above.intersection(cell.origins)
        yield {name for name in repeated if changers[name] > (1 if name in cell.altered else 0)}
        imported_above.update(name for name in cell.surely_set if name in steady)


def survey(cells):
    """Returns each cell's rough Effects, and a Page that has what's first defined anywhere."""
    seen, surveyed = Page(), []
    for cell in cells:
        surveyed.append(walk_cell(cell.source, seen))
        note_values(surveyed[-1], seen)
    functions = [entry for entry in seen.functions.first_held.items() if not is_builtin(entry[0])]
    keys = [name for name, places in seen.sharing.places.items() if key_of(places) is not None]
    contents = seen.iterators_and_queries.firsts.items()
    return surveyed, Page(functions, seen.imports, keys, seen.paths.firsts, contents)


def walk_page(cells, altered_outside=()):
    """Takes the Cells by position. Returns their Effects so, and the imports that the last one leaves.

    It starts with a survey, since a cell may use a function, an import or a value from further down.
    """
    surveyed, page = survey(cells.values())
    walked, defined, awaited, has_wildcard = {}, set(), set(), False
    for (at, cell), repeats in zip(cells.items(), find_repeats(surveyed, altered_outside)):
        effects = walked[at] = walk_cell(cell.source, page, cell.ran_first, repeats)
        note_values(effects, page)
        for name in (effects.defines & awaited) - defined:
            page.sharing.hand_up(name)
        defined |= effects.defines
        has_wildcard |= effects.has_wildcard
        if not has_wildcard:  # It would supply them.
            awaited.update(effects.needed_names())
    return walked, page.imports
