"""The Python side of scanner.stet."""
import gc
import symtable
import sys
import warnings
from collections import Counter
from functools import cache
from itertools import pairwise

from cellscan.cell_walker import CellWalker
from cellscan.effects import Effects
from cellscan.files import is_file, path_of
from cellscan.imports import Settings, is_settings
from cellscan.magics import parse_cell
from cellscan.names import is_builtin
from cellscan.page import Page
from cellscan.sharing import key_of
from stet import Usage

# A long chain such as a + b + c is a deep tree, and the walk takes several calls for each level.
sys.setrecursionlimit(20_000)

# Most of what a walk makes is kept to the end, so looking for garbage often only wastes time.
gc.set_threshold(50_000)

# Warnings about an analyst's code, such as a doubtful escape in a string, aren't ours to print.
warnings.simplefilter("ignore")


@cache
def parse(source):
    python, tree = parse_cell(source)
    symtable.symtable(python, "cell", "exec")  # This finds mistakes of scope, which ast allows.
    return tree


def walk_cell(source, page, ran_first=False, repeats=(), may_fail=False):
    """Returns the cell's Effects."""
    walker = CellWalker(page, ran_first, repeats)
    try:
        if may_fail:
            walker.branches([parse(source)], [])
        else:
            walker.visit(parse(source))
    except SyntaxError as error:
        return Effects(syntax_error=f"line {error.lineno}: {error.msg}" if error.lineno else error.msg)
    except ValueError as error:
        return Effects(syntax_error=str(error))
    except (RecursionError, MemoryError):
        return Effects(syntax_error="it is nested too deeply")
    walker.effects.parts_from = page.sharing.end_cell()
    return walker.effects


def note_values(cell, page):
    defined = {name for name in cell.defines if not is_builtin(name)}  # No cell waits for those.
    page.paths.end_cell(defined, cell.changes.intersection(cell.needed_names()))
    page.iterators_and_queries.end_cell(defined)


def steady_imports(cells):
    """The Origin of each name that's only ever set by the same import."""
    origins = {}
    for cell in cells:
        for name, origin in cell.origins.items():
            origins.setdefault(name, set()).add(origin)
    return {name: found.pop() for name, found in origins.items() if len(found) == 1 and None not in found}


def only_imported(cell, steady):
    """The names that the cell does nothing to, but to give them their one import."""
    imported = {name for name, origin in cell.origins.items() if origin and origin == steady.get(name)}
    return imported - cell.altered


def find_repeats(cells, scratch_that_ran):
    """Gives each cell's repeated imports of what another cell changes, which supply nothing new."""
    steady, imported_above = steady_imports(cells), set()
    changers = Counter(name for cell in [*cells, *scratch_that_ran] for name in cell.altered)
    for cell in cells:
        repeated = imported_above.intersection(cell.origins)
        yield {name for name in repeated if changers[name] > (1 if name in cell.altered else 0)}
        imported_above.update(name for name in cell.surely_set if name in steady)


def walk_page(sources, run_first, scratch_that_ran=()):
    """Walks the page twice, since a cell may use a function, an import or a value from further down."""
    survey, surveyed = Page(), []
    for source in sources:
        surveyed.append(walk_cell(source, survey))
        note_values(surveyed[-1], survey)
    functions = [entry for entry in survey.functions.first_held.items() if not is_builtin(entry[0])]
    keys = [name for name, places in survey.sharing.places.items() if key_of(places) is not None]
    contents = survey.iterators_and_queries.firsts.items()
    page = Page(functions, survey.imports, keys, survey.paths.firsts, contents)

    walked, defined, awaited, has_wildcard = [], set(), set(), False
    for at, repeats in enumerate(find_repeats(surveyed, scratch_that_ran)):
        cell = walk_cell(sources[at], page, at < run_first, repeats)
        walked.append(cell)
        note_values(cell, page)
        for name in (cell.defines & awaited) - defined:
            page.sharing.hand_up(name)
        defined |= cell.defines
        has_wildcard |= cell.has_wildcard
        if not has_wildcard:  # It would supply them.
            awaited.update(cell.needed_names())
    return walked, page.imports


def find_side_effects(sources, history, cells, scratch_cells, overwritten_by):
    """Walks the cells in the order that they ran, to find what else each changed in its last run."""
    found = [set() for _ in sources]
    if history == list(range(len(sources))) and not scratch_cells:
        return found

    page, existing = Page(), set()
    for at in history:
        in_turn = scratch_cells.get(at, cells[at])
        may_fail = not existing.issuperset(in_turn.needed_names())
        cell = walk_cell(sources[at], page, may_fail=may_fail)
        found[at] = overwritten_by(cell) - in_turn.changes
        if not may_fail:
            existing |= in_turn.newly_set()
        existing -= in_turn.deletes
    return found


def add_wildcard_names(cells):
    """Takes a name to come from the wildcards above it, if no cell above defines it.

    That doesn't count as its only definition, so a name that's defined nowhere is still reported.
    """
    defined_somewhere = set().union(*(cell.defines for cell in cells))
    mentioned = {name for cell in cells for name in cell.mentions if not is_builtin(name)}
    defined_above, wildcards, supplying = set(), [], []
    for cell in cells:
        unexplained = (cell.reads.keys() & mentioned) - defined_above
        for wildcard in wildcards:
            wildcard.changes |= unexplained
            wildcard.origins.update(dict.fromkeys(unexplained))
            wildcard.defines |= unexplained & defined_somewhere
        if unexplained:
            supplying = list(wildcards)
        defined_above |= cell.defines
        if cell.has_wildcard:
            wildcards.append(cell)
    link_wildcards(supplying)


def link_wildcards(wildcards):
    """A wildcard may only hand on a name from the one before it, so it depends on that."""
    for number, (earlier, later) in enumerate(pairwise(wildcards), 1):
        names = f"wildcard {number}'s names"  # The report shows this as it would one name.
        earlier.defines.add(names)
        earlier.changes.add(names)
        later.reads[names] = True


def link_settings(cells):
    """A cell that uses an import depends on the last cell above that changed it, by whatever name."""
    settings = Settings(set().union(*(cell.changes for cell in cells)))
    for cell in cells:
        cell.changes = settings.among(cell.changes)
        changed = set(filter(is_settings, cell.changes))
        cell.defines |= changed
        cell.reads.update(dict.fromkeys(sorted(changed | settings.among(cell.settings_used)), False))
    return settings


def read_values_handed_on(cells, imports):
    """A cell that only sometimes sets a name may hand on its earlier value to a cell below."""
    read_below = set()
    for cell in reversed(cells):
        for name in sorted(cell.changes & read_below):
            if name in imports:
                cell.settings_used.add(imports[name].settings)
            if name not in cell.surely_set:
                cell.reads.setdefault(name, False)
        read_below -= cell.surely_set
        read_below.update(cell.reads)


def drop_logs(cells):
    """A file that cells only add to is ignored."""
    not_logs = set().union(*(cell.not_logs for cell in cells))
    for cell in cells:
        for log in set(filter(is_file, cell.changes)) - not_logs:
            cell.changes.remove(log)
            del cell.reads[log]


def link_files(cells, scratch_that_ran):
    """Returns each cell's inputs, and takes them out of its reads, so none is missing or waited for.

    A cell that only sometimes writes a file may hand on what another left there. So it needs the
    file, unless it's the only writer.
    """
    writers = Counter(file for each in cells + scratch_that_ran for file in each.changes if is_file(file))
    inputs, written_above = [], set()
    for cell in cells:
        unsupplied = set(filter(is_file, cell.reads)) - written_above
        needed = (file for file in unsupplied if cell.reads[file] or writers[file] > 1)
        inputs.append(sorted(needed, key=path_of))
        for file in unsupplied:
            del cell.reads[file]
        written = set(filter(is_file, cell.changes))
        cell.defines |= written
        written_above |= written
    return inputs


def walk_scratch_cells(sources, run_first, scratch):
    """They get a walk of their own, since they see the ordinary cells but mustn't be seen by them."""
    walked = walk_page(sources, run_first)[0] if scratch else []
    return {at: walked[at] for at in scratch}


def scratch_usage(cell, side_effects):
    mentions = (cell.mentions - cell.defines).union(cell.needed_names())
    return Usage(
        mentions=sorted(name for name in mentions if not is_builtin(name)),
        scratch_defines=cell.defines,
        side_effects=side_effects,
        has_wildcard=cell.has_wildcard,
    )


def scan(sources: list[str], run_first: int, history: list[int], scratch: set[int]) -> list[Usage]:
    scratch_cells = walk_scratch_cells(sources, run_first, scratch)
    scratch_that_ran = [scratch_cells[at] for at in scratch.intersection(history)]
    ordinary = ["" if at in scratch else source for at, source in enumerate(sources)]
    cells, imports = walk_page(ordinary, run_first, scratch_that_ran)
    drop_logs(cells)
    read_values_handed_on(cells, imports)
    add_wildcard_names(cells)
    inputs = link_files(cells, scratch_that_ran)
    settings, steady = link_settings(cells), steady_imports(cells)

    def overwritten_by(cell):
        return settings.among(cell.changes) - only_imported(cell, steady)

    side_effects = find_side_effects(sources, history, cells, scratch_cells, overwritten_by)

    usages, set_above, deleted_above = [], set(), set()
    for at, cell in enumerate(cells):
        if at in scratch:
            look = scratch_cells[at]
            usages.append(scratch_usage(look, overwritten_by(look) | side_effects[at]))
            continue
        reads = [name for name, is_needed in cell.reads.items() if is_needed or name in set_above]
        mentions = cell.mentions - set(reads) - cell.defines
        usages.append(
            Usage(
                reads=reads,
                may_be_absent={name for name in reads if name in deleted_above and not cell.reads[name]},
                inputs=inputs[at],
                reads_deleted=list(cell.reads_deleted),
                mentions=sorted(name for name in mentions if not is_builtin(name)),
                defines=cell.defines,
                changes=cell.changes,
                deletes=cell.deletes,
                parts_from=cell.parts_from,
                only_imported=only_imported(cell, steady),
                side_effects=side_effects[at],
                has_wildcard=cell.has_wildcard,
                syntax_error=cell.syntax_error,
            )
        )
        newly_set = cell.newly_set()
        set_above |= newly_set
        deleted_above -= newly_set
        deleted_above |= cell.deletes
    return usages
