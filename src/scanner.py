"""The Python side of scanner.stet."""
import gc
import symtable
import sys
import warnings
from collections import Counter
from functools import cache
from itertools import pairwise

from cellscan.files import is_file, path_of
from cellscan.flow import CellWalker, is_builtin
from cellscan.imports import Settings, is_settings
from cellscan.magics import parse_cell
from cellscan.page import Page
from cellscan.sharing import key_of
from stet import Usage

# A long chain such as a + b + c is a deep tree, and the walk takes several calls for each level.
sys.setrecursionlimit(20_000)

# Most of what a walk makes is kept to the end, so looking for garbage often only wastes time.
gc.set_threshold(50_000)

# Warnings about an analyst's code, such as a doubtful escape in a string, aren't ours to print.
warnings.simplefilter("ignore")


@cache
def parse(source):
    python, tree = parse_cell(source)
    symtable.symtable(python, "cell", "exec")  # This finds mistakes of scope, which ast allows.
    return tree


def walk_cell(source, page, ran_first=False, repeats=(), may_fail=False):
    """Returns what the cell does, and why it can't be parsed if it can't."""
    walker = CellWalker(page, ran_first, repeats)
    try:
        if may_fail:
            walker.branches([parse(source)], [])
        else:
            walker.visit(parse(source))
    except SyntaxError as error:
        return CellWalker(page), f"line {error.lineno}: {error.msg}" if error.lineno else error.msg
    except ValueError as error:
        return CellWalker(page), str(error)
    except (RecursionError, MemoryError):
        return CellWalker(page), "it is nested too deeply"
    walker.parts_from = page.sharing.end_cell()
    return walker, None


def note_values(walker, page):
    defined = {name for name in walker.defines if not is_builtin(name)}  # No cell waits for those.
    page.paths.end_cell(defined, walker.changes.intersection(needed_names(walker)))
    page.iterators_and_queries.end_cell(defined)


def steady_imports(walkers):
    """The Origin of each name that's only ever set by the same import."""
    origins = {}
    for walker in walkers:
        for name, origin in walker.origins.items():
            origins.setdefault(name, set()).add(origin)
    return {name: found.pop() for name, found in origins.items() if len(found) == 1 and None not in found}


def only_imported(walker, steady):
    """The names that the cell does nothing to, but to give them their one import."""
    imported = {name for name, origin in walker.origins.items() if origin and origin == steady.get(name)}
    return imported - walker.altered


def find_repeats(walkers, scratch_that_ran):
    """Gives each cell's repeated imports of what another cell changes, which supply nothing new."""
    steady, imported_above = steady_imports(walkers), set()
    changers = Counter(name for walker in [*walkers, *scratch_that_ran] for name in walker.altered)
    for walker in walkers:
        repeated = imported_above.intersection(walker.origins)
        yield {name for name in repeated if changers[name] > (1 if name in walker.altered else 0)}
        imported_above.update(name for name in walker.surely_set if name in steady)


def walk_page(sources, run_first, scratch_that_ran=()):
    """Walks the page twice, since a cell may use a function, an import or a value from further down."""
    survey, surveyed = Page(), []
    for source in sources:
        surveyed.append(walk_cell(source, survey)[0])
        note_values(surveyed[-1], survey)
    functions = [entry for entry in survey.functions.first_held.items() if not is_builtin(entry[0])]
    keys = [name for name, places in survey.sharing.places.items() if key_of(places) is not None]
    contents = survey.iterators_and_queries.firsts.items()
    page = Page(functions, survey.imports, keys, survey.paths.firsts, contents)

    walked, defined, awaited, has_wildcard = [], set(), set(), False
    for at, repeats in enumerate(find_repeats(surveyed, scratch_that_ran)):
        walker, syntax_error = walk_cell(sources[at], page, at < run_first, repeats)
        walked.append((walker, syntax_error))
        note_values(walker, page)
        for name in (walker.defines & awaited) - defined:
            page.sharing.hand_up(name)
        defined |= walker.defines
        has_wildcard |= walker.has_wildcard
        if not has_wildcard:  # It would supply them.
            awaited.update(needed_names(walker))
    return walked


def needed_names(walker):
    return [name for name, is_needed in walker.reads.items() if is_needed and not is_file(name)]


def newly_set_by(walker):
    return walker.changes if walker.has_wildcard else walker.defines


def find_side_effects(sources, history, walkers, scratch_walkers, overwritten_by):
    """Walks the cells in the order that they ran, to find what else each changed in its last run."""
    found = [set() for _ in sources]
    if history == list(range(len(sources))) and not scratch_walkers:
        return found

    page, existing = Page(), set()
    for at in history:
        in_turn = scratch_walkers.get(at, walkers[at])
        may_fail = not existing.issuperset(needed_names(in_turn))
        walker, _ = walk_cell(sources[at], page, may_fail=may_fail)
        found[at] = overwritten_by(walker) - in_turn.changes
        if not may_fail:
            existing |= newly_set_by(in_turn)
        existing -= in_turn.deletes
    return found


def add_wildcard_names(walkers):
    """Takes a name to come from the wildcards above it, if no cell above defines it.

    That doesn't count as its only definition, so a name that's defined nowhere is still reported.
    """
    defined_somewhere = set().union(*(walker.defines for walker in walkers))
    mentioned = {name for walker in walkers for name in walker.mentions if not is_builtin(name)}
    defined_above, wildcards, supplying = set(), [], []
    for walker in walkers:
        unexplained = (walker.reads.keys() & mentioned) - defined_above
        for wildcard in wildcards:
            wildcard.changes |= unexplained
            wildcard.origins.update(dict.fromkeys(unexplained))
            wildcard.defines |= unexplained & defined_somewhere
        if unexplained:
            supplying = list(wildcards)
        defined_above |= walker.defines
        if walker.has_wildcard:
            wildcards.append(walker)
    link_wildcards(supplying)


def link_wildcards(wildcards):
    """A wildcard may only hand on a name from the one before it, so it depends on that."""
    for number, (earlier, later) in enumerate(pairwise(wildcards), 1):
        names = f"wildcard {number}'s names"  # The report shows this as it would one name.
        earlier.defines.add(names)
        earlier.changes.add(names)
        later.reads[names] = True


def link_settings(walkers):
    """A cell that uses an import depends on the last cell above that changed it, by whatever name."""
    settings = Settings(set().union(*(walker.changes for walker in walkers)))
    for walker in walkers:
        walker.changes = settings.among(walker.changes)
        changed = set(filter(is_settings, walker.changes))
        walker.defines |= changed
        walker.reads.update(dict.fromkeys(sorted(changed | settings.among(walker.settings)), False))
    return settings


def read_values_handed_on(walkers):
    """A cell that only sometimes sets a name may hand on its earlier value to a cell below."""
    read_below = set()
    for walker in reversed(walkers):
        for name in sorted(walker.changes & read_below):
            walker.read(name, is_needed=False)
        read_below -= walker.surely_set
        read_below.update(walker.reads)


def drop_logs(walkers):
    """A file that cells only add to is ignored."""
    not_logs = set().union(*(walker.not_logs for walker in walkers))
    for walker in walkers:
        for log in set(filter(is_file, walker.changes)) - not_logs:
            walker.changes.remove(log)
            del walker.reads[log]


def link_files(walkers, scratch_that_ran):
    """Returns each cell's inputs, and takes them out of its reads, so none is missing or waited for.

    A cell that only sometimes writes a file may hand on what another left there. So it needs the
    file, unless it's the only writer.
    """
    writers = Counter(file for each in walkers + scratch_that_ran for file in each.changes if is_file(file))
    inputs, written_above = [], set()
    for walker in walkers:
        unsupplied = set(filter(is_file, walker.reads)) - written_above
        needed = (file for file in unsupplied if walker.reads[file] or writers[file] > 1)
        inputs.append(sorted(needed, key=path_of))
        for file in unsupplied:
            del walker.reads[file]
        written = set(filter(is_file, walker.changes))
        walker.defines |= written
        written_above |= written
    return inputs


def walk_scratch_cells(sources, run_first, scratch):
    """They get a walk of their own, since they see the ordinary cells but mustn't be seen by them."""
    walked = walk_page(sources, run_first) if scratch else []
    return {at: walked[at][0] for at in scratch}


def scratch_usage(walker, side_effects):
    mentions = (walker.mentions - walker.defines).union(needed_names(walker))
    return Usage(
        mentions=sorted(name for name in mentions if not is_builtin(name)),
        scratch_defines=walker.defines,
        side_effects=side_effects,
        has_wildcard=walker.has_wildcard,
    )


def scan(sources: list[str], run_first: int, history: list[int], scratch: set[int]) -> list[Usage]:
    scratch_walkers = walk_scratch_cells(sources, run_first, scratch)
    scratch_that_ran = [scratch_walkers[at] for at in scratch.intersection(history)]
    ordinary = ["" if at in scratch else source for at, source in enumerate(sources)]
    walked = walk_page(ordinary, run_first, scratch_that_ran)
    walkers = [walker for walker, _ in walked]
    drop_logs(walkers)
    read_values_handed_on(walkers)
    add_wildcard_names(walkers)
    inputs = link_files(walkers, scratch_that_ran)
    settings, steady = link_settings(walkers), steady_imports(walkers)

    def overwritten_by(walker):
        return settings.among(walker.changes) - only_imported(walker, steady)

    side_effects = find_side_effects(sources, history, walkers, scratch_walkers, overwritten_by)

    usages, set_above, deleted_above = [], set(), set()
    for at, (walker, syntax_error) in enumerate(walked):
        if at in scratch:
            look = scratch_walkers[at]
            usages.append(scratch_usage(look, overwritten_by(look) | side_effects[at]))
            continue
        reads = [name for name, is_needed in walker.reads.items() if is_needed or name in set_above]
        mentions = walker.mentions - set(reads) - walker.defines
        usages.append(
            Usage(
                reads=reads,
                may_be_absent={name for name in reads if name in deleted_above and not walker.reads[name]},
                inputs=inputs[at],
                reads_deleted=list(walker.reads_deleted),
                mentions=sorted(name for name in mentions if not is_builtin(name)),
                defines=walker.defines,
                changes=walker.changes,
                deletes=walker.deletes,
                parts_from=walker.parts_from,
                only_imported=only_imported(walker, steady),
                side_effects=side_effects[at],
                has_wildcard=walker.has_wildcard,
                syntax_error=syntax_error,
            )
        )
        newly_set = newly_set_by(walker)
        set_above |= newly_set
        deleted_above -= newly_set
        deleted_above |= walker.deletes
    return usages
