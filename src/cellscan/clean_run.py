"""Works out what the ordinary cells need of each other, which no walk of one cell can tell."""
from collections import Counter
from itertools import pairwise
from typing import NamedTuple

from .files import is_file, path_of
from .imports import Settings, is_settings
from .names import is_builtin
from .page_walk import steady_imports, walk_page


class ChangedOutside(NamedTuple):
    """What has been changed in the kernel or on the disk by cells that a clean run skips."""

    altered: set  # the names whose value was changed in place
    files: set


class CleanRun:
    def __init__(self, page, changed_outside):
        """Takes the ordinary Cells by position, and keeps the Effects of each in `effects`."""
        self.effects, imports = walk_page(page, changed_outside.altered)
        cells = list(self.effects.values())

        # Each pass edits the Effects, and its comment says why it comes where it does.

        # This is first, so that no other pass takes a log for a file that's needed.
        drop_logs(cells)
        # This adds optional reads, of names, files and settings, which all of those below act on.
        read_values_handed_on(cells, imports)
        # Both of these add to the end of a cell's reads, and the report goes by the order of those.
        add_wildcard_names(cells)
        self.settings = link_settings(cells)
        # This only touches files, which those two leave alone.
        link_files(cells, changed_outside.files)
        # These are last, since they go by all that the cells have been found to set.
        settle_optional_reads(cells)
        self.steady_imports = steady_imports(cells)

    def only_imported(self, cell):
        """The names that the cell does nothing to, but to give them their one import."""
        steady = self.steady_imports
        same = {name for name, origin in cell.origins.items() if origin and origin == steady.get(name)}
        return same - cell.altered

    def overwritten_by(self, cell):
        """What a cell with these Effects doesn't leave as it was."""
        return self.settings.among(cell.changes) - self.only_imported(cell)


def drop_logs(cells):
    """A file that cells only add to is ignored."""
    not_logs = set().union(*(cell.not_logs for cell in cells))
    for cell in cells:
        for log in set(filter(is_file, cell.changes)) - not_logs:
            cell.changes.remove(log)
            del cell.reads[log]


def read_values_handed_on(cells, imports):
    """A cell that only sometimes sets a name may hand on its earlier value to a cell below."""
    read_below = set()
    for cell in reversed(cells):
        for name in sorted(cell.changes & read_below):
            if name in imports:
                cell.settings_used.add(imports[name].settings)
            if name not in cell.surely_set:
                cell.reads.setdefault(name, False)
        read_below -= cell.surely_set
        read_below.update(cell.reads)


def add_wildcard_names(cells):
    """Takes a name to come from the wildcards above it, if no cell above defines it.

    That doesn't count as its only definition, so a name that's defined nowhere is still reported.
    """
    defined_somewhere = set().union(*(cell.defines for cell in cells))
    mentioned = {name for cell in cells for name in cell.mentions if not is_builtin(name)}
    defined_above, wildcards, supplying = set(), [], []
    for cell in cells:
        unexplained = (cell.reads.keys() & mentioned) - defined_above
        for wildcard in wildcards:
            wildcard.changes |= unexplained
            wildcard.origins.update(dict.fromkeys(unexplained))
            wildcard.defines |= unexplained & defined_somewhere
        if unexplained:
            supplying = list(wildcards)
        defined_above |= cell.defines
        if cell.has_wildcard:
            wildcards.append(cell)
    link_wildcards(supplying)


def link_wildcards(wildcards):
    """A wildcard may only hand on a name from the one before it, so it depends on that."""
    for number, (earlier, later) in enumerate(pairwise(wildcards), 1):
        names = f"wildcard {number}'s names"  # The report shows this as it would one name.
        earlier.defines.add(names)
        earlier.changes.add(names)
        later.reads[names] = True


def link_settings(cells):
    """A cell that uses an import depends on the last cell above that changed it, by whatever name."""
    settings = Settings(set().union(*(cell.changes for cell in cells)))
    for cell in cells:
        cell.changes = settings.among(cell.changes)
        changed = set(filter(is_settings, cell.changes))
        cell.defines |= changed
        cell.reads.update(dict.fromkeys(sorted(changed | settings.among(cell.settings_used)), False))
    return settings


def link_files(cells, written_outside):
    """Moves each cell's inputs out of its reads, so that none is missing or waited for.

    A cell that only sometimes writes a file may hand on what another left there. So it needs the
    file, unless it's the only writer.
    """
    writers = Counter(file for cell in cells for file in cell.changes if is_file(file))
    writers.update(written_outside)
    written_above = set()
    for cell in cells:
        unsupplied = set(filter(is_file, cell.reads)) - written_above
        needed = (file for file in unsupplied if cell.reads[file] or writers[file] > 1)
        cell.inputs = sorted(needed, key=path_of)
        for file in unsupplied:
            del cell.reads[file]
        written = set(filter(is_file, cell.changes))
        cell.defines |= written
        written_above |= written


def settle_optional_reads(cells):
    """Drops those of names that no cell above sets, and notes those of names that one has deleted."""
    set_above, deleted_above = set(), set()
    for cell in cells:
        optional = {name for name, is_needed in cell.reads.items() if not is_needed}
        for name in optional - set_above:
            del cell.reads[name]
        cell.may_be_absent = optional & set_above & deleted_above
        set_above |= cell.newly_set()
        deleted_above -= cell.newly_set()
        deleted_above |= cell.deletes
