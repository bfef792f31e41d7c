"""The result of walking a cell. A file and a module's settings count as names here."""
from dataclasses import dataclass, field

from .files import is_file


@dataclass
class Effects:
    """What some code does with the notebook's global names."""

    # Each name whose earlier value may be used, in order of use, and whether the code needs it.
    # One that isn't needed is an optional read: it only counts if a cell above sets the name.
    reads: dict = field(default_factory=dict)
    reads_deleted: dict = field(default_factory=dict)  # those that it needs after its own `del`, in order
    mentions: set = field(default_factory=set)  # those that it names, even in a function it doesn't call
    defines: set = field(default_factory=set)
    changes: set = field(default_factory=set)
    altered: set = field(default_factory=set)  # those whose value it changes in place
    surely_set: set = field(default_factory=set)  # those that it sets in every branch
    deletes: set = field(default_factory=set)
    parts_from: set = field(default_factory=set)  # those that shared a value with one it sets or deletes
    not_logs: set = field(default_factory=set)  # the files that it reads or writes, not just adds to
    origins: dict = field(default_factory=dict)  # each name that it sets or deletes, and any Origin
    settings_used: set = field(default_factory=set)  # those of each import that it uses
    has_wildcard: bool = False
    syntax_error: str | None = None  # Nothing else is known of a cell that has one.

    # A walk leaves these for clean_run.py to fill in. scanner.stet says what they are.
    inputs: list | tuple = ()
    may_be_absent: set | frozenset = frozenset()

    def needed_names(self):
        return [name for name, is_needed in self.reads.items() if is_needed and not is_file(name)]

    def newly_set(self):
        return self.changes if self.has_wildcard else self.defines
