"""The result of walking a cell. A file and a module's settings count as names here."""
from .files import is_file


class Effects:
    """What some code does with the notebook's global names."""

    def __init__(self, syntax_error=None):
        self.syntax_error = syntax_error  # Nothing else is known of a cell that has one.
        # Each name whose earlier value may be used, in order of use, and whether the code needs it.
        # One that isn't needed is an optional read: it only counts if a cell above sets the name.
        self.reads = {}
        self.reads_deleted = {}  # those that it needs after its own `del`, in order of use
        self.mentions = set()  # those that it names, even in a function that isn't called
        self.defines = set()
        self.changes = set()
        self.altered = set()  # those whose value it changes in place
        self.surely_set = set()  # those that it sets in every branch
        self.deletes = set()
        self.parts_from = set()  # those that shared a value with one that it sets or deletes
        self.not_logs = set()  # the files that it reads or writes, and doesn't only add to
        self.origins = {}  # for each name that it sets or deletes, the Origin if it's left an import
        self.settings_used = set()  # those of each import that it uses
        self.has_wildcard = False

        # A walk leaves these for clean_run.py to fill in. scanner.stet says what they are.
        self.inputs = []
        self.may_be_absent = set()

    def needed_names(self):
        return [name for name, is_needed in self.reads.items() if is_needed and not is_file(name)]

    def newly_set(self):
        return self.changes if self.has_wildcard else self.defines
