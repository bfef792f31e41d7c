"""Notes which global names are read, set and deleted, and in which branches."""
import builtins
import re
from contextlib import contextmanager

from .files import WRITEFILE
from .quoted import MAY_READ

# `site` and IPython add these to Python's own.
BUILTINS = set(dir(builtins)) | set(
    "exit quit help copyright credits license display get_ipython In Out _ __ ___ __builtins__".split()
) | {MAY_READ, WRITEFILE}

# IPython keeps earlier inputs and results in names such as _i3 and _3.
HISTORY_NAME = re.compile(r"_i?\d+|_i{1,3}|_[iod]h")


def is_builtin(name):
    return name in BUILTINS or HISTORY_NAME.fullmatch(name) is not None


class NameTracker:
    def __init__(self, walker):
        self.page, self.scope, self.effects = walker.page, walker.scope, walker.effects
        self.maybe_set = set()  # set in some branch that leads to this point
        self.surely_deleted = set()  # deleted in every such branch
        self.is_conditional = False
        self.expects_name_error = False

    def use(self, name):
        """Notes a name that's written out in the code, and needed there."""
        self.effects.mentions.add(name)
        self.read(name)

    def read(self, name, is_needed=True):
        effects = self.effects
        if name in self.page.imports:
            effects.settings_used.add(self.page.imports[name].settings)
        is_needed = is_needed and not is_builtin(name) and not self.expects_name_error
        if is_needed and name in self.surely_deleted:
            effects.reads_deleted[name] = None
        if name in effects.surely_set:
            return
        if name in self.maybe_set or effects.has_wildcard:
            is_needed = False
        effects.reads[name] = is_needed or effects.reads.get(name, False)

    def change(self, name):
        self.effects.changes.add(name)
        self.effects.origins[name] = None

    def bind(self, name, is_update=False, functions=()):
        if self.scope.class_members is not None:
            self.scope.class_members.add(name)
            self.scope.methods.extend(functions)
        if self.scope.is_local(name):
            return
        self.page.forget(name)
        self.page.functions.set(name, functions, may_keep_old=self.is_conditional or is_update)
        if not is_update or name not in self.effects.reads or is_builtin(name):
            self.effects.defines.add(name)
        self.change(name)
        self.effects.surely_set.add(name)
        self.maybe_set.add(name)
        self.effects.deletes.discard(name)
        self.surely_deleted.discard(name)

    def delete(self, name):
        # A conditional `del` is usually there to clear a name that may not exist.
        self.effects.mentions.add(name)
        self.read(name, is_needed=not self.is_conditional)
        self.change(name)
        self.page.forget(name)
        self.surely_deleted.add(name)
        if not self.is_conditional:
            self.effects.deletes.add(name)

    def may_have_set(self, names):
        self.maybe_set |= names
        self.surely_deleted -= names

    def assign_globals_of(self, function):
        """Notes that the function may run here."""
        for name in function.assigns:
            self.change(name)
            self.page.sharing.doubt_literal(name)
        self.page.paths.forget(function.assigns)
        self.effects.defines |= function.defines
        self.may_have_set(function.defines)

    @contextmanager
    def trying_branch(self, outcomes):
        """Undoes what one branch makes sure of, and adds that to `outcomes` for `merge`."""
        before = self.effects.surely_set, self.surely_deleted, self.is_conditional
        self.effects.surely_set, self.surely_deleted = set(before[0]), set(before[1])
        self.is_conditional = True
        yield
        outcomes.append((self.effects.surely_set, self.surely_deleted))
        self.effects.surely_set, self.surely_deleted, self.is_conditional = before

    def merge(self, outcomes):
        """Keeps what's sure after all of the branches."""
        surely_set, surely_deleted = zip(*outcomes)
        self.effects.surely_set = set.intersection(*surely_set)
        self.surely_deleted = set.intersection(*surely_deleted)
