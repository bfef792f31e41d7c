"""Python loads a module once, so every import of it finds the changes that cells have made to it.

Among a cell's names, those changes are one such as `the settings of os`.
"""
import ast
from collections import defaultdict
from typing import NamedTuple

SETTINGS = "the settings of "  # The report shows this as it would any other name.


class Origin(NamedTuple):
    """What an import binds a name to. `member` is None for a plain `import`."""

    module: str
    member: str | None

    @property
    def is_module(self):
        return self.member is None

    @property
    def settings(self):
        return SETTINGS + ".".join(filter(None, self))


def is_settings(name):
    return name.startswith(SETTINGS)


def imported_by(node):
    """Pairs each name that a statement imports with its Origin. A wildcard's name is `*`."""
    if isinstance(node, ast.ImportFrom):
        module = "." * node.level + (node.module or "")
        return [(alias.asname or alias.name, Origin(module, alias.name)) for alias in node.names]
    if not isinstance(node, ast.Import):
        return []
    modules = [alias.name if alias.asname else alias.name.partition(".")[0] for alias in node.names]
    return [(alias.asname or module, Origin(module, None)) for alias, module in zip(node.names, modules)]


class ImportTracker:
    def __init__(self, walker, repeats):
        self.page, self.scope, self.effects = walker.page, walker.scope, walker.effects
        self.names = walker.names
        self.repeats = repeats  # the names whose import is passed over

    def follow(self, statement):
        for name, origin in imported_by(statement):
            self.page.has_lazy_annotations |= origin == ("__future__", "annotations")
            if name == "*":
                self.effects.has_wildcard = self.page.paths.has_wildcard = True
                self.names.surely_deleted.clear()
            else:
                self.bind(name, origin)

    def bind(self, name, origin):
        is_global = self.scope.sets_global(name)
        if name in self.repeats and is_global and self.page.imports.get(name) == origin:
            return
        self.names.bind(name)
        if not origin.is_module:
            self.effects.settings_used.add(origin.settings)  # It takes the member as it is now.
        if is_global:
            self.page.imports[name] = self.effects.origins[name] = origin
            self.page.sharing.put(name, self.page.sharing.of(origin.settings))


def enclosing(name):
    """The settings of os, for those of os.environ."""
    return [name[:at] for at, letter in enumerate(name) if letter == "."]


class Settings:
    """The settings that a notebook's cells change. A member's count as its module's, if those do."""

    def __init__(self, changes):
        changed = set(filter(is_settings, changes))
        self.names = {name for name in changed if changed.isdisjoint(enclosing(name))}
        self.members = defaultdict(set)
        for name in self.names:
            for outer in enclosing(name):
                self.members[outer].add(name)

    def among(self, names):
        """Has the notebook's own settings in place of any that they overlap."""
        settings = set(filter(is_settings, names))
        found = names - settings
        for name in settings:
            found |= self.names.intersection([name, *enclosing(name)]) | self.members[name]
        return found
