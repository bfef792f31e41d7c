"""What the cells above have left in each name, as far as it matters to those below."""
from typing import NamedTuple

from .functions import Holders
from .in_place import Aliases


class Origin(NamedTuple):
    """What an import binds a name to. `member` is None for a plain `import`."""

    module: str
    member: str | None

    @property
    def is_module(self):
        return self.member is None


class Page:
    def __init__(self, functions=(), imports=()):
        self.holders = Holders(functions)
        self.imports = dict(imports)  # the Origin of each name that holds an import
        self.aliases = Aliases()
        self.classes = set()  # the names that the notebook's own classes have had
        self.literals = set()  # the names that hold a number or a string, which nothing can change
        self.iterators = set()  # the names that may hold an iterator, which reading changes

    def forget(self, name):
        self.imports.pop(name, None)
        self.aliases.forget(name)
