"""What the cells above have left in each name, as far as it matters to those below."""
from contextlib import contextmanager
from typing import NamedTuple

from .functions import Holders
from .in_place import Aliases


class Origin(NamedTuple):
    """What an import binds a name to. `member` is None for a plain `import`."""

    module: str
    member: str | None

    @property
    def is_module(self):
        return self.member is None


class Value(NamedTuple):
    """What's known of a value that's being assigned."""

    sources: list  # the names or new expressions that it may be the value of, and none for a literal
    items: list = []  # the names that are put inside it
    is_iterator: bool = False


class Page:
    def __init__(self, functions=(), imports=()):
        self.holders = Holders(functions)
        self.imports = dict(imports)  # the Origin of each name that holds an import
        self.aliases = Aliases()
        self.classes = set()  # the names that the notebook's own classes have had
        self.literals = set()  # the names that hold a number or a string, which nothing can change
        self.iterators = set()  # the names that may hold an iterator, which reading changes
        self.collections = set()  # the names that may hold named items, as after `c = [a, b]`
        self.has_lazy_annotations = False

    def with_items(self, name):
        """The names whose values may change with a part of this one's, such as its named items."""
        items = self.aliases.reaching(name) - self.classes if name in self.collections else set()
        return self.aliases.of(name) | items

    def changed_by_operator(self, name):
        """The other names that `name *= 0.9` changes, as it does with a list, an array or a table.

        A loop's variable is more likely a number, unless the loop is over named items.
        """
        reached = self.aliases.of(name) - {name}
        return self.aliases.same_as(name) if reached.isdisjoint(self.collections) else reached

    def holding(self, name):
        """The collections that have this name's value as an item."""
        return (self.aliases.of(name) & self.collections) - {name}

    def changers_of(self, name):
        """The other names through which its value can be changed."""
        return (self.aliases.reaching(name) - {name}) | self.holding(name)

    def forget(self, name):
        self.imports.pop(name, None)
        self.aliases.forget(name)
        self.iterators.discard(name)
        self.collections.discard(name)

    @contextmanager
    def assigning(self, values, is_conditional):
        """Notes that the block gives each name its Value."""
        collections = {
            name
            for name, value in values.items()
            if value.items or not self.collections.isdisjoint(value.sources)
        }
        with self.aliases.assigning(values):
            yield
        self.collections |= collections
        for item in {item for value in values.values() for item in value.items}:
            self.aliases.join(self.holding(item))  # They share it, even once its name is gone.
        self.iterators.update(name for name in values if values[name].is_iterator)
        if not is_conditional:
            self.literals.update(name for name in values if not values[name].sources)

    @contextmanager
    def trying_path(self, outcomes):
        """Undoes what one path through a cell does, and adds that to `outcomes` for `merge`."""
        before, aliases = (set(self.iterators), set(self.collections)), []
        with self.aliases.trying_path(aliases):
            yield
        outcomes.append((*aliases, self.iterators, self.collections))
        self.iterators, self.collections = before

    def merge(self, outcomes):
        """Keeps whatever holds after any of the paths."""
        aliases, iterators, collections = zip(*outcomes)
        self.aliases.merge(aliases)
        self.iterators, self.collections = set().union(*iterators), set().union(*collections)
