"""What the cells above have left in each name, as far as it matters to those below."""
from contextlib import contextmanager
from typing import NamedTuple

from .functions import Holders
from .paths import Known
from .sharing import Sharing, new_value


class Origin(NamedTuple):
    """What an import binds a name to. `member` is None for a plain `import`."""

    module: str
    member: str | None

    @property
    def is_module(self):
        return self.member is None


class Page:
    def __init__(self, functions=(), imports=(), keys=(), firsts=()):
        self.holders = Holders(functions)
        self.imports = dict(imports)  # the Origin of each name that holds an import
        self.sharing = Sharing(keys)
        self.known = Known(firsts)
        self.classes = set()  # the names that the notebook's own classes have had
        self.iterators = set()  # the names that may hold an iterator, which reading changes
        self.has_lazy_annotations = False

    def forget(self, name):
        self.imports.pop(name, None)
        self.sharing.put(name, new_value())
        self.known.put(name, None)
        self.iterators.discard(name)

    @contextmanager
    def trying_path(self, outcomes):
        """Undoes what one path through a cell does, and adds that to `outcomes` for `merge`."""
        before, shared, known = set(self.iterators), [], []
        with self.sharing.trying_path(shared), self.known.trying_path(known):
            yield
        outcomes.append((*shared, *known, self.iterators))
        self.iterators = before

    def merge(self, outcomes):
        """Keeps whatever holds after any of the paths."""
        shared, known, iterators = zip(*outcomes)
        self.sharing.merge(shared)
        self.known.merge(known)
        self.iterators = set().union(*iterators)
