"""What the cells above have left in each name, as far as it matters to those below."""
from contextlib import contextmanager

from .contents import NOTHING, Kept
from .functions import Holders
from .paths import Known
from .sharing import Sharing, new_value


class Page:
    def __init__(self, functions=(), imports=(), keys=(), firsts=(), contents=()):
        self.holders = Holders(functions)
        self.imports = dict(imports)  # the Origin of each name that holds an import
        self.sharing = Sharing(keys)
        self.known = Known(firsts)
        self.kept = Kept(contents)
        self.classes = set()  # the names that the notebook's own classes have had
        self.has_lazy_annotations = False

    def forget(self, name):
        self.imports.pop(name, None)
        self.sharing.put(name, new_value())
        self.known.put(name, None)
        self.kept.put(name, NOTHING)

    @contextmanager
    def trying_path(self, outcomes):
        """Undoes what one path through a cell does, and adds that to `outcomes` for `merge`."""
        shared, known, kept = [], [], []
        with self.sharing.trying_path(shared), self.known.trying_path(known):
            with self.kept.trying_path(kept):
                yield
        outcomes.append((*shared, *known, *kept))

    def merge(self, outcomes):
        """Keeps whatever holds after any of the paths."""
        shared, known, kept = zip(*outcomes)
        self.sharing.merge(shared)
        self.known.merge(known)
        self.kept.merge(kept)
