"""What the cells above have left in each name, as far as it matters to those below."""
from contextlib import contextmanager

from .contents import NOTHING, IteratorsAndQueriesByName
from .functions import FunctionsByName
from .paths import PathsByName
from .sharing import Sharing, new_value


class Page:
    def __init__(self, functions=(), imports=(), keys=(), firsts=(), contents=()):
        self.functions = FunctionsByName(functions)
        self.imports = dict(imports)  # the Origin of each name that holds an import
        self.sharing = Sharing(keys)
        self.paths = PathsByName(firsts)
        self.iterators_and_queries = IteratorsAndQueriesByName(contents)
        self.classes = set()  # the names that the notebook's own classes have had
        self.has_lazy_annotations = False

    def forget(self, name):
        self.imports.pop(name, None)
        self.sharing.put(name, new_value())
        self.paths.put(name, None)
        self.iterators_and_queries.put(name, NOTHING)

    @contextmanager
    def trying_branch(self, outcomes):
        """Undoes what one branch of a cell does, and adds that to `outcomes` for `merge`."""
        shared, paths, contents = [], [], []
        with self.sharing.trying_branch(shared), self.paths.trying_branch(paths):
            with self.iterators_and_queries.trying_branch(contents):
                yield
        outcomes.append((*shared, *paths, *contents))

    def merge(self, outcomes):
        """Keeps whatever holds after any of the branches."""
        shared, paths, contents = zip(*outcomes)
        self.sharing.merge(shared)
        self.paths.merge(paths)
        self.iterators_and_queries.merge(contents)
