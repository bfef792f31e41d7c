"""The scopes that a walker is inside, whose names aren't the notebook's."""
import ast
from contextlib import contextmanager


@contextmanager
def temporarily(owner, attribute, value):
    before = getattr(owner, attribute)
    setattr(owner, attribute, value)
    yield
    setattr(owner, attribute, before)


class Scope:
    def __init__(self):
        self.local_names = frozenset()  # those of the enclosing comprehensions and handlers
        self.class_members = None  # the names set so far in a class's body, which no inner scope sees
        self.methods = None  # the functions that the enclosing class has so far
        self.item_places = {}  # the places that each comprehension's variable ranges over
        self.item_contents = {}  # and the Contents of each

    def is_local(self, name):
        return name in self.local_names or name in (self.class_members or ())

    def is_global_name(self, node):
        return isinstance(node, ast.Name) and not self.is_local(node.id)

    def sets_global(self, name):
        """Whether setting the name here would set the notebook's."""
        return self.class_members is None and not self.is_local(name)

    def with_locals(self, names):
        return temporarily(self, "local_names", self.local_names.union(names))

    @contextmanager
    def in_class(self, methods):
        members = {"__module__", "__qualname__"}
        with temporarily(self, "class_members", members), temporarily(self, "methods", methods):
            yield

    @contextmanager
    def in_comprehension(self, places, contents):
        """Takes the places and the Contents of each variable."""
        with (
            temporarily(self, "item_places", self.item_places | places),
            temporarily(self, "item_contents", self.item_contents | contents),
            temporarily(self, "class_members", None),
            self.with_locals(places),
        ):
            yield
