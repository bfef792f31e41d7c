"""Guesses which values are changed in place. There are no types to go by, only names."""
import ast
from collections import defaultdict
from contextlib import contextmanager

from .syntax import called_name, stored_parts

CHANGING_METHODS = set(
    """append appendleft extend extendleft insert remove pop popleft popitem clear sort reverse
    rotate update setdefault add discard difference_update intersection_update
    symmetric_difference_update fill resize put fit partial_fit fit_transform fit_predict
    set_params""".split()
)

# These change their first argument.
CHANGING_FUNCTIONS = set(
    "next setattr delattr shuffle heapify heappush heappop insort fill_diagonal copyto putmask".split()
)

# These return an iterator, which reading uses up. A table's own `map` and `filter` don't.
ITERATOR_BUILTINS = set("enumerate filter iter map open reversed zip".split())
ITERATOR_FUNCTIONS = set("reader DictReader finditer iterdir iterrows itertuples".split())


def root_name(node):
    """The name that holds a place: `df` for df.loc[0, "kg"], and None for df.copy().kg."""
    while True:
        if isinstance(node, (ast.Attribute, ast.Subscript, ast.Starred)):
            node = node.value
        elif isinstance(node, ast.Call) and getattr(node.func, "attr", None) == "get":
            node = node.func.value
        else:
            return node.id if isinstance(node, ast.Name) else None


def is_false(node):
    return isinstance(node, ast.Constant) and not node.value


def changes_receiver(call, is_statement, imports):
    if any(keyword.arg == "inplace" and not is_false(keyword.value) for keyword in call.keywords):
        return True
    origin = imports.get(root_name(call.func))
    if call.func.attr not in CHANGING_METHODS or (origin and origin.is_module):
        return False  # np.append(a, b) doesn't change np.

    # A set's add changes it, but a table's returns a sum. What `from` imports may be a module.
    return is_statement or (call.func.attr != "add" and origin is None)


def changed_by_library(call, is_statement, imports):
    """The expressions whose value a call of a library is taken to change."""
    changed = [keyword.value for keyword in call.keywords if keyword.arg == "out"]
    if called_name(call) in CHANGING_FUNCTIONS:
        changed.extend(call.args[:1])
    if isinstance(call.func, ast.Attribute) and changes_receiver(call, is_statement, imports):
        changed.append(call.func.value)
    return changed


def library_makes_iterator(call, imports):
    origin = imports.get(root_name(call.func))
    return (
        getattr(call.func, "id", None) in ITERATOR_BUILTINS
        or called_name(call) in ITERATOR_FUNCTIONS
        or (origin is not None and origin.module == "itertools")
    )


def named_items(value):
    """The names that are written out in a list, a tuple, a set or a dict."""
    items = [part for part in stored_parts(value) if part is not value]
    items = [item.value if isinstance(item, ast.Starred) else item for item in items]
    return [item for item in items if isinstance(item, ast.Name)]


def passed_through(call):
    """The expressions whose items a call such as `sorted(rows)` hands on."""
    if called_name(call) in ("values", "items") and isinstance(call.func, ast.Attribute):
        return [call.func.value]
    return call.args if called_name(call) in ("enumerate", "zip", "reversed", "sorted", "list") else []


def containers(iterable):
    """The names whose values a loop over `iterable` may change through its variable."""
    if isinstance(iterable, ast.Call) and passed_through(iterable):
        return set().union(*map(containers, passed_through(iterable)))
    return {root_name(part) for part in stored_parts(iterable)} - {None}


class Aliases:
    """For each name, the other names whose values change when its own is changed in place."""

    def __init__(self):
        self.others = {}
        self.reached_from = defaultdict(set)  # `others`, the other way around
        self.replaced = {}  # what the current path through a cell has replaced in `others`

    def put(self, name, reached):
        before = self.others.get(name, set())
        self.replaced.setdefault(name, before)
        for other in before - reached:
            self.reached_from[other].discard(name)
        for other in reached - before:
            self.reached_from[other].add(name)
        self.others[name] = reached

    def of(self, name):
        return {name} | self.others.get(name, set())

    def same_as(self, name):
        """The other names of the very same value, and not of what it's a part of."""
        return (self.of(name) & self.reached_from[name]) - {name}

    def forget(self, name):
        self.put(name, set())
        for other in list(self.reached_from[name]):
            self.put(other, self.others[other] - {name})

    def reaching(self, name):
        return {name} | self.reached_from[name]

    @contextmanager
    def assigning(self, values):
        """Notes that the block gives each name its Value, all at once."""
        takers = defaultdict(set)
        for name, value in values.items():
            for source in value.sources:
                takers[source].add(name)

        def afterwards(links, sources):
            linked = set().union(*map(links, sources))
            kept = {other for other in linked if isinstance(other, str) and other not in values}
            return kept.union(*(takers[other] for other in linked))

        links = [
            (name, afterwards(self.of, sources), afterwards(self.reaching, [*sources, *items]))
            for name, (sources, items, _) in values.items()
        ]
        yield
        for name, reached, reaching in links:
            self.put(name, self.of(name) | reached)
            for other in reaching:
                self.put(other, self.of(other) | {name})

    def join(self, names):
        for name in names:
            self.put(name, self.of(name) | names)

    def add_heir(self, name, parent):
        """Notes `name = parent()` or `class name(parent)`. A change to a class shows in both."""
        for ancestor in self.reaching(parent):
            self.put(ancestor, self.of(ancestor) | {name})

    @contextmanager
    def trying_path(self, outcomes):
        """Undoes what one path through a cell does, and adds that to `outcomes` for `merge`."""
        outer, self.replaced = self.replaced, {}
        yield
        outcomes.append({name: self.others[name] for name in self.replaced})
        for name, before in list(self.replaced.items()):
            self.put(name, before)
        self.replaced = outer

    def merge(self, outcomes):
        """Keeps whatever holds after any of the paths."""
        for name in set().union(*outcomes):
            before = self.others[name]
            self.put(name, set().union(*(outcome.get(name, before) for outcome in outcomes)))
