"""The texts and whole numbers that names are sure to hold, of which a known path is made.

A value is one of those, a Joined, or None if it isn't known.
"""
import ast
import posixpath
import re
from collections import ChainMap
from contextlib import contextmanager
from pathlib import PurePosixPath

from .syntax import full_name, literal_key

LONGEST_PATH = 32_767  # No system takes more, and `s += s` can soon fill the memory.


class Joined:
    """A value that's made of others. Few are ever a path, so it's only worked out when it's needed."""

    def __init__(self, join, parts):
        self.join, self.parts = join, parts


def joined(join, parts):
    return None if None in parts else Joined(join, parts)


def work_out(join, parts):
    try:
        value = None if None in parts else join(*parts)
        return value if len(str(value)) <= LONGEST_PATH else None
    except ValueError:  # Python won't write out a number with thousands of digits.
        return None


def add(left, right):
    return left + right if type(left) is type(right) else None


def fill_in(*parts):
    return "".join(map(str, parts))


def join_steps(*steps):
    if not steps or not all(isinstance(step, str) for step in steps):
        return None
    drives = [at for at, step in enumerate(steps) if re.match("[A-Za-z]:/", step)]
    return posixpath.join(*steps[max(drives, default=0) :])


def make_path(*steps):
    path = join_steps("", *steps)
    return None if path is None else str(PurePosixPath(path))


def agree(*values):
    return values[0] if len(set(values)) == 1 else None


OPERATORS = {ast.Add: add, ast.Div: make_path}
FUNCTIONS = {"Path": make_path, "pathlib.Path": make_path, "os.path.join": join_steps}


class PathsByName:
    """The known path, or piece of one, that each name holds at one point on the page."""

    def __init__(self, firsts=()):
        self.values = ChainMap()  # with a map in front for each condition that the point is inside
        self.firsts = dict(firsts)  # what each name's first definition gives it, once that's seen
        self.defined = set()
        self.updated = {}  # what the last cell to update each name left in it
        self.has_wildcard = False
        self.worked_out = {}

    def first(self, name):
        return self.firsts.setdefault(name, Joined(agree, [None]))

    def get(self, name):
        """A cell waits for a name that's only defined further down, unless a wildcard supplies it."""
        if name in self.values:
            return self.values[name]
        return None if self.has_wildcard else self.first(name)

    def put(self, name, value):
        self.values[name] = value

    def forget(self, names):
        self.values.update(dict.fromkeys(names))

    def end_cell(self, defined, updated):
        """A name's first definition runs before the cells above it that update the name."""
        for name in defined - self.defined:
            self.first(name).parts = [self.get(name)]
            self.put(name, self.updated.get(name, self.get(name)))
        self.defined |= defined
        self.updated.update((name, self.get(name)) for name in updated)

    @contextmanager
    def trying_branch(self, outcomes):
        """Undoes what one branch of a cell does, and adds that to `outcomes` for `merge`."""
        self.values.maps.insert(0, {})
        yield
        outcomes.append(self.values.maps.pop(0))

    def merge(self, outcomes):
        """Keeps the values that are the same after all of the branches."""
        for name in set().union(*outcomes):
            self.put(name, joined(agree, [outcome.get(name, self.get(name)) for outcome in outcomes]))

    def text(self, value):
        """The text that a value comes to, if it's one. It may build on thousands of cells."""
        found, waiting = self.worked_out, [(value, False)]
        while waiting:
            last, has_parts = waiting.pop()
            if has_parts:
                found[last] = work_out(last.join, [found.get(part, part) for part in last.parts])
            elif isinstance(last, Joined) and last not in found:
                found[last] = None  # This is what values that are made of each other find.
                waiting += [(last, True), *((part, False) for part in last.parts)]
        value = found.get(value, value)
        return value if isinstance(value, str) else None


class PathFinder:
    """Works out the value of an expression, at the point that a walker has got to."""

    def __init__(self, walker):
        self.page, self.scope, self.notebook_page = walker.page, walker.scope, walker.bodies.page

    def value_of(self, node):
        if isinstance(node, ast.Name):
            return None if self.scope.is_local(node.id) else self.page.paths.get(node.id)
        if isinstance(node, ast.BinOp):
            join, parts = OPERATORS.get(type(node.op)), [node.left, node.right]
        elif isinstance(node, ast.Call) and not node.keywords:
            join, parts = FUNCTIONS.get(full_name(node.func, self.page.imports)), node.args
        elif isinstance(node, ast.JoinedStr):
            join, parts = fill_in, node.values
        elif isinstance(node, ast.FormattedValue) and node.conversion == -1 and not node.format_spec:
            join, parts = fill_in, [node.value]
        else:
            literal = literal_key(node)
            if isinstance(literal, str):
                return literal.replace("\\", "/")
            return literal if type(literal) is int else None
        return join and joined(join, [self.value_of(part) for part in parts])

    def text_of(self, node):
        return self.notebook_page.paths.text(self.value_of(node))
