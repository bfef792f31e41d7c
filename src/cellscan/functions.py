"""A function looks up global names when it's called, so they count for the cell that uses it."""
import ast
import copy
import symtable
from contextlib import contextmanager
from itertools import product, takewhile

from .files import has_file_call
from .imports import imported_by
from .library import copied_from, passed_through
from .quoted import names_in_strings, queries_in
from .syntax import alternatives, names_in, only_updated, parameter_names, root_name, stored_parts


def inner_symbols(table):
    for inner in table.get_children():
        yield from inner.get_symbols()
        yield from inner_symbols(inner)


def is_global(symbol):
    # Python 3.11 takes a function named `top` for the module, and calls its locals global.
    return symbol.is_declared_global() or (symbol.is_global() and not symbol.is_local())


class Function:
    """A `def` or a lambda that isn't inside another, with the global names that it uses."""

    def __init__(self, node, enclosing_names, methods, imports):
        self.node = node
        self.name = getattr(node, "name", None)
        self.is_method = methods is not None
        self.methods = methods  # all of its class's
        self.defaults = {}  # the Contents of each parameter's default
        self.nested = {}  # the answers of `inner`
        self.has_file_call = has_file_call(node, imports)
        self.settings = {origin.settings for each in ast.walk(node) for _, origin in imported_by(each)}
        decorators = {name for each in getattr(node, "decorator_list", []) for name in names_in(each)}
        self.takes_self = self.is_method and "staticmethod" not in decorators
        self.is_property = bool(decorators & {"property", "cached_property"})

        # The function is compiled alone, since a cell's tables can't be matched to its nodes.
        top = symtable.symtable(ast.unparse(node), "function", "exec")
        hidden = enclosing_names | {"__class__"}
        symbols = [s for s in inner_symbols(top) if is_global(s) and s.get_name() not in hidden]
        self.assigns = {s.get_name() for s in symbols if s.is_assigned() or s.is_imported()}
        updated = self.assigns & only_updated(node)
        self.defines = self.assigns - updated

        # symtable can't see the names in a query or a shell line.
        hidden |= {s.get_name() for s in inner_symbols(top) if not is_global(s)}
        self.hidden = hidden  # the names that aren't the notebook's inside it
        calls = [each for each in ast.walk(node) if isinstance(each, ast.Call)]
        quoted = [pair for call in calls for pair in names_in_strings(call) if pair[0] not in hidden]
        self.needs = {s.get_name() for s in symbols if s.is_referenced()} | updated
        self.needs.update(name for name, is_sure in quoted if is_sure)
        self.reads = sorted(self.needs | {name for name, _ in quoted})
        self.uses_globals = any([self.reads, self.assigns, self.settings, *map(queries_in, calls)])

    @property
    def positional(self):
        return [each.arg for each in self.node.args.posonlyargs + self.node.args.args]

    @property
    def may_run_unnamed(self):
        """Whether passing on what holds it may run it. Most methods have to be asked for by name."""
        is_special = self.name is None or self.name.startswith("__") and self.name.endswith("__")
        return not self.is_method or (is_special and self.name != "__init__")

    def inner(self, node):
        """A `def` or a lambda inside this one. It's taken to use the same globals."""
        if node not in self.nested:
            inner = self.nested[node] = copy.copy(self)
            inner.node, inner.is_method, inner.takes_self = node, False, False
        return self.nested[node]

    def arguments(self, call, receiver):
        """Pairs the name of each parameter with what a call may pass for it."""
        args = self.node.args
        passed = [receiver, *call.args] if self.takes_self else call.args
        placed = list(takewhile(lambda value: not isinstance(value, ast.Starred), passed))
        rest = [args.vararg.arg] * len(placed) if args.vararg else []
        pairs = list(zip(self.positional + rest, placed))
        pairs += [(self.parameter_for(each.arg), each.value) for each in call.keywords if each.arg]

        # What's unpacked, or comes after a `*`, may go to any parameter that has room.
        full = {name for name, _ in pairs} - {each.arg for each in (args.vararg, args.kwarg) if each}
        free = [name for name in parameter_names(self.node) if name not in full]
        unpacked = [ast.Starred(each.value) for each in call.keywords if not each.arg]
        return [*pairs, *product(free, passed[len(placed) :] + unpacked)]

    def packs(self, parameter):
        """Whether it's a `*` or `**` parameter, which has its arguments as items."""
        args = self.node.args
        return any(each and each.arg == parameter for each in (args.vararg, args.kwarg))

    def parameter_for(self, keyword):
        args = self.node.args
        is_named = any(each.arg == keyword for each in args.args + args.kwonlyargs)
        return args.kwarg.arg if args.kwarg and not is_named else keyword


class FunctionsByName:
    """Which of the notebook's own functions each name holds, at one point on the page."""

    def __init__(self, assumed=()):
        self.held = dict(assumed)
        self.first_held = {}

    def get(self, name):
        return self.held.get(name, ())

    def set(self, name, functions, may_keep_old):
        kept = self.get(name) if may_keep_old else ()
        self.held[name] = tuple(dict.fromkeys((*kept, *functions)))
        if functions:
            self.first_held.setdefault(name, self.held[name])

    @contextmanager
    def also_holding(self, names, functions):
        """Gives a comprehension's variables these functions, without hiding those of a global."""
        before = {name: self.get(name) for name in names}
        self.held.update({name: (*held, *functions) for name, held in before.items()})
        yield
        self.held.update(before)

    def held_by(self, value):
        """The functions that a name, an item of it or a new object holds."""
        if isinstance(value, ast.Name):
            return self.get(value.id)
        if isinstance(value, (ast.Subscript, ast.Starred)):
            return self.held_by(value.value)
        if isinstance(value, ast.Call):
            return tuple(function for function in self.held_by(value.func) if function.is_method)
        return ()

    def called_by(self, call):
        """Pairs each function that a call may run with the expression that's its `self`, if any."""
        if isinstance(call.func, ast.Attribute):
            methods = self.held_by(call.func.value)
            return [(each, call.func.value) for each in methods if each.name == call.func.attr]
        held = self.held_by(call.func)
        return [(each, None) for each in held if not each.is_method or each.name == "__init__"]

    def reached_from(self, functions, follows):
        """Those of these functions, and of all that they may call, that `follows` accepts."""
        reached, waiting = {}, list(functions)
        while waiting:
            function = waiting.pop()
            if function not in reached and follows(function):
                reached[function] = None
                for name in function.reads:
                    waiting.extend(self.get(name))
        return list(reached)


class FunctionTracker:
    """Follows the notebook's functions through expressions, and into the values that keep them."""

    def __init__(self, walker):
        self.walker, self.page, self.scope = walker, walker.page, walker.scope
        self.stored = {}  # the functions of each lambda or name that's assigned, and not called
        self.in_result = {}  # the functions that the result of each call or comprehension holds

    def in_value(self, value):
        """The functions that a value keeps for later, once it has been visited."""
        found = []
        for part in (part for each in alternatives(value) for part in stored_parts(each)):
            if isinstance(part, ast.Call) and part not in self.in_result:
                self.in_result[part] = self.returned_by(part)
            seen = self.stored.get(part) or self.in_result.get(part)
            found += seen or self.page.functions.held_by(part)
            for original in copied_from(part, self.page.imports):
                found += self.in_value(original)
            if isinstance(part, ast.Starred):
                found += self.in_value(part.value)
        return list(dict.fromkeys(found))

    def returned_by(self, call):
        handed_on = passed_through(call, self.page.imports)
        return [
            *self.page.functions.held_by(call),
            *(each for *_, outcome in self.walker.calls.follow_call(call) for each in outcome.returned),
            *(each for passed in handed_on for each in self.in_value(passed)),
        ]

    def store_functions(self, place, functions):
        """Notes that these functions have been put somewhere inside a name's value."""
        root = root_name(place)
        if root and not self.scope.is_local(root) and root not in self.page.imports:
            self.page.functions.set(root, functions, may_keep_old=True)
