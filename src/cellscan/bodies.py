"""Walks the body of one of the notebook's functions, to find what a call of it does."""
import ast
import copy
from collections import Counter

from .calls import NOTHING_PASSED, Outcome
from .changes import BodyChangeTracker
from .contents import AN_ITERATOR, NOTHING, Contents
from .files import FileUses, is_file
from .page import Page
from .queries import BodyQueryTracker
from .scope import temporarily
from .sharing import key_of
from .syntax import body_of, is_generator, name_uses, parameter_names
from .walker import Walker


class Bodies:
    """Walks the bodies of the functions that one cell may run."""

    def __init__(self, page):
        self.page = page  # the notebook's, where a body is walked on a Page of its own
        self.outcomes = {}

    def outcome_of(self, function, passed):
        key = function, passed
        if key not in self.outcomes:
            self.outcomes[key] = Outcome()  # This is what a recursive call finds.
            self.outcomes[key] = BodyWalker(self, function, passed).walk()
        return self.outcomes[key]

    def file_uses_of(self, function, function_files):
        return FileWalker(self, function, function_files).walk()


def page_inside(function, passed, outer):
    """What a function's globals and parameters hold as it starts."""
    # A parameter hides the global of the same name, which `function.reads` leaves out.
    held = [(name, outer.functions.get(name)) for name in function.reads]
    if function.takes_self:
        held.extend((name, function.methods) for name in function.positional[:1])
    imports = [(name, outer.imports[name]) for name in function.reads if name in outer.imports]
    keys = [name for name in function.reads if key_of(outer.sharing.of(name)) is not None]
    keys.extend(set(parameter_names(function.node)) - passed.selections)
    contents = [(name, outer.iterators_and_queries.of(name)) for name in function.reads]

    page = Page([*held, *passed.functions], imports, keys, contents=contents)
    for parameter, each in passed.contents:
        page.iterators_and_queries.add(parameter, each)
    for parameter in function.defaults.keys() - dict(passed.contents).keys():
        page.iterators_and_queries.add(parameter, function.defaults[parameter].doubted())
    return page


class BodyWalker(Walker):
    """Finds a function's Outcome. The cell's own walker counts the globals of those that it calls."""

    def __init__(self, bodies, function, passed, function_files=None):
        self.outer_function = function
        self.passed_functions = [each for _, functions in passed.functions for each in functions]
        self.outcome = Outcome()
        page = page_inside(function, passed, bodies.page)
        super().__init__(page, bodies, BodyChangeTracker, BodyQueryTracker, function_files=function_files)

    def walk(self):
        function, outcome, held = self.outer_function, self.outcome, self.page.iterators_and_queries
        before = dict(held.contents)
        self.visit_all(body_of(function.node))
        for name in outcome.changed | outcome.operated:
            outcome.left[name] = Contents(held.of(name) - before.get(name, NOTHING)).within()
        outcome.left.update((name, held.of(name)) for name in function.assigns)

        if isinstance(function.node, ast.Lambda):
            outcome.result = self.contents.of(function.node.body)
        if is_generator(function.node):
            outcome.result |= AN_ITERATOR
        if function.takes_self and function.name == "__init__" and function.positional:
            outcome.result = held.of(function.positional[0])
        return outcome

    def visit_Return(self, node):
        if node.value is not None:
            self.visit(node.value)
            self.outcome.returned.extend(self.functions.in_value(node.value))
            self.outcome.result |= self.contents.of(node.value)

    def visit_Yield(self, node):
        self.generic_visit(node)
        self.outcome.result |= self.contents.of(node.value).inside()

    def visit_YieldFrom(self, node):
        self.generic_visit(node)
        self.outcome.result |= self.contents.of_items(node.value).inside()

    def visit_Lambda(self, node):
        # It may call any function that the outer one was passed.
        self.functions.stored[node] = [self.outer_function.inner(node), *self.passed_functions]
        own_result = copy.copy(self.outcome)  # This shares the sets, so the changes still count.
        own_result.returned = []
        with self.scope.with_locals(parameter_names(node)), temporarily(self, "outcome", own_result):
            self.branches(body_of(node), [])

    def visit_FunctionDef(self, node):
        self.visit_Lambda(node)
        self.page.functions.set(node.name, self.functions.stored[node], may_keep_old=True)

    visit_AsyncFunctionDef = visit_FunctionDef


class FileWalker(BodyWalker):
    """Follows a function's body with the values that its globals have now, to find its FileUses."""

    def __init__(self, bodies, function, function_files):
        super().__init__(bodies, function, NOTHING_PASSED, function_files)
        self.set_at_returns = []
        for name in set(function.reads) - set(parameter_names(function.node)):
            self.page.paths.put(name, self.bodies.page.paths.get(name))

    def walk(self):
        super().walk()
        node = self.outer_function.node
        runs_later = is_generator(node) or isinstance(node, ast.AsyncFunctionDef)
        surely_set = () if runs_later else self.effects.surely_set.intersection(*self.set_at_returns)
        return FileUses(
            needs=tuple(filter(is_file, self.effects.reads)),
            changes=tuple(filter(is_file, self.effects.changes)),
            not_logs=frozenset(self.effects.not_logs),
            surely_written=frozenset(filter(is_file, surely_set)),
        )

    def visit_Return(self, node):
        super().visit_Return(node)
        self.set_at_returns.append(set(self.effects.surely_set))

    def visit_Lambda(self, node):
        # It may be called after the outer one has given a name another value.
        outer = self.outer_function.node
        stores = Counter(name_uses(outer, ast.Store))
        unsettled = [name for name, count in stores.items() if count > 1]
        with self.scope.with_locals(unsettled), temporarily(self, "set_at_returns", []):
            super().visit_Lambda(node)
