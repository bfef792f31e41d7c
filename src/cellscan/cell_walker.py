"""Walks a cell, to find its Effects."""
import ast

from .bodies import Bodies
from .changes import CellChangeTracker
from .functions import Function
from .queries import CellQueryTracker
from .syntax import defaults_of, stored_parts
from .walker import Walker


class CellWalker(Walker):
    """A function looks up its globals when it's called, so they count for the cell that calls it."""

    def __init__(self, page, ran_first=False, repeats=()):
        super().__init__(page, Bodies(page), CellChangeTracker, CellQueryTracker, repeats=repeats)
        self.ran_first = ran_first  # whether no cell below had run when this one did

    def load(self, node):
        self.names.use(node.id)
        self.changes.use_up(node.id)
        if node not in self.functions.stored:
            self.may_call(self.page.functions.get(node.id))

    def may_call(self, functions, method=None):
        """Any method of an object may get called, but only `method` and `__init__` are known to be."""
        if not functions:
            return
        known = self.page.functions.reached_from(
            functions, lambda function: not function.is_method or function.name in (method, "__init__")
        )
        possible = self.page.functions.reached_from(functions, lambda _: True)
        for function in possible:
            self.names.assign_globals_of(function)
        for group, is_called in ((known, True), (possible, False)):
            for function in group:
                if function.uses_globals:
                    self.use_globals(function, is_called)
        self.files.of_functions.add(possible)
        super().may_call(functions, method)

    def use_globals(self, function, is_called):
        outcome = self.calls.follow(function)
        self.effects.settings_used |= function.settings
        for name in function.reads:
            is_needed = is_called and not self.ran_first and name in function.needs
            self.names.read(name, is_needed)
            self.changes.to_global(name, outcome, is_needed)
            self.changes.use_up(name, is_needed)
        for name in sorted(function.settings):
            self.changes.to_global(name, outcome, is_needed=False)
        self.queries.read_those_of(outcome, is_called)
        for name, contents in outcome.left.items():
            if contents and (name in function.reads or name in function.assigns):
                self.page.iterators_and_queries.add(name, contents)

    # Defining functions

    def function(self, node):
        function = Function(node, self.scope.local_names, self.scope.methods, self.page.imports)
        function.defaults = {name: self.contents.of(value) for name, value in defaults_of(node)}
        self.effects.mentions.update(function.needs)
        return function

    def visit_assigned(self, value):
        """A function that's only assigned isn't called yet."""
        for part in stored_parts(value):
            if isinstance(part, ast.Lambda):
                self.functions.stored[part] = (self.function(part),)
            elif isinstance(part, ast.Name):
                self.functions.stored[part] = self.page.functions.get(part.id)
        super().visit_assigned(value)

    def visit_Lambda(self, node):
        self.visit(node.args)
        if node not in self.functions.stored:
            self.may_call([self.function(node)])

    def visit_FunctionDef(self, node):
        self.visit_all([*node.decorator_list, node.args])
        self.annotation(node.returns)
        decorators = [f for each in node.decorator_list for f in self.functions.in_value(each)]
        wrappers = [f for each in decorators for f in self.calls.follow(each).returned or [each]]
        self.names.bind(node.name, functions=[self.function(node), *wrappers])

    visit_AsyncFunctionDef = visit_FunctionDef
