"""Follows one cell's statements in the order that Python would run them."""
import ast
from collections import Counter
from contextlib import ExitStack, contextmanager, suppress
from dataclasses import replace
from functools import cache

from .calls import NOTHING_PASSED, CallFollower, Outcome
from .changes import BodyChangeTracker, CellChangeTracker
from .contents import AN_ITERATOR, NOTHING, Contents, unpack
from .effects import Effects
from .files import FileTracker, FileUses, FunctionFiles, is_file
from .functions import Function, FunctionTracker
from .imports import ImportTracker
from .in_place import changed_by_library
from .iterators_and_queries import IteratorAndQueryTracker
from .names import NameTracker
from .page import Page
from .paths import PathFinder
from .places import PlaceFinder
from .queries import BodyQueryTracker, CellQueryTracker
from .quoted import timed_function
from .scope import Scope, temporarily
from .sharing import ANY, key_of, new_value
from .syntax import (
    as_block,
    assigned_values,
    body_of,
    bound_in,
    called_name,
    carried_between_rounds,
    catches_name_error,
    defaults_of,
    has_jump,
    is_generator,
    name_uses,
    named_in,
    names_in,
    parameter_names,
    places_in,
    stored_parts,
)


class NextItem(ast.AST):
    """The step that starts each round of a `for`."""

    _fields = ("target", "iter")


@cache
def round_of(loop):
    """The steps of a `for`. They're the same ones on each walk, so what's found of them can be kept."""
    return NextItem(loop.target, loop.iter), *loop.body


class Interrupted(ast.AST):
    """The step that starts each handler of a `try`, whose body may have set these names."""

    _fields = ("names",)


class CellWalker(ast.NodeVisitor):
    def __init__(self, page, ran_first=False, repeats=()):
        self.ran_first = ran_first  # whether no cell below had run when this one did
        self.page = page
        self.bodies = Bodies(page)
        self.effects = Effects()
        self.scope = Scope()
        self.names = NameTracker(self)
        self.imports = ImportTracker(self, repeats)
        self.places = PlaceFinder(self)
        self.changes = CellChangeTracker(self)
        self.functions = FunctionTracker(self)
        self.contents = IteratorAndQueryTracker(self)
        self.calls = CallFollower(self)
        self.paths = PathFinder(self)
        self.queries = CellQueryTracker(self)
        self.files = FileTracker(self, FunctionFiles(self))

    def call(self, functions, method=None):
        """Counts what these functions use. Naming one is taken as calling it, as `map(f, xs)` does.

        Any method of an object may get called, but only `method` and `__init__` are known to be.
        """
        if not functions:
            return
        known = self.page.functions.reached_from(
            functions, lambda function: not function.is_method or function.name in (method, "__init__")
        )
        possible = self.page.functions.reached_from(functions, lambda _: True)
        for function in possible:
            self.names.assign_globals_of(function)
        for group, is_called in ((known, True), (possible, False)):
            for function in group:
                if function.uses_globals:
                    self.use_globals(function, is_called)
        self.files.of_functions.add(possible)
        self.files.use_unnamed(functions)

    def use_globals(self, function, is_called):
        outcome = self.calls.follow(function)
        self.effects.settings_used |= function.settings
        for name in function.reads:
            is_needed = is_called and not self.ran_first and name in function.needs
            self.names.read(name, is_needed)
            self.changes.to_global(name, outcome, is_needed)
            self.changes.use_up(name, is_needed)
        for name in sorted(function.settings):
            self.changes.to_global(name, outcome, is_needed=False)
        self.queries.read_those_of(outcome, is_called)
        for name, contents in outcome.left.items():
            if contents and (name in function.reads or name in function.assigns):
                self.page.iterators_and_queries.add(name, contents)

    def function(self, node):
        function = Function(node, set().union(*self.scope.local_names), self.scope.methods, self.page.imports)
        function.defaults = {name: self.contents.of(value) for name, value in defaults_of(node)}
        self.effects.mentions.update(function.needs)
        return function

    def visit_all(self, nodes):
        for node in nodes:
            if node is not None:
                self.visit(node)

    def branches(self, *paths):
        """Follows paths of which exactly one runs. Each is a list of nodes."""
        names_after, pages_after = [], []
        for path in paths:
            with self.names.trying_branch(names_after), self.page.trying_branch(pages_after):
                self.visit_all(path)
        self.names.merge(names_after)
        self.page.merge(pages_after)

    # Names and assignments

    def visit_Name(self, node):
        if isinstance(node.ctx, ast.Store):
            self.names.bind(node.id)
        elif self.scope.is_local(node.id):
            pass
        elif isinstance(node.ctx, ast.Load):
            self.load(node)
        else:
            self.names.delete(node.id)

    def load(self, node):
        self.names.use(node.id)
        self.changes.use_up(node.id)
        if node not in self.functions.stored:
            self.call(self.page.functions.get(node.id))

    def visit_Attribute(self, node):
        self.visit(node.value)
        self.call(self.page.functions.held_by(node.value), method=node.attr)
        self.files.use_method(node)
        if not isinstance(node.ctx, ast.Load):
            self.changes.inside(node.value)

    def visit_Subscript(self, node):
        self.generic_visit(node)
        if not isinstance(node.ctx, ast.Load):
            self.changes.to_item(node)

    def visit_Expr(self, node):
        if isinstance(node.value, ast.Call):
            self.visit_Call(node.value, is_statement=True)
        else:
            self.visit(node.value)

    def visit_Call(self, node, is_statement=False):
        self.generic_visit(node)
        self.queries.follow(node)
        for place in changed_by_library(node, is_statement, self.page.imports):
            self.changes.by_library(node, place)
            functions = [each for passed in node.args for each in self.functions.in_value(passed)]
            self.functions.store_functions(place, functions)
            self.contents.store_iterators_and_queries(place, self.contents.added_by(node))
            if called_name(node) == "extend" and node.args:
                self.changes.join(self.places.at(place), node.args[0])
        for function, arguments, outcome in self.calls.follow_call(node):
            self.queries.read_those_of(outcome)
            for parameter, argument in arguments:
                is_operated = parameter in outcome.operated and not self.places.is_copy(argument)
                if is_operated or parameter in outcome.changed:
                    self.changes.to_argument(node, function, parameter, argument, outcome)
                    self.contents.store_iterators_and_queries(argument, outcome.left.get(parameter, NOTHING))
        self.files.follow(node)
        if timed := timed_function(node):
            self.follow_timed(timed)

    def follow_timed(self, node):
        """magics.py has spelled out the names in timed code, which leaves its files and queries."""
        with suppress(SyntaxError):  # A function can't have `from units import *`, for one.
            function = Function(node, set(), None, self.page.imports)
            self.files.of_functions.add([function])
            self.files.use_those_of([function], is_sure=True)
            self.queries.read_those_of(self.calls.follow(function))

    def visit_assigned(self, value):
        for part in stored_parts(value):
            if isinstance(part, ast.Lambda):
                self.functions.stored[part] = (self.function(part),)
            elif isinstance(part, ast.Name):
                self.functions.stored[part] = self.page.functions.get(part.id)
        self.visit(value)

    def assign(self, target, value):
        if isinstance(target, ast.Name):
            self.names.bind(target.id, target.id in names_in(value), self.functions.in_value(value))
        elif isinstance(target, (ast.Tuple, ast.List)):
            for part in target.elts:
                self.assign(part, value)
        else:
            self.visit(target)
            self.call(self.functions.in_value(value))  # A library may call them, so they count here too.
            self.functions.store_functions(target, self.functions.in_value(value))

    def assign_all(self, targets, value):
        self.visit_assigned(value)
        given = {
            name: part
            for target in targets
            for name, part in assigned_values(target, value)
            if self.scope.sets_global(name)
        }
        places = {part: self.places.given(part) for part in given.values()}
        values = {name: self.paths.value_of(part) for name, part in given.items()}
        contents = {part: self.contents.of(part) for part in {value, *given.values()}}
        for target in targets:
            self.assign(target, value)
            self.contents.give(target, contents[value])
        for name, part in given.items():
            self.page.sharing.put(name, places[part])
            self.page.paths.put(name, values[name])
            self.page.iterators_and_queries.put(name, contents[part])
        if isinstance(value, ast.Call):
            for name in set().union(*(names_in(target, ast.Store) for target in targets)):
                self.changes.inherit(name, value.func)

    def visit_Assign(self, node):
        self.assign_all(node.targets, node.value)

    def visit_NamedExpr(self, node):
        self.assign_all([node.target], node.value)

    def annotation(self, node):
        may_be_absent = self.names.expects_name_error or self.page.has_lazy_annotations
        with temporarily(self.names, "expects_name_error", may_be_absent):
            self.visit_all([node])

    def visit_arg(self, node):
        self.annotation(node.annotation)

    def visit_AnnAssign(self, node):
        self.annotation(node.annotation)
        if node.value is not None:
            self.visit_NamedExpr(node)

    def visit_AugAssign(self, node):
        is_global = self.scope.is_global_name(node.target)
        if is_global:
            self.names.use(node.target.id)
        self.visit(node.value)
        places = self.places.at(node.target)
        value = self.paths.value_of(ast.BinOp(node.target, node.op, node.value))
        contents = self.contents.of(ast.BinOp(node.target, node.op, node.value))
        self.assign(node.target, node)
        self.contents.give(node.target, contents)
        self.functions.store_functions(node.target, self.functions.in_value(node.value))
        if is_global:
            self.page.sharing.put(node.target.id, places)
            self.page.sharing.doubt_literal(node.target.id)
            self.page.paths.put(node.target.id, value)
        self.changes.by_operator(places)
        if isinstance(node.op, ast.Add):
            self.changes.join(places, node.value)

    def visit_Import(self, node):
        self.imports.follow(node)

    visit_ImportFrom = visit_Import

    # Control flow

    def visit_If(self, node):
        self.visit(node.test)
        self.branches(node.body, node.orelse)

    def visit_IfExp(self, node):
        self.visit(node.test)
        self.branches([node.body], [node.orelse])

    def visit_BoolOp(self, node):
        self.visit(node.values[0])
        self.branches(node.values[1:], [])

    def visit_For(self, node):
        self.visit(node.iter)
        self.loop(round_of(node), node.orelse)

    visit_AsyncFor = visit_For

    def visit_NextItem(self, node):
        functions, places = self.functions.in_value(node.iter), self.places.of_items(node.iter)
        contents = self.contents.of_items(node.iter)
        self.visit(node.target)
        self.contents.give(node.target, contents)
        for name in names_in(node.target, ast.Store):
            if not self.scope.is_local(name):
                self.page.sharing.put(name, places | new_value(key=ANY))
                self.page.functions.set(name, functions, may_keep_old=True)

    def visit_While(self, node):
        self.visit(node.test)
        self.loop(tuple(node.body), node.orelse)

    def may_be_set_by(self, body):
        """The names that these statements may set, themselves or through a function."""
        named = [each for name in named_in(body) for each in self.page.functions.get(name)]
        called = self.page.functions.reached_from(named, lambda _: True)
        return bound_in(body).union(*(function.assigns for function in called))

    def loop(self, body, otherwise):
        self.names.may_have_set(carried_between_rounds(body))
        self.page.paths.forget(self.may_be_set_by(body))
        with self.changes.repeating(names_in(as_block(body), ast.Store)):
            self.branches(body, [])
        if self.names.surely_deleted and has_jump(body):
            self.names.surely_deleted -= bound_in(body)  # A round may end before it deletes them again.
        self.branches(otherwise, [])

    def visit_Try(self, node):
        is_expected = self.names.expects_name_error or any(map(catches_name_error, node.handlers))
        if self.names.surely_deleted and node.handlers:
            self.names.surely_deleted -= bound_in(tuple(node.body))  # A handler may find them set.
        start = Interrupted(self.may_be_set_by(tuple(node.body)))
        with temporarily(self.names, "expects_name_error", is_expected):
            self.branches(node.body + node.orelse, *([start, handler] for handler in node.handlers))
        self.visit_all(node.finalbody)

    visit_TryStar = visit_Try

    def visit_Interrupted(self, node):
        self.page.paths.forget(node.names)

    def visit_ExceptHandler(self, node):
        self.visit_all([node.type])
        with self.scope.with_locals([node.name]):
            self.visit_all(node.body)

    def visit_Match(self, node):
        self.visit(node.subject)
        self.branches(*([case] for case in node.cases), [])

    def visit_MatchAs(self, node):
        self.generic_visit(node)
        captured = node.rest if isinstance(node, ast.MatchMapping) else node.name
        if captured is not None:
            self.names.bind(captured)

    visit_MatchStar = visit_MatchMapping = visit_MatchAs

    # Inner scopes

    @contextmanager
    def ranging_over(self, generators):
        """Enters a comprehension's scope."""
        with ExitStack() as scopes:
            for each in generators:
                variables = names_in(each.target, ast.Store)
                places = dict.fromkeys(variables, self.places.of_items(each.iter))
                given = unpack(each.target, self.contents.of_items(each.iter))
                contents = {part.id: held for part, held in given if isinstance(part, ast.Name)}
                scopes.enter_context(self.page.functions.also_holding(variables, self.functions.in_value(each.iter)))
                scopes.enter_context(self.scope.in_comprehension(places, contents))
            yield

    def comprehension(self, generators, results):
        """Returns the functions that its results hold."""
        self.visit(generators[0].iter)
        steps = [part for generator in generators for part in (generator.iter, *generator.ifs)]
        steps += [place for generator in generators for place in places_in(generator.target)]
        with self.ranging_over(generators):
            self.branches(steps[1:] + results, [])
            return self.functions.in_value(results[-1])

    def visit_ListComp(self, node):
        self.functions.in_result[node] = self.comprehension(node.generators, [node.elt])

    visit_SetComp = visit_GeneratorExp = visit_ListComp

    def visit_DictComp(self, node):
        self.functions.in_result[node] = self.comprehension(node.generators, [node.key, node.value])

    def visit_Lambda(self, node):
        self.visit(node.args)
        if node not in self.functions.stored:
            self.call([self.function(node)])

    def visit_FunctionDef(self, node):
        self.visit_all([*node.decorator_list, node.args])
        self.annotation(node.returns)
        decorators = [f for each in node.decorator_list for f in self.functions.in_value(each)]
        wrappers = [f for each in decorators for f in self.calls.follow(each).returned or [each]]
        self.names.bind(node.name, functions=[self.function(node), *wrappers])

    visit_AsyncFunctionDef = visit_FunctionDef

    def visit_ClassDef(self, node):
        self.visit_all([*node.decorator_list, *node.bases, *node.keywords])
        methods = [method for base in node.bases for method in self.page.functions.held_by(base)]
        with self.scope.in_class(methods):
            self.visit_all(node.body)
        self.names.bind(node.name, functions=methods)
        self.page.classes.add(node.name)
        for base in node.bases:
            self.changes.inherit(node.name, base)


class Bodies:
    """Walks the bodies of the functions that one cell may run."""

    def __init__(self, page):
        self.page = page  # the notebook's, where a body is walked on a Page of its own
        self.outcomes = {}

    def outcome_of(self, function, passed):
        key = function, passed
        if key not in self.outcomes:
            self.outcomes[key] = Outcome()  # This is what a recursive call finds.
            self.outcomes[key] = BodyWalker(self, function, passed).walk()
        return self.outcomes[key]

    def file_uses_of(self, function, function_files):
        return FileWalker(self, function, function_files).walk()


def page_inside(function, passed, outer):
    """What a function's globals and parameters hold as it starts."""
    # A parameter hides the global of the same name, which `function.reads` leaves out.
    held = [(name, outer.functions.get(name)) for name in function.reads]
    if function.takes_self:
        held.extend((name, function.methods) for name in function.positional[:1])
    imports = [(name, outer.imports[name]) for name in function.reads if name in outer.imports]
    keys = [name for name in function.reads if key_of(outer.sharing.of(name)) is not None]
    keys.extend(set(parameter_names(function.node)) - passed.selections)
    contents = [(name, outer.iterators_and_queries.of(name)) for name in function.reads]

    page = Page([*held, *passed.functions], imports, keys, contents=contents)
    for parameter, each in passed.contents:
        page.iterators_and_queries.add(parameter, each)
    for parameter in function.defaults.keys() - dict(passed.contents).keys():
        page.iterators_and_queries.add(parameter, function.defaults[parameter].doubted())
    return page


class BodyWalker(CellWalker):
    """Follows a function's body as if it were a cell, only to find its Outcome."""

    def __init__(self, bodies, function, passed):
        super().__init__(page_inside(function, passed, bodies.page))
        self.bodies = bodies
        self.outer_function = function
        self.passed_functions = [each for _, functions in passed.functions for each in functions]
        self.outcome = Outcome()
        self.changes = BodyChangeTracker(self)
        self.paths = PathFinder(self)
        self.queries = BodyQueryTracker(self)
        self.files = FileTracker(self, FunctionFiles(self))

    def walk(self):
        function, outcome, held = self.outer_function, self.outcome, self.page.iterators_and_queries
        before = dict(held.contents)
        self.visit_all(body_of(function.node))
        for name in outcome.changed | outcome.operated:
            outcome.left[name] = Contents(held.of(name) - before.get(name, NOTHING)).within()
        outcome.left.update((name, held.of(name)) for name in function.assigns)

        if isinstance(function.node, ast.Lambda):
            outcome.result = self.contents.of(function.node.body)
        if is_generator(function.node):
            outcome.result |= AN_ITERATOR
        if function.takes_self and function.name == "__init__" and function.positional:
            outcome.result = held.of(function.positional[0])
        return outcome

    def load(self, node):
        self.names.use(node.id)
        self.call(self.page.functions.get(node.id))

    def call(self, functions, method=None):
        pass  # The cell's own walker follows these.

    def visit_assigned(self, value):
        self.visit(value)

    def visit_Return(self, node):
        if node.value is not None:
            self.visit(node.value)
            self.outcome.returned.extend(self.functions.in_value(node.value))
            self.outcome.result |= self.contents.of(node.value)

    def visit_Yield(self, node):
        self.generic_visit(node)
        self.outcome.result |= self.contents.of(node.value).inside()

    def visit_YieldFrom(self, node):
        self.generic_visit(node)
        self.outcome.result |= self.contents.of_items(node.value).inside()

    def visit_Lambda(self, node):
        # It may call any function that the outer one was passed.
        self.functions.stored[node] = [self.outer_function.inner(node), *self.passed_functions]
        own_result = replace(self.outcome, returned=[])
        with self.scope.with_locals(parameter_names(node)), temporarily(self, "outcome", own_result):
            self.branches(body_of(node), [])

    def visit_FunctionDef(self, node):
        self.visit_Lambda(node)
        self.page.functions.set(node.name, self.functions.stored[node], may_keep_old=True)

    visit_AsyncFunctionDef = visit_FunctionDef


class FileWalker(BodyWalker):
    """Follows a function's body with the values that its globals have now, to find its FileUses."""

    def __init__(self, bodies, function, function_files):
        super().__init__(bodies, function, NOTHING_PASSED)
        self.files = FileTracker(self, function_files)
        self.set_at_returns = []
        for name in set(function.reads) - set(parameter_names(function.node)):
            self.page.paths.put(name, self.bodies.page.paths.get(name))

    def walk(self):
        super().walk()
        node = self.outer_function.node
        runs_later = is_generator(node) or isinstance(node, ast.AsyncFunctionDef)
        surely_set = () if runs_later else self.effects.surely_set.intersection(*self.set_at_returns)
        return FileUses(
            needs=tuple(filter(is_file, self.effects.reads)),
            changes=tuple(filter(is_file, self.effects.changes)),
            not_logs=frozenset(self.effects.not_logs),
            surely_written=frozenset(filter(is_file, surely_set)),
        )

    def call(self, functions, method=None):
        self.files.use_unnamed(functions)

    def visit_Return(self, node):
        super().visit_Return(node)
        self.set_at_returns.append(set(self.effects.surely_set))

    def visit_Lambda(self, node):
        # It may be called after the outer one has given a name another value.
        outer = self.outer_function.node
        stores = Counter(name_uses(outer, ast.Store))
        unsettled = [name for name, count in stores.items() if count > 1]
        with self.scope.with_locals(unsettled), temporarily(self, "set_at_returns", []):
            super().visit_Lambda(node)
