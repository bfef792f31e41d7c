"""Follows statements in the order that Python would run them."""
import ast
from contextlib import ExitStack, contextmanager, suppress
from functools import cache

from .assignments import AssignmentTracker
from .calls import CallFollower
from .contents import NOTHING, unpack
from .effects import Effects
from .files import FileTracker, FunctionFiles
from .functions import Function, FunctionTracker
from .imports import ImportTracker
from .in_place import changed_by_library
from .iterators_and_queries import IteratorAndQueryTracker
from .names import NameTracker
from .paths import PathFinder
from .places import PlaceFinder
from .quoted import timed_function
from .scope import Scope, temporarily
from .syntax import (
    as_block,
    bound_in,
    called_name,
    carried_between_rounds,
    catches_name_error,
    has_jump,
    named_in,
    names_in,
    places_in,
)


class NextItem(ast.AST):
    """The step that starts each round of a `for`."""

    _fields = ("target", "iter")


@cache
def round_of(loop):
    """The steps of a `for`. They're the same ones on each walk, so what's found of them can be kept."""
    return NextItem(loop.target, loop.iter), *loop.body


class Interrupted(ast.AST):
    """The step that starts each handler of a `try`, whose body may have set these names."""

    _fields = ("names",)


class Walker(ast.NodeVisitor):
    """What's the same for a cell and for a function's body. Each subject has a part of its own."""

    def __init__(self, page, bodies, change_tracker, query_tracker, repeats=(), function_files=None):
        self.page, self.bodies = page, bodies
        self.effects = Effects()
        self.scope = Scope()
        self.names = NameTracker(self)
        self.imports = ImportTracker(self, repeats)
        self.paths = PathFinder(self)
        self.files = FileTracker(self, function_files or FunctionFiles(self))
        self.places = PlaceFinder(self)
        self.changes = change_tracker(self)
        self.functions = FunctionTracker(self)
        self.contents = IteratorAndQueryTracker(self)
        self.calls = CallFollower(self)
        self.queries = query_tracker(self)
        self.assignments = AssignmentTracker(self)

    def visit_all(self, nodes):
        for node in nodes:
            if node is not None:
                self.visit(node)

    def visit_Constant(self, node):
        """There's nothing in these, and NodeVisitor takes a while to find that out."""

    visit_Load = visit_Store = visit_Constant

    # Names, parts and calls

    def visit_Name(self, node):
        if isinstance(node.ctx, ast.Store):
            self.names.bind(node.id)
        elif self.scope.is_local(node.id):
            pass
        elif isinstance(node.ctx, ast.Load):
            self.load(node)
        else:
            self.names.delete(node.id)

    def load(self, node):
        self.names.use(node.id)
        self.may_call(self.page.functions.get(node.id))

    def may_call(self, functions, method=None):
        """Naming a function is taken as calling it, as `map(f, xs)` does."""
        self.files.use_unnamed(functions)

    def visit_Attribute(self, node):
        self.visit(node.value)
        self.may_call(self.page.functions.held_by(node.value), method=node.attr)
        self.files.use_method(node)
        if not isinstance(node.ctx, ast.Load):
            self.changes.inside(node.value)

    def visit_Subscript(self, node):
        self.generic_visit(node)
        if not isinstance(node.ctx, ast.Load):
            self.changes.to_item(node)

    def visit_Expr(self, node):
        if isinstance(node.value, ast.Call):
            self.visit_Call(node.value, is_statement=True)
        else:
            self.visit(node.value)

    def visit_Call(self, node, is_statement=False):
        self.generic_visit(node)
        self.queries.follow(node)
        for changed in changed_by_library(node, is_statement, self.page.imports):
            self.change_by_library(node, changed)
        for function, arguments, outcome in self.calls.follow_call(node):
            self.queries.read_those_of(outcome)
            self.change_arguments(node, function, arguments, outcome)
        self.files.follow(node)
        if timed := timed_function(node):
            self.follow_timed(timed)

    def change_by_library(self, call, changed):
        self.changes.by_library(call, changed)
        functions = [each for passed in call.args for each in self.functions.in_value(passed)]
        self.functions.store_functions(changed, functions)
        self.contents.store_iterators_and_queries(changed, self.contents.added_by(call))
        if called_name(call) == "extend" and call.args:
            self.changes.join(self.places.at(changed), call.args[0])

    def change_arguments(self, call, function, arguments, outcome):
        for parameter, argument in arguments:
            is_operated = parameter in outcome.operated and not self.places.is_copy(argument)
            if is_operated or parameter in outcome.changed:
                self.changes.to_argument(call, function, parameter, argument, outcome)
                self.contents.store_iterators_and_queries(argument, outcome.left.get(parameter, NOTHING))

    def follow_timed(self, node):
        """magics.py has spelled out the names in timed code, which leaves its files and queries."""
        with suppress(SyntaxError):  # A function can't have `from units import *`, for one.
            function = Function(node, set(), None, self.page.imports)
            self.files.of_functions.add([function])
            self.files.use_those_of([function], is_sure=True)
            self.queries.read_those_of(self.calls.follow(function))

    # Assignments and imports

    def visit_assigned(self, value):
        self.visit(value)

    def visit_Assign(self, node):
        self.visit_assigned(node.value)
        self.assignments.assign(node.targets, node.value)

    def visit_NamedExpr(self, node):
        self.visit_assigned(node.value)
        self.assignments.assign([node.target], node.value)

    def visit_AugAssign(self, node):
        self.assignments.update(node)

    def annotation(self, node):
        may_be_absent = self.names.expects_name_error or self.page.has_lazy_annotations
        with temporarily(self.names, "expects_name_error", may_be_absent):
            self.visit_all([node])

    def visit_arg(self, node):
        self.annotation(node.annotation)

    def visit_AnnAssign(self, node):
        self.annotation(node.annotation)
        if node.value is not None:
            self.visit_NamedExpr(node)

    def visit_Import(self, node):
        self.imports.follow(node)

    visit_ImportFrom = visit_Import

    # Control flow

    def branches(self, *branches):
        """Follows branches of which exactly one runs. Each is a list of nodes."""
        names_after, pages_after = [], []
        for branch in branches:
            with self.names.trying_branch(names_after), self.page.trying_branch(pages_after):
                self.visit_all(branch)
        self.names.merge(names_after)
        self.page.merge(pages_after)

    def visit_If(self, node):
        self.visit(node.test)
        self.branches(node.body, node.orelse)

    def visit_IfExp(self, node):
        self.visit(node.test)
        self.branches([node.body], [node.orelse])

    def visit_BoolOp(self, node):
        self.visit(node.values[0])
        self.branches(node.values[1:], [])

    def visit_For(self, node):
        self.visit(node.iter)
        self.loop(round_of(node), node.orelse)

    visit_AsyncFor = visit_For

    def visit_NextItem(self, node):
        self.assignments.take_item(node.target, node.iter)

    def visit_While(self, node):
        self.visit(node.test)
        self.loop(tuple(node.body), node.orelse)

    def may_be_set_by(self, body):
        """The names that these statements may set, themselves or through a function."""
        named = [each for name in named_in(body) for each in self.page.functions.get(name)]
        called = self.page.functions.reached_from(named, lambda _: True)
        return bound_in(body).union(*(function.assigns for function in called))

    def loop(self, body, otherwise):
        self.names.may_have_set(carried_between_rounds(body))
        self.page.paths.forget(self.may_be_set_by(body))
        with self.changes.repeating(names_in(as_block(body), ast.Store)):
            self.branches(body, [])
        if self.names.surely_deleted and has_jump(body):
            self.names.surely_deleted -= bound_in(body)  # A round may end before it deletes them again.
        self.branches(otherwise, [])

    def visit_Try(self, node):
        is_expected = self.names.expects_name_error or any(map(catches_name_error, node.handlers))
        if self.names.surely_deleted and node.handlers:
            self.names.surely_deleted -= bound_in(tuple(node.body))  # A handler may find them set.
        start = Interrupted(self.may_be_set_by(tuple(node.body)))
        with temporarily(self.names, "expects_name_error", is_expected):
            self.branches(node.body + node.orelse, *([start, handler] for handler in node.handlers))
        self.visit_all(node.finalbody)

    visit_TryStar = visit_Try

    def visit_Interrupted(self, node):
        self.page.paths.forget(node.names)

    def visit_ExceptHandler(self, node):
        self.visit_all([node.type])
        with self.scope.with_locals([node.name]):
            self.visit_all(node.body)

    def visit_Match(self, node):
        self.visit(node.subject)
        self.branches(*([case] for case in node.cases), [])

    def visit_MatchAs(self, node):
        self.generic_visit(node)
        captured = node.rest if isinstance(node, ast.MatchMapping) else node.name
        if captured is not None:
            self.names.bind(captured)

    visit_MatchStar = visit_MatchMapping = visit_MatchAs

    # Inner scopes

    @contextmanager
    def ranging_over(self, generators):
        """Enters a comprehension's scope."""
        with ExitStack() as scopes:
            for each in generators:
                variables = names_in(each.target, ast.Store)
                places = dict.fromkeys(variables, self.places.of_items(each.iter))
                given = unpack(each.target, self.contents.of_items(each.iter))
                contents = {part.id: held for part, held in given if isinstance(part, ast.Name)}
                functions = self.functions.in_value(each.iter)
                scopes.enter_context(self.page.functions.also_holding(variables, functions))
                scopes.enter_context(self.scope.in_comprehension(places, contents))
            yield

    def comprehension(self, generators, results):
        """Returns the functions that its results hold."""
        self.visit(generators[0].iter)
        steps = [part for generator in generators for part in (generator.iter, *generator.ifs)]
        steps += [place for generator in generators for place in places_in(generator.target)]
        with self.ranging_over(generators):
            self.branches(steps[1:] + results, [])
            return self.functions.in_value(results[-1])

    def visit_ListComp(self, node):
        self.functions.in_result[node] = self.comprehension(node.generators, [node.elt])

    visit_SetComp = visit_GeneratorExp = visit_ListComp

    def visit_DictComp(self, node):
        self.functions.in_result[node] = self.comprehension(node.generators, [node.key, node.value])

    def visit_ClassDef(self, node):
        self.visit_all([*node.decorator_list, *node.bases, *node.keywords])
        methods = [method for base in node.bases for method in self.page.functions.held_by(base)]
        with self.scope.in_class(methods):
            self.visit_all(node.body)
        self.names.bind(node.name, functions=methods)
        self.page.classes.add(node.name)
        for base in node.bases:
            self.changes.inherit(node.name, base)
