"""Gives a target all that's known of its new value: its places, functions, Contents and path.

Those are worked out before the name is set, since the value may use it.
"""
import ast

from .sharing import ANY, new_value
from .syntax import assigned_values, names_in, uses_name


class AssignmentTracker:
    def __init__(self, walker):
        self.walker, self.page, self.scope, self.names = walker, walker.page, walker.scope, walker.names
        self.places, self.changes, self.paths = walker.places, walker.changes, walker.paths
        self.functions, self.contents = walker.functions, walker.contents

    def assign(self, targets, value):
        given = {
            name: part
            for target in targets
            for name, part in assigned_values(target, value)
            if self.scope.sets_global(name)
        }
        places = {part: self.places.given(part) for part in given.values()}
        values = {name: self.paths.value_of(part) for name, part in given.items()}
        contents = {part: self.contents.of(part) for part in {value, *given.values()}}
        for target in targets:
            self.set_target(target, value)
            self.contents.give(target, contents[value])
        for name, part in given.items():
            self.page.sharing.put(name, places[part])
            self.page.paths.put(name, values[name])
            self.page.iterators_and_queries.put(name, contents[part])
        if isinstance(value, ast.Call):
            for name in set().union(*(names_in(target, ast.Store) for target in targets)):
                self.changes.inherit(name, value.func)

    def update(self, node):
        """Notes `a += b` and its like."""
        is_global = self.scope.is_global_name(node.target)
        if is_global:
            self.names.use(node.target.id)
        self.walker.visit(node.value)
        places = self.places.at(node.target)
        value = self.paths.value_of(ast.BinOp(node.target, node.op, node.value))
        contents = self.contents.of(ast.BinOp(node.target, node.op, node.value))
        self.set_target(node.target, node)
        self.contents.give(node.target, contents)
        self.functions.store_functions(node.target, self.functions.in_value(node.value))
        if is_global:
            self.page.sharing.put(node.target.id, places)
            self.page.sharing.doubt_literal(node.target.id)
            self.page.paths.put(node.target.id, value)
        self.changes.by_operator(places)
        if isinstance(node.op, ast.Add):
            self.changes.join(places, node.value)

    def take_item(self, target, iterable):
        """Notes the start of a round of a `for`."""
        functions, places = self.functions.in_value(iterable), self.places.of_items(iterable)
        contents = self.contents.of_items(iterable)
        self.walker.visit(target)
        self.contents.give(target, contents)
        for name in names_in(target, ast.Store):
            if not self.scope.is_local(name):
                self.page.sharing.put(name, places | new_value(key=ANY))
                self.page.functions.set(name, functions, may_keep_old=True)

    def set_target(self, target, value):
        if isinstance(target, ast.Name):
            self.names.bind(target.id, uses_name(value, target.id), self.functions.in_value(value))
        elif isinstance(target, (ast.Tuple, ast.List)):
            for part in target.elts:
                self.set_target(part, value)
        else:
            self.walker.visit(target)
            # A library may call the functions, so they count here too.
            self.walker.may_call(self.functions.in_value(value))
            self.functions.store_functions(target, self.functions.in_value(value))
