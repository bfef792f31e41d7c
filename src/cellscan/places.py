"""Works out where an expression's value is, and whose items it has, in the terms of sharing.py."""
import ast

from .library import CONVERSIONS, TABLE_LIBRARIES, copied_from, passed_through
from .sharing import ANY, ITEM, Loan, each_item, key_of, looped_over, new_value, parts
from .syntax import (
    COMPREHENSIONS,
    WRITTEN_OUT,
    alternatives,
    called_name,
    has_only_literals,
    literal_key,
    result_of,
    root_name,
    stored_parts,
    taken_from,
    tuple_parts,
    unpacked_in,
    written_items,
)


class PlaceFinder:
    def __init__(self, walker):
        self.walker, self.page, self.scope = walker, walker.page, walker.scope

    def single_key(self, node):
        """The single key that this is, as `key_of` gives it."""
        if self.scope.is_global_name(node):
            return key_of(self.page.sharing.of(node.id))
        if isinstance(node, ast.Name):
            return ANY if node.id in self.scope.item_places else None
        return literal_key(node)

    def is_name_or_part(self, node):
        """Whether it's a name, or a part of one that's taken by single keys in brackets."""
        while isinstance(node, ast.Subscript) and self.single_key(node.slice) is not None:
            node = node.value
        return self.scope.is_global_name(node)

    def is_copy(self, node):
        """Whether an argument is taken by some other selection, or is a module's constant."""
        if isinstance(node, ast.Subscript) and self.single_key(node.slice) is None:
            return True
        if taken_from(node):
            return self.is_copy(taken_from(node))
        origin = self.page.imports.get(root_name(node))
        return origin is not None and origin.is_module

    def key_taken(self, node):
        key = self.single_key(node.slice) if isinstance(node, ast.Subscript) else None
        return ... if key is None else key

    def at(self, node):
        """The places that a change to this expression's value may be at."""
        if self.scope.is_global_name(node):
            return self.page.sharing.of(node.id)
        if isinstance(node, ast.Name):
            return self.scope.item_places.get(node.id, set())
        outer = taken_from(node)
        return parts(self.at(outer), self.key_taken(node)) if outer else set()

    def stored(self, value):
        inner = (part for each in alternatives(value) for part in stored_parts(each))
        return set().union(*map(self.at, inner))

    def within(self, value):
        return parts(self.stored(value), ...)

    def given(self, value):
        """The places that a name may be at once it's set to this."""
        found = set()
        for each in alternatives(value):
            if self.is_name_or_part(each):
                found |= self.at(each)
            elif isinstance(each, ast.Constant) or literal_key(each) is not None:
                found |= new_value(is_literal=True, key=literal_key(each))
            else:
                shared = filter(self.is_name_or_part, written_items(each))
                found |= new_value(
                    is_collection=self.is_collection(each),
                    is_table=self.is_table(each),
                    has_only_literals=has_only_literals(each),
                    items=set().union(*map(self.at, shared)),
                    loans=self.loans_if_new(each),
                )
        return found

    def is_table(self, node):
        """Whether it's known to be a table or an array, or to come from one."""
        if isinstance(node, ast.BinOp):
            return self.is_table(node.right) or self.is_table(node.left)
        if isinstance(node, ast.Call):
            return called_name(node) not in CONVERSIONS and self.is_table(node.func)
        if taken_from(node):
            return self.is_table(taken_from(node))
        if not self.scope.is_global_name(node):
            return False
        if origin := self.page.imports.get(node.id):
            return origin.module.partition(".")[0] in TABLE_LIBRARIES
        return all(place.whole.is_table for place in self.page.sharing.of(node.id))

    def is_collection(self, node):
        """Whether it's known to be a list, a dict, an iterator or the like, and so not a table."""
        if isinstance(node, WRITTEN_OUT + COMPREHENSIONS) or passed_through(node, self.page.imports):
            return True
        if originals := copied_from(node, self.page.imports):
            return not self.is_table(node) and any(map(self.is_collection, originals))
        return isinstance(node, ast.Name) and any(each.is_collection for each in self.at(node))

    def lenders(self, iterable):
        """The places whose items a loop over this goes through."""
        found = set()
        for each in alternatives(iterable):
            handed_on = passed_through(each, self.page.imports)
            if isinstance(each, ast.Starred):
                handed_on = [each.value]
            elif isinstance(each, WRITTEN_OUT):
                handed_on = unpacked_in(each)
            elif not handed_on and not self.is_table(each):
                handed_on = copied_from(each, self.page.imports)
            found.update(*map(self.lenders, handed_on))

            if isinstance(each, COMPREHENSIONS):
                found |= self.lenders_of_comprehension(each)
            elif isinstance(each, WRITTEN_OUT) or not handed_on:
                found |= self.at(each) or self.within(each)
        return found

    def lenders_of_comprehension(self, node):
        found = set()
        with self.walker.ranging_over(node.generators):
            for part in tuple_parts(result_of(node)):
                is_variable = isinstance(part, ast.Name) and part.id in self.scope.item_places
                places = self.at(part)
                found.update(map(looped_over, places) if is_variable else parts(places, ...))
        return found

    def of_items(self, iterable):
        """The places that the variable of a loop over this may be at."""
        return each_item(self.lenders(iterable))

    def loans_from(self, iterable, is_collection):
        """The Loans of a value with this one's items. What's picked from one may be a number."""
        return {
            Loan(place, is_collection and not place.whole.is_table and ITEM not in place.keys)
            for place in self.lenders(iterable)
            if place.may_have_changeable_items
        }

    def loans_if_new(self, value):
        """The Loans of a value that's made here from the items of others."""
        if isinstance(value, WRITTEN_OUT):
            unnamed = (each for each in unpacked_in(value) if not root_name(each))  # See written_items.
            return set().union(*(self.loans_from(each, True) for each in unnamed))
        is_collection = self.is_collection(value) and not isinstance(value, ast.Name)
        is_copy = copied_from(value, self.page.imports) and not self.is_table(value)
        return self.loans_from(value, is_collection) if is_collection or is_copy else set()
