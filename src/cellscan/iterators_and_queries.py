"""Follows iterators and the texts of queries through expressions, and into the values that keep them."""
import ast

from .contents import (
    AN_ITERATOR,
    NOTHING,
    Contents,
    IteratorOrQuery,
    Query,
    key_at,
    key_written,
    together,
    unpack,
)
from .in_place import ITEM_METHODS, Adds
from .library import (
    Layout,
    copied_from,
    layout_of,
    passed_through,
    returns_iterator,
    returns_several_iterators,
)
from .quoted import has_address, is_text
from .sharing import changed_with
from .syntax import alternatives, called_name, is_mapping, operands_of, result_of, root_name, taken_from

# These make a text from others, or a list of texts from one.
TEXT_CALLS = set("str format join replace strip lstrip rstrip lower dedent".split())
SPLITS = {"split", "splitlines"}


class IteratorAndQueryTracker(ast.NodeVisitor):
    """Visiting an expression gives its Contents, at the point that the walker has got to."""

    def __init__(self, walker):
        self.walker, self.page, self.scope = walker, walker.page, walker.scope
        self.places = walker.places
        self.found = {}  # Calls and comprehensions inside each other would take exponential time.

    def of(self, node):
        if not isinstance(node, ast.Call) and not hasattr(node, "generators"):
            return self.visit(node)
        if node not in self.found:
            self.found[node] = self.visit(node)
        return self.found[node]

    def of_items(self, node):
        return self.of(node).items()

    def pieces_of(self, nodes):
        return together(map(self.of, nodes)).pieces()

    def store_iterators_and_queries(self, node, contents):
        """Notes what has been put inside this value. A table takes an iterator's items at once."""
        root = root_name(node)
        if not contents or not root or root in self.page.imports or self.places.is_table(node):
            return
        for name, _ in self.page.sharing.users_of(changed_with(self.places.at(node))):
            if name != root:
                self.page.iterators_and_queries.add(name, contents.anywhere())
        while taken_from(node):
            contents, node = contents.inside(key_at(node)), taken_from(node)
        if not self.scope.is_local(root):
            self.page.iterators_and_queries.add(root, contents)

    def give(self, target, contents):
        """Notes that the target of an assignment or a loop gets a value with these Contents."""
        for part, given in unpack(target, contents):
            if self.scope.is_global_name(part):
                self.page.iterators_and_queries.put(part.id, given)
            elif isinstance(getattr(part, "slice", None), ast.Slice):
                self.store_iterators_and_queries(part.value, given.items().inside())
            elif taken_from(part) and key_at(part) not in ("columns", "index"):  # These are a table's.
                self.store_iterators_and_queries(part.value, given.inside(key_at(part)))

    def generic_visit(self, node):
        return NOTHING

    def visit_Constant(self, node):
        if not is_text(node) or "@" not in node.value:
            return NOTHING
        return Contents([IteratorOrQuery(Query(node.value, is_sure=not has_address(node.value)))])

    def visit_JoinedStr(self, node):
        return self.pieces_of(node.values)

    def visit_FormattedValue(self, node):
        return self.pieces_of([node.value])

    def visit_BinOp(self, node):
        """The operands may be collections, or the pieces of a text."""
        found = together(map(self.of, operands_of(node, ast.operator)))
        return found.same_items() | found.pieces() if found else NOTHING

    def visit_Name(self, node):
        if self.scope.is_local(node.id):
            return self.scope.item_contents.get(node.id, NOTHING)
        return self.page.iterators_and_queries.of(node.id)

    def visit_IfExp(self, node):
        return together(map(self.of, alternatives(node))).doubted()

    visit_BoolOp = visit_IfExp

    def visit_NamedExpr(self, node):
        return self.of(node.target)

    def visit_Starred(self, node):
        return self.of_items(node.value)

    def visit_List(self, node):
        return together(map(self.of, node.elts)).inside()

    visit_Set = visit_List

    def visit_Tuple(self, node):
        if any(isinstance(item, ast.Starred) for item in node.elts):
            return self.visit_List(node)
        return together(self.of(item).inside(at) for at, item in enumerate(node.elts))

    def visit_Dict(self, node):
        return self.pieces_of(node.keys).inside() | together(
            self.of(value).inside(key_written(key)) if key else self.of(value)
            for key, value in zip(node.keys, node.values)
        )

    def visit_ListComp(self, node):
        with self.walker.ranging_over(node.generators):
            found = self.of(result_of(node)).inside()
        return found.doubted() if any(each.ifs for each in node.generators) else found

    visit_SetComp = visit_DictComp = visit_ListComp

    def visit_GeneratorExp(self, node):
        return self.visit_ListComp(node) | AN_ITERATOR

    def visit_Subscript(self, node):
        if isinstance(node.slice, ast.Slice):
            return self.of(node.value).same_items().doubted()
        position = getattr(node.slice, "value", None)
        return self.of(node.value).at(position if type(position) is int else key_at(node))

    def visit_Attribute(self, node):
        found = self.of(node.value).at(node.attr)
        for method in self.page.functions.held_by(node.value):
            if method.name == node.attr and method.is_property:
                arguments = list(zip(method.positional, [node.value]))
                found |= self.walker.calls.follow(method, arguments).result
        return found

    def visit_Call(self, node):
        followed = list(self.walker.calls.follow_call(node))
        found = together(outcome.result for *_, outcome in followed)
        if is_mapping(node):
            return found.inside() | AN_ITERATOR
        if any(method.name == "__next__" for method in self.page.functions.held_by(node)):
            found |= AN_ITERATOR
        return found if followed else found | self.made_by_library(node) | self.handed_on(node)

    def made_by_library(self, call):
        if returns_several_iterators(call, self.page.imports):
            return AN_ITERATOR.inside()
        if returns_iterator(call, self.page.imports):
            return AN_ITERATOR
        if called_name(call) in TEXT_CALLS | SPLITS:
            arguments = [*call.args, *(each.value for each in call.keywords)]
            pieces = self.pieces_of([getattr(call.func, "value", None), *arguments])
            return pieces.inside() if called_name(call) in SPLITS else pieces
        if called_name(call) in ("dict", "SimpleNamespace"):
            return self.in_keywords(call)
        if getattr(call.func, "id", None) in self.walker.bodies.page.classes:  # It may be a dataclass.
            return self.in_keywords(call) | together(map(self.of, call.args)).inside()
        return NOTHING

    def in_keywords(self, call):
        return together(
            self.of(each.value).inside(each.arg) if each.arg else self.of(each.value)
            for each in call.keywords
        )

    def handed_on(self, call):
        """What a library's call takes from its arguments, or from the value whose method it is."""
        layout, is_method = layout_of(call), isinstance(call.func, ast.Attribute)
        if layout is Layout.AT_KEY and is_method:
            return self.of(call.func.value).at(key_at(call))
        if layout is Layout.KEYS and is_method:
            return self.of_items(call.func.value).inside()
        if layout is Layout.NEXT:
            return together(map(self.of_items, call.args[:1])).doubted()
        passed = [self.of(each) for each in passed_through(call, self.page.imports)]
        if not passed:
            return together(map(self.of, copied_from(call, self.page.imports))).within()
        match layout:
            case Layout.SAME:
                return together(passed).items().inside()
            case Layout.SOME:
                return together(passed).items().inside().doubted()
            case Layout.VALUES:
                return passed[0].each().inside()
            case Layout.ENTRIES:
                return (passed[0].items().inside(0).doubted() | passed[0].each().inside(1)).inside()
            case Layout.NUMBERED:
                return passed[0].items().inside(1).inside()
            case Layout.ZIPPED if not any(isinstance(each, ast.Starred) for each in call.args):
                return together(each.items().inside(at) for at, each in enumerate(passed)).inside()
        return together(passed).within().anywhere()

    def added_by(self, call):
        """What a method such as `append` puts in its value."""
        match ITEM_METHODS.get(called_name(call)):
            case Adds.LAST_ARGUMENT:
                return together(map(self.of, call.args[-1:])).inside()
            case Adds.ITEMS:
                return together(map(self.of_items, call.args)).inside()
            case Adds.ENTRIES:
                return together(map(self.of, call.args)).within() | self.in_keywords(call)
        return NOTHING
