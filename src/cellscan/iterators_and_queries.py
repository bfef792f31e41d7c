"""Works out the Contents of an expression, at the point that a walker has got to."""
import ast

from .contents import (
    AN_ITERATOR,
    NOTHING,
    Contents,
    IteratorOrQuery,
    Query,
    key_at,
    key_written,
    together,
)
from .in_place import copied_from, library_makes_iterator, passed_through
from .quoted import has_address, is_text
from .syntax import alternatives, called_name, full_name, is_mapping, operands_of, result_of

# Of the calls that hand on their arguments' items, these leave each as it is.
SAME_ITEMS = set("list tuple set frozenset sorted reversed iter deque chain".split())
SOME_ITEMS = {"filter", "islice"}

# These make a text from others, or a list of texts from one.
TEXT_CALLS = set("str format join replace strip lstrip rstrip lower dedent".split())
SPLITS = {"split", "splitlines"}


class IteratorAndQueryFinder(ast.NodeVisitor):
    def __init__(self, walker):
        self.walker, self.page, self.scope = walker, walker.page, walker.scope
        self.found = {}  # Calls and comprehensions inside each other would take exponential time.

    def contents_of(self, node):
        if not isinstance(node, ast.Call) and not hasattr(node, "generators"):
            return self.visit(node)
        if node not in self.found:
            self.found[node] = self.visit(node)
        return self.found[node]

    def items_of(self, node):
        return self.contents_of(node).items()

    def pieces_of(self, nodes):
        return together(map(self.contents_of, nodes)).pieces()

    def generic_visit(self, node):
        return NOTHING

    def visit_Constant(self, node):
        if not is_text(node) or "@" not in node.value:
            return NOTHING
        return Contents([IteratorOrQuery(Query(node.value, is_sure=not has_address(node.value)))])

    def visit_JoinedStr(self, node):
        return self.pieces_of(node.values)

    def visit_FormattedValue(self, node):
        return self.pieces_of([node.value])

    def visit_BinOp(self, node):
        """The operands may be collections, or the pieces of a text."""
        found = together(map(self.contents_of, operands_of(node, ast.operator)))
        return found.same_items() | found.pieces() if found else NOTHING

    def visit_Name(self, node):
        if self.scope.is_local(node.id):
            return self.scope.item_contents.get(node.id, NOTHING)
        return self.page.iterators_and_queries.of(node.id)

    def visit_IfExp(self, node):
        return together(map(self.contents_of, alternatives(node))).doubted()

    visit_BoolOp = visit_IfExp

    def visit_NamedExpr(self, node):
        return self.contents_of(node.target)

    def visit_Starred(self, node):
        return self.items_of(node.value)

    def visit_List(self, node):
        return together(map(self.contents_of, node.elts)).inside()

    visit_Set = visit_List

    def visit_Tuple(self, node):
        if any(isinstance(item, ast.Starred) for item in node.elts):
            return self.visit_List(node)
        return together(self.contents_of(item).inside(at) for at, item in enumerate(node.elts))

    def visit_Dict(self, node):
        return self.pieces_of(node.keys).inside() | together(
            self.contents_of(value).inside(key_written(key)) if key else self.contents_of(value)
            for key, value in zip(node.keys, node.values)
        )

    def visit_ListComp(self, node):
        with self.walker.ranging_over(node.generators):
            found = self.contents_of(result_of(node)).inside()
        return found.doubted() if any(each.ifs for each in node.generators) else found

    visit_SetComp = visit_DictComp = visit_ListComp

    def visit_GeneratorExp(self, node):
        return self.visit_ListComp(node) | AN_ITERATOR

    def visit_Subscript(self, node):
        if isinstance(node.slice, ast.Slice):
            return self.contents_of(node.value).same_items().doubted()
        position = getattr(node.slice, "value", None)
        return self.contents_of(node.value).at(position if type(position) is int else key_at(node))

    def visit_Attribute(self, node):
        found = self.contents_of(node.value).at(node.attr)
        for method in self.page.functions.in_value(node.value):
            if method.name == node.attr and method.is_property:
                found |= self.walker.follow(method, list(zip(method.positional, [node.value]))).result
        return found

    def visit_Call(self, node):
        followed = list(self.walker.follow_call(node))
        found = together(outcome.result for *_, outcome in followed)
        if is_mapping(node):
            return found.inside() | AN_ITERATOR
        if any(method.name == "__next__" for method in self.page.functions.in_value(node)):
            found |= AN_ITERATOR
        return found if followed else found | self.made_by_library(node) | self.handed_on(node)

    def made_by_library(self, call):
        if full_name(call.func, self.page.imports) == "itertools.tee":
            return AN_ITERATOR.inside()
        if library_makes_iterator(call, self.page.imports):
            return AN_ITERATOR
        if called_name(call) in TEXT_CALLS | SPLITS:
            arguments = [*call.args, *(each.value for each in call.keywords)]
            pieces = self.pieces_of([getattr(call.func, "value", None), *arguments])
            return pieces.inside() if called_name(call) in SPLITS else pieces
        if called_name(call) in ("dict", "SimpleNamespace"):
            return self.in_keywords(call)
        if getattr(call.func, "id", None) in self.walker.top_page.classes:  # It may be a dataclass.
            return self.in_keywords(call) | together(map(self.contents_of, call.args)).inside()
        return NOTHING

    def in_keywords(self, call):
        return together(
            self.contents_of(each.value).inside(each.arg) if each.arg else self.contents_of(each.value)
            for each in call.keywords
        )

    def handed_on(self, call):
        """What a library's call takes from its arguments, or from the value whose method it is."""
        name = called_name(call)
        if name in ("get", "pop", "popleft") and isinstance(call.func, ast.Attribute):
            return self.contents_of(call.func.value).at(key_at(call))
        if name == "next":
            return together(map(self.items_of, call.args[:1])).doubted()
        if name == "keys" and isinstance(call.func, ast.Attribute):
            return self.items_of(call.func.value).inside()
        passed = [self.contents_of(each) for each in passed_through(call, self.page.imports)]
        if not passed:
            return together(map(self.contents_of, copied_from(call, self.page.imports))).within()
        if name in SAME_ITEMS:
            return together(passed).items().inside()
        if name in SOME_ITEMS:
            return together(passed).items().inside().doubted()
        if name == "values":
            return passed[0].each().inside()
        if name == "items":
            return (passed[0].items().inside(0).doubted() | passed[0].each().inside(1)).inside()
        if name == "enumerate":
            return passed[0].items().inside(1).inside()
        if name == "zip" and not any(isinstance(each, ast.Starred) for each in call.args):
            return together(each.items().inside(at) for at, each in enumerate(passed)).inside()
        return together(passed).within().anywhere()

    def added_by(self, call):
        """What a method such as `append` puts in its value."""
        name = called_name(call)
        if name in ("append", "appendleft", "add", "insert", "setdefault"):
            return together(map(self.contents_of, call.args[-1:])).inside()
        if name in ("extend", "extendleft"):
            return together(map(self.items_of, call.args)).inside()
        if name == "update":
            return together(map(self.contents_of, call.args)).within() | self.in_keywords(call)
        return NOTHING
