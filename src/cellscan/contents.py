"""What a value is or has inside it, where that's an iterator or a text that may be a query."""
import ast
from contextlib import contextmanager
from typing import NamedTuple

from .sharing import ANY, may_match
from .syntax import literal_key

ITERATOR = object()

# Below this depth, keys aren't told apart. That keeps `a = [a, a]` from doubling what's known.
KEYS_KEPT = 3


class Query(NamedTuple):
    """A text with an @. It isn't sure if it may be only a piece, or one that isn't picked."""

    text: str
    is_sure: bool


class IteratorOrQuery(NamedTuple):
    """ITERATOR or a Query, and the keys that lead to it inside a value.

    A key is a dict's text, an attribute, a tuple's position or ANY. `...` is anywhere inside.
    """

    thing: object
    keys: tuple = ()


class Contents(frozenset):
    """Each IteratorOrQuery that one value is or holds."""

    def __or__(self, other):
        return Contents(super().__or__(other)) if other else self

    def inside(self, key=ANY):
        """Those of a collection that has this value at the key."""
        deeper = ((thing, (key, *keys)) for thing, keys in self)
        return Contents(
            IteratorOrQuery(thing, (*keys[:KEYS_KEPT], ...) if keys[KEYS_KEPT:] else keys)
            for thing, keys in deeper
        )

    def each(self):
        """Those of every item or attribute."""
        anywhere = (held for held in self if held.keys == (...,))
        deeper = (IteratorOrQuery(thing, keys[1:]) for thing, keys in self if keys)
        return Contents([*anywhere, *deeper])

    def at(self, key):
        if not self:  # Few values hold anything.
            return self
        exact = Contents(held for held in self if key is not ANY and held.keys[:1] == (key,))
        possible = Contents(
            IteratorOrQuery(thing, keys)
            for thing, keys in self - exact
            if keys and (keys[0] is ... or may_match(keys[0], key))
        )
        return exact.each() | possible.each().doubted()

    def items(self):
        """Those of a loop's variable. A loop doesn't go through a dict's values, or attributes."""
        return Contents(held for held in self.within() if not isinstance(held.keys[0], str)).each()

    def within(self):
        """Leaves out what the value itself is."""
        return Contents(held for held in self if held.keys)

    def same_items(self):
        """Those of a copy, a slice or a sum, in which the items may be at other positions."""
        return self.within() | self.items().inside()

    def anywhere(self):
        """Those of a value that has these somewhere inside it."""
        return Contents(IteratorOrQuery(thing, (...,)) for thing, _ in self).doubted()

    def doubted(self):
        return Contents(
            IteratorOrQuery(Query(thing.text, False) if isinstance(thing, Query) else thing, keys)
            for thing, keys in self
        )

    def pieces(self):
        """Those of a text that's put together from what's in this value."""
        texts = (IteratorOrQuery(thing) for thing, _ in self if isinstance(thing, Query))
        return Contents(texts).doubted()

    def queries(self):
        """The texts that the value itself may be."""
        return sorted(thing for thing, keys in self if isinstance(thing, Query) and not keys)

    def has_iterator(self):
        return any(thing is ITERATOR for thing, _ in self)


NOTHING = Contents()
AN_ITERATOR = Contents([IteratorOrQuery(ITERATOR)])


def together(all_contents):
    return Contents(NOTHING.union(*all_contents))


def key_written(node):
    """The key of a dict's entry. Only a text is kept, since a list's items may move."""
    return literal_key(node) if isinstance(literal_key(node), str) else ANY


def key_at(node):
    """The key that `a.key`, `a[key]` or `a.get(key)` puts or looks for."""
    if isinstance(node, ast.Attribute):
        return node.attr
    if isinstance(node, ast.Subscript):
        return key_written(node.slice)
    return key_written(node.args[0]) if isinstance(node, ast.Call) and node.args else ANY


def unpack(target, contents):
    """Pairs each name, item or attribute in a target with what it's given."""
    if isinstance(target, ast.Starred):
        return unpack(target.value, contents.inside())
    if not isinstance(target, (ast.Tuple, ast.List)):
        return [(target, contents)]
    has_star = any(isinstance(each, ast.Starred) for each in target.elts)
    return [
        pair
        for at, each in enumerate(target.elts)
        for pair in unpack(each, contents.items().doubted() if has_star else contents.at(at))
    ]


class IteratorsAndQueriesByName:
    """The Contents of each name, at one point on the page."""

    def __init__(self, assumed=()):
        self.contents = {name: contents for name, contents in assumed if contents}
        self.firsts = {}  # what each name's first definition gave it

    def of(self, name):
        return self.contents.get(name, NOTHING)

    def put(self, name, contents):
        if contents:
            self.contents[name] = contents
        else:
            self.contents.pop(name, None)

    def add(self, name, contents):
        self.put(name, self.of(name) | contents)

    def doubt(self, name):
        """Notes that a text may have been taken out of the name's value."""
        if name in self.contents:
            self.put(name, self.of(name).doubted())

    def end_cell(self, defined):
        for name in defined:
            self.firsts.setdefault(name, self.of(name))

    @contextmanager
    def trying_branch(self, outcomes):
        """Undoes what one branch of a cell does, and adds that to `outcomes` for `merge`."""
        before = dict(self.contents)
        yield
        outcomes.append(self.contents)
        self.contents = before

    def merge(self, outcomes):
        """Keeps whatever holds after any of the branches."""
        self.contents, *others = outcomes
        for other in others:
            if other != self.contents:
                for name, contents in other.items() - self.contents.items():
                    self.add(name, contents)
