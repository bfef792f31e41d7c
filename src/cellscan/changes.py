"""Notes the changes that code makes in place, which show in each name that shares the value."""
import ast
from abc import ABC, abstractmethod
from contextlib import contextmanager

from .imports import is_settings
from .in_place import ITEM_METHODS
from .sharing import ITEM, Place, Whole, changed_with, each_item, parts, views
from .syntax import WRITTEN_OUT, alternatives, called_name, is_mapping, root_name


class ChangeTracker(ABC):
    def __init__(self, walker):
        self.page, self.scope, self.places = walker.page, walker.scope, walker.places
        self.sharing = walker.page.sharing

    @abstractmethod
    def at(self, places):
        """Notes a change at these places. Each method below comes down to this one."""

    def inside(self, node):
        """Notes a change to the value of an expression."""
        root = root_name(node)
        if root and not self.scope.is_local(root):
            self.sharing.doubt_literal(root)
            self.page.iterators_and_queries.doubt(root)
        self.at(self.places.at(node) or self.places.within(node))

    def to_item(self, subscript):
        """Notes `a[key] = value` or `del a[key]`."""
        if isinstance(subscript.ctx, ast.Store):
            key = self.places.key_taken(subscript)
            if not isinstance(key, str):
                self.at(views(self.places.at(subscript.value), key))
        self.inside(subscript.value)

    def by_operator(self, places):
        """`*=` and its like work in place on a list, an array or a table."""
        self.at(places | views(places))

    def by_library(self, call, changed):
        self.inside(changed)
        if called_name(call) not in ITEM_METHODS:
            self.at(views(self.places.at(changed)))

    def to_argument(self, call, function, parameter, argument, outcome):
        places = outcome.reached(parameter, self.places.stored(argument))
        is_looped_over = parameter in outcome.looped_over and not function.packs(parameter)
        if is_looped_over or is_mapping(call) or isinstance(argument, ast.Starred):
            places |= self.places.of_items(argument)
        elif parameter in outcome.changed_inside:
            loans = set().union(*map(self.places.loans_if_new, alternatives(argument)))
            places |= each_item({loan.place for loan in loans if loan.is_sure})
        self.at(places)

    def join(self, places, added):
        """Notes `a += added` or `a.extend(added)`, for the places of a."""
        for place in places:
            if place.is_collection and not isinstance(added, WRITTEN_OUT):
                place.whole.add_loans(self.places.loans_from(added, True))

    def inherit(self, name, parent):
        is_class = self.scope.is_global_name(parent) and parent.id in self.page.classes
        if is_class and not self.scope.is_local(name):
            self.sharing.add_heir(name, parent.id)

    @contextmanager
    def repeating(self, names):
        """A round may change the value that the one before it left in one of these names."""
        earlier = {name: Place(Whole()) for name in sorted(names)}
        before = {name: self.sharing.of(name) | {earlier[name]} for name in names}
        for name in names:
            self.sharing.put(name, before[name])
        yield
        for name, place in earlier.items():
            if place.whole.changes_at:
                self.at(parts(self.sharing.of(name) - before[name], ...))


class CellChangeTracker(ChangeTracker):
    """Puts the changes in a cell's Effects."""

    def __init__(self, walker):
        super().__init__(walker)
        self.names, self.effects = walker.names, walker.effects

    def at(self, places, is_needed=True):
        """A name that only has a part isn't read, unless `read_values_handed_on` finds cause."""
        users = self.sharing.change(places)
        for name in sorted({name for name, keys in users if not keys and not is_settings(name)}):
            self.names.read(name, is_needed)
        self.effects.changes.update(name for name, _ in users)
        self.effects.altered.update(name for name, _ in users)

    def to_global(self, name, outcome, is_needed):
        """Notes any change that a function with this Outcome makes to the name's value."""
        if name in outcome.changed or name in outcome.operated:
            places = self.sharing.of(name)
            items = each_item(places) if name in outcome.looped_over else set()
            self.at(outcome.reached(name, places) | items, is_needed)

    def use_up(self, name, is_needed=True):
        """Reading an iterator changes it, and so does reading what it's kept in."""
        held = self.page.iterators_and_queries
        if not held.of(name).has_iterator():
            return
        self.sharing.doubt_literal(name)
        used = {name}
        if any(keys for _, keys in held.of(name)):
            users = self.sharing.users_of(changed_with(parts(self.sharing.of(name), ...)))
            used.update(other for other, _ in users if held.of(other).has_iterator())
        self.at(set().union(*map(self.sharing.of, used)), is_needed)


class BodyChangeTracker(ChangeTracker):
    """Puts the changes to a function's parameters and globals in its Outcome."""

    def __init__(self, walker):
        super().__init__(walker)
        self.outcome = walker.outcome

    def at(self, places):
        # After `df = df.copy()`, df is no longer the caller's value.
        given = [(whole.name, keys) for whole, keys in changed_with(places) if whole.name]
        self.outcome.changed.update(name for name, _ in given)
        self.outcome.changed_inside.update(name for name, keys in given if keys)
        self.outcome.looped_over.update(name for name, keys in given if keys[:1] == (ITEM,))
        self.sharing.change(places)

    def by_operator(self, places):
        given = {place for place in places if place.whole.name and not place.keys}
        self.outcome.operated.update(place.whole.name for place in given)
        super().by_operator(places - given)
