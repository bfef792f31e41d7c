"""Which names share a value or a part of one, so that a change through one shows in another."""
from collections import Counter, defaultdict
from contextlib import contextmanager
from typing import NamedTuple

ANY = object()  # a key that may be any other
ITEM = object()  # the same, where it's a loop that takes the item


class Users:
    """The names that may lead into one value, each with the keys that it takes."""

    def __init__(self):
        self.groups = defaultdict(set)  # by the first key if that's a text, and otherwise under None

    def group(self, keys):
        return self.groups[keys[0] if starts_with_text(keys) else None]

    def near(self, keys=()):
        """Leaves out those that start with another text than these keys do."""
        groups = (self.group(keys), self.group(())) if starts_with_text(keys) else self.groups.values()
        return (user for group in groups for user in group)


class Whole:
    """A value that isn't known to be a part of another."""

    def __init__(
        self,
        name=None,
        is_literal=False,
        key=None,
        is_collection=False,
        is_table=False,
        has_only_literals=False,
        items=(),
        loans=(),
    ):
        self.name = name  # the name that had it before the walk began, if one did
        self.is_literal = is_literal  # whether it's a number or a text, which nothing can change
        self.key = key  # the single key that it is, if it's one
        self.is_collection = is_collection  # whether it's sure not to be an array or a table
        self.is_table = is_table  # whether it's known to be one of those
        self.has_only_literals = has_only_literals  # whether it was written out so, as `[1, 2]` is
        self.items = set()  # the Place of each value that was written out in it, as by `[a, b]`
        self.parents = []  # the Place of each class that it was made from
        self.users = Users()
        self.shows_in = set()  # its collections and heirs, each with the keys of the part it has
        self.changes_at = Counter()  # how often it has been changed at each depth
        self.loans = set()  # each Loan by which it took items from another
        self.lent_to = set()  # the values that took items from it, each with its Loan
        self.add_items(items)
        self.add_loans(loans)

    def add_items(self, items):
        self.items.update(items)
        for item in items:
            item.whole.shows_in.add((self, item.keys))

    def add_loans(self, loans):
        self.loans.update(loans)
        for loan in loans:
            loan.place.whole.lent_to.add((self, loan))

    def drop_loans(self, loans):
        for loan in list(loans):
            self.loans.remove(loan)
            loan.place.whole.lent_to.remove((self, loan))

    def hand_over(self):
        """Steps out from between its lenders and its one borrower, or `a = a + b` makes a chain."""
        [(borrower, lent)] = self.lent_to
        if borrower is not self and not lent.place.keys and (lent.is_sure or not self.items):
            places = {each.place for each in self.loans if each.place.whole is not borrower}
            borrower.drop_loans([lent])
            borrower.add_items(self.items)
            borrower.add_loans({Loan(place, lent.is_sure) for place in places})


class Position(NamedTuple):
    """A key that's a number. Items move, so two only differ if they're counted the same way."""

    number: int
    counted: tuple  # whether it's from the end, and how many changes may have moved the items


class Place(NamedTuple):
    """A value, or the part of it that these keys lead to. A last key `...` is anywhere in there."""

    whole: Whole
    keys: tuple = ()

    def part(self, key):
        if ... in self.keys:
            return self
        if isinstance(key, int):
            moves = sum(self.whole.changes_at[depth] for depth in range(len(self.keys) + 1))
            key = Position(key, (key < 0, moves))
        return Place(self.whole, (*self.keys, key))

    @property
    def is_collection(self):
        return self.whole.is_collection and not self.keys

    @property
    def shares_items(self):
        return self.is_collection and bool(self.whole.loans or self.whole.lent_to)

    @property
    def may_have_changeable_items(self):
        whole = self.whole
        return not whole.is_literal and (not whole.has_only_literals or bool(whole.changes_at))


class Loan(NamedTuple):
    """The items that the collection at `place` has lent to another, as a has after `b = a.copy()`.

    If it isn't sure, b may be a table with values of its own. Only a change through a loop's
    variable then counts, since that isn't how a table is changed.
    """

    place: Place
    is_sure: bool

    def covers(self, changed):
        """Whether a change at these keys of the lender's whole is to an item that it has lent."""
        whole, held = self.place
        if held == () or held == (...,) and self.is_sure:
            return ITEM in changed or bool(changed) and whole.is_collection
        return changed[len(held) :][:1] == (ITEM,) and ... not in held and shows(changed, held)


def starts_with_text(keys):
    return bool(keys) and isinstance(keys[0], str)


def new_value(**facts):
    return {Place(Whole(**facts))}


def parts(places, *keys):
    for key in keys:
        places = {place.part(key) for place in places}
    return places


def each_item(places):
    """Where the variable of a loop over these may be. It may be unpacked from an item."""
    return parts(places, ITEM, ...)


def looped_over(place):
    """The reverse of `each_item`."""
    return Place(place.whole, place.keys[:-2]) if place.keys[-2:] == (ITEM, ...) else place


def views(places, *keys):
    """The parts that a write to these may show in. An array's rows and a table's columns do."""
    return parts({place for place in places if not place.is_collection}, *keys, ...)


def key_of(places):
    """The single key that a value is. That's ANY if it may be several, and None if it's none."""
    keys = {None if place.keys else place.whole.key for place in places}
    return keys.pop() if len(keys) == 1 else ANY


def may_match(key, other):
    if isinstance(key, Position) and isinstance(other, Position):
        return key.number == other.number or key.counted != other.counted
    return key == other or ANY in (key, other) or ITEM in (key, other)


def shows(changed, held):
    """Whether a change at the first keys shows in the part at the second."""
    for changed_key, held_key in zip(changed, held):
        if ... in (changed_key, held_key):
            return True
        if not may_match(changed_key, held_key):
            return False
    return len(held) <= len(changed) or held[len(changed)] is ...


def closure(places, neighbors):
    reached, waiting = set(places), list(places)
    while waiting:
        for place in neighbors(*waiting.pop()):
            if place not in reached:
                reached.add(place)
                waiting.append(place)
    return reached


def inner_places(whole, keys):
    if not keys:
        return ()
    lenders = {loan.place for loan in whole.loans if loan.is_sure or keys[0] is ITEM}
    return parts(whole.items, ...) | each_item(lenders)


def outer_places(whole, keys):
    yield from (Place(outer, (...,)) for outer, held in whole.shows_in if shows(keys, held))
    if ITEM in keys or keys and whole.is_collection:
        yield from each_item({Place(outer) for outer, loan in whole.lent_to if loan.covers(keys)})


def changed_with(places):
    """These places, the items that they may be, and the collections and heirs that show those."""
    inner = closure(places, inner_places)
    return closure([place for place in inner if not place.whole.is_literal], outer_places)


class Sharing:
    """The places that each name's value may be, at one point on the page."""

    def __init__(self, keys=()):
        self.keys = set(keys)  # the names that hold a single key at the start
        self.places = {}
        self.first_places = {}  # what `places` had before the name was first set
        self.replaced = {}  # what the current branch of a cell has replaced in `places`
        self.depth = 0  # how many conditions and loops that branch is inside
        self.condensed = {}  # how many places each name had after `condense`

    def of(self, name):
        if name not in self.places:
            whole = Whole(name, key=ANY if name in self.keys else None)
            whole.users.group(()).add((name, ()))
            self.places[name] = self.first_places[name] = {Place(whole)}
        return self.places[name]

    def put(self, name, places):
        self.replaced.setdefault(name, self.of(name))
        for whole, keys in places - self.places[name]:
            whole.users.group(keys).add((name, keys))
        self.places[name] = places

    def users_of(self, changed):
        """Pairs each name in which these changes show with the keys that it takes."""
        return {
            (name, held)
            for whole, keys in changed
            for name, held in whole.users.near(keys)
            if shows(keys, held) and (whole, held) in self.places[name]
        }

    def change(self, places):
        """Notes a change at these places, and returns its `users_of`."""
        changed = changed_with(places)
        for whole, keys in changed:
            whole.changes_at[len(keys) - keys.count(...)] += 1
        return self.users_of(changed)

    def is_only_held_by(self, whole, names):
        holders = (name for name, keys in whole.users.near() if (whole, keys) in self.places[name])
        return not whole.shows_in and all(name in names for name in holders)

    def release(self, places):
        """Spares later changes the collections and heirs here that nothing holds any more."""
        for whole in {whole for whole, _ in places if whole.items or whole.parents or whole.loans}:
            if not self.is_only_held_by(whole, []):
                continue
            if len(whole.lent_to) == 1:
                whole.hand_over()
            if not whole.lent_to:
                for inner, keys in (*whole.items, *whole.parents):
                    inner.shows_in.discard((whole, keys))
                whole.drop_loans(whole.loans)

    def release_parts(self, name, places):
        """Spares later changes the parts here that the name doesn't hold any more."""
        for whole, keys in places - self.places[name]:
            if keys:
                whole.users.group(keys).discard((name, keys))

    def is_literal(self, name):
        return all(place.whole.is_literal for place in self.of(name))

    def doubt_literal(self, name):
        """Notes that the name may have been given a value that wasn't seen."""
        if self.is_literal(name):
            self.put(name, self.of(name) | new_value())

    def end_cell(self):
        """Returns the names that can change a value which the cell took from one of its names."""
        if not self.replaced:
            return set()
        left = set().union(*(before - self.places[name] for name, before in self.replaced.items()))
        for name, before in self.replaced.items():
            self.release_parts(name, before)
        self.replaced = {}
        classes = closure(left, lambda whole, _: whole.parents) - left
        users = self.users_of(changed_with(parts(left, ...)) | classes)
        self.release(left)
        return {name for name, _ in users}

    def hand_up(self, name):
        """Notes that the cells above waited for the value that the name has just been given."""
        if not self.is_literal(name):
            self.places[name] = self.of(name) | self.first_places[name]

    def add_heir(self, name, parent):
        """Notes `name = parent()` or `class name(parent)`. A change to a class shows in both."""
        for heir, _ in self.of(name):
            for place in self.of(parent):
                heir.parents.append(place)
                place.whole.shows_in.add((heir, place.keys))

    @contextmanager
    def trying_branch(self, outcomes):
        """Undoes what one branch of a cell does, and adds that to `outcomes` for `merge`."""
        outer, self.replaced = self.replaced, {}
        self.depth += 1
        yield
        self.depth -= 1
        outcomes.append({name: self.places[name] for name in self.replaced})
        self.places.update(self.replaced)
        self.replaced = outer

    def merge(self, outcomes):
        """Keeps whatever holds after any of the branches."""
        for name in set().union(*outcomes):
            before = self.places[name]
            self.replaced.setdefault(name, before)
            self.places[name] = set().union(*(outcome.get(name, before) for outcome in outcomes))
            if self.depth == 0 and len(self.places[name]) > 2 * self.condensed.get(name, 1):
                self.condense(name)

    def condense(self, name):
        """Lets one value stand for those that only this name has, as each loop adds another."""
        made = (place for place in self.places[name] if not place.whole.name and not place.whole.parents)
        own = {place for place in made if self.is_only_held_by(place.whole, [name])}
        wholes = {whole for whole, _ in own}
        if any(borrower not in wholes for whole in wholes for borrower, _ in whole.lent_to):
            own = {place for place in own if not place.whole.lent_to}
            wholes = {whole for whole, _ in own}
        if own:
            loans = (loan for whole in wholes for loan in whole.loans)
            merged = new_value(
                is_literal=all(whole.is_literal for whole, _ in own),
                key=key_of(own),
                is_collection=all(whole.is_collection for whole in wholes),
                items={item for whole, _ in own for item in whole.items},
                loans={loan for loan in loans if loan.place.whole not in wholes},
            )
            if any(keys and whole.items for whole, keys in own):
                merged |= parts(merged, ...)
            if any(keys and whole.loans for whole, keys in own):
                merged |= each_item(merged)
            self.put(name, self.places[name] - own | merged)
            for whole in wholes:
                whole.drop_loans(whole.loans)
            self.release(own)
        self.condensed[name] = len(self.places[name])
