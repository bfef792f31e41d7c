"""Which names share a value or a part of one, so that a change through one shows in another."""
from contextlib import contextmanager
from typing import NamedTuple

ANY = object()  # a key that may be any other


class Whole:
    """A value that isn't known to be a part of another."""

    def __init__(self, name=None, is_literal=False, items=()):
        self.name = name  # the name that had it before the walk began, if one did
        self.is_literal = is_literal  # whether it's a number or a text, which nothing can change
        self.items = items  # the Place of each value that was written out in it, as by `[a, b]`
        self.parents = []  # the Place of each class that it was made from
        self.users = set()  # each name that has ever led into it, with the keys that it took
        self.shows_in = []  # its collections and heirs, each with the keys of the part it has
        for item in items:
            item.whole.shows_in.append((self, item.keys))

    def is_unshared(self):
        return len(self.users) == 1 and not (self.name or self.items or self.parents or self.shows_in)


class Place(NamedTuple):
    """A value, or the part of it that these keys lead to. A last key `...` is anywhere in there."""

    whole: Whole
    keys: tuple = ()

    def part(self, *keys):
        return self if self.keys[-1:] == (...,) else Place(self.whole, self.keys + keys)


def new_value(**facts):
    return {Place(Whole(**facts))}


def parts(places, *keys):
    return {place.part(*keys) for place in places}


def shows(changed, held):
    """Whether a change at the first keys shows in the part at the second."""
    for changed_key, held_key in zip(changed, held):
        if ... in (changed_key, held_key):
            return True
    return len(held) <= len(changed) or held[len(changed)] is ...


def closure(places, neighbors):
    reached, waiting = set(places), list(places)
    while waiting:
        for place in neighbors(*waiting.pop()):
            if place not in reached:
                reached.add(place)
                waiting.append(place)
    return reached


def changed_with(places):
    """These places, the items that they may be, and the collections and heirs that show those."""
    inner = closure(places, lambda whole, keys: parts(whole.items, ...) if keys else ())
    return closure(
        [place for place in inner if not place.whole.is_literal],
        lambda whole, keys: [Place(outer, (...,)) for outer, held in whole.shows_in if shows(keys, held)],
    )


class Sharing:
    """The places that each name's value may be, at one point on the page."""

    def __init__(self):
        self.places = {}
        self.replaced = {}  # what the current path through a cell has replaced in `places`
        self.condensed = {}  # how many places each name had after `condense`

    def of(self, name):
        if name not in self.places:
            whole = Whole(name)
            whole.users.add((name, ()))
            self.places[name] = {Place(whole)}
        return self.places[name]

    def put(self, name, places):
        self.replaced.setdefault(name, self.of(name))
        for whole, keys in places:
            whole.users.add((name, keys))
        self.places[name] = places

    def users_of(self, changed):
        """Pairs each name in which these changes show with the keys that it takes."""
        return {
            (name, held)
            for whole, keys in changed
            for name, held in whole.users
            if shows(keys, held) and (whole, held) in self.places[name]
        }

    def is_literal(self, name):
        return all(place.whole.is_literal for place in self.of(name))

    def doubt_literal(self, name):
        """Notes that the name may have been given a value that wasn't seen."""
        if self.is_literal(name):
            self.put(name, self.of(name) | new_value())

    def end_cell(self):
        """Returns the names that can change a value which the cell took from one of its names."""
        left = set().union(*(before - self.places[name] for name, before in self.replaced.items()))
        self.replaced = {}
        classes = closure(left, lambda whole, _: whole.parents) - left
        return {name for name, _ in self.users_of(changed_with(parts(left, ...)) | classes)}

    def add_heir(self, name, parent):
        """Notes `name = parent()` or `class name(parent)`. A change to a class shows in both."""
        for heir, _ in self.of(name):
            for place in self.of(parent):
                heir.parents.append(place)
                place.whole.shows_in.append((heir, place.keys))

    @contextmanager
    def trying_path(self, outcomes):
        """Undoes what one path through a cell does, and adds that to `outcomes` for `merge`."""
        outer, self.replaced = self.replaced, {}
        yield
        outcomes.append({name: self.places[name] for name in self.replaced})
        self.places.update(self.replaced)
        self.replaced = outer

    def merge(self, outcomes):
        """Keeps whatever holds after any of the paths."""
        for name in set().union(*outcomes):
            before = self.places[name]
            self.replaced.setdefault(name, before)
            self.places[name] = set().union(*(outcome.get(name, before) for outcome in outcomes))
            if len(self.places[name]) > 2 * self.condensed.get(name, 1):
                self.condense(name)

    def condense(self, name):
        """Lets one value stand for those that only this name has had, as each loop adds another."""
        own = {place for place in self.places[name] if place.whole.is_unshared()}
        if own:
            is_literal = all(place.whole.is_literal for place in own)
            self.put(name, self.places[name] - own | new_value(is_literal=is_literal))
        self.condensed[name] = len(self.places[name])
