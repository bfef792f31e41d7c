"""Finds what one of the notebook's own functions does with the arguments of a call."""
import ast
from typing import NamedTuple

from .contents import NOTHING
from .sharing import parts
from .syntax import as_direct_call, is_mapping, names_used_as_keys


class Passed(NamedTuple):
    """A call's arguments, as far as they matter to what the function does."""

    functions: tuple = ()  # pairs of a parameter and the functions that it's given
    selections: frozenset = frozenset()  # the parameters that aren't to be taken for single keys
    contents: frozenset = frozenset()  # pairs of a parameter and the Contents that it's given


NOTHING_PASSED = Passed()


class Outcome:
    """What a function does. The sets have the names of its parameters and globals."""

    def __init__(self):
        self.changed = set()  # those whose values it changes in place
        self.changed_inside = set()  # those of them whose items it may change
        self.looped_over = set()  # those of them that a loop takes the items from
        self.operated = set()  # those that it uses `*=` or its like on
        self.queried = set()  # other globals in queries, with whether it's sure
        self.returned = []  # the functions that its result holds
        self.result = NOTHING  # the Contents of its result
        self.left = {}  # the Contents that it puts in each name or its value

    def reached(self, name, places):
        """Where its change to a name may be. One to a list itself spares the items that it shares."""
        if name in self.changed_inside:
            return parts(places, ...)
        lists = {place for place in places if place.shares_items}
        return lists | parts(places - lists, ...)


class CallFollower:
    def __init__(self, walker):
        self.walker, self.page = walker, walker.page
        self.places, self.functions, self.contents = walker.places, walker.functions, walker.contents

    def follow_call(self, call):
        """Gives each function that the call may run, with its arguments and the Outcome."""
        direct = as_direct_call(call)
        for function, receiver in self.page.functions.called_by(direct):
            arguments = function.arguments(direct, receiver)
            yield function, arguments, self.follow(function, arguments, is_mapping(call))

    def follow(self, function, arguments=(), is_mapped=False):
        """What a function does with these arguments, each of which is paired with its parameter."""
        passed = self.passed(function, arguments, is_mapped) if arguments else NOTHING_PASSED
        return self.walker.bodies.outcome_of(function, passed)

    def passed(self, function, arguments, is_mapped):
        functions = [(parameter, tuple(self.functions.in_value(value))) for parameter, value in arguments]
        unpacked = {parameter for parameter, value in arguments if isinstance(value, ast.Starred)}
        used_as_keys = names_used_as_keys(function.node) - unpacked
        selections = frozenset(
            parameter
            for parameter, value in arguments
            if parameter in used_as_keys and self.places.single_key(value) is None
        )
        contents = [(pair[0], self.contents_passed(function, *pair, is_mapped)) for pair in arguments]
        return Passed(
            tuple(pair for pair in functions if pair[1]),
            selections,
            frozenset(pair for pair in contents if pair[1]),
        )

    def contents_passed(self, function, parameter, argument, is_mapped):
        contents = self.contents.of(argument)
        if is_mapped:
            contents = contents.items()
        elif isinstance(argument, ast.Starred):  # This may stand for a `**`.
            contents = self.contents.of(argument.value).each()
        return contents.inside() if function.packs(parameter) else contents
