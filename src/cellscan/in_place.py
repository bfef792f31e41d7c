"""Guesses which values a library's call changes in place. There are no types to go by, only names."""
import ast
from enum import Enum, auto

from .syntax import called_name, is_false, root_name


class Adds(Enum):
    """What a method puts in its collection."""

    NOTHING = auto()
    LAST_ARGUMENT = auto()
    ITEMS = auto()  # those of its arguments
    ENTRIES = auto()  # the same under their own keys, and its keyword arguments


# These add, remove or move a collection's items, and leave each as it is.
ITEM_METHODS = {
    name: adds
    for names, adds in [
        ("append appendleft add insert setdefault", Adds.LAST_ARGUMENT),
        ("extend extendleft", Adds.ITEMS),
        ("update", Adds.ENTRIES),
        ("remove pop popleft popitem clear sort reverse rotate discard", Adds.NOTHING),
        ("difference_update intersection_update symmetric_difference_update", Adds.NOTHING),
    ]
    for name in names.split()
}

CHANGING_METHODS = set(ITEM_METHODS) | set(
    "fill resize put fit partial_fit fit_transform fit_predict set_params".split()
)

# These change their first argument.
CHANGING_FUNCTIONS = set(
    "next setattr delattr shuffle heapify heappush heappop insort fill_diagonal copyto putmask".split()
)


def changes_receiver(call, is_statement, imports):
    if any(keyword.arg == "inplace" and not is_false(keyword.value) for keyword in call.keywords):
        return True
    origin = imports.get(root_name(call.func))
    if call.func.attr not in CHANGING_METHODS or (origin and origin.is_module):
        return False  # np.append(a, b) doesn't change np.

    # A set's add changes it, but a table's returns a sum. What `from` imports may be a module.
    return is_statement or (call.func.attr != "add" and origin is None)


def changed_by_library(call, is_statement, imports):
    """The expressions whose value a call of a library is taken to change."""
    changed = [keyword.value for keyword in call.keywords if keyword.arg == "out"]
    if called_name(call) in CHANGING_FUNCTIONS:
        changed.extend(call.args[:1])
    if isinstance(call.func, ast.Attribute) and changes_receiver(call, is_statement, imports):
        changed.append(call.func.value)
    return changed
