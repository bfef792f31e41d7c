"""Guesses what a library's call returns: whose items it has, where, and whether it's an iterator.

There are no types to go by, only names. CALLS has a row for each call that's known.
"""
import ast
from enum import Enum, auto
from typing import Callable, NamedTuple

from .syntax import WRITTEN_OUT, called_name, full_name, is_false, operands_of, root_name


class Layout(Enum):
    """Where the items that a call is given are in what it returns."""

    SAME = auto()  # They're its items.
    SOME = auto()  # Some of them are.
    NUMBERED = auto()  # Each is the second of a pair.
    ZIPPED = auto()  # Each is in a tuple, at its argument's position.
    KEYS = auto()  # These three are a dict's views.
    VALUES = auto()
    ENTRIES = auto()
    NEXT = auto()  # It's one of them.
    AT_KEY = auto()  # It's the one at the key that's given.
    ANYWHERE = auto()


# Each of these gives the expressions with which a call's result shares its items.


def nothing(call):
    return []


def first(call):
    return call.args[:1]


def second(call):
    return call.args[1:2]


def all_arguments(call):
    return call.args


def receiver(call):
    return [call.func.value] if isinstance(call.func, ast.Attribute) else []


def summed_lists(call):
    return call.args if call.args[1:] and isinstance(call.args[1], WRITTEN_OUT) else []


# Each of these says whether a call returns an iterator, which reading uses up.


def never(call, imports):
    return False


def always(call, imports):
    return True


def unless_method(call, imports):
    """A table's own `map` and `filter` don't."""
    return isinstance(call.func, ast.Name)


def if_path_method(call, imports):
    """A Path's `glob` does, but the module's returns a list."""
    return isinstance(call.func, ast.Attribute) and full_name(call.func, imports) != "glob.glob"


def if_opens_file(call, imports):
    """Python's `open` does, and a Path's, but not others such as `Image.open`."""
    if isinstance(call.func, ast.Name) or root_name(call.func) not in imports:
        return True
    return full_name(call.func, imports).removesuffix(".open") in ("io", "codecs", "gzip", "bz2", "lzma")


class Row(NamedTuple):
    shares_items_of: Callable = nothing
    layout: Layout = Layout.ANYWHERE
    is_iterator: Callable = never


# A call's items are only shared if it comes from the row's owner, by any import. That's a module, or
# BUILTIN, or ANYONE. The other two columns go by the name that it's called by.
BUILTIN, ANYONE = "", "*"

CALLS = [
    (ANYONE, "list sorted", Row(all_arguments, Layout.SAME)),
    (ANYONE, "reversed", Row(all_arguments, Layout.SAME, unless_method)),
    (ANYONE, "enumerate", Row(all_arguments, Layout.NUMBERED, unless_method)),
    (ANYONE, "zip", Row(all_arguments, Layout.ZIPPED, unless_method)),
    (BUILTIN, "tuple set frozenset", Row(first, Layout.SAME)),
    (BUILTIN, "dict", Row(first, Layout.ANYWHERE)),
    (BUILTIN, "sum", Row(summed_lists, Layout.ANYWHERE)),
    (BUILTIN, "iter", Row(first, Layout.SAME, unless_method)),
    (BUILTIN, "filter", Row(second, Layout.SOME, unless_method)),
    (BUILTIN, "map", Row(is_iterator=unless_method)),
    (ANYONE, "next", Row(layout=Layout.NEXT)),
    ("collections", "deque", Row(first, Layout.SAME)),
    ("random", "sample", Row(first, Layout.ANYWHERE)),
    # The methods of collections
    (ANYONE, "keys", Row(layout=Layout.KEYS)),
    (ANYONE, "values", Row(receiver, Layout.VALUES)),
    (ANYONE, "items", Row(receiver, Layout.ENTRIES)),
    (ANYONE, "get pop popleft", Row(layout=Layout.AT_KEY)),
    # All that's in itertools returns an iterator, or several in the case of `tee`.
    ("itertools", "chain", Row(all_arguments, Layout.SAME)),
    ("itertools", "chain.from_iterable product zip_longest", Row(all_arguments, Layout.ANYWHERE)),
    ("itertools", "islice", Row(first, Layout.SOME)),
    ("itertools", "batched combinations compress cycle groupby", Row(first, Layout.ANYWHERE)),
    ("itertools", "pairwise permutations tee", Row(first, Layout.ANYWHERE)),
    ("itertools", "dropwhile filterfalse takewhile", Row(second, Layout.ANYWHERE)),
    # Files, folders and tables. Using an ExcelWriter changes it, as with what `open` returns.
    (ANYONE, "open", Row(is_iterator=if_opens_file)),
    (ANYONE, "glob", Row(is_iterator=if_path_method)),
    (ANYONE, "iterdir iglob rglob scandir walk fwalk", Row(is_iterator=always)),
    (ANYONE, "reader DictReader finditer iterrows itertuples ExcelWriter", Row(is_iterator=always)),
]

ROWS = [(owner, name, row) for owner, names, row in CALLS for name in names.split()]
BY_NAME = {name: row for _, name, row in ROWS}
BY_NAME_ALONE = {name: row for owner, name, row in ROWS if owner == ANYONE}
BY_FULL_NAME = {f"{owner}.{name}".lstrip("."): row for owner, name, row in ROWS if owner != ANYONE}
UNKNOWN = Row()

# What comes from these is a table or an array, until one of the methods makes it a list or a dict.
TABLE_LIBRARIES = {"pandas", "numpy", "polars"}
CONVERSIONS = {"tolist", "to_list", "to_dict", "to_dicts"}


def passed_through(value, imports):
    """The expressions whose items a call such as `sorted(rows)` hands on."""
    if not isinstance(value, ast.Call):
        return []
    if (row := BY_NAME_ALONE.get(called_name(value))) and (shared := row.shares_items_of(value)):
        return shared
    row = BY_FULL_NAME.get(full_name(value.func, imports))
    return row.shares_items_of(value) if row else []


def layout_of(call):
    return BY_NAME.get(called_name(call), UNKNOWN).layout


def is_from_itertools(call, imports):
    origin = imports.get(root_name(call.func))
    return origin is not None and origin.module == "itertools"


def returns_iterator(call, imports):
    name = called_name(call) or ""
    if name.startswith("read_"):  # A table may be read in pieces.
        options = {each.arg for each in call.keywords if not is_false(each.value)}
        return bool(options & {"chunksize", "iterator"})
    return BY_NAME.get(name, UNKNOWN).is_iterator(call, imports) or is_from_itertools(call, imports)


def returns_several_iterators(call, imports):
    return full_name(call.func, imports) == "itertools.tee"


def copied_from(value, imports):
    """What a copy, a slice or a sum is made from. It has the same items if those are lists."""
    if isinstance(value, ast.Subscript) and isinstance(value.slice, ast.Slice):
        return [value.value]
    if isinstance(value, ast.Call) and called_name(value) == "copy":
        if full_name(value.func, imports) == "copy.copy":
            return value.args
        is_method = isinstance(value.func, ast.Attribute) and not value.args and not value.keywords
        return [value.func.value] if is_method else []
    if not isinstance(value, ast.BinOp):
        return []
    operands = operands_of(value)
    is_number_or_text = any(isinstance(each, (ast.Constant, ast.JoinedStr)) for each in operands)
    return [] if len(operands) == 1 or is_number_or_text else operands
