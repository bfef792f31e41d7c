"""Guesses which values are changed in place. There are no types to go by, only names."""
import ast

from .syntax import WRITTEN_OUT, called_name, full_name, literal_key, operands_of, stored_parts

# These add, remove or move a collection's items, and leave each as it is.
ITEM_METHODS = set(
    """append appendleft extend extendleft insert remove pop popleft popitem clear sort reverse
    rotate update setdefault add discard difference_update intersection_update
    symmetric_difference_update""".split()
)

CHANGING_METHODS = ITEM_METHODS | set(
    "fill resize put fit partial_fit fit_transform fit_predict set_params".split()
)

# These change their first argument.
CHANGING_FUNCTIONS = set(
    "next setattr delattr shuffle heapify heappush heappop insort fill_diagonal copyto putmask".split()
)

# These return an iterator, which reading uses up. A table's own `map` and `filter` don't.
ITERATOR_BUILTINS = set("enumerate filter iter map open reversed zip".split())
ITERATOR_FUNCTIONS = set(
    "reader DictReader finditer iterdir iglob rglob scandir walk fwalk iterrows itertuples".split()
)
ITERATOR_FUNCTIONS.add("ExcelWriter")  # Using one changes it, as with what `open` returns.

# So do these and a Path's `open`, but not others of that name, such as `Image.open`.
FILE_OPENERS = {f"{module}.open" for module in "io codecs gzip bz2 lzma".split()}

# These hand on the items of their arguments, from the first position here up to the second.
PASSED_THROUGH = {
    **dict.fromkeys("tuple set frozenset dict iter collections.deque random.sample".split(), (0, 1)),
    "filter": (1, 2),
    **{
        f"itertools.{name}": positions
        for names, positions in [
            ("chain chain.from_iterable product zip_longest", (0, None)),
            ("batched combinations compress cycle groupby islice pairwise permutations tee", (0, 1)),
            ("dropwhile filterfalse takewhile", (1, 2)),
        ]
        for name in names.split()
    },
}

# What comes from these is a table or an array, until one of the methods makes it a list or a dict.
TABLE_LIBRARIES = {"pandas", "numpy", "polars"}
CONVERSIONS = {"tolist", "to_list", "to_dict", "to_dicts"}


def taken_from(node):
    """What a part is taken from: df.loc for df.loc[0, "kg"], and None for df.copy()."""
    if isinstance(node, (ast.Attribute, ast.Subscript, ast.Starred)):
        return node.value
    if isinstance(node, ast.Call) and getattr(node.func, "attr", None) == "get":
        return node.func.value
    return None


def root_name(node):
    """The name that holds a place: `df` for df.loc[0, "kg"], and None for df.copy().kg."""
    while taken_from(node):
        node = taken_from(node)
    return node.id if isinstance(node, ast.Name) else None


def is_false(node):
    return isinstance(node, ast.Constant) and not node.value


def changes_receiver(call, is_statement, imports):
    if any(keyword.arg == "inplace" and not is_false(keyword.value) for keyword in call.keywords):
        return True
    origin = imports.get(root_name(call.func))
    if call.func.attr not in CHANGING_METHODS or (origin and origin.is_module):
        return False  # np.append(a, b) doesn't change np.

    # A set's add changes it, but a table's returns a sum. What `from` imports may be a module.
    return is_statement or (call.func.attr != "add" and origin is None)


def changed_by_library(call, is_statement, imports):
    """The expressions whose value a call of a library is taken to change."""
    changed = [keyword.value for keyword in call.keywords if keyword.arg == "out"]
    if called_name(call) in CHANGING_FUNCTIONS:
        changed.extend(call.args[:1])
    if isinstance(call.func, ast.Attribute) and changes_receiver(call, is_statement, imports):
        changed.append(call.func.value)
    return changed


def library_makes_iterator(call, imports):
    origin = imports.get(root_name(call.func))
    method = getattr(call.func, "attr", None)
    if method == "glob":  # A Path's returns an iterator, but this one returns a list.
        return full_name(call.func, imports) != "glob.glob"
    if method == "open":
        return origin is None or full_name(call.func, imports) in FILE_OPENERS
    if (called_name(call) or "").startswith("read_"):  # A table may be read in pieces.
        options = {each.arg for each in call.keywords if not is_false(each.value)}
        return bool(options & {"chunksize", "iterator"})
    return (
        getattr(call.func, "id", None) in ITERATOR_BUILTINS
        or called_name(call) in ITERATOR_FUNCTIONS
        or (origin is not None and origin.module == "itertools")
    )


def written_items(value):
    """The expressions that are written out in a list, a tuple, a set or a dict, or a sum of them."""
    items = [part for each in operands_of(value) for part in stored_parts(each) if part is not each]
    return [item.value if isinstance(item, ast.Starred) else item for item in items]


def has_only_literals(value):
    if not isinstance(value, WRITTEN_OUT):
        return False
    items = value.values if isinstance(value, ast.Dict) else value.elts
    return all(literal_key(item) is not None for item in items)


def passed_through(value, imports):
    """The expressions whose items a call such as `sorted(rows)` hands on."""
    if not isinstance(value, ast.Call):
        return []
    if called_name(value) in ("values", "items") and isinstance(value.func, ast.Attribute):
        return [value.func.value]
    if called_name(value) in ("enumerate", "zip", "reversed", "sorted", "list"):
        return value.args
    name = full_name(value.func, imports)
    if name == "sum" and value.args[1:] and isinstance(value.args[1], WRITTEN_OUT):
        return value.args
    return value.args[slice(*PASSED_THROUGH.get(name, (0, 0)))]


def copied_from(value, imports):
    """What a copy, a slice or a sum is made from. It has the same items if those are lists."""
    if isinstance(value, ast.Subscript) and isinstance(value.slice, ast.Slice):
        return [value.value]
    if isinstance(value, ast.Call) and called_name(value) == "copy":
        if full_name(value.func, imports) == "copy.copy":
            return value.args
        is_method = isinstance(value.func, ast.Attribute) and not value.args and not value.keywords
        return [value.func.value] if is_method else []
    if not isinstance(value, ast.BinOp):
        return []
    operands = operands_of(value)
    is_number_or_text = any(isinstance(each, (ast.Constant, ast.JoinedStr)) for each in operands)
    return [] if len(operands) == 1 or is_number_or_text else operands
