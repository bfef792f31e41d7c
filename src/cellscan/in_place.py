"""Guesses which values are changed in place. There are no types to go by, only names."""
import ast

from .syntax import called_name, stored_parts

# These add, remove or move a collection's items, and leave each as it is.
ITEM_METHODS = set(
    """append appendleft extend extendleft insert remove pop popleft popitem clear sort reverse
    rotate update setdefault add discard difference_update intersection_update
    symmetric_difference_update""".split()
)

CHANGING_METHODS = ITEM_METHODS | set(
    "fill resize put fit partial_fit fit_transform fit_predict set_params".split()
)

# These change their first argument.
CHANGING_FUNCTIONS = set(
    "next setattr delattr shuffle heapify heappush heappop insort fill_diagonal copyto putmask".split()
)

# These return an iterator, which reading uses up. A table's own `map` and `filter` don't.
ITERATOR_BUILTINS = set("enumerate filter iter map open reversed zip".split())
ITERATOR_FUNCTIONS = set("reader DictReader finditer iterdir iterrows itertuples".split())
ITERATOR_FUNCTIONS.add("ExcelWriter")  # Using one changes it, as with what `open` returns.


def taken_from(node):
    """What a part is taken from: df.loc for df.loc[0, "kg"], and None for df.copy()."""
    if isinstance(node, (ast.Attribute, ast.Subscript, ast.Starred)):
        return node.value
    if isinstance(node, ast.Call) and getattr(node.func, "attr", None) == "get":
        return node.func.value
    return None


def root_name(node):
    """The name that holds a place: `df` for df.loc[0, "kg"], and None for df.copy().kg."""
    while taken_from(node):
        node = taken_from(node)
    return node.id if isinstance(node, ast.Name) else None


def is_false(node):
    return isinstance(node, ast.Constant) and not node.value


def changes_receiver(call, is_statement, imports):
    if any(keyword.arg == "inplace" and not is_false(keyword.value) for keyword in call.keywords):
        return True
    origin = imports.get(root_name(call.func))
    if call.func.attr not in CHANGING_METHODS or (origin and origin.is_module):
        return False  # np.append(a, b) doesn't change np.

    # A set's add changes it, but a table's returns a sum. What `from` imports may be a module.
    return is_statement or (call.func.attr != "add" and origin is None)


def changed_by_library(call, is_statement, imports):
    """The expressions whose value a call of a library is taken to change."""
    changed = [keyword.value for keyword in call.keywords if keyword.arg == "out"]
    if called_name(call) in CHANGING_FUNCTIONS:
        changed.extend(call.args[:1])
    if isinstance(call.func, ast.Attribute) and changes_receiver(call, is_statement, imports):
        changed.append(call.func.value)
    return changed


def library_makes_iterator(call, imports):
    origin = imports.get(root_name(call.func))
    return (
        getattr(call.func, "id", None) in ITERATOR_BUILTINS
        or called_name(call) in ITERATOR_FUNCTIONS
        or (origin is not None and origin.module == "itertools")
    )


def written_items(value):
    """The expressions that are written out in a list, a tuple, a set or a dict."""
    items = [part for part in stored_parts(value) if part is not value]
    return [item.value if isinstance(item, ast.Starred) else item for item in items]


def passed_through(call):
    """The expressions whose items a call such as `sorted(rows)` hands on."""
    if called_name(call) in ("values", "items") and isinstance(call.func, ast.Attribute):
        return [call.func.value]
    return call.args if called_name(call) in ("enumerate", "zip", "reversed", "sorted", "list") else []
