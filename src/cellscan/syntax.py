"""Questions about a piece of syntax that need nothing else from the notebook."""
import ast
from collections import Counter
from functools import cache

# These keep a function for later, and don't call it.
WRAPPERS = set("partial vectorize frompyfunc cache lru_cache jit njit".split())

WRITTEN_OUT = ast.List, ast.Tuple, ast.Set, ast.Dict
COMPREHENSIONS = ast.ListComp, ast.SetComp, ast.DictComp, ast.GeneratorExp


def name_uses(node, use=ast.expr_context):
    names = (inner for inner in ast.walk(node) if isinstance(inner, ast.Name))
    return [name.id for name in names if isinstance(name.ctx, use)]


def names_in(node, use=ast.expr_context):
    return set(name_uses(node, use))


@cache
def uses_name(value, name):
    """Each cell is walked several times, so the answer is kept."""
    return name in name_uses(value)


def names_needed(node):
    """The names whose values are used, as n's is by `n += 1` too."""
    updates = (inner.target for inner in ast.walk(node) if isinstance(inner, ast.AugAssign))
    return names_in(node, ast.Load).union(*map(names_in, updates))


def places_in(target):
    """The items and attributes that a target assigns to."""
    places = (node for node in ast.walk(target) if isinstance(node, (ast.Attribute, ast.Subscript)))
    return [place for place in places if isinstance(place.ctx, ast.Store)]


def called_name(call):
    """`f` for both f(x) and a.b.f(x), and None for anything else."""
    return getattr(call.func, "id", None) or getattr(call.func, "attr", None)


def full_name(node, imports):
    """`os.path.join` for any import of that. What has no name is left blank, as in `.to_csv`."""
    if isinstance(node, ast.Attribute):
        return f"{full_name(node.value, imports)}.{node.attr}"
    name = getattr(node, "id", "")
    return ".".join(filter(None, imports.get(name, [name])))


@cache
def parameter_names(function):
    return tuple(node.arg for node in ast.iter_child_nodes(function.args) if isinstance(node, ast.arg))


def defaults_of(function):
    """Pairs the name of each parameter that has a default with that expression."""
    args = function.args
    positional = zip(reversed(args.posonlyargs + args.args), reversed(args.defaults))
    pairs = [*positional, *zip(args.kwonlyargs, args.kw_defaults)]
    return [(parameter.arg, default) for parameter, default in pairs if default]


def body_of(function):
    return [function.body] if isinstance(function, ast.Lambda) else function.body


@cache
def is_generator(function):
    waiting = list(body_of(function))
    while waiting:
        node = waiting.pop()
        if isinstance(node, (ast.Yield, ast.YieldFrom)):
            return True
        if not isinstance(node, (ast.FunctionDef, ast.AsyncFunctionDef, ast.Lambda)):
            waiting.extend(ast.iter_child_nodes(node))
    return False


@cache
def names_used_as_keys(function):
    keys = (node.slice for node in ast.walk(function) if isinstance(node, ast.Subscript))
    return {key.id for key in keys if isinstance(key, ast.Name)}


def literal_key(node):
    """The text or the number that's written here, and None for anything else."""
    if isinstance(node, ast.UnaryOp) and isinstance(node.op, ast.USub):
        number = literal_key(node.operand)
        return -number if isinstance(number, (int, float)) else None
    return node.value if isinstance(node, ast.Constant) and node.value is not ... else None


def catches_name_error(handler):
    return handler.type is not None and "NameError" in names_in(handler.type)


def only_updated(code):
    """The names that this code only ever sets from their own value, as `n += 1` does."""
    updates = Counter()
    for node in ast.walk(code):
        if isinstance(node, ast.AugAssign):
            updates.update(names_in(node.target, ast.Store))
        elif isinstance(node, ast.Assign):
            for target in node.targets:
                updates.update(names_in(target, ast.Store) & names_in(node.value))
    stores = Counter(name_uses(code, ast.Store))
    return {name for name in updates if updates[name] == stores[name]}


def declared_in(block):
    """The names that this code imports, or gives to a function or a class."""
    declared = set()
    for node in ast.walk(block):
        if isinstance(node, ast.alias):
            declared.add(node.asname or node.name.partition(".")[0])
        elif isinstance(node, (ast.FunctionDef, ast.AsyncFunctionDef, ast.ClassDef)):
            declared.add(node.name)
    return declared


def as_block(body):
    return ast.Module(list(body), [])


@cache
def named_in(body):
    return names_in(as_block(body))


@cache
def bound_in(body):
    """The names that these statements may set."""
    block = as_block(body)
    return names_in(block, ast.Store) | declared_in(block)


def has_jump(body):
    return any(isinstance(node, (ast.Break, ast.Continue)) for node in ast.walk(as_block(body)))


@cache
def carried_between_rounds(body):
    """The names that a loop may set in one round and use in the next, as in `if i: use(last)`."""
    block = as_block(body)
    assigned = (names_in(block, ast.Store) - only_updated(block)) | declared_in(block)

    # The first round can only get past a name that's unset if it's used under a condition.
    conditional = set()
    for node in ast.walk(block):
        if isinstance(node, ast.If):
            conditional.update(*(names_needed(part) for part in node.body + node.orelse))
        elif isinstance(node, (ast.IfExp, ast.BoolOp)):
            conditional |= names_in(node, ast.Load)
    return assigned & conditional


def is_wrapping(call):
    return called_name(call.func if isinstance(call.func, ast.Call) else call) in WRAPPERS


def is_mapping(call):
    return getattr(call.func, "id", None) == "map"


def as_direct_call(call):
    """f(df, 1) for df.pipe(f, 1), f(xs) for map(f, xs), and any other call as it is."""
    if call.args and getattr(call.func, "attr", None) == "pipe":
        return ast.Call(call.args[0], [call.func.value, *call.args[1:]], call.keywords)
    if call.args and is_mapping(call):
        return ast.Call(call.args[0], call.args[1:], [])
    return call


def stored_parts(value):
    """The values inside a literal collection or a wrapper, or else the value itself."""
    if isinstance(value, (ast.List, ast.Tuple, ast.Set)):
        return [part for item in value.elts for part in stored_parts(item)]
    if isinstance(value, ast.Dict):
        return [part for item in value.values for part in stored_parts(item)]
    if isinstance(value, ast.Call) and is_wrapping(value):
        return [part for item in value.args for part in stored_parts(item)]
    return [value]


def unpacked_in(value):
    return [part.value for part in stored_parts(value) if isinstance(part, ast.Starred)]


def alternatives(value):
    """The expressions of which one gives the value: a and b for `a if c else b` or `a or b`."""
    if isinstance(value, ast.IfExp):
        return alternatives(value.body) + alternatives(value.orelse)
    if isinstance(value, ast.BoolOp):
        return [each for operand in value.values for each in alternatives(operand)]
    return [value.target if isinstance(value, ast.NamedExpr) else value]


def operands_of(value, operator=ast.Add):
    """a, b and c for `a + b + c`, and any other value by itself."""
    found, waiting = [], [value]
    while waiting:
        last = waiting.pop()
        if isinstance(last, ast.BinOp) and isinstance(last.op, operator):
            waiting += [last.right, last.left]
        else:
            found.append(last)
    return found


def result_of(comprehension):
    return comprehension.value if isinstance(comprehension, ast.DictComp) else comprehension.elt


def tuple_parts(value):
    """The expressions that a value may be, or may have in a tuple."""
    return [
        part
        for each in alternatives(value)
        for part in (sum(map(tuple_parts, each.elts), []) if isinstance(each, ast.Tuple) else [each])
    ]


def assigned_values(target, value):
    """Pairs each name in a target with the expression that it gets, where one is written out."""
    if isinstance(target, ast.Name):
        return [(target.id, value)]
    if not all(isinstance(side, (ast.Tuple, ast.List)) for side in (target, value)):
        return []
    if any(isinstance(item, ast.Starred) for item in target.elts + value.elts):
        return []
    return [pair for sides in zip(target.elts, value.elts) for pair in assigned_values(*sides)]


def taken_from(node):
    """What a part is taken from: df.loc for df.loc[0, "kg"], and None for df.copy()."""
    if isinstance(node, (ast.Attribute, ast.Subscript, ast.Starred)):
        return node.value
    if isinstance(node, ast.Call) and getattr(node.func, "attr", None) == "get":
        return node.func.value
    return None


def root_name(node):
    """The name that holds a place: `df` for df.loc[0, "kg"], and None for df.copy().kg."""
    while taken_from(node):
        node = taken_from(node)
    return node.id if isinstance(node, ast.Name) else None


def is_false(node):
    return isinstance(node, ast.Constant) and not node.value


def written_items(value):
    """The expressions that are written out in a list, a tuple, a set or a dict, or a sum of them."""
    items = [part for each in operands_of(value) for part in stored_parts(each) if part is not each]
    return [item.value if isinstance(item, ast.Starred) else item for item in items]


def has_only_literals(value):
    if not isinstance(value, WRITTEN_OUT):
        return False
    items = value.values if isinstance(value, ast.Dict) else value.elts
    return all(literal_key(item) is not None for item in items)
