"""Finds the names that a call looks up by their text."""
import ast
import re

# A call of this stands for code that isn't Python. Its arguments are the names that it needs, and
# in quotes those that it may read. `timed=` has any timed code with a file or a query.
MAY_READ = "__may_read__"

NAME = r"[^\W\d]\w*"

# Quoted text and column names in a query, and the arguments that give it other names than ours.
QUOTED = re.compile(r"""(['"`])(\\.|[^\\])*?\1""")
QUERY_SCOPES = ("local_dict", "global_dict", "resolvers")
SQL = re.compile(r"\b(select|insert|update|delete|merge|declare|set|call|exec)\s+[\w*@(`]", re.I)


def is_text(node):
    return isinstance(node, ast.Constant) and isinstance(node.value, str)


def timed_function(call):
    """Any timed code that a call stands for, in a function as IPython has it."""
    texts = [each.value.value for each in call.keywords if is_text(each.value)]
    if getattr(call.func, "id", None) != MAY_READ or not texts:
        return None
    function = ast.parse("def timed(): pass").body[0]
    function.body = ast.parse(texts[0]).body
    return function


def queries_in(call):
    """The expressions that a call may take as a query's text."""
    if getattr(call.func, "attr", None) not in ("query", "eval"):
        return []
    return call.args[:1] + [each.value for each in call.keywords if each.arg == "expr"]


def has_query(code):
    return any(isinstance(node, ast.Call) and queries_in(node) for node in ast.walk(code))


def has_address(text):
    """Whether an @ outside its quotes is in the middle of a word, as it is in crops@bureau."""
    return re.search(r"\w@", QUOTED.sub("", text)) is not None


def names_in_query(call, text, is_whole):
    """A text that's put together, or is SQL, may mean something else by @."""
    has_own_names = any(each.arg in (None, *QUERY_SCOPES) for each in call.keywords)
    is_sure = is_whole and not has_own_names and not SQL.search(text)
    code = QUOTED.sub("", text) if is_sure else text
    return [(name, is_sure) for name in re.findall(f"@({NAME})", code)]


def names_in_strings(call):
    """Pairs each name that a call may look up by a text in it with whether it's sure to.

    df.query("kg > @limit") is.
    """
    if getattr(call.func, "id", None) == MAY_READ:
        return [(each.value, False) for each in call.args if is_text(each)]
    return [
        pair
        for query in queries_in(call)
        for text in filter(is_text, ast.walk(query))
        for pair in names_in_query(call, text.value, is_whole=text is query)
    ]
