"""Finds the names that a call looks up by their text."""
import ast
import re

# A call of this stands for code that isn't Python. Its arguments are the names that it needs, and
# in quotes those that it may read. `timed=` has the text of any timed code that uses files.
MAY_READ = "__may_read__"

NAME = r"[^\W\d]\w*"

# Quoted text and column names in a query, and the arguments that give it other names than ours.
QUOTED = re.compile(r"""(['"`])(\\.|[^\\])*?\1""")
QUERY_SCOPES = ("local_dict", "global_dict", "resolvers")
SQL = re.compile(r"\b(select|insert|update|delete|merge|declare|set|call|exec)\s+[\w*@(`]", re.I)


def is_text(node):
    return isinstance(node, ast.Constant) and isinstance(node.value, str)


def timed_function(call):
    """Any timed code that a call stands for, in a function as IPython has it."""
    texts = [each.value.value for each in call.keywords if is_text(each.value)]
    if getattr(call.func, "id", None) != MAY_READ or not texts:
        return None
    function = ast.parse("def timed(): pass").body[0]
    function.body = ast.parse(texts[0]).body
    return function


def names_in_strings(call):
    """Pairs each name that a call may look up by its text with whether it's sure to.

    df.query("kg > @limit") is. A text that's put together, or is SQL, may mean something else by @.
    """
    if getattr(call.func, "id", None) == MAY_READ:
        return [(each.value, False) for each in call.args if is_text(each)]
    if getattr(call.func, "attr", None) not in ("query", "eval"):
        return []

    has_own_names = any(each.arg in (None, *QUERY_SCOPES) for each in call.keywords)
    found = []
    for query in call.args[:1] + [each.value for each in call.keywords if each.arg == "expr"]:
        for text in filter(is_text, ast.walk(query)):
            is_sure = text is query and not has_own_names and not SQL.search(text.value)
            code = QUOTED.sub("", text.value) if is_sure else text.value
            found += [(name, is_sure) for name in re.findall(f"@({NAME})", code)]
    return found
