"""Rewrites IPython's own syntax as Python that reads and sets the same names."""
import ast
import re
import textwrap

# A call of this stands for code that isn't Python. Its arguments are the names that it may read.
MAY_READ = "__may_read__"

NAME = r"[^\W\d]\w*"
MAGIC_LINE = re.compile(r"(?P<indent>\s*)(?P<targets>[\w\s,.()\[\]'\"]+=\s*)?(?P<magic>[%!].*)")
OPTIONAL_PERCENT = re.compile(r"\s*(pip|conda|cd|ls|mkdir|cat) +[^= ]")
LOOKS_LIKE_PYTHON = re.compile(r"(cd|ls|pwd|whos?)( +[-/~][^\s=][^=\n]*)?")  # as a whole cell
HELP_LINE = re.compile(r"(?P<indent>\s*)(\?.*|\S+\?\s*)")

# Quoted text and column names in a query, and the arguments that give it other names than ours.
QUOTED = re.compile(r"""(['"`])(\\.|[^\\])*?\1""")
QUERY_SCOPES = ("local_dict", "global_dict", "resolvers")
SQL = re.compile(r"\b(select|insert|update|delete|merge|declare|set|call|exec)\s+[\w*@(`]", re.I)


def may_read(names):
    return f"{MAY_READ}({', '.join(map(repr, names))})"


def expanded_names(text):
    """The names in `$name` and `{expression}`, which IPython fills in."""
    return re.findall(NAME, " ".join(re.findall(r"\$\w+|\{[^{}]*\}", text)))


def split_magic(text):
    name, *rest = text.split(maxsplit=1) or [""]
    return name, "".join(rest)


def python_for_magic(magic):
    name, rest = split_magic(magic)
    if name == "%time":
        return rest or "pass"
    if name in ("%timeit", "%prun"):
        return may_read(re.findall(NAME, rest))
    if name in ("%run", "%pylab"):
        return "from unseen import *"
    if name == "%store" and rest.startswith("-r"):
        names = re.findall(NAME, rest[2:])
        return " = ".join([*names, "None"]) if names else "from unseen import *"
    return may_read(expanded_names(magic))


def rewrite_line(lines, at):
    """Returns false if the line isn't IPython's. The other lines keep their numbers."""
    if asked := HELP_LINE.fullmatch(lines[at]):
        lines[at] = asked["indent"] + "pass"
        return True
    if OPTIONAL_PERCENT.match(lines[at]):
        lines[at] = re.sub(r"\S", r"%\g<0>", lines[at], count=1)
    found = MAGIC_LINE.fullmatch(lines[at])
    if not found:
        return False

    magic, following = found["magic"], at + 1
    while magic.endswith("\\") and following < len(lines):
        magic, lines[following] = magic[:-1] + lines[following], ""
        following += 1
    lines[at] = found["indent"] + (found["targets"] or "") + python_for_magic(magic)
    return True


def rewrite_cell_magic(source):
    blank_lines, header, body = re.fullmatch(r"(\s*)(.*)((?s:.*))", source).groups()
    name, rest = split_magic(header)
    if not name.startswith("%%"):
        return source
    if name in ("%%time", "%%prun"):
        return blank_lines + body
    if name == "%%capture":
        outputs = [word for word in rest.split() if word.isidentifier()]
        return blank_lines + body + "".join(f"\n{output} = None" for output in outputs)
    if name == "%%timeit":
        return may_read(re.findall(NAME, rest + body))
    return may_read(expanded_names(rest + body))


def parse_cell(source):
    """Returns the cell as plain Python, and its tree.

    Only a line that Python refuses is rewritten as a magic, since one in a string or a formula can
    start with % or ! too.
    """
    source = textwrap.dedent(re.sub(r"\r\n?", "\n", source))
    if LOOKS_LIKE_PYTHON.fullmatch(source.strip()):
        source = may_read(re.findall(NAME, source))
    lines = rewrite_cell_magic(source).split("\n")
    while True:
        python = "\n".join(lines)
        try:
            return python, ast.parse(python)
        except SyntaxError as error:
            if not 1 <= (error.lineno or 0) <= len(lines) or not rewrite_line(lines, error.lineno - 1):
                raise


def is_text(node):
    return isinstance(node, ast.Constant) and isinstance(node.value, str)


def names_in_strings(call):
    """Pairs each name that a call may look up by its text with whether it's sure to.

    df.query("kg > @limit") is. A text that's put together, or is SQL, may mean something else by @.
    """
    if getattr(call.func, "id", None) == MAY_READ:
        return [(each.value, False) for each in call.args if is_text(each)]
    if getattr(call.func, "attr", None) not in ("query", "eval"):
        return []

    has_own_names = any(each.arg in (None, *QUERY_SCOPES) for each in call.keywords)
    found = []
    for query in call.args[:1] + [each.value for each in call.keywords if each.arg == "expr"]:
        for text in filter(is_text, ast.walk(query)):
            is_sure = text is query and not has_own_names and not SQL.search(text.value)
            code = QUOTED.sub("", text.value) if is_sure else text.value
            found += [(name, is_sure) for name in re.findall(f"@({NAME})", code)]
    return found
