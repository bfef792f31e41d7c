"""Finds what a call does with a file. Among a cell's names, a file is one such as `file "a.csv"`."""
import ast
import re
from itertools import takewhile

from .syntax import full_name

READ, WRITE, ADD, WRITE_OR_ADD = "read", "write", "add", "write or add"

# A call of this, with a path and a mode, stands for `%%writefile`.
WRITEFILE = "__writefile__"

FORMATS = "csv excel json parquet pickle stata".split()
READERS = {"loadtxt", *(f"read_{each}" for each in FORMATS)}
WRITERS = {WRITEFILE, "ExcelWriter", "savetxt", *(f"to_{each}" for each in FORMATS)}

# Other calls of this name, such as an archive's, may not be given a file's path.
OPENERS = {"open", "io.open", "builtins.open"}
OPEN_MODES = {"r": READ, "w": WRITE, "x": WRITE, "a": ADD}

FILE_CALLS = READERS | WRITERS | {"open"}

PATH_KEYWORDS = set("file fname io path path_or_buf filepath_or_buffer excel_writer".split())
MODE_POSITIONS = {"open": 1, "ExcelWriter": 4, "to_csv": 8, "to_json": 12}


def file_name(path):
    """The report shows this as it would any other name."""
    path = re.sub(r"(?<![^/])\./", "", re.sub("/+", "/", path))
    return f'file "{path}"'.encode(errors="backslashreplace").decode()  # Stet takes only UTF-8.


def is_file(name):
    return name.startswith('file "')


def path_of(file):
    return file.removeprefix('file "').removesuffix('"')


def has_file_call(code, imports):
    """Whether it's worth looking for files in this code."""
    nodes = list(ast.walk(code))
    names = [full_name(node.func, imports) for node in nodes if isinstance(node, ast.Call)]
    names += [node.name for node in nodes if isinstance(node, ast.alias)]
    return any(name.rpartition(".")[2] in FILE_CALLS for name in names)


def argument(call, position, keywords):
    placed = takewhile(lambda value: not isinstance(value, ast.Starred), call.args)
    named = (each.value for each in call.keywords if each.arg in keywords)
    return next(named, dict(enumerate(placed)).get(position))


def action_of(name, mode):
    """`mode` is None if it isn't known."""
    if name in READERS:
        return READ
    if name in WRITERS:
        return WRITE_OR_ADD if mode is None else ADD if "a" in mode else WRITE
    return OPEN_MODES.get(re.sub("[bt]", "", mode or ""))


def file_used(call, imports, text_of):
    """What the call does and to which file, or None. `text_of` gives a known text, or None."""
    whole_name = full_name(call.func, imports)
    name = whole_name.rpartition(".")[2]
    if name not in READERS and name not in WRITERS and whole_name not in OPENERS:
        return None

    path = text_of(argument(call, 1 if whole_name == "pandas.to_pickle" else 0, PATH_KEYWORDS))
    mode = argument(call, MODE_POSITIONS.get(name), ["mode"])
    action = action_of(name, text_of(mode) if mode else "r")
    return (action, file_name(path)) if path and action else None
