"""Follows what code does with files. Among a cell's names, a file is one such as `file "a.csv"`."""
import ast
import re
from collections import defaultdict
from itertools import takewhile
from typing import NamedTuple

from .syntax import as_direct_call, called_name, full_name, root_name

READ, WRITE, ADD, WRITE_OR_ADD = "read", "write", "add", "write or add"

# A call of this, with a path and a mode, stands for `%%writefile`.
WRITEFILE = "__writefile__"

FORMATS = "csv excel json parquet pickle stata".split()
READERS = {"loadtxt", *(f"read_{each}" for each in FORMATS)}
WRITERS = {WRITEFILE, "ExcelWriter", "savetxt", *(f"to_{each}" for each in FORMATS)}

# Other calls of this name, such as an archive's, may not be given a file's path.
OPENERS = {"open", "io.open", "builtins.open"}
OPEN_MODES = {"r": READ, "w": WRITE, "x": WRITE, "a": ADD}

FILE_CALLS = READERS | WRITERS | {"open"}

PATH_KEYWORDS = set("file fname io path path_or_buf filepath_or_buffer excel_writer".split())
MODE_POSITIONS = {"open": 1, "ExcelWriter": 4, "to_csv": 8, "to_json": 12}


def file_name(path):
    """The report shows this as it would any other name."""
    path = re.sub(r"(?<![^/])\./", "", re.sub("/+", "/", path))
    return f'file "{path}"'.encode(errors="backslashreplace").decode()  # Stet takes only UTF-8.


def is_file(name):
    return name.startswith('file "')


def path_of(file):
    return file.removeprefix('file "').removesuffix('"')


def has_file_call(code, imports):
    """Whether it's worth looking for files in this code."""
    nodes = list(ast.walk(code))
    names = [full_name(node.func, imports) for node in nodes if isinstance(node, ast.Call)]
    names += [node.name for node in nodes if isinstance(node, ast.alias)]
    return any(name.rpartition(".")[2] in FILE_CALLS for name in names)


def argument(call, position, keywords):
    placed = takewhile(lambda value: not isinstance(value, ast.Starred), call.args)
    named = (each.value for each in call.keywords if each.arg in keywords)
    return next(named, dict(enumerate(placed)).get(position))


def action_of(name, mode):
    """`mode` is None if it isn't known."""
    if name in READERS:
        return READ
    if name in WRITERS:
        return WRITE_OR_ADD if mode is None else ADD if "a" in mode else WRITE
    return OPEN_MODES.get(re.sub("[bt]", "", mode or ""))


def file_used(call, imports, text_of):
    """What the call does and to which file, or None. `text_of` gives a known text, or None."""
    whole_name = full_name(call.func, imports)
    name = whole_name.rpartition(".")[2]
    if name not in READERS and name not in WRITERS and whole_name not in OPENERS:
        return None

    path = text_of(argument(call, 1 if whole_name == "pandas.to_pickle" else 0, PATH_KEYWORDS))
    mode = argument(call, MODE_POSITIONS.get(name), ["mode"])
    action = action_of(name, text_of(mode) if mode else "r")
    return (action, file_name(path)) if path and action else None


class FileUses(NamedTuple):
    """What a function does with files."""

    needs: tuple = ()  # in order of use
    changes: tuple = ()
    not_logs: frozenset = frozenset()
    surely_written: frozenset = frozenset()  # by the time that a call returns


class FunctionFiles:
    """The functions that some code may have called so far, and the FileUses of each.

    The walkers that find those share this with the one that asked for them.
    """

    def __init__(self, walker):
        self.paths, self.bodies = walker.page.paths, walker.bodies
        self.functions = set()
        self.globals = set()
        self.methods = defaultdict(list)  # by their names
        self.has_file_call = False
        self.found = {}  # the FileUses of each function that has been walked
        self.found_with = None  # how many functions there were then, and the paths in their globals
        self.is_walking = False

    def add(self, functions):
        for function in functions:
            if function not in self.functions:
                self.functions.add(function)
                self.globals.update(function.reads)
                self.has_file_call |= function.has_file_call
                if function.is_method:
                    self.methods[function.name].append(function)

    def uses_of(self, functions):
        if not self.is_walking:  # What's found holds until the code that asked moves on.
            now = len(self.functions), *map(self.paths.get, self.globals)
            if now != self.found_with:
                self.found, self.found_with = {}, now
        was_walking, self.is_walking = self.is_walking, True
        for function in functions:
            if function not in self.found:
                self.found[function] = FileUses()  # This is what a recursive call finds.
                self.found[function] = self.bodies.file_uses_of(function, self)
        self.is_walking = was_walking
        return [self.found[function] for function in functions]


class FileTracker:
    def __init__(self, walker, of_functions):
        self.page, self.effects, self.paths = walker.page, walker.effects, walker.paths
        self.of_functions = of_functions

    def follow(self, call):
        called = [function for function, _ in self.page.functions.called_by(as_direct_call(call))]
        if called:
            self.use_those_of(called, is_sure=called_name(call) != "map")
        elif used := file_used(call, self.page.imports, self.paths.text_of):
            self.use(*used)

    def need(self, file):
        if file not in self.effects.surely_set:
            self.effects.reads[file] = True

    def use(self, action, file):
        if action in (READ, ADD):
            self.need(file)
        if action != READ:
            self.effects.changes.add(file)
        if action == WRITE:
            self.effects.surely_set.add(file)
        if action != ADD:
            self.effects.not_logs.add(file)

    def use_method(self, attribute):
        """Where the object's class isn't known, that's any method in reach that has the name."""
        name, methods = attribute.attr, self.of_functions.methods
        if name in methods and root_name(attribute) not in self.page.imports:
            own = [each for each in self.page.functions.held_by(attribute.value) if each.name == name]
            self.use_those_of(own or methods[name])

    def use_unnamed(self, functions):
        """Notes that a value which holds these functions is passed on."""
        if self.of_functions.has_file_call:
            self.use_those_of([function for function in functions if function.may_run_unnamed])

    def use_those_of(self, functions, is_sure=False):
        """Any of these functions may run here. `is_sure` says that one of them does."""
        if not functions or not self.of_functions.has_file_call:
            return
        found = self.of_functions.uses_of(functions)
        for uses in found:
            for file in uses.needs:
                self.need(file)
            self.effects.changes.update(uses.changes)
            self.effects.not_logs.update(uses.not_logs)
        if is_sure:
            self.effects.surely_set |= frozenset.intersection(*(uses.surely_written for uses in found))
