"""Rewrites IPython's own syntax as Python that reads and sets the same names."""
import ast
import re
import textwrap

from .cell_walker import CellWalker
from .files import WRITEFILE, has_file_call, is_file
from .page import Page
from .quoted import MAY_READ, NAME, has_query

MAGIC_LINE = re.compile(r"(?P<indent>\s*)(?P<targets>[\w\s,.()\[\]'\"]+=\s*)?(?P<magic>[%!].*)")
OPTIONAL_PERCENT = re.compile(r"\s*(pip|conda|cd|ls|mkdir|cat) +[^= ]")
LOOKS_LIKE_PYTHON = re.compile(r"(cd|ls|pwd|whos?)( +[-/~][^\s=][^=\n]*)?")  # as a whole cell
HELP_LINE = re.compile(r"(?P<indent>\s*)(\?.*|\S+\?\s*)")

# A comment, or a string up to its closing quote or the end of the line.
NOT_CODE = re.compile(r"""#.*|(?P<quote>'{3}|"{3}|['"])(\\.?|[^\\])*?(?P<end>(?P=quote)|$)""")

# What getopt takes for the options of these magics. The letters in the second class have a value.
OPTION_VALUE = r"""\s*("[^"]*"|'[^']*'|\S)+"""
TIMEIT_OPTIONS = re.compile(rf"(-[tcqo]*([nrpv]{OPTION_VALUE}|[tcqo])(\s+|$))*(--(\s+|$))?")
PRUN_OPTIONS = re.compile(rf"(-[rq]*([DlsT]{OPTION_VALUE}|[rq])(\s+|$))*(--(\s+|$))?")


def may_read(names, needed=(), timed=None):
    keywords = [f"timed={timed!r}"] if timed else []
    return f"{MAY_READ}({', '.join([*needed, *map(repr, names), *keywords])})"


def expanded_names(text):
    """The names in `$name` and `{expression}`, which IPython fills in."""
    return re.findall(NAME, " ".join(re.findall(r"\$\w+|\{[^{}]*\}", text)))


def split_magic(text):
    name, *rest = text.split(maxsplit=1) or [""]
    return name, "".join(rest)


def after_options(options, text):
    return text[options.match(text).end() :]


def python_for_timed(*pieces):
    """IPython puts timed code in a function, so of its names, only those that it reads count."""
    walker = CellWalker(Page())
    try:
        pythons, trees = zip(*map(parse_cell, pieces))
        walker.visit_all(trees)
    except SyntaxError:
        return may_read(re.findall(NAME, " ".join(pieces)))
    effects = walker.effects
    reads = [name for name in effects.reads if not is_file(name)]
    is_followed = any(has_file_call(tree, {}) or has_query(tree) for tree in trees)
    code = "\n".join(pythons) if is_followed else None
    return may_read(reads, effects.needed_names() + sorted(effects.mentions - effects.defines), code)


def python_for_writefile(arguments):
    words = re.findall(r"""'[^']*'|"[^"]*"|\S+""", arguments)
    paths = [word.strip("\"'") for word in words if word not in ("-a", "--append")]
    if len(paths) != 1 or expanded_names(arguments):
        return "pass"
    return f"{WRITEFILE}({paths[0]!r}, mode={'a' if len(words) > 1 else 'w'!r})"


def python_for_magic(magic):
    name, rest = split_magic(magic)
    if name == "%time":
        return rest or "pass"
    if name == "%prun":
        return after_options(PRUN_OPTIONS, rest) or "pass"
    if name == "%timeit":
        return python_for_timed(after_options(TIMEIT_OPTIONS, rest))
    if name in ("%run", "%pylab"):
        return "from unseen import *"
    if name == "%store" and rest.startswith("-r"):
        names = re.findall(NAME, rest[2:])
        return "; ".join(f"{name} = {may_read([])}" for name in names) or "from unseen import *"
    return may_read(expanded_names(magic))


def rewrite_line(lines, at):
    """Returns false if the line isn't IPython's. The other lines keep their numbers."""
    if asked := HELP_LINE.fullmatch(lines[at]):
        lines[at] = asked["indent"] + "pass"
        return True
    if OPTIONAL_PERCENT.match(lines[at]):
        lines[at] = re.sub(r"\S", r"%\g<0>", lines[at], count=1)
    found = MAGIC_LINE.fullmatch(lines[at])
    if not found:
        return False

    magic, following = found["magic"], at + 1
    while magic.endswith("\\") and following < len(lines):
        magic, lines[following] = magic[:-1] + lines[following], ""
        following += 1
    lines[at] = found["indent"] + (found["targets"] or "") + python_for_magic(magic)
    return True


def left_open(line):
    """What carries a line's statement on: its open brackets and quote, or a space for a backslash."""
    code = NOT_CODE.sub("''", line)
    brackets = "(" * (sum(map(code.count, "([{")) - sum(map(code.count, ")]}")))
    for found in NOT_CODE.finditer(line):
        if found["end"] == "" and (len(found["quote"]) == 3 or line.endswith("\\")):
            return f"{brackets}{found['quote']} "
    return brackets + (" " if code.endswith("\\") else "")


def is_surely_refused(line):
    """Whether the line looks like IPython's, and no statement in Python can start with it."""
    if OPTIONAL_PERCENT.match(line) and not left_open(line):
        try:
            ast.parse(line.strip())
        except SyntaxError:
            return True
    code = NOT_CODE.sub("''", line)
    return bool(MAGIC_LINE.fullmatch(code) or HELP_LINE.fullmatch(code))


def rewrite_sure_lines(lines):
    """Returns whether there were any. Python only names one line each time that it parses the cell."""
    before, still_open = list(lines), ""
    for at in range(len(lines)):
        while not still_open and is_surely_refused(lines[at]) and rewrite_line(lines, at):
            pass  # What a magic runs may be another magic.
        still_open = left_open(still_open + lines[at])
    return lines != before


def rewrite_cell_magic(source):
    blank_lines, header, body = re.fullmatch(r"(\s*)(.*)((?s:.*))", source).groups()
    name, rest = split_magic(header)
    if not name.startswith("%%"):
        return source
    if name == "%%time":
        return blank_lines + body
    if name == "%%prun":
        return blank_lines + after_options(PRUN_OPTIONS, rest) + body
    if name == "%%capture":
        outputs = [word for word in rest.split() if word.isidentifier()]
        return blank_lines + body + "".join(f"\n{output} = None" for output in outputs)
    if name == "%%timeit":
        return python_for_timed(after_options(TIMEIT_OPTIONS, rest), body)
    reading = may_read(expanded_names(rest + body))
    return f"{reading}; {python_for_writefile(rest)}" if name == "%%writefile" else reading


def parse_cell(source):
    """Returns the cell as plain Python, and its tree.

    Only a line that Python refuses is rewritten as a magic, since one in a string or a formula can
    start with % or ! too.
    """
    source = textwrap.dedent(re.sub(r"\r\n?", "\n", source))
    if LOOKS_LIKE_PYTHON.fullmatch(source.strip()):
        source = may_read(re.findall(NAME, source))
    lines = rewrite_cell_magic(source).split("\n")
    while True:
        python = "\n".join(lines)
        try:
            return python, ast.parse(python)
        except SyntaxError as error:
            if rewrite_sure_lines(lines):
                continue
            if not 1 <= (error.lineno or 0) <= len(lines) or not rewrite_line(lines, error.lineno - 1):
                raise
