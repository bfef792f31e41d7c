"""Runs cells in real Python, and asks the built program about the result."""
import builtins
import json
import os
import subprocess
import sys
from types import SimpleNamespace


class Kernel:
    def __init__(self, sources):
        self.sources, self.names, self.history = sources, {}, []
        self.runs = [None] * len(sources)
        self.shown = {}  # what each cell last displayed
        self.failed = set()  # the cells whose last run ended in an error
        self.modules = {}
        self.names["__builtins__"] = vars(builtins) | {"__import__": self.load}

    def load(self, name, *arguments):
        """Each kernel has its own module for any name that starts with conf, and loads it once."""
        if not name.startswith("conf"):
            return __import__(name, *arguments)
        return self.modules.setdefault(name, SimpleNamespace(year=0, env={"Y": 0}))

    def run(self, positions):
        for at in positions:
            self.history.append(at)
            self.runs[at] = len(self.history)
            self.shown.pop(at, None)
            self.failed.discard(at)
            self.names["display"] = lambda *values: self.shown.update({at: repr(values)})
            try:
                exec(self.sources[at], self.names)
            except (NameError, AttributeError):  # It ran before what it needs.
                self.failed.add(at)
        return self

    def result(self, at):
        return self.shown.get(at), at in self.failed


def query(expr):
    """Returns what follows the @, which it looks up where it's called, as a pandas table does."""
    caller = sys._getframe(1)
    return eval(expr.split("@")[1], caller.f_globals, caller.f_locals)


def run_program(options, sources, runs, scratch=(), outputs=None, timeout=None):
    """Any `outputs` are given to every cell."""
    more = {"outputs": outputs} if outputs else {}
    cells = [
        {"cell_type": "code", "source": source, "execution_count": run, **more}
        for source, run in zip(sources, runs)
    ]
    for at in scratch:
        cells[at]["metadata"] = {"tags": ["scratch"]}
    path = f"made_up_{os.getpid()}.ipynb"
    with open(path, "w") as file:
        json.dump({"nbformat": 4, "cells": cells}, file)
    command = [os.environ["PROGRAM"], *options, path]
    return subprocess.run(command, capture_output=True, text=True, timeout=timeout)


def check_notebook(sources, runs, scratch=()):
    """Returns the positions on the rerun list, and the warnings."""
    done = run_program(["--list"], sources, runs, scratch)
    assert done.returncode == (1 if done.stdout or done.stderr else 0), (done, sources, runs)
    return [int(line) - 1 for line in done.stdout.split()], done.stderr
