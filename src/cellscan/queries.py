"""Reads the names that a call looks up by their text, as `df.query("kg > @limit")` does."""
import ast
from abc import ABC, abstractmethod

from .quoted import names_in_query, names_in_strings, queries_in
from .syntax import as_direct_call, is_mapping


class QueryTracker(ABC):
    def __init__(self, walker):
        self.walker, self.page, self.scope, self.names = walker, walker.page, walker.scope, walker.names
        self.contents, self.paths = walker.contents, walker.paths

    def follow(self, call):
        for name, is_sure in names_in_strings(call) + self.names_in_held_texts(call):
            self.look_up(name, is_sure)

    def names_in_held_texts(self, call):
        """As `names_in_strings`, for a query whose text comes from somewhere else."""
        direct, found = as_direct_call(call), []
        for query in queries_in(direct):
            contents = self.contents.of(query)
            texts = (contents.items() if is_mapping(call) else contents).queries()
            if not any(each.is_sure for each in texts):
                texts.append((self.paths.text_of(query) or "", False))
            found += [pair for text, is_sure in texts for pair in names_in_query(direct, text, is_sure)]
        return found

    def look_up(self, name, is_sure):
        if is_sure:
            self.walker.visit(ast.Name(name, ast.Load()))
        elif not self.scope.is_local(name):
            self.names.read(name, is_needed=False)
            self.walker.may_call(self.page.functions.get(name))

    @abstractmethod
    def read_those_of(self, outcome):
        """Notes that a function with this Outcome is called here."""


class CellQueryTracker(QueryTracker):
    """Counts the names in a function's queries for the cell that calls it."""

    def __init__(self, walker):
        super().__init__(walker)
        self.followed = set()  # the names whose own functions have been counted

    def read_those_of(self, outcome, is_called=True):
        for name, is_sure in sorted(outcome.queried):
            if is_sure and is_called:
                self.walker.effects.mentions.add(name)
            self.names.read(name, is_needed=is_sure and is_called and not self.walker.ran_first)
            self.walker.changes.use_up(name, is_needed=False)
            if name not in self.followed:  # A function may name itself in a query.
                self.followed.add(name)
                self.walker.may_call(self.page.functions.get(name))


class BodyQueryTracker(QueryTracker):
    """Puts the globals that only a function's queries name in its Outcome."""

    def __init__(self, walker):
        super().__init__(walker)
        self.function, self.outcome = walker.outer_function, walker.outcome

    def look_up(self, name, is_sure):
        super().look_up(name, is_sure)
        if name not in self.function.hidden and name not in self.function.needs:
            self.outcome.queried.add((name, is_sure))

    def read_those_of(self, outcome):
        self.outcome.queried.update(outcome.queried)
