"""Edits a value at the top of many small notebooks, and lets real Python judge each report.

A case is a list of cells that may use k. Its own names end in `_`. A cell that ends in `# spared`
has nothing to do with k, and mustn't be listed.
"""
import re

from .kernel import Kernel, check_notebook, run_program


def stale_cells(kernel):
    report = run_program([], kernel.sources, kernel.runs).stdout
    first_section = report.split("\n\n")[0] if report.startswith("Stale results:") else ""
    return {int(number) - 1 for number in re.findall(r"^  cell (\d+)", first_section, re.M)}


def outdated_cells(kernel, clean):
    return {at for at in range(len(kernel.sources)) if kernel.result(at) != clean.result(at)}


def faults(sources):
    """Pairs each cell that the program gets wrong with what's wrong."""
    page = range(len(sources))
    kernel = Kernel(sources).run(page)
    clean = Kernel(["k = 3", *sources[1:]]).run(page)
    assert not kernel.failed, [sources[at] for at in kernel.failed]
    listed, warnings = check_notebook(sources, kernel.runs)
    assert not warnings, warnings
    yield from ((at, "a run from the top isn't left alone") for at in listed)

    kernel.sources = clean.sources
    kernel.run([0])
    unflagged = outdated_cells(kernel, clean) - stale_cells(kernel)
    yield from ((at, "an outdated result isn't flagged") for at in unflagged)

    listed, _ = check_notebook(kernel.sources, kernel.runs)
    yield from ((at, "a cell is listed in vain") for at in listed if sources[at].endswith("# spared"))

    kernel.run(listed)
    yield from ((at, "the list leaves a wrong result") for at in outdated_cells(kernel, clean))
    yield from ((at, "there's a second list") for at in check_notebook(kernel.sources, kernel.runs)[0])


def check_cases(setup, cases):
    """Checks them as one notebook, since starting the program takes longer than a case does."""
    sources, case_at = ["k = 2", setup], [None, None]
    for index, case in enumerate(cases):
        sources += [re.sub(r"\b[A-Za-z]+_\b", rf"\g<0>{index}", cell) for cell in case]
        case_at += [tuple(case)] * len(case)

    wrong = {}
    for at, fault in faults(sources):
        wrong.setdefault(case_at[at], f"{fault}, at {sources[at]!r} in {case_at[at]}")
    examples = "\n".join([*wrong.values()][:5])
    assert not wrong, f"{len(wrong)} of {len(cases)} cases are wrong:\n{examples}"
