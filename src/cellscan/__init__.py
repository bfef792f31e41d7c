"""Finds what notebook cells read and change, without running them. scanner.py is the way in.

The notebook:
    page_walk.py walks its cells from the top, and clean_run.py links the ordinary ones.
    out_of_turn.py has scratch cells, and what cells changed in the order that they really ran.

One cell:
    magics.py makes it plain Python. walker.py follows its statements, and cell_walker.py adds what
    only a cell does, to find its Effects (effects.py). bodies.py does so for a function that it calls.

Each subject has a part in the walker. What the cells above left of it is on the Page (page.py).
    names           names.py, scope.py and assignments.py
    imports         imports.py
    shared values   sharing.py is the model, places.py finds a value in it, and changes.py changes it
    functions       functions.py and calls.py
    iterators       contents.py is the model, and iterators_and_queries.py follows it
    queries         those two for their texts, and quoted.py and queries.py for the names in them
    files           files.py and paths.py

What's known without the notebook:
    syntax.py, library.py for what a library's call returns, and in_place.py for what it changes.
"""
