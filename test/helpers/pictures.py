"""Asks the built program about a notebook that has a picture under each cell."""
import json
import os
import subprocess

COUNT = 5000
picture = {"output_type": "display_data", "data": {"image/png": "A" * 10_000}}


def rerun_list(sources, runs, scratch=()):
    cells = [
        {"cell_type": "code", "source": source, "execution_count": run, "outputs": [picture]}
        for source, run in zip(sources, runs)
    ]
    for at in scratch:
        cells[at]["metadata"] = {"tags": ["scratch"]}
    with open("large.ipynb", "w") as file:
        json.dump({"nbformat": 4, "cells": cells}, file)
    command = [os.environ["PROGRAM"], "--list", "large.ipynb"]
    done = subprocess.run(command, capture_output=True, text=True, timeout=120)
    assert done.returncode == 1, done
    return [int(line) for line in done.stdout.split()]
