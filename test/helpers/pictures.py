"""Asks the built program about a notebook that has a picture under each cell."""
from .kernel import run_program

COUNT = 5000
picture = {"output_type": "display_data", "data": {"image/png": "A" * 10_000}}


def rerun_list(sources, runs, scratch=()):
    done = run_program(["--list"], sources, runs, scratch, outputs=[picture], timeout=120)
    assert done.returncode == 1, done
    return [int(line) for line in done.stdout.split()]
