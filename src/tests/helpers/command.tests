// Runs the real main on a simulated machine, with the real Python, on made-up notebooks.
import json
import server/scenarios { CommandResult, run_command }
import ../../main

pub const scratch_tag = `, "metadata": {"tags": ["scratch"]}`
pub const text_cell = `{"cell_type": "markdown", "source": "# Wheat"}`
pub const all_clear = CommandResult { stdout: "Nothing to rerun.\n" }

// `more` is any further members, each after a comma.
pub fn code(run: Int?, source: Str, more: Str = "") -> Text {
  count = if run is some(number) { "{number}" } else { "null" }
  `{"cell_type": "code", "execution_count": ` + "{count}, \"source\": {json.quote(source)}{more}}"
}

pub fn scratch(run: Int?, source: Str) -> Text { code(run, source, scratch_tag) }

pub fn with_cells(cells: [Text]) -> Text { `{"nbformat": 4, "cells": [` + cells.join(",") + "]}" }

// A notebook with a cell for each run number and source.
pub fn saved(rows: [(Int?, Str)]) -> Text {
  with_cells(rows.map(((run, source)) => code(run, source)))
}

pub fn findings(report: Str) -> CommandResult {
  CommandResult { exit_code: 1, stdout: report + "\n" }
}

pub fn expect_run(arguments: Str, saved: Str, expected: CommandResult) {
  scenarios.run(main.main, autostart: false, files: [("n.ipynb", saved)], () => {
    expect run_command(arguments) == expected
  })
}
