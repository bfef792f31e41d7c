fn with_cells(cells: Str) -> Text { `{"nbformat": 4, "cells": [` + cells + "]}" }

test "code cells are numbered by their place among all cells" {
  saved = with_cells(
    [
      `{"cell_type": "markdown", "source": "# Wheat"}`,
      `{"cell_type": "code", "execution_count": 7, "source": ["a = 1\n", "b = 2"]}`,
      `{"cell_type": "raw", "source": []}`,
      `{"cell_type": "code", "execution_count": null, "source": "گندم = 3"}`,
    ].join(",")
  )

  expect read_cells(saved) == [
    Cell { number: 2, source: "a = 1\nb = 2", run: 7 },
    Cell { number: 4, source: "گندم = 3", run: none },
  ]
}

test "a notebook may have no cells" { expect read_cells(with_cells("")).is_empty() }

test "a damaged cell is refused" {
  cell = each(
    `{"cell_type": "code", "execution_count": -1, "source": ""}`,
    `{"cell_type": "code", "execution_count": "3", "source": ""}`,
    `{"cell_type": "code", "execution_count": 1, "source": [1]}`,
    `{"cell_type": "code", "execution_count": 1}`,
    `{"source": ""}`,
  )

  expect read_cells(with_cells(cell)) fails json.Error { .. }
}

test "other formats and languages are refused" {
  expect read_cells(`{"nbformat": 3, "worksheets": []}`) fails Unsupported.format(3)
  expect read_cells(
    `{"nbformat": 4, "metadata": {"kernelspec": {"language": "R"}}, "cells": []}`
  ) fails Unsupported.language("R")
}

test "an output may hold numbers that JSON doesn't allow" {
  cell = `{"cell_type": "code", "source": "NaN // 2", "outputs": [NaN, -Infinity]}`
  expect read_cells(with_cells(cell))
    == [Cell { number: 1, source: "NaN // 2", run: none, has_output: true }]
}

test "only a list that isn't empty is output" {
  outputs: Str = each("[]", "null", "7", `"text"`, `{"text": "100"}`)
  cell = `{"cell_type": "code", "source": "", "outputs": ` + outputs + "}"
  expect read_cells(with_cells(cell)) == [Cell { number: 1, source: "", run: none }]
}

test "the tag scratch marks a cell, whatever other tags it has" {
  tags: Str = each(`["scratch"]`, `["hide-input", 7, null, "scratch"]`, `["\u0073cratch"]`)
  cell = `{"cell_type": "code", "source": "", "metadata": {"tags": ` + tags + "}}"
  expect read_cells(with_cells(cell))[0].is_scratch
}

test "any other metadata means an ordinary cell" {
  metadata: Str = each(
    "null",
    "7",
    `"scratch"`,
    `["scratch"]`,
    `{"scratch": true}`,
    `{"tags": "scratch"}`,
    `{"tags": {"scratch": "scratch"}}`,
    `{"tags": ["Scratch", "scratchpad", " scratch", ["scratch"], 7, null]}`,
  )

  cell = `{"cell_type": "code", "source": "# scratch", "tags": ["scratch"], "metadata": `
  expect not read_cells(with_cells(cell + metadata + "}"))[0].is_scratch
}

fn with_runs(runs: [Int?]) -> List<Cell> { runs.map(run => Cell { number: 1, source: "", run }) }

test "the cells that ran first end at the first gap in the run numbers" {
  expect count_run_first(with_runs([1, none, 2, 4, 3])) == 3
  expect count_run_first(with_runs([1, 2, none])) == 2
  expect count_run_first(with_runs([2, 3])) == 0
}

fn with_scratch(runs: [Int?], scratch: [Int]) -> List<Cell> {
  var cells = with_runs(runs)
  for at in scratch { cells[at].is_scratch = true }
  cells
}

test "scratch cells and their run numbers don't end the cells that ran first" {
  expect count_run_first(with_scratch([1, 2, 3], [1])) == 3
  expect count_run_first(with_scratch([1, 9, 2], [1])) == 3
  expect count_run_first(with_scratch([1, 4, 3, 2], [2, 3])) == 2
  expect count_run_first(with_scratch([1, 2, 4], [1])) == 1
}

fn earlier_runs(runs: [Int?], scratch: [Int]) -> List<Int?> {
  var cells = with_scratch(runs, scratch)
  note_earlier_run(edit cells)
  cells.map(cell => cell.earlier_run)
}

test "a run down the page and then a scratch cell again shows that cell's earlier run" {
  expect earlier_runs([1, 4, 3], [1, 2]) == [none, 2, none]
  expect earlier_runs([9, none, 7, 8], [0]) == [6, none, none, none]
}

test "no other run numbers show an earlier run" {
  runs: List<Int?> =
    each([1, 3, 2], [1, 9, 3], [3, 4, 1], [1, 4, 4], [0, 3, 2], [4, 2, 3], [none, none, none])
  expect earlier_runs(runs, [1]) == [none, none, none]
}

fn history_of(runs: [Int?]) -> List<Int> {
  likely_history(runs.map(run => Cell { number: 1, source: "", run }))
}

test "a gap in the run numbers is filled by the cells that were passed over there" {
  expect history_of([1, 3, none, 2]) == [0, 3, 1]
  expect history_of([1, 5, 3, 4]) == [0, 1, 2, 3, 1]
  expect history_of([1, 4, none, 9]) == [0, 1, 3]
  expect history_of([Int.max_value(), 0, 0]) == [1, 2, 0]
}

test "a scratch cell further down doesn't keep a later gap from being filled" {
  expect likely_history(with_scratch([1, 5, 4, 2], [3])) == [0, 3, 1, 2, 1]
  expect likely_history(with_scratch([1, 6, 7, 5, 3], [4])) == [0, 1, 4, 2, 3, 1, 2]
}

test "a session is never taken to have had more runs than it had" (ran: List<u8>) {
  var runs = List<Int?>.filled(8, none)
  for at, cell in ran { runs[cell % 8] = at + 1 }
  expect history_of(runs).size <= ran.size
}
