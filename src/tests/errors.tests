// Cells that ended in an error.
import server/scenarios { CommandResult }
import ./helpers/command { all_clear, code, expect_run, findings, scratch_tag, with_cells }

const error_outputs = `, "outputs": [{"output_type": "stream", "text": "adding up"}, `
  + `{"output_type": "error", "ename": "KeyError", "evalue": "'Sind'", "traceback": []}]`

test "a cell that ended in an error is reported in place of an all-clear" with scenarios {
  cells = [
    code(1, `kg = {"Punjab": 100, "Sindh": 40}`),
    code(4, `total = kg["Sind"]`, error_outputs),
    code(5, "print(total)"),
    code(6, `kg["KP"]`, scratch_tag + error_outputs),
  ]

  section = """
    These cells ended in an error, so fix them and check again:
      cell 2 [4]  total = kg["Sind"]
    """

  expect_run("n.ipynb", with_cells(cells), findings(section))
  expected = CommandResult { exit_code: 1, stderr: section + "\n" }
  expect_run("--list n.ipynb", with_cells(cells), expected)
}

test "errors go by the page, after the run numbers, and leave the list as it is" with scenarios {
  cells = [
    code(1, "print(kg)", error_outputs),
    code(2, "kg = 1 / 0", error_outputs),
    code(none, "print(0 / 0)", error_outputs),
  ]

  expect_run(
    "n.ipynb",
    with_cells(cells),
    findings("""
      Stale results:
        cell 1 [1]  print(kg)
          needs kg from cell 2 [2], which has run since

      Missing definitions:
        cell 1 [1]  print(kg)
          kg is only defined further down, in cell 2 [2]

      Run numbers can't be trusted, so restart and run every cell:
        cell 3 [ ]  print(0 / 0)
          has output, but no run number

      These cells ended in an error, so fix them and check again:
        cell 1 [1]  print(kg)
        cell 2 [2]  kg = 1 / 0
        cell 3 [ ]  print(0 / 0)

      Rerun in this order:
        cell 1 [1]  print(kg)
      """),
  )
}

test "a scratch cell's error, and outputs in any other form, are passed over" with scenarios {
  more: Text = each(
    scratch_tag + error_outputs,
    `, "outputs": {"output_type": "error"}`,
    `, "outputs": {"0": {"output_type": "error"}}`,
    `, "outputs": ["error", 7, null, [{"output_type": "error"}], {"output_type": ["error"]}]`,
    `, "outputs": [{"output_type": "Error"}, {"output_type": "stream", "name": "stderr"}]`,
    `, "outputs": [{"ename": "KeyError", "data": {"output_type": "error"}}]`,
  )

  expect_run("n.ipynb", with_cells([code(1, "kg = 1", more)]), all_clear)
}
