// These tests run the real main on a simulated machine.
import server/scenarios { CommandResult, run_command }

fn expect_run(arguments: Str, saved: Str, expected: CommandResult) {
  scenarios.run(main, autostart: false, files: [("n.ipynb", saved)], () => {
    expect run_command(arguments) == expected
  })
}

fn refusal(message: Str) -> CommandResult {
  CommandResult { exit_code: 2, stderr: "stale-cells: {message}\n" }
}

test "a missing file is refused" with scenarios {
  expect_run("other.ipynb", "", refusal("other.ipynb: no such file or folder"))
}

test "a file that isn't a notebook is refused" with scenarios {
  expect_run("n.ipynb", "[]", refusal("n.ipynb: not a valid notebook: must be an object"))
}

test "an old format is refused" with scenarios {
  expect_run(
    "n.ipynb",
    `{"nbformat": 3}`,
    refusal("n.ipynb: its format is 3, and only format 4 is read"),
  )
}
