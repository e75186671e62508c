// These tests run the real main on a simulated machine.
import server/scenarios { CommandResult, run_command }

fn with_tool(scene: fn()) {
  scenarios.run(main, autostart: false, files: [("capture", "01 02 03\n04 05 06 0f\n")], scene)
}

test "samples come from a file or from standard input" with scenarios {
  with_tool(() => {
    expect run_command("capture").stdout.starts_with("Read 2 samples of 3 to 4 bytes.\n")
    expect run_command("", input: "0101").stdout.starts_with("Read 1 sample of 2 bytes.\n")
    expect run_command("-", input: "0101").stdout.starts_with("Read 1 sample of 2 bytes.\n")
  })
}

test "input that can't be read exits with 2" with scenarios {
  with_tool(() => {
    expect run_command("x")
      == CommandResult { exit_code: 2, stderr: "findsum: \"x\": no such file or folder\n" }
    expect run_command("", input: "01 02\n01 2\n") == CommandResult {
      exit_code: 2,
      stderr: "findsum: line 2: expected pairs of hex digits, as in 01 03 A4 or 0103a4\n",
    }

    expect run_command("", input: "").exit_code == 2
  })
}
