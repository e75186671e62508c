// These tests run the real main on a simulated machine, and are about its input and options. Those
// in command/ do the same for each other subject.
import server/scenarios { CommandResult, run_command }

pub fn with_tool(scene: fn()) {
  scenarios.run(main, autostart: false, files: [("capture", "01 02 03\n04 05 06 0f\n")], scene)
}

pub const modbus_frames = """
  01 03 00 00 00 0A C5 CD
  11 03 00 6B 00 03 76 87
  11 05 00 AC FF 00 4E 8B
  02 06 00 01 00 03 98 38
  01 03 02 00 17 F8 4A
  11 03 06 AE 41 56 52 43 40 49 AD
  0A 81 02 B0 53
  """

test "samples come from a file or from standard input" with scenarios {
  with_tool(() => {
    expect run_command("capture").stdout.starts_with("Read 2 samples of 3 to 4 bytes.\n")
    expect run_command("", input: "0101").stdout.starts_with("Read 1 sample of 2 bytes.\n")
    expect run_command("-", input: "0101").stdout.starts_with("Read 1 sample of 2 bytes.\n")
  })
}

test "input that can't be read exits with 2" with scenarios {
  with_tool(() => {
    expect run_command("x")
      == CommandResult { exit_code: 2, stderr: "findsum: \"x\": no such file or folder\n" }
    expect run_command("", input: "01 02\n01 2\n") == CommandResult {
      exit_code: 2,
      stderr: "findsum: line 2: expected pairs of hex digits, as in 01 03 A4 or 0103a4\n",
    }

    expect run_command("", input: "01 02 03\r04 05 09\r") == CommandResult {
      exit_code: 2,
      stderr: "findsum: line 1: a carriage return splits it: end lines with LF or CR LF\n",
    }

    expect run_command("", input: "").exit_code == 2
  })
}

test "a line with a byte that's marked as lost is refused" with scenarios {
  with_tool(() => {
    expect run_command("", input: "01 03 00 00 00 0A C5 CD\n01 -- 00 00 00 01 84 0A\n")
      == CommandResult {
        exit_code: 2,
        stderr: "findsum: line 2: expected pairs of hex digits, as in 01 03 A4 or 0103a4\n",
      }
  })
}

test "hyphens may still separate bytes, rule off a line or stand in a comment" with scenarios {
  input = """
    -----
    8A-F1-76-5C-5D-96
    91 53 37 - 6A 2A D6 28  # retry -- twice
    93 1B 90 EF 4C 25 90 94
    FC 2D 89 43 AC 10 1F 65
    69 6A F4 54 4D DA D6
    84 25 41 D1 6A 65 9A 56 29
    -- -- --
    """

  with_tool(() => {
    expect run_command("", input: input) == CommandResult {
      stdout: """
        Read 6 samples of 6 to 9 bytes.
        Tried checks of 1 to 8 bytes, skipping up to 8 bytes at the start and 2 before the check.

        Settled: of all that were tried, one recipe fits every sample.

        CRC, low bit first: width=16 poly=0x8005 refin=true refout=true
        Stored in the last 2 bytes, low byte first.
        Pairs of init and xorout come in sets of 2 that agree on every message. One is shown.
          1. covers every byte: init=0xFFFF xorout=0x0000 (CRC-16/MODBUS)

        """,
    }
  })
}

test "an option that's out of range exits with 2" with scenarios {
  option = each("--size 0", "--size 9", "--max-head -1", "--top 0")
  with_tool(() => { expect run_command("capture {option}").exit_code == 2 })
}
