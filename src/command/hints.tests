// The last line of a report that isn't settled, which names options to try.
import server/scenarios { CommandResult, run_command }
import ../main { with_tool }

test "a report that isn't settled names the options to try, and keeps its exit code"
    with scenarios {
  input = """
    40 30 30 52 44 30 30 30 30 30 30 30 31 35 37 2A 0D
    40 30 31 57 44 30 31 30 30 41 42 43 44 35 37 2A 0D
    40 30 30 4D 53 35 45 2A 0D
    40 31 32 52 52 30 30 31 30 30 30 30 34 34 36 2A 0D
    40 30 33 53 43 30 32 35 31 2A 0D
    40 30 30 57 52 30 30 30 35 37 46 33 31 33 33 2A 0D
    40 33 31 54 53 35 41 41 35 34 35 2A 0D
    40 30 37 52 48 30 30 32 30 30 30 30 46 32 39 2A 0D
    """

  with_tool(() => {
    expect run_command("", input: input) == CommandResult {
      exit_code: 1,
      stdout: """
        Read 8 samples of 9 to 17 bytes.
        Tried checks of 1 to 8 bytes, skipping up to 8 bytes at the start and 2 before the check.

        No recipe was found that fits every sample.
        One damaged or unrelated sample is enough for that, and so is a terminator after the check.
        If more bytes may be left out of the check, raise --max-head or --max-tail.

        Try --end 2A0D --digits 2: a recipe fits that way.

        """,
    }
  })
}

test "options that were given aren't named again" with scenarios {
  input = "$05MD6\n%010240060012\n@07DO1FB1\n>+025.12-003.40E3\n!01tank A91\n?1AB1"
  with_tool(() => {
    expect run_command("--text --size 1", input: input).stdout
      .ends_with("\n\nTry --digits 2: a recipe fits that way.\n")
  })
}
