// Checks that are sent as hex digits (--digits), and frames that are written as text (--text).
import server/scenarios { CommandResult, run_command }
import ../main { with_tool }

const letterless_frames = """
  99 C0 E5 BD FB C8 5B 36 39
  FF 0D 21 D7 77 37 33
  F6 10 FB 1C 2D 5F 37 33
  00 71 52 DE A8 65 1F 3F 31 30
  68 E9 33 8B 87 FE 1A 1A 34 30
  99 73 5B 03 2E BB 32 37
  6C 96 7C 68 8C 47 32 35
  EA 42 86 23 9E 39 33
  """

test "the digits are even in number, and --size has to agree with them" with scenarios {
  with_tool(() => {
    for options in ["0", "1", "3", "18", "-2", "2 --size 2", "4 --size 1"] {
      run = run_command("--digits {options}", input: letterless_frames)
      expect run.exit_code == 2 and run.stdout == "" and run.stderr.contains("--digits")
      expect not run.stderr.contains("line 1")
    }

    expect run_command("--digits 2 --size 1", input: letterless_frames)
      == run_command("--digits 2", input: letterless_frames)
  })
}

test "a --size that contradicts --digits is named in the refusal" with scenarios {
  with_tool(() => {
    run = run_command("--size 2 --digits 2", input: "01 02 30 33\n")
    expect run.exit_code == 2 and run.stdout == ""
    expect run.stderr.contains("--size has to be half of --digits")
  })
}

test "a check in hex digits is decoded, and predicted as it would be sent" with scenarios {
  input = """
    01 03 00 00 00 0A 63 64 63 35 0D
    11 03 00 6B 00 03 38 37 37 36 0D
    11 05 00 AC FF 00 38 62 34 65 0D
    02 06 00 01 00 03 33 38 39 38 0D
    """

  with_tool(() => {
    expect run_command("--end 0D --digits 4", input: input) == CommandResult {
      stdout: """
        Read 4 samples of 11 bytes.
        Tried checks of 2 bytes, skipping up to 8 bytes at the start and 2 before the check.

        Not settled: one recipe fits every sample, but see what's open below.

        CRC, low bit first: width=16 poly=0x8005 refin=true refout=true
        Stored as 4 lower-case hex digits, high byte first, and then 0D.
        Pairs of init and xorout come in sets of 2 that agree on every message. One is shown.
          1. covers every byte: init=0xFFFF xorout=0x0000 (CRC-16/MODBUS)
             1b. or init=0x0000 xorout=0x1B00

        What's open:
        - All the samples have one length, so they can't show what happens at any other.
        - The samples' lengths can't separate a CRC's init from its xorout. The pairs that are shown
          are only examples. Every pair that fits gives the same checks at these lengths.

        To separate them, capture a message of 12 bytes, such as:
          01 03 00 00 00 0A 00 ?? ?? ?? ?? 0D
        Its ending would be as follows, with the check in brackets:
          [35 33 30 64] 0D  by 1
          [34 38 31 36] 0D  by 1b

        """,
    }
  })
}

test "nothing is settled while no check's digits have a letter" with scenarios {
  with_tool(() => {
    expect run_command("--digits 2", input: letterless_frames) == CommandResult {
      stdout: """
        Read 8 samples of 7 to 10 bytes.
        Tried checks of 1 byte, skipping up to 8 bytes at the start and 2 before the check.

        Not settled: one recipe fits every sample, but see what's open below.

        XOR of bytes
        Stored as 2 hex digits.
          1. covers every byte: start=0x00

        What's open:
        - No check has a letter in it, so the device may write them in upper or lower case.

        For more evidence, capture a message of 7 bytes, such as:
          BF 16 0C 87 48 ?? ??
        Its ending would be as follows, with the check in brackets:
          [36 41]  by 1

        """,
    }
  })
}

test "a check that contradicts an earlier one's case is refused" with scenarios {
  input = """
    $GPHDT,27.4,T*04
    $SDDPT,10.8,0.5*6B
    $SDDPT,3.6,0.0*52
    $SDDPT,15.9,0.5*6f
    """

  with_tool(() => {
    expect run_command("--text --digits 2", input: input) == CommandResult {
      exit_code: 2,
      stderr: "findsum: line 4: the checks so far mix upper and lower case\n",
    }
  })
}

test "a fixed last byte is looked for in the decoded check, and an open case comes after it"
    with scenarios {
  with_tool(() => {
    expect run_command("--digits 2", input: "0102 3033\n040403 3033").stdout.contains("""
        shown is wrong: add it to --end, and try again.
      - No check has a letter in it, so the device may write them in upper or lower case.


      """)

    // These only end in the same digit.
    expect not run_command("--digits 2", input: "0102 3033\n140403 3133").stdout
      .contains("same byte")
  })
}

test "frames are read as text" with scenarios {
  input = """
    #012B6\r
    $05MD6\r
    %010240060012\r
    ~01O -- pump 2DC\r
    \r
    \\x02RD 1720\r
    @07DO1FB1\r
    >+025.12-003.40E3\r
    !01tank A91\r
    ?1AB1\r

    """

  with_tool(() => {
    expect run_command("--text --digits 2", input: input) == CommandResult {
      stdout: """
        Read 9 samples of 5 to 17 bytes.
        Tried checks of 1 byte, skipping up to 8 bytes at the start and 2 before the check.

        Settled: of all that were tried, one recipe fits every sample.

        Sum of bytes modulo 256
        Stored as 2 upper-case hex digits.
          1. covers every byte: start=0x00

        """,
    }
  })
}

test "as text, a line with a bare backslash is refused" with scenarios {
  with_tool(() => {
    expect run_command("--text", input: "SET 1,45\nDIR C:\\logs,7A\n") == CommandResult {
      exit_code: 2,
      stderr: "findsum: line 2: write a backslash as \\x5C, and a carriage return as \\x0D\n",
    }
  })
}

test "as text, a request escapes the bytes that aren't printable, if only those separate"
    with scenarios {
  input = """
    \\x02T=21.571\\x03
    \\x02HUM 487C\\x03
    \\x02p?10134C\\x03
    \\x02Fan on68\\x03
    \\x02err 0742\\x03
    \\x02v[3.3]5E\\x03
    """

  with_tool(() => {
    expect run_command("--text --sync 02 --end 03 --digits 2", input: input) == CommandResult {
      stdout: """
        Read 6 samples of 10 bytes, beginning with 02.
        Tried checks of 1 byte, skipping up to 8 bytes at the start and 2 before the check.

        Not settled: 2 recipes fit every sample. They're numbered from the most plausible.

        XOR of bytes
        Stored as 2 upper-case hex digits, and then 03.
          1. skips the first byte: start=0x00

        CRC, low bit first: width=7 poly=0x7F refin=true refout=true
        Stored as 2 upper-case hex digits, and then 03.
        Pairs of init and xorout come in sets of 128 that agree on every message. One is shown.
          2. skips the first byte: init=0x00 xorout=0x00 [could be luck]

        What's open:
        - The samples can't tell these recipes apart.
        - A recipe that "could be luck" has enough freedom to be bent to this many samples.
          Almost any further sample will test it.
        - All the samples have one length, so they can't show what happens at any other.

        To separate them, capture a message of 10 bytes, such as:
          \\x02\\x10\\xC7\\x0Fm\\xAF\\xF2??\\x03
        Its ending would be as follows, with the check in brackets:
          [E8]\\x03  by 1
          [17]\\x03  by 2

        """,
    }
  })
}
