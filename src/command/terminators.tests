// Frames that end in a terminator, which --end gives.
import server/scenarios { CommandResult, run_command }
import ../main { with_tool }

const dle_etx_frames = """
  96 94 6B D2 69 35 A0 14 39 5A 10 03
  73 A4 20 C3 A0 F9 42 E7 E5 10 03
  88 9A 1D 00 92 2C 10 03
  34 7A AE A9 96 4D 32 10 03
  26 2C 2C F7 B4 7D C2 19 F3 10 03
  50 42 C3 51 27 C5 72 61 10 03
  A4 8A CF 45 C2 17 10 03
  57 55 4A CD 22 B7 32 64 8F 10 03
  """

test "a terminator is written like a line of hex, and has at least one byte" with scenarios {
  with_tool(() => {
    for end in ["1003", "10:03", "0x10,0x03"] {
      expect run_command("--end {end}", input: dle_etx_frames).stdout.contains("\nSettled: ")
    }

    for end in ["", ",", "3", "0G", "10--03", "03#"] {
      run = run_command("--end={end}", input: dle_etx_frames)
      expect run.exit_code == 2 and run.stderr.contains("--end must be one or more bytes in hex")
    }
  })
}

test "a terminator that's given is left out of the search, but counts in the lengths"
    with scenarios {
  input = """
    01 03 00 00 00 0A C5 CD 0D 0A
    11 03 00 6B 00 03 76 87 0D 0A
    11 05 00 AC FF 00 4E 8B 0D 0A
    02 06 00 01 00 03 98 38 0D 0A
    01 03 02 00 17 F8 4A 0D 0A
    11 03 06 AE 41 56 52 43 40 49 AD 0D 0A
    0A 81 02 B0 53 0D 0A
    """

  with_tool(() => {
    expect run_command("--end 0D0A", input: input) == CommandResult {
      stdout: """
        Read 7 samples of 7 to 13 bytes.
        Tried checks of 1 to 8 bytes, skipping up to 8 bytes at the start and 2 before the check.

        Settled: of all that were tried, one recipe fits every sample.

        CRC, low bit first: width=16 poly=0x8005 refin=true refout=true
        Stored as 2 bytes, low byte first, and then 0D 0A.
        Pairs of init and xorout come in sets of 2 that agree on every message. One is shown.
          1. covers every byte: init=0xFFFF xorout=0x0000 (CRC-16/MODBUS)

        """,
    }
  })
}

test "a check of one byte has no order before its terminator" with scenarios {
  with_tool(() => {
    expect run_command("--end 16", input: "0102 03 16\n102030 60 16").stdout
      .contains("\nStored as 1 byte, and then 16.\n")
  })
}

test "a fixed byte before the terminator may belong to it" with scenarios {
  with_tool(() => {
    expect run_command("--end 03", input: dle_etx_frames) == CommandResult {
      stdout: """
        Read 8 samples of 8 to 12 bytes.
        Tried checks of 1 to 8 bytes, skipping up to 8 bytes at the start and 2 before the check.

        Not settled: one recipe fits every sample, but see what's open below.

        CRC, high bit first: width=16 poly=0x1021 refin=false refout=false
        Stored as 2 bytes, high byte first, and then 03.
        Pairs of init and xorout come in sets of 2 that agree on every message. One is shown.
          1. covers every byte: init=0x0000 xorout=0x0010

        What's open:
        - Every sample ends in the same byte. If that's a terminator and not part of the check, what's
          shown is wrong: add it to --end, and try again.

        For more evidence, capture a message of 8 bytes, such as:
          BF 16 0C 87 48 ?? ?? 03
        Its ending would be as follows, with the check in brackets:
          [49 4B] 03  by 1

        """,
    }
  })
}

test "a frame without its terminator is refused" with scenarios {
  input = """
    # The last frame was cut short.
    01 03 00 00 00 0A C5 CD 0D 0A

    11 03 00 6B 00 03 76 87 0D
    """

  with_tool(() => {
    expect run_command("--end 0D0A", input: input) == CommandResult {
      exit_code: 2,
      stderr: "findsum: line 4: it doesn't end in the bytes that --end gives\n",
    }
  })
}
