// Frames that begin with sync bytes, which --sync gives.
import server/scenarios { CommandResult, run_command }
import ../main { with_tool }

const tracker_frames = """
  78 78 06 92 50 B7 97 52 8B 07 C6 0D 0A
  78 78 05 A4 61 B5 5E EA 13 CF 0D 0A
  78 78 0C 9E 92 5B 79 A6 34 2F A0 FD B8 B2 94 A8 07 0D 0A
  78 78 04 3D 92 08 9B FD 41 0D 0A
  78 78 03 52 A8 E8 E5 31 0D 0A
  78 78 0A 44 06 65 42 EC 38 00 8D FD 3B 64 DC 0D 0A
  78 78 06 76 94 E2 FE 97 B7 9E F1 0D 0A
  78 78 0A B5 43 7D 8A 75 56 22 D6 B4 8C 56 99 0D 0A
  """

test "sync bytes are written like a line of hex, and there has to be at least one" with scenarios {
  input = """
    B5 62 05 01 02 00 06 01 0F 38
    B5 62 05 00 02 00 06 8A 97 BC
    """

  with_tool(() => {
    for sync in ["b562", "B5:62", "0xB5,0x62"] {
      expect run_command("--sync {sync} --size 2", input: input).stdout
        .starts_with("Read 2 samples of 10 bytes, beginning with B5 62.\n")
    }

    for sync in ["B56", "", ",", "0G", "B5--62", "B5#"] {
      run = run_command("--sync={sync}", input: input)
      expect run.exit_code == 2 and run.stdout == ""
      expect run.stderr.contains("--sync must be one or more bytes in hex")
    }
  })
}

test "sync bytes are named in the first line, and not among the options to try" with scenarios {
  with_tool(() => {
    expect run_command("--sync 7878", input: tracker_frames) == CommandResult {
      exit_code: 1,
      stdout: """
        Read 8 samples of 10 to 19 bytes, beginning with 78 78.
        Tried checks of 1 to 8 bytes, skipping up to 8 bytes at the start and 2 before the check.

        No recipe was found that fits every sample.
        One damaged or unrelated sample is enough for that, and so is a terminator after the check.
        If more bytes may be left out of the check, raise --max-head or --max-tail.

        Try --end 0D0A: a recipe fits that way.

        """,
    }
  })
}

test "a frame without its sync bytes is refused" with scenarios {
  input = """
    # u-blox
    B5 62 05 01 02 00 06 01 0F 38
    B5 62 05 00 02 00 06 8A 97 BC
    62 06 01 03 00 F0 05 00 FF 19
    B5 62 06 08 06 00 C8 00 01 00 01 00 DE 6A
    """

  with_tool(() => {
    expect run_command("--sync B562", input: input) == CommandResult {
      exit_code: 2,
      stderr: "findsum: line 4: it doesn't begin with the bytes that --sync gives\n",
    }
  })
}

test "a frame with nothing between its sync bytes and its terminator is refused" with scenarios {
  input = """
    78 78 06 92 50 B7 97 52 8B 07 C6 0D 0A
    78 78 05 A4 61 B5 5E EA 13 CF 0D 0A
    78 78 0D 0A
    78 78 0C 9E 92 5B 79 A6 34 2F A0 FD B8 B2 94 A8 07 0D 0A
    """

  with_tool(() => {
    expect run_command("--sync 7878 --end 0D0A", input: input) == CommandResult {
      exit_code: 2,
      stderr: "findsum: line 3: there's no check after its sync bytes\n",
    }
  })
}

test "sums that differ only in the sync bytes that they skip count as one" with scenarios {
  input = """
    B5 62 05 01 02 00 06 01 0F 38
    B5 62 05 00 02 00 06 8A 97 BC
    B5 62 06 01 03 00 F0 05 00 FF 19
    B5 62 06 08 06 00 C8 00 01 00 01 00 DE 6A
    B5 62 0A 04 00 00 0E 34
    B5 62 06 04 04 00 FF FF 02 00 0E 61
    B5 62 06 00 01 00 01 08 22
    B5 62 06 11 02 00 08 01 22 92
    """

  with_tool(() => {
    expect run_command("--sync B562", input: input) == CommandResult {
      stdout: """
        Read 8 samples of 8 to 14 bytes, beginning with B5 62.
        Tried checks of 1 to 8 bytes, skipping up to 8 bytes at the start and 2 before the check.

        Settled: of all that were tried, one recipe fits every sample.

        Fletcher sum of bytes modulo 256: a += each, b += a, check = b:a
        Stored in the last 2 bytes, low byte first.
          1. skips the first 2 bytes: a=0x00 b=0x00

        """,
    }
  })
}

test "CRCs that differ only in the sync bytes that they skip count as one, before a terminator"
    with scenarios {
  with_tool(() => {
    expect run_command("--sync 7878 --end 0D0A", input: tracker_frames) == CommandResult {
      stdout: """
        Read 8 samples of 10 to 19 bytes, beginning with 78 78.
        Tried checks of 1 to 8 bytes, skipping up to 8 bytes at the start and 2 before the check.

        Settled: of all that were tried, one recipe fits every sample.

        CRC, low bit first: width=16 poly=0x1021 refin=true refout=true
        Stored as 2 bytes, high byte first, and then 0D 0A.
        Pairs of init and xorout come in sets of 2 that agree on every message. One is shown.
          1. skips the first 2 bytes: init=0xFFFF xorout=0xFFFF (CRC-16/IBM-SDLC)

        """,
    }
  })
}

test "CRCs whose starts are open count as one if they only skip other sync bytes" with scenarios {
  input = """
    01 03 00 00 00 0A C5 CD
    01 03 10 6B 00 03 70 D7
    01 03 20 0A 01 40 6E 68
    01 03 9C 41 00 02 BA 4F
    01 03 04 80 00 7D 85 33
    """

  with_tool(() => {
    expect run_command("--sync 0103", input: input) == CommandResult {
      stdout: """
        Read 5 samples of 8 bytes, beginning with 01 03.
        Tried checks of 1 to 8 bytes, skipping up to 8 bytes at the start and 2 before the check.

        Not settled: one recipe fits every sample, but see what's open below.

        CRC, low bit first: width=16 poly=0x8005 refin=true refout=true
        Stored in the last 2 bytes, low byte first.
        Pairs of init and xorout come in sets of 2 that agree on every message. One is shown.
          1. covers every byte: init=0xFFFF xorout=0x0000 (CRC-16/MODBUS)
             1b. or init=0x0000 xorout=0x1B00

        What's open:
        - All the samples have one length, so they can't show what happens at any other.
        - The samples' lengths can't separate a CRC's init from its xorout. The pairs that are shown
          are only examples. Every pair that fits gives the same checks at these lengths.

        To separate them, capture a message of 9 bytes, such as:
          01 03 00 00 00 0A 00 ?? ??
        Its ending would be as follows, with the check in brackets:
          [0D 53]  by 1
          [16 48]  by 1b

        """,
    }
  })
}

test "the recipes that are kept are numbered afresh, and sync bytes are in hex even for text"
    with scenarios {
  input = """
    >+72.9770
    >+4.1531
    >+7364.60D1
    >+3439.12CD
    >+464.49A2
    >+9952.97E0
    >+7.3435
    >+75.1367
    """

  with_tool(() => {
    expect run_command("--sync 3E2B --text --digits 2", input: input) == CommandResult {
      stdout: """
        Read 8 samples of 8 to 11 bytes, beginning with 3E 2B.
        Tried checks of 1 byte, skipping up to 8 bytes at the start and 2 before the check.

        Not settled: 3 recipes fit every sample. They're numbered from the most plausible.

        Sum of bytes modulo 256
        Stored as 2 upper-case hex digits.
          1. covers every byte: start=0x00

        Sum of bytes modulo 255
        Stored as 2 upper-case hex digits.
          2. covers every byte: start=0xFE

        Sum of bytes in 8 bits with end-around carry
        Stored as 2 upper-case hex digits.
          3. covers every byte: start=0xFE

        What's open:
        - The samples can't tell these recipes apart.

        To separate them, capture a message of 8 bytes, such as:
          >+~.~~??
        Its ending would be as follows, with the check in brackets:
          [11]  by 1
          [12]  by 2, 3

        """,
    }
  })
}

test "with --sync, a plain sum of words is only settled by --max-head 0" with scenarios {
  input = """
    aa55f5b165220528
    aa554a58b791d8843e
    aa55303e61cd86c3c323
    aa55d1c42710344c411875
    aa5589eb2f1e7bd5d47eb3b1
    aa55446fcec2a3d8117378ead1
    aa551bcccea62e61c328
    aa5516c6e9c935dfe4
    """

  with_tool(() => {
    text = run_command("--sync AA55", input: input).stdout
    expect text.contains("\nNot settled: 2 recipes fit") and text.contains("""
      Sum of 16-bit words (low byte first) modulo 65536
      Stored in the last 2 bytes, high byte first.
        2. skips the first byte: start=0xAA00
      """)
    expect run_command("--sync AA55 --max-head 0", input: input).stdout.contains("\nSettled: ")
  })
}
