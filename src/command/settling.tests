// When a recipe that fits is called settled, and when it isn't.
import server/scenarios { CommandResult, run_command }
import ../main { modbus_frames, with_tool }

// Each has a 16-bit sum, low byte first, and then 00.
const terminated_sums = """
  45 CF ED 92 93 02 00
  99 73 5B 03 BB 25 02 00
  6C 96 7C 68 47 2D 02 00
  21 9C 95 EA DE 1A 03 00
  5E D2 DB 28 8B 0D C3 8E 03 00
  EA 42 86 23 D5 01 00
  66 5C 6F 20 89 DA 21 D5 02 00
  B9 18 EB F8 B4 02 00
  """

test "samples of one length aren't presented as settled" with scenarios {
  input = (modbus_frames.lines()[..4] + ["0a 01 04 a1 00 01 ac 63"]).join("\n")
  with_tool(() => {
    report = run_command("", input: input).stdout
    expect report.contains("\nNot settled: ") and not report.contains("Settled")
    expect report.contains("(CRC-16/MODBUS)\n     1b. or init=0x0000 xorout=")
    expect report.contains("- All the samples have one length")
    expect report.contains("can't separate a CRC's init from its xorout")
  })
}

test "two lengths settle a well-known init and xorout" with scenarios {
  input = """
    D8 50 99 09 00 16 AD 9F
    5A 67 03 6F 0D 6B 4C 0F
    8F 0B E2 11 9C 3D 74 49
    D9 F7 38 17 8D 45 FF
    26 4A AD 6C 21 0F 26 36
    AF 94 AC D3 C1 90 A8 CC
    23 7C B1 1F F2 21 C5
    """

  with_tool(() => {
    expect run_command("", input: input) == CommandResult {
      stdout: """
        Read 7 samples of 7 to 8 bytes.
        Tried checks of 1 to 8 bytes, skipping up to 8 bytes at the start and 2 before the check.

        Settled: of all that were tried, one recipe fits every sample.

        CRC, low bit first: width=16 poly=0x8005 refin=true refout=true
        Stored in the last 2 bytes, low byte first.
        Pairs of init and xorout come in sets of 2 that agree on every message. One is shown.
          1. covers every byte: init=0xFFFF xorout=0x0000 (CRC-16/MODBUS)

        """,
    }
  })
}

test "three lengths settle an unusual init and xorout" with scenarios {
  input = """
    38 B4 E6 52 F2 B1 2E
    37 0D 9E 26 13 65 5F 3B
    50 A4 A3 A6 0C 96 F1
    33 2F 8B 12 3F D2 3F 9D
    2B 90 2F 89 18 8B C6
    F8 C9 9D 5D 31 95 A2 08
    75 04 D9 0E E8 61 D0
    F5 4E E7 81 75 F6 36 47 25
    """

  with_tool(() => {
    expect run_command("", input: input) == CommandResult {
      stdout: """
        Read 8 samples of 7 to 9 bytes.
        Tried checks of 1 to 8 bytes, skipping up to 8 bytes at the start and 2 before the check.

        Settled: of all that were tried, one recipe fits every sample.

        CRC, high bit first: width=16 poly=0x1021 refin=false refout=false
        Stored in the last 2 bytes, high byte first.
        Pairs of init and xorout come in sets of 2 that agree on every message. One is shown.
          1. covers every byte: init=0x4A17 xorout=0x2C90

        """,
    }
  })
}

test "a capture whose last line is cut short doesn't settle a CRC's start" with scenarios {
  // These are CRC-32/ISO-HDLC's, and the last has lost a byte.
  input = """
    fd3feb3c 6be59ae8
    9250b797 1be65e9f
    4a9b528b 2a554cd6
    69636321 d63a422f
    a461b55e 57d639bf
    f55b7bea 835301
    """

  with_tool(() => {
    expect run_command("", input: input).stdout.contains("\nNot settled: ")
  })
}

test "a stray line that's logged twice doesn't settle a CRC's start" with scenarios {
  input = """
    12:30:10 01 03 00 00 00 02 C4 0B
    12:30:11 02 03 00 10 00 04 45 FF
    12:30:12 11 04 00 08 00 01 B2 98
    12:30:13 05 06 00 01 00 FF 99 CE
    12:30:14 0A 01 00 13 00 25 0D 6F
    12:30:15 17 03 00 6B 00 03 76 E1
    12:30:21 52 45 41 44 59
    12:30:22 52 45 41 44 59
    """

  with_tool(() => {
    expect run_command("", input: input) == CommandResult {
      stdout: """
        Read 8 samples of 8 to 11 bytes.
        Tried checks of 1 to 8 bytes, skipping up to 8 bytes at the start and 2 before the check.

        Not settled: one recipe fits every sample, but see what's open below.

        CRC, low bit first: width=16 poly=0x8005 refin=true refout=true
        Stored in the last 2 bytes, low byte first.
        Pairs of init and xorout come in sets of 2 that agree on every message. One is shown.
          1. skips the first 3 bytes: init=0x3E37 xorout=0x309A

        What's open:
        - The first recipe's init and xorout were solved from the samples' lengths, and none is left to
          test them. They can be bent to fit a stray line, or a length byte that isn't covered.

        For more evidence, capture a message of 9 bytes, such as:
          12 30 0C 87 48 50 2F ?? ??
        Its ending would be as follows, with the check in brackets:
          [97 2B]  by 1

        """,
    }
  })
}

test "a length byte that isn't covered doesn't settle a CRC's start" with scenarios {
  input = """
    AA AA AA AA D3 91 D3 91 05 8C 2E 07 18 7C 13 48
    AA AA AA AA D3 91 D3 91 06 A8 C7 41 07 B0 E4 55 30
    AA AA AA AA D3 91 D3 91 05 B2 B3 F4 D5 63 1F 90
    AA AA AA AA D3 91 D3 91 06 86 D2 C9 6E 81 9B 83 0C
    AA AA AA AA D3 91 D3 91 05 85 C9 24 C3 C4 A7 FD
    AA AA AA AA D3 91 D3 91 06 A6 05 8A 00 22 B2 56 7C
    AA AA AA AA D3 91 D3 91 05 2D E5 04 72 44 C0 B8
    AA AA AA AA D3 91 D3 91 06 FE D8 B6 B8 44 CD 5D 96
    """

  with_tool(() => {
    expect run_command("--sync AAAAAAAAD391D391", input: input) == CommandResult {
      stdout: """
        Read 8 samples of 16 to 17 bytes, beginning with AA AA AA AA D3 91 D3 91.
        Tried checks of 1 to 8 bytes, skipping up to 8 bytes at the start and 2 before the check.

        Not settled: one recipe fits every sample, but see what's open below.

        CRC, high bit first: width=16 poly=0x8005 refin=false refout=false
        Stored in the last 2 bytes, high byte first.
        Pairs of init and xorout come in sets of 2 that agree on every message. One is shown.
          1. covers every byte: init=0x397D xorout=0xE667

        What's open:
        - The first recipe's init and xorout were solved from the samples' lengths, and none is left to
          test them. They can be bent to fit a stray line, or a length byte that isn't covered.

        For more evidence, capture a message of 18 bytes, such as:
          AA AA AA AA D3 91 D3 91 07 C1 3C BF 9D 99 CE 9A ?? ??
        Its ending would be as follows, with the check in brackets:
          [98 AC]  by 1

        """,
    }
  })
}

test "a terminator that was left on isn't settled as part of a CRC" with scenarios {
  // Each has a CRC-32/ISO-HDLC, and then CR LF.
  input = """
    3feb3c 1f2d9342 0d0a
    50b797 3ac91256 0d0a
    4a9b528b 2a554cd6 0d0a
    69636321 d63a422f 0d0a
    a461b55eea 6a196d67 0d0a
    fd809a9a79 e4432cc9 0d0a
    a6342fa0b294 79349e2a 0d0a
    d97fc610089b 3449751f 0d0a
    """

  with_tool(() => {
    expect run_command("", input: input).stdout.contains("\nNot settled: ")
  })
}

test "a 00 terminator isn't settled as the top byte of a sum" with scenarios {
  with_tool(() => {
    expect run_command("", input: terminated_sums) == CommandResult {
      stdout: """
        Read 8 samples of 7 to 10 bytes.
        Tried checks of 1 to 8 bytes, skipping up to 8 bytes at the start and 2 before the check.

        Not settled: one recipe fits every sample, but see what's open below.

        Sum of bytes modulo 16777216
        Stored in the last 3 bytes, low byte first.
          1. covers every byte: start=0x000000

        What's open:
        - Every sample ends in the same byte. If that's a terminator and not part of the check, what's
          shown is wrong: add it to --end, and try again.
          If it's the top byte of this sum, give --size 3.

        For more evidence, capture a message of 7 bytes, such as:
          BF 16 0C 87 ?? ?? ??
        Its ending would be as follows, with the check in brackets:
          [68 01 00]  by 1

        Try --end 00: a recipe fits that way.

        """,
    }
  })
}

test "with --size, the top byte of a wide sum may be 00 in every sample" with scenarios {
  with_tool(() => {
    expect run_command("--size 3", input: terminated_sums) == CommandResult {
      stdout: """
        Read 8 samples of 7 to 10 bytes.
        Tried checks of 3 bytes, skipping up to 8 bytes at the start and 2 before the check.

        Settled: of all that were tried, one recipe fits every sample.

        Sum of bytes modulo 16777216
        Stored in the last 3 bytes, low byte first.
          1. covers every byte: start=0x000000

        """,
    }
  })
}
