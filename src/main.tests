// These tests run the real main on a simulated machine.
import codec
import server/scenarios { CommandResult, run_command }
import ./cyclic { Crc, Generator }
import ./devices { capture }
import ./layout { Layout }
import ./recipe { Recipe }

pub fn with_tool(scene: fn()) {
  scenarios.run(main, autostart: false, files: [("capture", "01 02 03\n04 05 06 0f\n")], scene)
}

pub const modbus_frames = """
  01 03 00 00 00 0A C5 CD
  11 03 00 6B 00 03 76 87
  11 05 00 AC FF 00 4E 8B
  02 06 00 01 00 03 98 38
  01 03 02 00 17 F8 4A
  11 03 06 AE 41 56 52 43 40 49 AD
  0A 81 02 B0 53
  """

test "samples come from a file or from standard input" with scenarios {
  with_tool(() => {
    expect run_command("capture").stdout.starts_with("Read 2 samples of 3 to 4 bytes.\n")
    expect run_command("", input: "0101").stdout.starts_with("Read 1 sample of 2 bytes.\n")
    expect run_command("-", input: "0101").stdout.starts_with("Read 1 sample of 2 bytes.\n")
  })
}

test "input that can't be read exits with 2" with scenarios {
  with_tool(() => {
    expect run_command("x")
      == CommandResult { exit_code: 2, stderr: "findsum: \"x\": no such file or folder\n" }
    expect run_command("", input: "01 02\n01 2\n") == CommandResult {
      exit_code: 2,
      stderr: "findsum: line 2: expected pairs of hex digits, as in 01 03 A4 or 0103a4\n",
    }

    expect run_command("", input: "01 02 03\r04 05 09\r") == CommandResult {
      exit_code: 2,
      stderr: "findsum: line 1: a carriage return splits it: end lines with LF or CR LF\n",
    }

    expect run_command("", input: "").exit_code == 2
  })
}

// Intel HEX records, which each get a first byte that the check doesn't cover.
const hex_records = """
  11 10010000214601360121470136007EFE09D2190140
  27 100110002146017E17C20001FF5F16002148011928
  3c 10012000194E79234623965778239EDA3F01B2CAA7
  48 100130003F0156702B5E712B722B732146013421C7
  5a 0300300002337A1E
  6f 00000001FF
  """

test "a negated sum is reported with the bytes that it covers" with scenarios {
  with_tool(() => {
    run = run_command("", input: hex_records)
    expect run.exit_code == 0 and run.stdout.contains("""
      Sum of bytes modulo 256, then negated (two's complement)
      Stored in the last byte.
        1. skips the first byte: start=0x00
      """)
  })
}

test "when nothing fits, it says what was tried and exits with 1" with scenarios {
  with_tool(() => {
    run = run_command("--size 1 --max-head 0", input: hex_records)
    expect run.exit_code == 1 and run.stdout.starts_with("""
      Read 6 samples of 6 to 22 bytes.
      Tried checks of 1 byte, skipping up to 0 bytes at the start and 2 before the check.

      No recipe was found that fits every sample.
      """)
  })
}

test "an option that's out of range exits with 2" with scenarios {
  option = each("--size 0", "--size 9", "--max-head -1", "--top 0")
  with_tool(() => { expect run_command("capture {option}").exit_code == 2 })
}

test "Adler-32 is recovered" with scenarios {
  input = "57696b697065646961 11e60398\n616263 024d0127\n{"ff".repeat(300)} b90f2ae4"
  with_tool(() => {
    expect run_command("--size 4", input: input).stdout.contains("""
      Adler sum of bytes modulo 65521: a += each, b += a, check = b:a
      Stored in the last 4 bytes, high byte first.
        1. covers every byte: a=0x0001 b=0x0000
      """)
  })
}

test "Modbus's CRC is recovered and named" with scenarios {
  with_tool(() => {
    expect run_command("", input: modbus_frames) == CommandResult {
      stdout: """
        Read 7 samples of 5 to 11 bytes.
        Tried checks of 1 to 8 bytes, skipping up to 8 bytes at the start and 2 before the check.

        Settled: of all that were tried, one recipe fits every sample.

        CRC, low bit first: width=16 poly=0x8005 refin=true refout=true
        Stored in the last 2 bytes, low byte first.
        Pairs of init and xorout come in sets of 2 that agree on every message. One is shown.
          1. covers every byte: init=0xFFFF xorout=0x0000 (CRC-16/MODBUS)

        """,
    }
  })
}

test "samples of one length aren't presented as settled" with scenarios {
  input = (modbus_frames.lines()[..4] + ["0a 01 04 a1 00 01 ac 63"]).join("\n")
  with_tool(() => {
    report = run_command("", input: input).stdout
    expect report.contains("\nNot settled: ") and not report.contains("Settled")
    expect report.contains("(CRC-16/MODBUS)\n     1b. or init=0x0000 xorout=")
    expect report.contains("- All the samples have one length")
    expect report.contains("can't separate a CRC's init from its xorout")
  })
}

test "only the top recipes are listed, and the rest are counted" with scenarios {
  with_tool(() => {
    report = run_command("--top 2", input: "313233343536373839 cbf43926").stdout
    expect report.contains(
      "  1. covers every byte: init=0xFFFFFFFF xorout=0xFFFFFFFF (CRC-32/ISO-HDLC)"
    )
    expect report.contains("  2. ") and not report.contains("  3. ")
    expect report.contains("Not listed: ") and report.contains("only well-known ones were tried")
  })
}

test "a negated sum with an end-around carry is told from inverted ones" with scenarios {
  input = "4C09C2E8\n2F5D0A6A\nB428F72C\nE5C1657C77\n6711EB9C\nBDC1F789\n807F01\n"
  with_tool(() => {
    expect run_command("", input: input).stdout.contains("Not settled: 3 recipes fit")
    expect run_command("", input: input + "000000").stdout.ends_with("""
      Settled: of all that were tried, one recipe fits every sample.

      Sum of bytes in 8 bits with end-around carry, then negated (two's complement)
      Stored in the last byte.
        1. covers every byte: start=0x00

      """)
  })
}

test "when nothing fits because the search fell short, it says so" with scenarios {
  // This CRC is searched for, but it isn't well known, and two long samples leave too much to
  // factor.
  crc = Crc { generator: Generator { width: 32, poly: 0x1234_5679 } }
  samples = capture(Recipe { layout: Layout { size: 4 }, algorithm: :crc(crc) }, [600, 600])
  input = samples.messages.map(message => codec.hex(message)).join("\n")
  with_tool(() => {
    run = run_command("--size 4 --max-head 0 --max-tail 0", input: input)
    expect run.exit_code == 1 and run.stdout.ends_with("""
      If more bytes may be left out of the check, raise --max-head or --max-tail.

      The samples are too few or too alike to solve for every CRC polynomial. Where they fell
      short, only well-known ones were tried, so others may fit too.

      """)
  })
}

test "a capture whose last line is cut short doesn't settle a CRC's start" with scenarios {
  // These are CRC-32/ISO-HDLC's, and the last has lost a byte.
  input = """
    fd3feb3c 6be59ae8
    9250b797 1be65e9f
    4a9b528b 2a554cd6
    69636321 d63a422f
    a461b55e 57d639bf
    f55b7bea 835301
    """

  with_tool(() => {
    expect run_command("", input: input).stdout.contains("\nNot settled: ")
  })
}

test "a terminator that was left on isn't settled as part of a CRC" with scenarios {
  // Each has a CRC-32/ISO-HDLC, and then CR LF.
  input = """
    3feb3c 1f2d9342 0d0a
    50b797 3ac91256 0d0a
    4a9b528b 2a554cd6 0d0a
    69636321 d63a422f 0d0a
    a461b55eea 6a196d67 0d0a
    fd809a9a79 e4432cc9 0d0a
    a6342fa0b294 79349e2a 0d0a
    d97fc610089b 3449751f 0d0a
    """

  with_tool(() => {
    expect run_command("", input: input).stdout.contains("\nNot settled: ")
  })
}

// Each has a 16-bit sum, low byte first, and then 00.
const terminated_sums = """
  45 CF ED 92 93 02 00
  99 73 5B 03 BB 25 02 00
  6C 96 7C 68 47 2D 02 00
  21 9C 95 EA DE 1A 03 00
  5E D2 DB 28 8B 0D C3 8E 03 00
  EA 42 86 23 D5 01 00
  66 5C 6F 20 89 DA 21 D5 02 00
  B9 18 EB F8 B4 02 00
  """

test "a 00 terminator isn't settled as the top byte of a sum" with scenarios {
  with_tool(() => {
    expect run_command("", input: terminated_sums) == CommandResult {
      stdout: """
        Read 8 samples of 7 to 10 bytes.
        Tried checks of 1 to 8 bytes, skipping up to 8 bytes at the start and 2 before the check.

        Not settled: one recipe fits every sample, but see what's open below.

        Sum of bytes modulo 16777216
        Stored in the last 3 bytes, low byte first.
          1. covers every byte: start=0x000000

        What's open:
        - Every sample ends in the same byte. If that's a terminator and not part of the check, what's
          shown is wrong: add it to --end, and try again.
          If it's the top byte of this sum, give --size 3.

        For more evidence, capture a message of 7 bytes, such as:
          BF 16 0C 87 ?? ?? ??
        Its ending would be as follows, with the check in brackets:
          [68 01 00]  by 1

        Try --end 00: a recipe fits that way.

        """,
    }
  })
}

test "with --size, the top byte of a wide sum may be 00 in every sample" with scenarios {
  with_tool(() => {
    expect run_command("--size 3", input: terminated_sums) == CommandResult {
      stdout: """
        Read 8 samples of 7 to 10 bytes.
        Tried checks of 3 bytes, skipping up to 8 bytes at the start and 2 before the check.

        Settled: of all that were tried, one recipe fits every sample.

        Sum of bytes modulo 16777216
        Stored in the last 3 bytes, low byte first.
          1. covers every byte: start=0x000000

        """,
    }
  })
}

test "a line with a byte that's marked as lost is refused" with scenarios {
  with_tool(() => {
    expect run_command("", input: "01 03 00 00 00 0A C5 CD\n01 -- 00 00 00 01 84 0A\n")
      == CommandResult {
        exit_code: 2,
        stderr: "findsum: line 2: expected pairs of hex digits, as in 01 03 A4 or 0103a4\n",
      }
  })
}

test "hyphens may still separate bytes, rule off a line or stand in a comment" with scenarios {
  input = """
    -----
    8A-F1-76-5C-5D-96
    91 53 37 - 6A 2A D6 28  # retry -- twice
    93 1B 90 EF 4C 25 90 94
    FC 2D 89 43 AC 10 1F 65
    69 6A F4 54 4D DA D6
    84 25 41 D1 6A 65 9A 56 29
    -- -- --
    """

  with_tool(() => {
    expect run_command("", input: input) == CommandResult {
      stdout: """
        Read 6 samples of 6 to 9 bytes.
        Tried checks of 1 to 8 bytes, skipping up to 8 bytes at the start and 2 before the check.

        Settled: of all that were tried, one recipe fits every sample.

        CRC, low bit first: width=16 poly=0x8005 refin=true refout=true
        Stored in the last 2 bytes, low byte first.
        Pairs of init and xorout come in sets of 2 that agree on every message. One is shown.
          1. covers every byte: init=0xFFFF xorout=0x0000 (CRC-16/MODBUS)

        """,
    }
  })
}

test "a stray line that's logged twice doesn't settle a CRC's start" with scenarios {
  input = """
    12:30:10 01 03 00 00 00 02 C4 0B
    12:30:11 02 03 00 10 00 04 45 FF
    12:30:12 11 04 00 08 00 01 B2 98
    12:30:13 05 06 00 01 00 FF 99 CE
    12:30:14 0A 01 00 13 00 25 0D 6F
    12:30:15 17 03 00 6B 00 03 76 E1
    12:30:21 52 45 41 44 59
    12:30:22 52 45 41 44 59
    """

  with_tool(() => {
    expect run_command("", input: input) == CommandResult {
      stdout: """
        Read 8 samples of 8 to 11 bytes.
        Tried checks of 1 to 8 bytes, skipping up to 8 bytes at the start and 2 before the check.

        Not settled: one recipe fits every sample, but see what's open below.

        CRC, low bit first: width=16 poly=0x8005 refin=true refout=true
        Stored in the last 2 bytes, low byte first.
        Pairs of init and xorout come in sets of 2 that agree on every message. One is shown.
          1. skips the first 3 bytes: init=0x3E37 xorout=0x309A

        What's open:
        - The first recipe's init and xorout were solved from the samples' lengths, and none is left to
          test them. They can be bent to fit a stray line, or a length byte that isn't covered.

        For more evidence, capture a message of 9 bytes, such as:
          12 30 0C 87 48 50 2F ?? ??
        Its ending would be as follows, with the check in brackets:
          [97 2B]  by 1

        """,
    }
  })
}

test "nor does a length byte that isn't covered" with scenarios {
  input = """
    AA AA AA AA D3 91 D3 91 05 8C 2E 07 18 7C 13 48
    AA AA AA AA D3 91 D3 91 06 A8 C7 41 07 B0 E4 55 30
    AA AA AA AA D3 91 D3 91 05 B2 B3 F4 D5 63 1F 90
    AA AA AA AA D3 91 D3 91 06 86 D2 C9 6E 81 9B 83 0C
    AA AA AA AA D3 91 D3 91 05 85 C9 24 C3 C4 A7 FD
    AA AA AA AA D3 91 D3 91 06 A6 05 8A 00 22 B2 56 7C
    AA AA AA AA D3 91 D3 91 05 2D E5 04 72 44 C0 B8
    AA AA AA AA D3 91 D3 91 06 FE D8 B6 B8 44 CD 5D 96
    """

  with_tool(() => {
    expect run_command("--sync AAAAAAAAD391D391", input: input) == CommandResult {
      stdout: """
        Read 8 samples of 16 to 17 bytes, beginning with AA AA AA AA D3 91 D3 91.
        Tried checks of 1 to 8 bytes, skipping up to 8 bytes at the start and 2 before the check.

        Not settled: one recipe fits every sample, but see what's open below.

        CRC, high bit first: width=16 poly=0x8005 refin=false refout=false
        Stored in the last 2 bytes, high byte first.
        Pairs of init and xorout come in sets of 2 that agree on every message. One is shown.
          1. covers every byte: init=0x397D xorout=0xE667

        What's open:
        - The first recipe's init and xorout were solved from the samples' lengths, and none is left to
          test them. They can be bent to fit a stray line, or a length byte that isn't covered.

        For more evidence, capture a message of 18 bytes, such as:
          AA AA AA AA D3 91 D3 91 07 C1 3C BF 9D 99 CE 9A ?? ??
        Its ending would be as follows, with the check in brackets:
          [98 AC]  by 1

        """,
    }
  })
}

test "three lengths settle an unusual init and xorout" with scenarios {
  input = """
    38 B4 E6 52 F2 B1 2E
    37 0D 9E 26 13 65 5F 3B
    50 A4 A3 A6 0C 96 F1
    33 2F 8B 12 3F D2 3F 9D
    2B 90 2F 89 18 8B C6
    F8 C9 9D 5D 31 95 A2 08
    75 04 D9 0E E8 61 D0
    F5 4E E7 81 75 F6 36 47 25
    """

  with_tool(() => {
    expect run_command("", input: input) == CommandResult {
      stdout: """
        Read 8 samples of 7 to 9 bytes.
        Tried checks of 1 to 8 bytes, skipping up to 8 bytes at the start and 2 before the check.

        Settled: of all that were tried, one recipe fits every sample.

        CRC, high bit first: width=16 poly=0x1021 refin=false refout=false
        Stored in the last 2 bytes, high byte first.
        Pairs of init and xorout come in sets of 2 that agree on every message. One is shown.
          1. covers every byte: init=0x4A17 xorout=0x2C90

        """,
    }
  })
}

test "two lengths settle a well-known init and xorout" with scenarios {
  input = """
    D8 50 99 09 00 16 AD 9F
    5A 67 03 6F 0D 6B 4C 0F
    8F 0B E2 11 9C 3D 74 49
    D9 F7 38 17 8D 45 FF
    26 4A AD 6C 21 0F 26 36
    AF 94 AC D3 C1 90 A8 CC
    23 7C B1 1F F2 21 C5
    """

  with_tool(() => {
    expect run_command("", input: input) == CommandResult {
      stdout: """
        Read 7 samples of 7 to 8 bytes.
        Tried checks of 1 to 8 bytes, skipping up to 8 bytes at the start and 2 before the check.

        Settled: of all that were tried, one recipe fits every sample.

        CRC, low bit first: width=16 poly=0x8005 refin=true refout=true
        Stored in the last 2 bytes, low byte first.
        Pairs of init and xorout come in sets of 2 that agree on every message. One is shown.
          1. covers every byte: init=0xFFFF xorout=0x0000 (CRC-16/MODBUS)

        """,
    }
  })
}

test "frames that repeat one byte get their report, though thousands of recipes fit"
    with scenarios {
  input = """
    AA 55 10 10 10 10 10 10 10 10 10 10 10 10 10 10 10 10 FF
    AA 55 40 40 40 40 40 40 40 40 40 40 40 40 40 40 40 40 FF
    AA 55 80 80 80 80 80 80 80 80 80 80 80 80 80 80 80 80 FF
    AA 55 FF FF FF FF FF FF FF FF FF FF FF FF FF FF FF FF FF
    """

  with_tool(() => {
    expect run_command("", input: input) == CommandResult {
      stdout: """
        Read 4 samples of 19 bytes.
        Tried checks of 1 to 8 bytes, skipping up to 8 bytes at the start and 2 before the check.

        Not settled: 12160 recipes fit every sample. They're numbered from the most plausible.

        CRC, low bit first: width=56 poly=0xC78B836E7B34B1 refin=true refout=true
        Stored in the last 7 bytes, high byte first.
          1. skips the first 5 bytes: init=0xFFFFFFFFFFFFFF xorout=0xFFFFFFFFFFFFFF
             1b. or init=0x00000000000000 xorout=0x000000000000FF
          5. skips the first 4 bytes and the byte before the check: init=0xFFFFFFFFFFFFFF xorout=0xFFFFFFFFFFFFFF
             5b. or init=0x00000000000000 xorout=0x000000000000FF
          9. skips the first 3 bytes and the 2 bytes before the check: init=0xFFFFFFFFFFFFFF xorout=0xFFFFFFFFFFFFFF
             9b. or init=0x00000000000000 xorout=0x000000000000FF

        CRC, low bit first: width=56 poly=0x45004445454401 refin=true refout=true
        Stored in the last 7 bytes, high byte first.
          2. skips the first 5 bytes: init=0xFFFFFFFFFFFFFF xorout=0xFFFFFFFFFFFFFF
             2b. or init=0x00000000000000 xorout=0x000000000000FF
          6. skips the first 4 bytes and the byte before the check: init=0xFFFFFFFFFFFFFF xorout=0xFFFFFFFFFFFFFF
             6b. or init=0x00000000000000 xorout=0x000000000000FF
          10. skips the first 3 bytes and the 2 bytes before the check: init=0xFFFFFFFFFFFFFF xorout=0xFFFFFFFFFFFFFF
             10b. or init=0x00000000000000 xorout=0x000000000000FF

        CRC, high bit first: width=56 poly=0xC78B836E7B34B1 refin=false refout=false
        Stored in the last 7 bytes, low byte first.
          3. skips the first 5 bytes: init=0xFFFFFFFFFFFFFF xorout=0xFFFFFFFFFFFFFF
             3b. or init=0x00000000000000 xorout=0xFF000000000000
          7. skips the first 4 bytes and the byte before the check: init=0xFFFFFFFFFFFFFF xorout=0xFFFFFFFFFFFFFF
             7b. or init=0x00000000000000 xorout=0xFF000000000000

        CRC, high bit first: width=56 poly=0x45004445454401 refin=false refout=false
        Stored in the last 7 bytes, low byte first.
          4. skips the first 5 bytes: init=0xFFFFFFFFFFFFFF xorout=0xFFFFFFFFFFFFFF
             4b. or init=0x00000000000000 xorout=0xFF000000000000
          8. skips the first 4 bytes and the byte before the check: init=0xFFFFFFFFFFFFFF xorout=0xFFFFFFFFFFFFFF
             8b. or init=0x00000000000000 xorout=0xFF000000000000

        Not listed: 12150 more. Raise --top to see them.

        Not counted: 1,152 shorter checks that a longer one implies. Give --size to see them.

        What's open:
        - The samples can't tell these recipes apart.
        - The samples are too few or too alike to solve for every CRC polynomial. Where they fell
          short, only well-known ones were tried, so others may fit too.
        - All the samples have one length, so they can't show what happens at any other.
        - The samples' lengths can't separate a CRC's init from its xorout. The pairs that are shown
          are only examples. Every pair that fits gives the same checks at these lengths.
        - Every sample ends in the same byte. If that's a terminator and not part of the check, what's
          shown is wrong: add it to --end, and try again.

        To separate them, capture a message of 20 bytes, such as:
          AA 55 C7 0F 6D AF F2 B3 EA 4C 36 47 96 ?? ?? ?? ?? ?? ?? ??
        Its ending would be as follows, with the check in brackets:
          [DC DD 7F E3 D4 D4 5B]  by 1
          [23 DD 7F E3 D4 D4 A4]  by 1b
          [36 50 A0 B3 BA E7 F0]  by 2
          [C9 50 A0 B3 BA E7 0F]  by 2b
          [C6 C1 C3 E1 D5 76 F0]  by 3
          [39 C1 C3 E1 D5 76 0F]  by 3b
          [27 AA 5A 49 51 F6 1B]  by 4
          [D8 AA 5A 49 51 F6 E4]  by 4b
          [0B DD 3F B5 4C B4 6E]  by 5
          [F4 DD 3F B5 4C B4 91]  by 5b
          [FA 3E 40 80 E5 6C 5D]  by 6
          [05 3E 40 80 E5 6C A2]  by 6b
          [92 06 82 34 4C 53 6E]  by 7
          [6D 06 82 34 4C 53 91]  by 7b
          [28 17 69 A9 1E BE A6]  by 8
          [D7 17 69 A9 1E BE 59]  by 8b
          [4D 91 D2 51 CB 7F 19]  by 9
          [B2 91 D2 51 CB 7F E6]  by 9b
          [0C 23 EC 8C C7 95 E9]  by 10
          [F3 23 EC 8C C7 95 16]  by 10b

        Try --end FF: a recipe fits that way.

        """,
    }
  })
}
