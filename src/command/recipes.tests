// Which recipes are found and listed, and what's said when there's none.
import codec
import server/scenarios { CommandResult, run_command, write_file }
import ../cyclic { Crc, Generator }
import ../devices { capture }
import ../layout { Layout }
import ../main { modbus_frames, with_tool }
import ../recipe { Recipe }

// Intel HEX records, which each get a first byte that the check doesn't cover.
const hex_records = """
  11 10010000214601360121470136007EFE09D2190140
  27 100110002146017E17C20001FF5F16002148011928
  3c 10012000194E79234623965778239EDA3F01B2CAA7
  48 100130003F0156702B5E712B722B732146013421C7
  5a 0300300002337A1E
  6f 00000001FF
  """

test "Modbus's CRC is recovered and named" with scenarios {
  with_tool(() => {
    expect run_command("", input: modbus_frames) == CommandResult {
      stdout: """
        Read 7 samples of 5 to 11 bytes.
        Tried checks of 1 to 8 bytes, skipping up to 8 bytes at the start and 2 before the check.

        Settled: of all that were tried, one recipe fits every sample.

        CRC, low bit first: width=16 poly=0x8005 refin=true refout=true
        Stored in the last 2 bytes, low byte first.
        Pairs of init and xorout come in sets of 2 that agree on every message. One is shown.
          1. covers every byte: init=0xFFFF xorout=0x0000 (CRC-16/MODBUS)

        """,
    }
  })
}

test "a CRC-64 that skips three bytes before it is found with --max-tail" with scenarios {
  records = """
    # Each record has a 3-byte counter before its check.
    0B B9 BB 1B 52 ED 40 F9 7D 7B 89 29 55 8A
    7A 1D CC 76 5F 14 87 4A 90 F8 BB 73 75 E6
    03 F6 78 03 79 BA A7 41 12 68 9D A0 95 A6 99
    0B 27 8E 52 4C E5 CA 45 DD FA 17 C3 9C C8 BD
    CF 2D F5 67 DC 66 2F A0 7D 77 F7 1D 18 B8 A6 92
    DB 75 83 E7 21 74 4E CE F9 2E ED E5 B1 96 AD 11 8C 49
    """

  with_tool(() => {
    write_file("logger.txt", records)
    expect run_command("--max-tail 3 logger.txt") == CommandResult {
      stdout: """
        Read 6 samples of 14 to 18 bytes.
        Tried checks of 1 to 8 bytes, skipping up to 8 bytes at the start and 3 before the check.

        Settled: of all that were tried, one recipe fits every sample.

        CRC, low bit first: width=64 poly=0x42F0E1EBA9EA3693 refin=true refout=true
        Stored in the last 8 bytes, low byte first.
        Pairs of init and xorout come in sets of 4 that agree on every message. One is shown.
          1. skips the 3 bytes before the check: init=0xFFFFFFFFFFFFFFFF xorout=0xFFFFFFFFFFFFFFFF (CRC-64/XZ)

        """,
    }
  })
}

test "a CRC of 12 bits that only reflects its result is found" with scenarios {
  input = """
    6B 35 15 66 0F 2B
    CB B9 18 2E 0C 27
    51 27 06 59 98 00 06
    7F F2 D7 2D 46 04 ED
    96 C5 F2 49 AF 0A 84
    17 98 11 9C 9D 13 0F 80
    DA 41 BF A3 31 04 A9 0C 1E
    60 0A 75 57 87 5A 4D 05 00
    """

  with_tool(() => {
    expect run_command("", input: input) == CommandResult {
      stdout: """
        Read 8 samples of 6 to 9 bytes.
        Tried checks of 1 to 8 bytes, skipping up to 8 bytes at the start and 2 before the check.

        Settled: of all that were tried, one recipe fits every sample.

        CRC, high bit first: width=12 poly=0x80F refin=false refout=true
        Stored in the last 2 bytes, high byte first.
        Pairs of init and xorout come in sets of 2 that agree on every message. One is shown.
          1. covers every byte: init=0x000 xorout=0x000

        """,
    }
  })
}

test "a negated sum is reported with the bytes that it covers" with scenarios {
  with_tool(() => {
    run = run_command("", input: hex_records)
    expect run.exit_code == 0 and run.stdout.contains("""
      Sum of bytes modulo 256, then negated (two's complement)
      Stored in the last byte.
        1. skips the first byte: start=0x00
      """)
  })
}

test "a negated sum with an end-around carry is told from inverted ones" with scenarios {
  input = "4C09C2E8\n2F5D0A6A\nB428F72C\nE5C1657C77\n6711EB9C\nBDC1F789\n807F01\n"
  with_tool(() => {
    expect run_command("", input: input).stdout.contains("Not settled: 3 recipes fit")
    expect run_command("", input: input + "000000").stdout.ends_with("""
      Settled: of all that were tried, one recipe fits every sample.

      Sum of bytes in 8 bits with end-around carry, then negated (two's complement)
      Stored in the last byte.
        1. covers every byte: start=0x00

      """)
  })
}

test "Adler-32 is recovered" with scenarios {
  input = "57696b697065646961 11e60398\n616263 024d0127\n{"ff".repeat(300)} b90f2ae4"
  with_tool(() => {
    expect run_command("--size 4", input: input).stdout.contains("""
      Adler sum of bytes modulo 65521: a += each, b += a, check = b:a
      Stored in the last 4 bytes, high byte first.
        1. covers every byte: a=0x0001 b=0x0000
      """)
  })
}

test "only the top recipes are listed, and the rest are counted" with scenarios {
  with_tool(() => {
    report = run_command("--top 2", input: "313233343536373839 cbf43926").stdout
    expect report.contains(
      "  1. covers every byte: init=0xFFFFFFFF xorout=0xFFFFFFFF (CRC-32/ISO-HDLC)"
    )
    expect report.contains("  2. ") and not report.contains("  3. ")
    expect report.contains("Not listed: ") and report.contains("only well-known ones were tried")
  })
}

test "frames that repeat one byte get their report, though thousands of recipes fit"
    with scenarios {
  set_time_limit(120s)
  input = """
    AA 55 10 10 10 10 10 10 10 10 10 10 10 10 10 10 10 10 FF
    AA 55 40 40 40 40 40 40 40 40 40 40 40 40 40 40 40 40 FF
    AA 55 80 80 80 80 80 80 80 80 80 80 80 80 80 80 80 80 FF
    AA 55 FF FF FF FF FF FF FF FF FF FF FF FF FF FF FF FF FF
    """

  with_tool(() => {
    expect run_command("", input: input) == CommandResult {
      stdout: """
        Read 4 samples of 19 bytes.
        Tried checks of 1 to 8 bytes, skipping up to 8 bytes at the start and 2 before the check.

        Not settled: 12160 recipes fit every sample. They're numbered from the most plausible.

        CRC, low bit first: width=56 poly=0xC78B836E7B34B1 refin=true refout=true
        Stored in the last 7 bytes, high byte first.
          1. skips the first 5 bytes: init=0xFFFFFFFFFFFFFF xorout=0xFFFFFFFFFFFFFF
             1b. or init=0x00000000000000 xorout=0x000000000000FF
          5. skips the first 4 bytes and the byte before the check: init=0xFFFFFFFFFFFFFF xorout=0xFFFFFFFFFFFFFF
             5b. or init=0x00000000000000 xorout=0x000000000000FF
          9. skips the first 3 bytes and the 2 bytes before the check: init=0xFFFFFFFFFFFFFF xorout=0xFFFFFFFFFFFFFF
             9b. or init=0x00000000000000 xorout=0x000000000000FF

        CRC, low bit first: width=56 poly=0x45004445454401 refin=true refout=true
        Stored in the last 7 bytes, high byte first.
          2. skips the first 5 bytes: init=0xFFFFFFFFFFFFFF xorout=0xFFFFFFFFFFFFFF
             2b. or init=0x00000000000000 xorout=0x000000000000FF
          6. skips the first 4 bytes and the byte before the check: init=0xFFFFFFFFFFFFFF xorout=0xFFFFFFFFFFFFFF
             6b. or init=0x00000000000000 xorout=0x000000000000FF
          10. skips the first 3 bytes and the 2 bytes before the check: init=0xFFFFFFFFFFFFFF xorout=0xFFFFFFFFFFFFFF
             10b. or init=0x00000000000000 xorout=0x000000000000FF

        CRC, high bit first: width=56 poly=0xC78B836E7B34B1 refin=false refout=false
        Stored in the last 7 bytes, low byte first.
          3. skips the first 5 bytes: init=0xFFFFFFFFFFFFFF xorout=0xFFFFFFFFFFFFFF
             3b. or init=0x00000000000000 xorout=0xFF000000000000
          7. skips the first 4 bytes and the byte before the check: init=0xFFFFFFFFFFFFFF xorout=0xFFFFFFFFFFFFFF
             7b. or init=0x00000000000000 xorout=0xFF000000000000

        CRC, high bit first: width=56 poly=0x45004445454401 refin=false refout=false
        Stored in the last 7 bytes, low byte first.
          4. skips the first 5 bytes: init=0xFFFFFFFFFFFFFF xorout=0xFFFFFFFFFFFFFF
             4b. or init=0x00000000000000 xorout=0xFF000000000000
          8. skips the first 4 bytes and the byte before the check: init=0xFFFFFFFFFFFFFF xorout=0xFFFFFFFFFFFFFF
             8b. or init=0x00000000000000 xorout=0xFF000000000000

        Not listed: 12150 more. Raise --top to see them.

        Not counted: 1,152 shorter checks that a longer one implies. Give --size to see them.

        What's open:
        - The samples can't tell these recipes apart.
        - The samples are too few or too alike to solve for every CRC polynomial. Where they fell
          short, only well-known ones were tried, so others may fit too.
        - All the samples have one length, so they can't show what happens at any other.
        - The samples' lengths can't separate a CRC's init from its xorout. The pairs that are shown
          are only examples. Every pair that fits gives the same checks at these lengths.
        - Every sample ends in the same byte. If that's a terminator and not part of the check, what's
          shown is wrong: add it to --end, and try again.

        To separate them, capture a message of 20 bytes, such as:
          AA 55 C7 0F 6D AF F2 B3 EA 4C 36 47 96 ?? ?? ?? ?? ?? ?? ??
        Its ending would be as follows, with the check in brackets:
          [DC DD 7F E3 D4 D4 5B]  by 1
          [23 DD 7F E3 D4 D4 A4]  by 1b
          [36 50 A0 B3 BA E7 F0]  by 2
          [C9 50 A0 B3 BA E7 0F]  by 2b
          [C6 C1 C3 E1 D5 76 F0]  by 3
          [39 C1 C3 E1 D5 76 0F]  by 3b
          [27 AA 5A 49 51 F6 1B]  by 4
          [D8 AA 5A 49 51 F6 E4]  by 4b
          [0B DD 3F B5 4C B4 6E]  by 5
          [F4 DD 3F B5 4C B4 91]  by 5b
          [FA 3E 40 80 E5 6C 5D]  by 6
          [05 3E 40 80 E5 6C A2]  by 6b
          [92 06 82 34 4C 53 6E]  by 7
          [6D 06 82 34 4C 53 91]  by 7b
          [28 17 69 A9 1E BE A6]  by 8
          [D7 17 69 A9 1E BE 59]  by 8b
          [4D 91 D2 51 CB 7F 19]  by 9
          [B2 91 D2 51 CB 7F E6]  by 9b
          [0C 23 EC 8C C7 95 E9]  by 10
          [F3 23 EC 8C C7 95 16]  by 10b

        Try --end FF: a recipe fits that way.

        """,
    }
  })
}

test "when nothing fits, it says what was tried and exits with 1" with scenarios {
  with_tool(() => {
    run = run_command("--size 1 --max-head 0", input: hex_records)
    expect run.exit_code == 1 and run.stdout.starts_with("""
      Read 6 samples of 6 to 22 bytes.
      Tried checks of 1 byte, skipping up to 0 bytes at the start and 2 before the check.

      No recipe was found that fits every sample.
      """)
  })
}

test "when nothing fits because the search fell short, it says so" with scenarios {
  // This CRC is searched for, but it isn't well known, and two long samples leave too much to
  // factor.
  crc = Crc { generator: Generator { width: 32, poly: 0x1234_5679 } }
  samples = capture(Recipe { layout: Layout { size: 4 }, algorithm: :crc(crc) }, [600, 600])
  input = samples.messages.map(message => codec.hex(message)).join("\n")
  with_tool(() => {
    run = run_command("--size 4 --max-head 0 --max-tail 0", input: input)
    expect run.exit_code == 1 and run.stdout.ends_with("""
      If more bytes may be left out of the check, raise --max-head or --max-tail.

      The samples are too few or too alike to solve for every CRC polynomial. Where they fell
      short, only well-known ones were tried, so others may fit too.

      """)
  })
}
