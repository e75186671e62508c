// The message that a report asks to have captured next.
import server/scenarios { CommandResult, run_command }
import ../main { modbus_frames, with_tool }

fn requested_bytes(text: Str) -> List<Text> {
  (_, some(rest)) = text.cut_text("such as:\n") else panic("nothing was suggested")
  rest.lines()[0].words().map(word => copy word)
}

test "the report ends with a sample to capture, and what each recipe predicts" with scenarios {
  with_tool(() => {
    expect run_command("", input: modbus_frames.lines()[..4].join("\n")).stdout.ends_with("""
      To separate them, capture a message of 9 bytes, such as:
        01 03 00 00 00 0A 00 ?? ??
      Its ending would be as follows, with the check in brackets:
        [0D 53]  by 1
        [16 48]  by 1b

      """)
  })
}

test "a lone recipe that isn't settled gets a sample to confirm it" with scenarios {
  input = "0102 03\n1020 30\nf1f2 e3\n7788 ff\n9a99 33\n4d11 5e"
  with_tool(() => {
    expect run_command("", input: input).stdout
      .contains("For more evidence, capture a message of 4 bytes, such as:")
  })
}

test "the ?? only cover the checks that the sample is sure to tell apart" with scenarios {
  with_tool(() => {
    report = run_command("", input: "daca1e948c958a48c23e5fbb3ab0e8e6fbc4339f00").stdout
    expect report.contains(" E6 FB 45 C4 ?? ?? ??\n") and report.ends_with("""
        C4 [78 9F 00]  by 9
        [C4 33 9F 45]  by 10
      Bytes before the brackets are data, and a prediction only holds if they're as shown.
      A check that's longer than the ?? would replace the bytes before them too.

      """)
  })
}

test "a long message is asked for if only that shows Adler's modulus" with scenarios {
  input = """
    9C 1F 11 02 02 F5 00 CF
    60 34 41 02 02 A4 00 D8
    13 F6 16 F3 03 06 67 02 16
    D2 23 55 C0 D3 04 0A DF 02 E2
    7B 03 A8 EF A7 04 09 B6 02 C1
    73 98 80 DB 4B 41 05 0E 10 02 F8
    """

  with_tool(() => {
    expect run_command("--size 4", input: input) == CommandResult {
      stdout: """
        Read 6 samples of 8 to 11 bytes.
        Tried checks of 4 bytes, skipping up to 8 bytes at the start and 2 before the check.

        Not settled: 2 recipes fit every sample. They're numbered from the most plausible.

        Fletcher sum of bytes modulo 65536: a += each, b += a, check = b:a
        Stored in the last 4 bytes, high byte first.
          1. covers every byte: a=0x0001 b=0x0000

        Adler sum of bytes modulo 65521: a += each, b += a, check = b:a
        Stored in the last 4 bytes, high byte first.
          2. covers every byte: a=0x0001 b=0x0000

        What's open:
        - The samples can't tell these recipes apart.

        To separate them, capture a message of 40 bytes, such as:
          C5 10 C7 0F 6D AF F2 B3 EA 4C 36 47 96 55 3B 85 14 45 2A 08 56 97 F8 92 A7 A3 66 C2 7B 1C 2E 64 73 36 23 22 ?? ?? ?? ??
        Its ending would be as follows, with the check in brackets:
          [33 09 0F 56]  by 1
          [33 18 0F 56]  by 2
        Messages as short as the samples didn't separate them.

        """,
    }
  })
}

test "a start that only a message with no data shows is left open, and asked for" with scenarios {
  // These are Fletcher-16's with added carries, from a=0xFF and b=0xFF.
  input = "b165220239\n4a58b79133eb\ndf6af1d87b15\n303e61cdc36d61\nd1c427104c41695b\n000000ffff"
  with_tool(() => {
    expect run_command("", input: input).stdout.ends_with("""
      To separate them, capture a message of 2 bytes, such as:
        ?? ??
      Its ending would be as follows, with the check in brackets:
        [00 FF]  by 1
        [FF FF]  by 1b
      That has no covered bytes. If the device never sends such a message, any of these may do.

      """)

    report = run_command("", input: input + "\nffff").stdout
    expect report.contains("\nSettled") and report.contains("1. covers every byte: a=0xFF b=0xFF")
  })
}

test "a longer sample that's suggested has its header where the samples do" with scenarios {
  // A sequence number, the command 10, a length, that much data and an Adler-32.
  input = "071000 00380018\n011001 03 003d0016\n091002 a8e8 02b001ac\n041003 5f64d6 033501b1"
  with_tool(() => {
    request = requested_bytes(run_command("--size 4", input: input).stdout)
    expect request.size == 39 and request[1] == "10" and request[2] == "20"
  })
}

test "a suggested sample is no longer than its length field can say" with scenarios {
  with_tool(() => {
    request = requested_bytes(run_command("", input: "cbee 03 39303603025e\ncbee 00 0301bc").stdout)
    expect request[2].parse_digits(16) == u64(request.size - 6)
  })
}

test "a suggested sample with no data says so in its length field" with scenarios {
  input = "02 1631 5d47\n03 94e2fe 8276\n04 860397b7 0ad8\n05 743063788a ac0b\n03 000000 ffff"
  with_tool(() => {
    expect requested_bytes(run_command("", input: input).stdout) == ["00", "??", "??"]
  })
}

test "a request with no covered bytes says so, and keeps a length byte that's skipped"
    with scenarios {
  input = """
    02 DF 6C 2C 4C
    03 FA 85 81 7D 02
    03 49 7E 3A 13 02
    04 60 0A 11 28 E9 A3
    05 88 00 EC BB E0 C9 12
    06 6D 81 6C 56 AB D7 FB 35
    03 00 00 00 FF FF
    """

  with_tool(() => {
    expect run_command("", input: input) == CommandResult {
      stdout: """
        Read 7 samples of 5 to 9 bytes.
        Tried checks of 1 to 8 bytes, skipping up to 8 bytes at the start and 2 before the check.

        Not settled: one recipe fits every sample, but see what's open below.

        Fletcher sum of bytes in 8 bits with end-around carry: a += each, b += a, check = b:a
        Stored in the last 2 bytes, high byte first.
          1. skips the first byte: a=0xFF b=0x00
             1b. or a=0xFF b=0xFF

        Not counted: 1 shorter check that a longer one implies. Give --size to see them.

        What's open:
        - With an end-around carry, a sum can start from 0 or from all ones. That only matters when
          every covered byte is 0, or a message has none.

        To separate them, capture a message of 3 bytes, such as:
          00 ?? ??
        Its ending would be as follows, with the check in brackets:
          [00 FF]  by 1
          [FF FF]  by 1b
        That has no covered bytes. If the device never sends such a message, any of these may do.

        """,
    }
  })
}

test "a request keeps a length byte right that follows the data" with scenarios {
  input = """
    05 E5 BD 02 E1 8E
    06 91 CB 02 87 B0
    09 EF E2 6C 07 D7 05 5F EB
    08 77 38 A5 C6 F1 05 7E E0
    """

  with_tool(() => {
    expect run_command("", input: input) == CommandResult {
      stdout: """
        Read 4 samples of 6 to 9 bytes.
        Tried checks of 1 to 8 bytes, skipping up to 8 bytes at the start and 2 before the check.

        Not settled: 2 recipes fit every sample. They're numbered from the most plausible.

        CRC, low bit first: width=16 poly=0x8005 refin=true refout=true
        Stored in the last 2 bytes, low byte first.
        Pairs of init and xorout come in sets of 2 that agree on every message. One is shown.
          1. covers every byte: init=0xFFFF xorout=0x0000 (CRC-16/MODBUS)

        CRC, high bit first: width=8 poly=0x13 refin=false refout=false
        Stored in the last byte.
        Pairs of init and xorout come in sets of 2 that agree on every message. One is shown.
          2. skips the first 2 bytes and the byte before the check: init=0x79 xorout=0x82 [could be luck]

        What's open:
        - The samples can't tell these recipes apart.
        - A recipe that "could be luck" has enough freedom to be bent to this many samples.
          Almost any further sample will test it.

        To separate them, capture a message of 6 bytes, such as:
          C5 10 C7 02 ?? ??
        Its ending would be as follows, with the check in brackets:
          [EE DC]  by 1
          E1 [58]  by 2
        Bytes before the brackets are data, and a prediction only holds if they're as shown.

        """,
    }
  })
}

test "a request for more evidence has no new length if the length byte can't count it"
    with scenarios {
  input = """
    FE F1 AF 9B 58 A6 9A
    FF DF DA 32 F1 38 59 6E
    FE 2C 6F E4 65 EE 71
    FF 2E F7 2F 74 61 EC 22
    FE E3 C9 FC 29 85 95
    FF B6 47 FD DD CA 91 C7
    FE A2 BA D8 77 6D FC
    FF 8E F8 B5 5F EA 57 AF
    """

  with_tool(() => {
    expect run_command("--max-head 0", input: input) == CommandResult {
      stdout: """
        Read 8 samples of 7 to 8 bytes.
        Tried checks of 1 to 8 bytes, skipping up to 0 bytes at the start and 2 before the check.

        Not settled: one recipe fits every sample, but see what's open below.

        CRC, high bit first: width=16 poly=0x1021 refin=false refout=false
        Stored in the last 2 bytes, high byte first.
        Pairs of init and xorout come in sets of 2 that agree on every message. One is shown.
          1. covers every byte: init=0x4A17 xorout=0x2C90

        What's open:
        - The first recipe's init and xorout were solved from the samples' lengths, and none is left to
          test them. They can be bent to fit a stray line, or a length byte that isn't covered.

        For more evidence, capture a message of 7 bytes, such as:
          FE 16 0C 87 48 ?? ??
        Its ending would be as follows, with the check in brackets:
          [C3 BE]  by 1

        """,
    }
  })
}

test "with --sync, a request finds the one total on which two sums of bytes with a carry differ"
    with scenarios {
  input = """
    B8 39 A8 FD 00 00 68
    B8 39 A8 FD 01 10 00 57
    B8 39 A8 FD 01 3A 00 2D
    B8 39 A8 FD 01 66 00 01
    B8 39 A8 FD 01 CD 00 99
    B8 39 A8 FD 01 CE 00 98
    B8 39 A8 FD 02 E0 7E 00 07
    """

  with_tool(() => {
    expect run_command("--sync B839A8FD", input: input) == CommandResult {
      stdout: """
        Read 7 samples of 7 to 9 bytes, beginning with B8 39 A8 FD.
        Tried checks of 1 to 8 bytes, skipping up to 8 bytes at the start and 2 before the check.

        Not settled: 4 recipes fit every sample. They're numbered from the most plausible.

        Sum of bytes in 8 bits with end-around carry, then negated (two's complement)
        Stored in the last byte.
          1. covers every byte: start=0x00
          2. skips the byte before the check: start=0x00

        Sum of bytes in 8 bits with end-around carry, then inverted
        Stored in the last byte.
          3. covers every byte: start=0xFE
          4. skips the byte before the check: start=0xFE

        What's open:
        - The samples can't tell these recipes apart.
        - Some bytes are the same in every sample, so they may be covered or not: another starting
          value makes up the difference. That only matters if those bytes can change.

        To separate them, capture a message of 8 bytes, such as:
          B8 39 A8 FD 01 67 00 ??
        Its ending would be as follows, with the check in brackets:
          [FF]  by 1, 2
          [00]  by 3, 4

        """,
    }
  })
}

test "with --sync, a request finds the one total on which two sums of words with a carry differ"
    with scenarios {
  input = """
    aa5539d86441c0e5bd39ab
    aa5537ce91cbb0dc10
    aa55553223a6dcd2
    aa55f610fb1c647d
    aa55ce5979610df0
    aa556eaae60100
    aa556fa9e60001
    """

  with_tool(() => {
    expect run_command("--size 2 --max-head 0 --sync AA55", input: input) == CommandResult {
      stdout: """
        Read 7 samples of 7 to 11 bytes, beginning with AA 55.
        Tried checks of 2 bytes, skipping up to 0 bytes at the start and 2 before the check.

        Not settled: 2 recipes fit every sample. They're numbered from the most plausible.

        Sum of 16-bit words (high byte first) in 16 bits with end-around carry, then negated (two's complement)
        Stored in the last 2 bytes, high byte first.
          1. covers every byte: start=0x0000

        Sum of 16-bit words (high byte first) in 16 bits with end-around carry, then inverted
        Stored in the last 2 bytes, high byte first.
          2. covers every byte: start=0xFFFE

        What's open:
        - The samples can't tell these recipes apart.

        To separate them, capture a message of 7 bytes, such as:
          AA 55 6F AA E6 ?? ??
        Its ending would be as follows, with the check in brackets:
          [FF FF]  by 1
          [00 00]  by 2

        """,
    }
  })
}
