// What a report advises when no message like the samples separates the recipes.
import server/scenarios { CommandResult, run_command }
import ../main { with_tool }

// A header, data and the 16-bit sum of the data.
const sum_16_frames = """
  AA 55 FA B4 28 F7 82 03 4F
  AA 55 78 C3 A9 67 11 EB 03 47
  AA 55 87 BD C1 F7 7A 03 76
  AA 55 7F 86 58 95 E4 02 D6
  """

test "when the listed checks have one length, any of them may do" with scenarios {
  with_tool(() => {
    expect run_command("--size 2", input: sum_16_frames) == CommandResult {
      stdout: """
        Read 4 samples of 9 to 10 bytes.
        Tried checks of 2 bytes, skipping up to 8 bytes at the start and 2 before the check.

        Not settled: 3 recipes fit every sample. They're numbered from the most plausible.

        Sum of bytes modulo 65536
        Stored in the last 2 bytes, high byte first.
          1. skips the first 2 bytes: start=0x0000
          2. covers every byte: start=0xFF01 [could be luck]
          3. skips the first byte: start=0xFFAB [could be luck]

        What's open:
        - The samples can't tell these recipes apart.
        - A recipe that "could be luck" has enough freedom to be bent to this many samples.
          Almost any further sample will test it.
        - Some bytes are the same in every sample, so they may be covered or not: another starting
          value makes up the difference. That only matters if those bytes can change.

        To separate them, capture a message of 9 bytes, such as:
          C5 10 C7 0F 6D AF F2 ?? ??
        Its ending would be as follows, with the check in brackets:
          [02 E4]  by 1
          [02 BA]  by 2
          [02 9F]  by 3
        That changes bytes that are fixed in the samples. Nothing gentler that was tried
        separates the recipes, so if the device never changes them, any of these may do.

        """,
    }
  })
}

test "a check that explains only a sum's low byte isn't said to do" with scenarios {
  with_tool(() => {
    expect run_command("", input: sum_16_frames) == CommandResult {
      stdout: """
        Read 4 samples of 9 to 10 bytes.
        Tried checks of 1 to 8 bytes, skipping up to 8 bytes at the start and 2 before the check.

        Not settled: 6 recipes fit every sample. They're numbered from the most plausible.

        Sum of bytes modulo 65536
        Stored in the last 2 bytes, high byte first.
          1. skips the first 2 bytes: start=0x0000
          3. covers every byte: start=0xFF01 [could be luck]
          5. skips the first byte: start=0xFFAB [could be luck]

        Sum of bytes modulo 256
        Stored in the last byte.
          2. skips the byte before the check: start=0x01 [could be luck]
          4. skips the first 2 bytes and the byte before the check: start=0x00 [could be luck]
          6. skips the first byte and the byte before the check: start=0xAB [could be luck]

        What's open:
        - The samples can't tell these recipes apart.
        - A recipe that "could be luck" has enough freedom to be bent to this many samples.
          Almost any further sample will test it.
        - Some bytes are the same in every sample, so they may be covered or not: another starting
          value makes up the difference. That only matters if those bytes can change.

        To separate them, capture a message of 9 bytes, such as:
          C5 10 C7 0F 6D AF F2 ?? ??
        Its ending would be as follows, with the check in brackets:
          [02 E4]  by 1
          03 [BA]  by 2
          [02 BA]  by 3
          03 [E4]  by 4
          [02 9F]  by 5
          03 [9F]  by 6
        Bytes before the brackets are data, and a prediction only holds if they're as shown.
        That changes bytes that are fixed in the samples. Nothing gentler that was tried
        separates the recipes, so if the device never changes them, any with a check of 2 bytes may do.

        """,
    }
  })
}

test "when a listed check is longer than the first, none is said to do" with scenarios {
  input = """
    AA 05 99 C0 E5 BD 5B 00 00 03 5B
    AA 03 0D 21 D7 00 00 01 08
    AA 06 77 38 A5 C6 7F F1 00 00 03 90
    AA 04 55 32 23 A6 00 00 01 54
    AA 03 6A A1 E6 00 00 01 F4
    AA 04 F6 10 FB 1C 00 00 02 21
    AA 05 A2 E8 14 78 DE 00 00 02 F9
    AA 04 CE 59 79 61 00 00 02 05
    """

  with_tool(() => {
    expect run_command("", input: input) == CommandResult {
      stdout: """
        Read 8 samples of 9 to 12 bytes.
        Tried checks of 1 to 8 bytes, skipping up to 8 bytes at the start and 2 before the check.

        Not settled: 12 recipes fit every sample. They're numbered from the most plausible.

        Sum of bytes modulo 65536
        Stored in the last 2 bytes, high byte first.
          1. skips the first byte: start=0x0000
          4. skips the first byte and the byte before the check: start=0x0000
          6. skips the first byte and the 2 bytes before the check: start=0x0000
          7. covers every byte: start=0xFF56
          8. skips the byte before the check: start=0xFF56
          9. skips the 2 bytes before the check: start=0xFF56

        Sum of bytes modulo 16777216
        Stored in the last 3 bytes, high byte first.
          2. skips the first byte: start=0x000000
          5. skips the first byte and the byte before the check: start=0x000000
          10. covers every byte: start=0xFFFF56

        Sum of bytes modulo 4294967296
        Stored in the last 4 bytes, high byte first.
          3. skips the first byte: start=0x00000000

        Not listed: 2 more. Raise --top to see them.

        Not counted: 4 shorter checks that a longer one implies. Give --size to see them.

        What's open:
        - The samples can't tell these recipes apart.
        - Some bytes are the same in every sample, so they may be covered or not: another starting
          value makes up the difference. That only matters if those bytes can change.

        To separate them, capture a message of 9 bytes, such as:
          00 00 00 00 00 00 ?? ?? ??
        Its ending would be as follows, with the check in brackets:
          00 00 [00 00]  by 1, 4, 6
          00 [00 00 00]  by 2, 5
          [00 00 00 00]  by 3
          00 00 [FF 56]  by 7, 8, 9
          00 [FF FF 56]  by 10
        Bytes before the brackets are data, and a prediction only holds if they're as shown.
        A check that's longer than the ?? would replace the bytes before them too.
        That changes bytes that are fixed in the samples. Nothing gentler that was tried
        separates the recipes.

        """,
    }
  })
}

test "when samples may never tell checks of two lengths apart, it points to --size" with scenarios {
  // Each has a 32-bit sum, high byte first.
  input = """
    03 EE 9E 35 00 00 01 C4
    04 BF E3 CA F5 00 00 03 65
    04 80 1D 56 DF 00 00 01 D6
    04 5D E7 0F 4A 00 00 01 A1
    05 F2 6B 23 F6 32 00 00 02 AD
    04 6D D6 81 2E 00 00 01 F6
    04 26 C2 70 F7 00 00 02 53
    06 F0 6D 7D 4C 85 05 00 00 02 B6
    """

  with_tool(() => {
    expect run_command("", input: input) == CommandResult {
      stdout: """
        Read 8 samples of 8 to 11 bytes.
        Tried checks of 1 to 8 bytes, skipping up to 8 bytes at the start and 2 before the check.

        Not settled: 6 recipes fit every sample. They're numbered from the most plausible.

        Sum of bytes modulo 65536
        Stored in the last 2 bytes, high byte first.
          1. covers every byte: start=0x0000
          4. skips the byte before the check: start=0x0000
          6. skips the 2 bytes before the check: start=0x0000

        Sum of bytes modulo 16777216
        Stored in the last 3 bytes, high byte first.
          2. covers every byte: start=0x000000
          5. skips the byte before the check: start=0x000000

        Sum of bytes modulo 4294967296
        Stored in the last 4 bytes, high byte first.
          3. covers every byte: start=0x00000000

        Not counted: 2 shorter checks that a longer one implies. Give --size to see them.

        What's open:
        - The samples can't tell these recipes apart.
        - Some bytes are the same in every sample, so they may be covered or not: another starting
          value makes up the difference. That only matters if those bytes can change.

        No message that was tried separates the first recipe from the others.
        Their checks differ in length. If more samples don't settle it, give --size.
        For more evidence, capture a message of 8 bytes, such as:
          03 16 0C 87 ?? ?? ?? ??
        Its ending would be as follows, with the check in brackets:
          00 00 [00 AC]  by 1, 4, 6
          00 [00 00 AC]  by 2, 5
          [00 00 00 AC]  by 3
        Bytes before the brackets are data, and a prediction only holds if they're as shown.

        """,
    }
  })
}
