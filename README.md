# findsum

Works out which checksum an undocumented device uses, from sample messages. It tries additive and
running sums, solves for a CRC's polynomial, starting value and bit order, and tests which bytes
are covered. It prints the recipes that fit, what the samples leave open, and what to capture next.

## Running it

    stet build -o tmp/findsum
    tmp/findsum examples/modbus.txt

Write one whole message on each line, in hex, with its check bytes at the end. `01 A4`, `01a4`,
`01:A4`, `01-A4` and `0x01, 0xA4` all work, and `#` starts a comment. A line with a lost byte, as in
`01 -- 03`, is refused. With no file, or `-`, it reads standard input. Six to ten samples usually
settle it, if two of their lengths differ by one byte. Here are four of one length:

    $ head -5 examples/modbus.txt | tmp/findsum
    Read 4 samples of 8 bytes.
    Tried checks of 1 to 8 bytes, skipping up to 8 bytes at the start and 2 before the check.

    Not settled: one recipe fits every sample, but see what's open below.

    CRC, low bit first: width=16 poly=0x8005 refin=true refout=true
    Stored in the last 2 bytes, low byte first.
    Pairs of init and xorout come in sets of 2 that agree on every message. One is shown.
      1. covers every byte: init=0xFFFF xorout=0x0000 (CRC-16/MODBUS)
         1b. or init=0x0000 xorout=0x1B00

    What's open:
    - All the samples have one length, so they can't show what happens at any other.
    - The samples' lengths can't separate a CRC's init from its xorout. The pairs that are shown
      are only examples. Every pair that fits gives the same checks at these lengths.

    To separate them, capture a message of 9 bytes, such as:
      01 03 00 00 00 0A 00 ?? ??
    Its ending would be as follows, with the check in brackets:
      [0D 53]  by 1
      [16 48]  by 1b

| Option | Meaning |
|-|-|
| `--size N` | The check is N bytes long. Without it, 1 to 8 are tried. |
| `--sync HEX` | These bytes begin every frame, as in `--sync B562`. They're never part of a check. |
| `--end HEX` | These bytes follow every frame's check, as in `--end 0D0A`. They're never covered. |
| `--digits N` | The check is N ASCII hex digits, all in one case. N is even, from 2 to 16, and counts as `--size` with half of it. |
| `--text` | Each line's own bytes are the frame, without its LF or CR LF. |
| `--max-head N` | Try skipping up to N bytes at the start (8). |
| `--max-tail N` | Try skipping up to N bytes just before the check (2). |
| `--top N` | List up to N recipes (10). |

It exits with 0 if a recipe fits, 1 if none was found, 2 for bad input or options, and 3 if the
report couldn't be written.

### Frames as they come off the wire

`--sync`, `--end`, `--digits` and `--text` can be combined. With `--text`, only empty lines are
skipped, and `#`, spaces and hyphens are data. `\xNN` stands for any byte, and is the only way to
write a backslash or a carriage return. A line's own LF or CR LF isn't part of its frame, so leave
it out of `--end`. A byte-order mark at the start of the input is taken to be the editor's, and is
dropped, as it is for hex. `\xEF\xBB\xBF` keeps one.

    $ tmp/findsum --text examples/nmea.txt | tail -1
    Try --digits 2: a recipe fits that way.
    $ tmp/findsum --text --digits 2 examples/nmea.txt
    ...
    XOR of bytes
    Stored as 2 upper-case hex digits.
      1. skips the first byte and the byte before the check: start=0x00
    ...
    To separate them, capture a message of 16 bytes, such as:
      $GDFlT,tmEs9Q*??
    Its ending would be as follows, with the check in brackets:
      [16]  by 1, 2, 3, 4, 7, 8, 10
    ...

Given neither `--end` nor `--digits`, a report that isn't settled also tries terminators of up to
four bytes and each number of digits. If a recipe fits convincingly that way, and at least as well
as the report's own first, the last line names the options to add.

Requests and predictions are shown as the device would send them. As text, each open byte or digit
is one `?`, and `\xNN` stands for `?`, `\`, `[`, `]` and anything but printable ASCII.

With `--text`, a request changes fixed bytes, or has no covered bytes, rather than invent a byte that
isn't printable. If the samples' own data has such bytes, and they would separate the recipes more
gently, the report then doesn't say that any of the recipes may do.

### Sync bytes

If every frame begins with the same bytes, a recipe that covers them and one that skips them fit
equally well, with different starts. `--sync` says that they can't change. Such recipes then count
as one, and only the most plausible is listed.

    $ tmp/findsum --sync B562 examples/ublox.txt
    Read 8 samples of 8 to 14 bytes, beginning with B5 62.
    Tried checks of 1 to 8 bytes, skipping up to 8 bytes at the start and 2 before the check.

    Settled: of all that were tried, one recipe fits every sample.

    Fletcher sum of bytes modulo 256: a += each, b += a, check = b:a
    Stored in the last 2 bytes, low byte first.
      1. skips the first 2 bytes: a=0x00 b=0x00

The sync bytes stay in the frame, so lengths, `--max-head` and "skips the first" all count them.
They're written in hex, even with `--text`. A frame that lacks them is refused, and a request never
changes them.

## What it tries

Each of these is tried with any starting values, and with the check stored in either byte order.

- **Additive sums** of 1 to 4 bytes, over bytes or over 16- or 32-bit words that fit in the check:
  plain, negated or inverted. Those of bytes in 8 bits and of words in 16 may also be modulo 255 or
  65535, or have an end-around carry, as the Internet checksum does. A short last word is filled out
  with zeros.
- **The XOR** of the bytes.
- **Running sums:** Fletcher-16, -32 and -64 with each of those three ways to carry, and Adler-32
  with its own modulus or 65536. `check = b:a` means that b is the high half.
- **CRCs** of 3 to 64 bits, with any polynomial that has a constant term, and any `refin` and
  `refout`. One that doesn't fill its bytes has to sit in their low bits. The parameters are those
  of the usual CRC catalogs, and about 50 well-known CRCs are named.

For a CRC, samples are combined so that `init` and `xorout` cancel, which leaves multiples of the
polynomial. Their greatest common divisor is factored, and each divisor of the right degree is a
candidate. `init` then comes from linear equations over the samples' lengths.

## Limits

- **The covered bytes are one unbroken run.** It may leave out some at the start and some just
  before the check. A byte that's skipped in the middle isn't looked for.
- **The check is raw bytes or hex digits, and only a fixed terminator may follow it.** A last byte
  that never changes may belong in `--end`, so nothing is settled then, unless you give `--size` or
  `--digits` and it's 00 or FF as the top byte of a wide sum.
- **Decimal checks and byte stuffing aren't supported.** Convert a check that's sent in decimal
  digits, and undo any stuffing, first.
- **`--sync` doesn't settle every sum modulo 65535 or with an end-around carry.** One that skips an
  odd number more, and is stored in the other byte order, is still listed. So is a start of all ones
  beside one of 0, even if the sync bytes leave no frame that could show the difference.
- **A rival that only a huge message could rule out still stands in the way of "Settled".** So a 24-
  or 32-bit sum may stay unsettled beside a shorter check, until a sample of 64 KB or more reaches
  its top bytes. `--size` settles it.
- **A shorter check that a longer one implies is counted, but not listed.** Data that repeats can
  pass for a longer check, and so hide a short one: with frames `AA v v v` and an XOR, only CRCs
  are listed. `--size 1` shows the XOR.
- **Messages of 32 KB aren't quick.** On four cores, 100,000 short samples take under a second, and
  eight of 4 KB about one second. Time grows with the square of the shortest samples' length, to a
  minute or more at 16 to 32 KB. `--size` and a lower `--max-head` cut that down. Looking for
  options to try can make a report that isn't settled take several times as long, and giving `--end`
  or `--digits` skips that.

## What's proved, checked and tested

The rules are numbered as in NOTES.md. The proofs are about runs that finish without a panic.

**Checked on every run.** It's proved that none of these checks can be skipped.

- Each recipe, and each alternative start, is run on the samples before it's reported. The program
  stops rather than print one that doesn't match (rule 1). Samples that differ only in bytes that it
  skips are run once, which is proved to stand for them all.
- A message is only suggested to separate recipes after it has been tried on them (rule 4).
- Options are only advised after the input has been read and searched with them. They agree with
  `--size`, `--sync` and `--text`, and their first recipe isn't one that could be luck, and has as
  many bits to spare as the report's own first (rule 11). Which framing is picked, and how it's
  spelled as options, is only tested.

**Proved**

| Rule | What's proved | Where the proof stops |
|-|-|-|
| 2 | Every layout within the options that the samples have room for, with its check after any sync bytes, is given to the solvers. Each fit that they return is kept or counts as one that is, or is set aside for a longer one of those. If the samples leave a CRC's polynomial open, the solver says so, and what any layout leaves unfinished is among the doubts. | That the solvers miss nothing, that a layout passes on all their answers, and that the doubts are printed. |
| 3 | The verdict begins with "Settled" exactly when one fit is kept, it has no alternative start and 16 or more bits to spare, the search was complete, the samples have more than one length, the case of any digits is known, and neither a start that rests on one sample nor a terminator is suspected. Then any other fit that the solvers returned has no alternative start either, and passed the test for being implied by that one. With `--sync`, it may instead count as that one, or have been set aside for a longer fit that does. | That the test for being implied is right, the count of spare bits, how those two suspicions arise, how the digits' case is found, and that the solvers notice every alternative start. |
| 4 | For the first recipe and at least one other, both checks lie within the `??`, and no message that matches the request fits both, whatever is in the `??`. | That a request is found when one exists, that it keeps to the device's frame format, and how it and the predictions are printed. It needn't separate every pair that's listed. |
| 5 | If the input is accepted, every line was readable and its frame is what the device sends for one of the samples, no sample came from anywhere else, and no line of hex has a carriage return inside it. A refusal's number is that of a line that's at fault. Reading has no index or arithmetic that can panic. | How one line's hex or text is read, and that the case which checks are held to is the first one's. |
| 6 | If the caution after a request says that a listed recipe may do, that recipe gives the first one's check bytes on every message like the samples that was tried. | Which messages are tried as being like the samples, that the caution is printed for the recipes that are listed, and that it names all those that could do. |
| 7 | Without `--size` or `--digits`, the verdict only begins with "Settled" if two samples end in different bytes, once the terminator is removed. | What the report says about a terminator, and which sums `--size` then settles. |
| 8 | Without `--text`, if a line has a hex digit and two hyphens in a row before its comment, the input is refused, by that line's number or an earlier one's that's at fault. | That other lines with hyphens are accepted. |
| 9 | For each recipe and alternative start that's found, every frame is exactly its sample's data, then that recipe's check, raw or in hex digits of the one case, and then the terminator. This rests on the check for rule 1. | That the report's words describe that recipe and framing. |
| 10 | Any data that begins with the sync bytes, followed by a recipe's check as it's sent and the terminator, is accepted as a frame with that framing, and fits that recipe. A request that's to separate recipes has the sync bytes, before every listed recipe's check. | That a request for more evidence has them too, that the printed request and ending spell that frame, in hex or as text, and that it's accepted as a further line of the input. |
| 12 | If a line's frame doesn't begin with the sync bytes, the input is refused, by that line's number or an earlier one's that's at fault. A frame is only accepted with its digits, or else a byte, between them and the terminator. | How `--sync` itself is read, and that the reader is given it. |
| 13 | A fit only counts as another if their layouts differ just in how many sync bytes they skip. If the one that's kept has no alternative start, both of the other's passed a test against it. CRCs, XORs and sums of bytes that pass give the same check on every frame that has the sync bytes, and that both have room for. | Sums of 16- and 32-bit words, a kept fit whose start is open, that the solvers' starts fit in their totals, and that every recipe which should count as another does. |

It's also proved that the report that's written is the one on what the search found in the samples
that were read, followed by any options that were found to try, and that after a search the exit
code is 3 if writing failed, and otherwise 0 or 1 by whether the report has a recipe. The search and
the report can't use a clock, a file or true chance.

**Only tested:** all of the last column, that sums and CRCs are computed as they're described, and
the rest of the report's wording. The tests include:

- every kind of sum under "What it tries", from a list and arithmetic of their own, and CRCs with
  generated parameters (src/promised.tests, src/search.tests);
- published check values, plain versions of the algebra, and a plain reader of hex lines;
- the tests for an implied check and for recipes that count as one, against a search for a message
  that refutes them;
- generated captures with a stray message or a terminator, and requests for generated frame formats;
- a Python script that follows the printed recipes and requests for 450 made-up devices, checks
  what's said to do, and follows the advice for 150 wide sums until each is settled;
- another that does so for 125 devices with terminators, digits or text: it rebuilds their frames,
  feeds predicted frames back, checks that text requests are printable, and follows "Try";
- a third that compares the reports with and without `--sync` for 200 devices: what's left out has
  to agree with what's kept, nothing that's kept may repeat, and predicted frames are accepted;
- the options that are advised, against a plain search of every framing;
- the built program's exit codes, and that its report is the same on any number of cores.
