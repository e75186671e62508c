# findsum

findsum works out which checksum an undocumented device uses, so that you can check its messages or
build your own. You give it a few messages that you've captured. It tries sums and CRCs on them, and
prints each *recipe* that fits: how the check is computed, which bytes it covers and how it's stored.
If the samples aren't enough to be sure, it says what they leave open, and what to capture next.

## Running it

Write one whole message on each line of a file, in hex, with its check bytes at the end. Here are
seven frames from a Modbus line:

    $ cat examples/modbus.txt
    # Modbus RTU frames, captured from a serial line.
    01 03 00 00 00 0A C5 CD
    11 03 00 6B 00 03 76 87
    11 05 00 AC FF 00 4E 8B
    02 06 00 01 00 03 98 38
    01 03 02 00 17 F8 4A
    11 03 06 AE 41 56 52 43 40 49 AD
    0A 81 02 B0 53

Build the program with `stet build -o tmp/findsum`, and give it that file:

    $ tmp/findsum examples/modbus.txt
    Read 7 samples of 5 to 11 bytes.
    Tried checks of 1 to 8 bytes, skipping up to 8 bytes at the start and 2 before the check.

    Settled: of all that were tried, one recipe fits every sample.

    CRC, low bit first: width=16 poly=0x8005 refin=true refout=true
    Stored in the last 2 bytes, low byte first.
    Pairs of init and xorout come in sets of 2 that agree on every message. One is shown.
      1. covers every byte: init=0xFFFF xorout=0x0000 (CRC-16/MODBUS)

### Reading the report

The first two lines say what was read and what was tried. "Settled" means that one recipe fits, and
that the samples leave nothing about it open. The rest is that recipe:

- **How the check is computed.** This one is a CRC of 16 bits, whose polynomial is `poly` without its
  top term. `refin` says that each byte is read low bit first, and `refout` that the bits of the
  result are reversed.
- **How it's stored.** The first frame's CRC is 0xCDC5, and it's sent as `C5 CD`.
- **Which bytes it covers.** Here that's every byte before the check. Other recipes skip a few.
- **Its start.** `init` is what a CRC's register holds before the first byte, and `xorout` is XORed
  into the result at the very end. Several pairs may give the same check for every possible message,
  and then the one that's shown is as good as any. A sum has a `start` instead, or an `a` and a `b`.

A well-known CRC also gets its name, by which you can find it in a library.

### When it isn't settled

The first four of those frames have one length, and that isn't enough:

    $ head -5 examples/modbus.txt | tmp/findsum
    Read 4 samples of 8 bytes.
    Tried checks of 1 to 8 bytes, skipping up to 8 bytes at the start and 2 before the check.

    Not settled: one recipe fits every sample, but see what's open below.

    CRC, low bit first: width=16 poly=0x8005 refin=true refout=true
    Stored in the last 2 bytes, low byte first.
    Pairs of init and xorout come in sets of 2 that agree on every message. One is shown.
      1. covers every byte: init=0xFFFF xorout=0x0000 (CRC-16/MODBUS)
         1b. or init=0x0000 xorout=0x1B00

    What's open:
    - All the samples have one length, so they can't show what happens at any other.
    - The samples' lengths can't separate a CRC's init from its xorout. The pairs that are shown
      are only examples. Every pair that fits gives the same checks at these lengths.

    To separate them, capture a message of 9 bytes, such as:
      01 03 00 00 00 0A 00 ?? ??
    Its ending would be as follows, with the check in brackets:
      [0D 53]  by 1
      [16 48]  by 1b

Recipes are numbered from the most plausible. "1b" is recipe 1 with an *alternative start*, which fits
these samples just as well, but gives another check for some other message. A recipe that's marked
"could be luck" has enough freedom to fit so few samples by chance.

The report ends with a *request*: a message for you to capture, with `??` for the bytes that the
device fills in, and what each recipe predicts for them. Add what the device sends to your file, and
run the program again.

Six to ten samples usually settle it, if two of their lengths differ by one byte. A CRC with an unusual
init and xorout needs a third length, since two can be made to fit any mistake in the samples of one.
A pair is unusual unless it's well known, or each is 0 or all ones.

### Input and options

`01 A4`, `01a4`, `01:A4`, `01-A4` and `0x01, 0xA4` all work, and `#` starts a comment. A line with a
lost byte, as in `01 -- 03`, is refused. With no file, or `-`, the program reads standard input.

| Option | Meaning |
|-|-|
| `--size N` | The check is N bytes long. Without it, 1 to 8 are tried. |
| `--sync HEX` | These bytes begin every frame, as in `--sync B562`. They're never part of a check. |
| `--end HEX` | These bytes follow every frame's check, as in `--end 0D0A`. They're never covered. |
| `--digits N` | The check is N ASCII hex digits, all in one case. N is even, from 2 to 16, and counts as `--size` with half of it. |
| `--text` | Each line's own bytes are the frame, without its LF or CR LF. |
| `--max-head N` | Try skipping up to N bytes at the start (8). |
| `--max-tail N` | Try skipping up to N bytes just before the check (2). |
| `--top N` | List up to N recipes (10). |

It exits with 0 if a recipe fits, 1 if none was found, 2 for bad input or options, and 3 if the
report couldn't be written.

### Frames as they come off the wire

`--sync`, `--end`, `--digits` and `--text` can be combined. With `--text`, only empty lines are
skipped, and `#`, spaces and hyphens are data. `\xNN` stands for any byte, and is the only way to
write a backslash or a carriage return. A line's own LF or CR LF isn't part of its frame, so leave
it out of `--end`. A byte-order mark at the start of the input is taken to be the editor's, and is
dropped, as it is for hex. `\xEF\xBB\xBF` keeps one.

These NMEA sentences are text, and end in two hex digits:

    $ tmp/findsum --text examples/nmea.txt | tail -1
    Try --digits 2: a recipe fits that way.
    $ tmp/findsum --text --digits 2 examples/nmea.txt
    ...
    XOR of bytes
    Stored as 2 upper-case hex digits.
      1. skips the first byte and the byte before the check: start=0x00
    ...
    To separate them, capture a message of 16 bytes, such as:
      $GDFlT,tmEs9Q*??
    Its ending would be as follows, with the check in brackets:
      [16]  by 1, 2, 3, 4, 7, 8, 10
    ...

Given neither `--end` nor `--digits`, a report that isn't settled also tries terminators of up to
four bytes and each number of digits. If a recipe fits convincingly that way, and at least as well
as the report's own first, the last line names the options to add to those that you gave. The exit
code is still that of the search with your own options.

Requests and predictions are shown as the device would send them. As text, each open byte or digit
is one `?`, and `\xNN` stands for `?`, `\`, `[`, `]` and anything but printable ASCII.

With `--text`, a request changes fixed bytes, or has no covered bytes, rather than invent a byte that
isn't printable. If the samples' own data has such bytes, and they would separate the recipes more
gently, the report then doesn't say that any of the recipes may do.

### Sync bytes

If every frame begins with the same bytes, a recipe that covers them and one that skips them fit
equally well, with different starts. `--sync` says that they can't change. Such recipes then count
as one, and only the most plausible is listed.

    $ tmp/findsum --sync B562 examples/ublox.txt
    Read 8 samples of 8 to 14 bytes, beginning with B5 62.
    Tried checks of 1 to 8 bytes, skipping up to 8 bytes at the start and 2 before the check.

    Settled: of all that were tried, one recipe fits every sample.

    Fletcher sum of bytes modulo 256: a += each, b += a, check = b:a
    Stored in the last 2 bytes, low byte first.
      1. skips the first 2 bytes: a=0x00 b=0x00

The sync bytes stay in the frame, so lengths, `--max-head` and "skips the first" all count them.
They're written in hex, even with `--text`. A frame that lacks them is refused, and a request never
changes them.

## What it tries

Each of these is tried with any starting values, and with the check stored in either byte order.

- **Additive sums** of 1 to 4 bytes, over bytes or over 16- or 32-bit words that fit in the check:
  plain, negated or inverted. Those of bytes in 8 bits and of words in 16 may also be modulo 255 or
  65535, or have an end-around carry, as the Internet checksum does. A short last word is filled out
  with zeros.
- **The XOR** of the bytes.
- **Running sums:** Fletcher-16, -32 and -64 with each of those three ways to carry, and Adler-32
  with its own modulus or 65536. `check = b:a` means that b is the high half.
- **CRCs** of 3 to 64 bits, with any polynomial that has a constant term, and any `refin` and
  `refout`. One that doesn't fill its bytes has to sit in their low bits. The parameters are those
  of the usual CRC catalogs, and about 50 well-known CRCs are named. Pairs of init and xorout that
  agree on every possible message count as one recipe.

For a CRC, samples are combined so that `init` and `xorout` cancel, which leaves multiples of the
polynomial. Their greatest common divisor is factored, and each divisor of the right degree is a
candidate. `init` then comes from linear equations over the samples' lengths.

## Limits

### In reading the input

- **The check is raw bytes or hex digits, and only a fixed terminator may follow it.** A last byte
  that never changes may belong in `--end`, so nothing is settled then, unless you give `--size` or
  `--digits` and it's 00 or FF as the top byte of a sum that's wider than its words.
- **Decimal checks and byte stuffing aren't supported.** Convert a check that's sent in decimal
  digits, and undo any stuffing, first.
- **A single hyphen or an empty field is a separator, and doesn't mark a lost byte.** `01 03 - 00`
  and `01,03,,00` are both read as three bytes.

### In finding a recipe

- **The covered bytes are one unbroken run.** It may leave out some at the start and some just
  before the check. A byte that's skipped in the middle isn't looked for.
- **One very short line, such as an ACK, can leave no layout to try.** A layout is a check's size and
  byte order, and the bytes that it skips, and every sample has to have room for it. The report then
  says that no recipe was found, and doesn't name the line. Take such lines out first.
- **A CRC with a whole byte to spare in its field isn't found when `--size` or `--digits` gives the
  field's size.** Examples are a CRC-24 in four bytes with `--size 4`, and a CRC-16 in eight digits
  with `--digits 8`. Give the size of the CRC alone, and leave out the spare bytes with `--max-tail`
  or `--end`.
- **A shorter check that a longer one implies is counted, but not listed.** Data that repeats can
  pass for a longer check, and so hide a short one: with frames `AA v v v` and an XOR, the first ten
  recipes are all CRCs. Over 10,000 recipes can fit longer frames of that kind, and the report then
  takes a few seconds.
- **Repeating data can even get a longer check settled, in place of the device's XOR.** A capture of
  frames `v v v` and `v 00 w 00`, each with its XOR, can settle on a 16-bit CRC with `poly=0x0001`.
  The XOR is then only among those that are "Not counted". In both cases, `--size 1` shows it.
- **Messages of 32 KB aren't quick.** On four cores, 100,000 short samples take under a second, and
  eight of 4 KB about one second. Time grows with the square of the shortest samples' length, to a
  minute or more at 16 to 32 KB. `--size` and a lower `--max-head` cut that down. Looking for
  options to try can make a report that isn't settled take several times as long, and giving `--end`
  or `--digits` skips that.

### In settling on one

- **`--sync` doesn't settle every sum of words, or every sum with an end-around carry.** A plain sum
  of 16-bit words stays listed beside the sum that skips one byte and reads its words in the other
  order. A sum modulo 65535 stays listed beside one that skips an odd number more, and is stored in
  the other byte order. In both cases, `--max-head 0` leaves just the one that covers every byte.
  With an end-around carry, a start of all ones stays listed beside one of 0, even if the sync bytes
  leave no frame that could show the difference.
- **Another recipe that only a huge message could rule out still stands in the way of "Settled".** So
  a 24- or 32-bit sum may stay unsettled beside a shorter check, until a sample of 64 KB or more
  reaches its top bytes. `--size` settles it.

### In requests

- **Requests ignore the recipes that `--top` leaves out.** With `--top 1`, you may be asked for a
  frame on which all the recipes agree, when a higher `--top` would give one that separates them.
- **A request may break a two-byte length field,** without a warning. Only fields of one byte are
  looked for, so a frame with 256 bytes of data or more can hide a longer one.
- **A length after the data can look exactly like one in the header,** if the samples have just two
  lengths, as in `00 00` and `00 01 00`. It's taken to be in the header, and a request only keeps it
  right there, without a warning.

## What's proved, and what's only tested

Stet's compiler proves claims about the code for every possible input. These proofs are about runs
that finish without a panic. Four jobs that many of them rely on are only tested:

- **Passing on your options** to the reader and the search, apart from the check's size.
- **Turning the input into bytes:** splitting it into lines, and reading each line's hex or text.
- **The arithmetic:** that each sum and CRC is computed as the report describes it.
- **The printing:** that the report shows the recipes, doubts, requests and predictions that were
  worked out, and spells options and frames correctly.

### Checked on every run

The program tests three of its own answers, and it's proved that it can't skip those checks.

- **Every recipe fits every sample.** Each recipe that's found is run on the samples, and so is its
  alternative start, the one shown as "1b". If one doesn't match, the program stops. It's proved
  from this that each of them rebuilds your frames exactly, with any digits and terminator.
- **A message is tried on the recipes before it's chosen to separate them.**
- **Options are tried before they're advised.** Your input is accepted with them, and they agree with
  your `--size`, `--sync` and `--text`. Their first recipe isn't one that could be luck, and is at
  least as convincing as the report's own first. That the best options are picked, or any at all, is
  only tested.

### Proved

**No line is lost or made up.** If the input is accepted, each line that isn't skipped as blank is one
of the samples, and there are no other samples. No index or arithmetic in the reader can panic.

**A faulty line is refused.** That's proved for a frame that doesn't begin with your sync bytes, or
lacks its digits, or else a byte, between them and the terminator. It's also proved for a line of hex
with a carriage return inside it, or with a hex digit and two hyphens in a row before any comment. A
refusal names a line that's at fault. For missing sync bytes or two hyphens, that's the line itself or
an earlier one. It's only tested that other lines with hyphens are accepted, and that the first check
with a letter sets the case for the rest.

**The search leaves no place out.** It goes through every size and byte order of check, and every
choice of bytes to skip, that your options allow and your samples have room for. A recipe that's found
is only dropped because a longer check implies it, or because `--sync` counts it as another. If a part
of the search reports that it's unfinished, that's among what's open. It's only tested that each part
finds every recipe that fits, or else reports that it's unfinished.

**"Settled" means that no doubt is left.** The report says it exactly when all of these hold:

- The search finished, and just one recipe is left. Any other that was found was dropped as above.
- That recipe has no alternative start, and couldn't be luck.
- The samples have more than one length, and a CRC's init and xorout aren't suspected of resting on
  the samples of just one.
- The last byte isn't suspected of being a terminator. Without `--size` or `--digits`, nothing is
  settled while all your samples end in the same byte, once any `--end` is removed.
- If the check is in hex digits, the samples show their case.

It's only tested that a dropped check really is implied by the longer one, that every alternative
start is noticed, and that luck, the digits' case and those two suspicions are judged rightly. That
includes which sums `--size` settles in spite of a fixed last byte.

**A request "to separate them" does so.** Whatever the device sends for the `??`, it can't fit both the
first recipe and one of the others, which may be "1b". That's with the starts that are shown, so a
recipe may fit again with another. It's only tested that such a request is found when one exists, and
that it keeps to the device's frame format, which includes finding length fields and keeping them right.

**A predicted frame is a valid one.** A frame that's built from your sync bytes, enough data, a recipe's
check and your terminator is accepted, and fits that recipe. A request to separate recipes begins with
your sync bytes, and puts no check over them. It's only tested that a request "for more evidence" keeps
the sync bytes, and that a printed frame is accepted as a further line of your input.

**A recipe that "may do" agrees with the first** on every message like your samples that was tried.
Only some are tried, so it may differ on another. It's only tested which messages those are, and that
every recipe which may do is named.

**Recipes that `--sync` counts as one** store their checks alike and skip the same bytes, apart from
sync bytes. If the one that's kept has no alternative start, and is a CRC, an XOR or a sum of bytes,
they give the same check on every frame that has your sync bytes and is long enough for both. The proof
assumes that a sum's start fits in its total. That is only tested, and so are sums of 16- and 32-bit
words, recipes with an alternative start, and that all recipes which should count as one do.

**The report and the exit code come from your samples.** The report is made from the search of the
samples that were read, and neither can use a clock, a file or true chance. After a search, the exit
code is 3 if the report couldn't be written, and otherwise 0 if a recipe was found and 1 if none was.

### Tested

The tests include:

- the whole command on fixed captures (src/command/);
- every kind of sum under "What it tries", from a list and arithmetic of their own, and CRCs with
  generated parameters (src/promised.tests, src/search.tests);
- published check values, plain versions of the algebra, and a plain reader of hex lines;
- the tests for an implied check and for recipes that count as one, against a search for a message
  that refutes them;
- generated captures with a stray message, a terminator or wrong checks at one length, and requests
  for generated frame formats, with length fields before and after the data;
- requests for pairs of sums with a carry, against a search of every value of a frame's last word;
- the time that a report takes on frames that repeat their data;
- a Python script that follows the printed recipes and requests for 450 made-up devices, checks
  what's said to do, and follows the advice for 150 wide sums until each is settled;
- another that does so for 125 devices with terminators, digits or text: it rebuilds their frames,
  feeds predicted frames back, checks that text requests are printable, and follows "Try";
- a third that compares the reports with and without `--sync` for 200 devices: what's left out has
  to agree with what's kept, nothing that's kept may repeat, and predicted frames are accepted;
- the options that are advised, against a plain search of every framing;
- the built program's exit codes, and that its report is the same on any number of cores.
