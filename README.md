# findsum

Works out which checksum an undocumented device uses, from sample messages. It tries additive and
running sums, solves for a CRC's polynomial, starting value and bit order, and tests which bytes
are covered. It prints the recipes that fit, what the samples leave open, and what to capture next.

## Running it

    stet build -o tmp/findsum
    tmp/findsum examples/modbus.txt

Write one whole message on each line, in hex, with its check bytes at the end. `01 A4`, `01a4`,
`01:A4`, `01-A4` and `0x01, 0xA4` all work, and `#` starts a comment. With no file, or `-`, it reads
standard input. Six to ten samples usually settle it, if two of their lengths differ by one byte.
Here are four of one length:

    $ head -5 examples/modbus.txt | tmp/findsum
    Read 4 samples of 8 bytes.
    Tried checks of 1 to 8 bytes, skipping up to 8 bytes at the start and 2 before the check.

    Not settled: one recipe fits every sample, but see what's open below.

    CRC, low bit first: width=16 poly=0x8005 refin=true refout=true
    Stored in the last 2 bytes, low byte first.
    Pairs of init and xorout come in sets of 2 that agree on every message. One is shown.
      1. covers every byte: init=0xFFFF xorout=0x0000 (CRC-16/MODBUS)
         1b. or init=0x0000 xorout=0x1B00

    What's open:
    - All the samples have one length, so they can't show what happens at any other.
    - The samples' lengths can't separate a CRC's init from its xorout. The pairs that are shown
      are only examples. Every pair that fits gives the same checks at these lengths.

    To separate them, capture a message of 9 bytes, such as:
      01 03 00 00 00 0A 00 ?? ??
    Its ending would be as follows, with the check in brackets:
      [0D 53]  by 1
      [16 48]  by 1b

| Option | Meaning |
|-|-|
| `--size N` | The check is N bytes long. Without it, 1 to 8 are tried. |
| `--max-head N` | Try skipping up to N bytes at the start (8). |
| `--max-tail N` | Try skipping up to N bytes just before the check (2). |
| `--top N` | List up to N recipes (10). |

It exits with 0 if a recipe fits, 1 if none was found, 2 for bad input or options, and 3 if the
report couldn't be written.

## What it tries

Each of these is tried with any starting values, and with the check stored in either byte order.

- **Additive sums** of 1 to 4 bytes, over bytes or over 16- or 32-bit words that fit in the check:
  plain, negated or inverted. Those of bytes in 8 bits and of words in 16 may also be modulo 255 or
  65535, or have an end-around carry, as the Internet checksum does. A short last word is filled out
  with zeros.
- **The XOR** of the bytes.
- **Running sums:** Fletcher-16, -32 and -64 with each of those three ways to carry, and Adler-32
  with its own modulus or 65536. `check = b:a` means that b is the high half.
- **CRCs** of 3 to 64 bits, with any polynomial that has a constant term, and any `refin` and
  `refout`. One that doesn't fill its bytes has to sit in their low bits. The parameters are those
  of the usual CRC catalogs, and about 50 well-known CRCs are named.

For a CRC, samples are combined so that `init` and `xorout` cancel, which leaves multiples of the
polynomial. Their greatest common divisor is factored, and each divisor of the right degree is a
candidate. `init` then comes from linear equations over the samples' lengths.

On four cores, 100,000 short samples take under a second, and eight of 4 KB about one second. Time
grows with the square of the shortest samples' length, to about a minute at 32 KB. `--size` and a
lower `--max-head` cut that down.

## What's proved, checked and tested

**Checked on every run:** each recipe, and each alternative start, is run on every sample before
it's reported, and the program stops rather than print one that doesn't match. A message that's
suggested to separate recipes is checked too: it tells the first recipe from at least one other,
whichever of the two is right. It's proved that the search and the suggester can't return an answer
that skips these checks.

**Proved:** the list of doubts about a recipe is only empty if it's the only fit, the search was
complete, it has no alternative start, its evidence isn't rated as possible luck, and the samples
have more than one length. Reading samples has no index or arithmetic that can panic.

**Only tested:** that the sums and CRCs are computed as they're described; that the solvers miss no
recipe and no alternative start; the rating of evidence; which shorter checks are set aside; that
bad lines are refused; and the wording of the report, including that it says "Settled" only when
there's no doubt. The tests use published check values, plain versions of the algebra, and a Python
script that follows the printed recipes for 300 made-up devices.
