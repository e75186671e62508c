# Reviews

## 2027-01-07, of 05ce0ed

Two bugs were found.

### What was tried
- 30,000 made-up devices against separate arithmetic: every kind of check, with and without
  `--sync`, `--end`, `--digits` and `--text`, with length fields, and with random, sparse and
  repeating data. Each request was answered, for up to six rounds. Nothing panicked, every listed
  recipe fitted the samples, and every prediction was right. One "Settled" recipe differed from its
  device, but only on a frame that it has no room for, as NOTES.md allows.
- Logs of 100,000 frames with counters, timestamps or padding (10 s at most), a sample of 70 KB among
  short ones, `--top 100000`, and the largest `--max-head` and `--max-tail`.
- A file that's cut short, doubled, linked, missing or a folder, a full disk, bad options, and the
  report piped back in.

### Bugs

**1. A few short frames with an XOR take minutes, if their data is one repeated byte.** A "set every
channel to this level" command sends such frames. With no options:

    AA 55 10 10 10 10 10 10 10 10 10 10 10 10 10 10 10 10 FF
    AA 55 40 40 40 40 40 40 40 40 40 40 40 40 40 40 40 40 FF
    AA 55 80 80 80 80 80 80 80 80 80 80 80 80 80 80 80 80 FF
    AA 55 FF FF FF FF FF FF FF FF FF FF FF FF FF FF FF FF FF

- Right: a report in seconds, as SPEC.md says. README.md gives a second for 100,000 short samples,
  and warns of minutes only for messages of 16 KB or more.
- Seen: nothing for 2 min 17 s, with one of four cores busy, and then "12160 recipes fit". More
  samples don't help: all 256 levels took 2 min 26 s.
- It doesn't need a constant check. `AA 01`, 15 copies of one of `00 19 33 4C 80 B2 E5 FF`, and the
  XOR make eight samples that took 69 s, and as long with `--sync AA01`. With `--size 1` they took
  4 ms. Data of 24 or 64 bytes was slow too. Such frames with a sum or a CRC took under 2 s.

**2. `--sync` can lose the request that separates two recipes, and the report then says that either
may do.** This is rare: it was seen for a negated sum with an end-around carry. With
`--sync B839A8FD`:

    B8 39 A8 FD 00 00 68
    B8 39 A8 FD 01 10 00 57
    B8 39 A8 FD 01 3A 00 2D
    B8 39 A8 FD 01 66 00 01
    B8 39 A8 FD 01 CD 00 99
    B8 39 A8 FD 01 CE 00 98
    B8 39 A8 FD 02 E0 7E 00 07

- Right: a request such as `B8 39 A8 FD 01 67 00 ??`, since SPEC.md promises a sample that separates
  the recipes. That frame keeps every fixed byte, recipe 1 gives `FF` for it and recipe 3 gives `00`.
  The program asks for just that without `--sync`.
- Seen: it asks for `B8 39 A8 FD 8C DB ??`, which changes fixed bytes, and ends "if the device never
  changes them, any of these may do". Whoever picks the wrong one has about one frame in 255
  refused. Rule 6 isn't broken, since it only speaks of messages that were tried.
- A 16-bit sum can get no separating request at all. Give `--size 2 --max-head 0 --sync AA55` and
  the lines `aa5539d86441c0e5bd39ab`, `aa5537ce91cbb0dc10`, `aa55553223a6dcd2`, `aa55f610fb1c647d`,
  `aa55ce5979610df0`, `aa556eaae60100` and `aa556fa9e60001`. It says "No message that was tried
  separates the first recipe from the others". Without `--sync` it asks for `AA 55 6F AA E6 ?? ??`,
  which does.

### For the owner to decide
- **A CRC in a field that has a whole byte to spare isn't found, if the field's size is given.** A
  CRC-16 sent as 8 digits with `--digits 8`, and a CRC-24 in 4 bytes with `--size 4`, both give "No
  recipe was found", which blames a damaged sample. README.md's "one that doesn't fill its bytes has
  to sit in their low bits" can be read as covering them.
- **Repeating data hides the device's own recipe,** as README.md's limits say. For `AA v v v` or
  bug 1's `AA 01` frames, the XOR of every byte isn't listed at any `--top`. Other XORs are, far down
  the list, so "only CRCs are listed" is true just of the first ten. Nothing was called settled.
- **"Any of these may do" rests on a few lengths.** With a Fletcher sum of 32-bit words and data
  that ends in `00`, it was said of two recipes that cover and skip that byte. They disagree whenever
  it begins a word, which it did in no sample and no message that was tried.
- **A request may only rule out the starts that are shown.** For six Modbus-style frames of one
  length that begin with `AA`, it predicted different checks for recipes 1 and 2. After the capture
  both still fitted, 2 with another init.
- **An Internet checksum that covers the sync bytes never settles with `--sync` alone,** as the open
  questions in NOTES.md say. The report goes on asking for more evidence, which can't help.
- **One stray byte, such as an ACK on its own line, leaves no layout to try.** The report still says
  "Tried checks of 1 to 8 bytes", and doesn't name the line.
