# Reviews

## 2027-01-07, of 05ce0ed

Two bugs were found.

### What was tried
- 30,000 made-up devices against separate arithmetic: every kind of check, with and without
  `--sync`, `--end`, `--digits` and `--text`, with length fields, and with random, sparse and
  repeating data. Each request was answered, for up to six rounds. Nothing panicked, every listed
  recipe fitted the samples, and every prediction was right. One "Settled" recipe differed from its
  device, but only on a frame that it has no room for, as NOTES.md allows.
- Logs of 100,000 frames with counters, timestamps or padding (10 s at most), a sample of 70 KB among
  short ones, `--top 100000`, and the largest `--max-head` and `--max-tail`.
- A file that's cut short, doubled, linked, missing or a folder, a full disk, bad options, and the
  report piped back in.

### Bugs

**1. A few short frames with an XOR take minutes, if their data is one repeated byte.** A "set every
channel to this level" command sends such frames. With no options:

    AA 55 10 10 10 10 10 10 10 10 10 10 10 10 10 10 10 10 FF
    AA 55 40 40 40 40 40 40 40 40 40 40 40 40 40 40 40 40 FF
    AA 55 80 80 80 80 80 80 80 80 80 80 80 80 80 80 80 80 FF
    AA 55 FF FF FF FF FF FF FF FF FF FF FF FF FF FF FF FF FF

- Right: a report in seconds, as SPEC.md says. README.md gives a second for 100,000 short samples,
  and warns of minutes only for messages of 16 KB or more.
- Seen: nothing for 2 min 17 s, with one of four cores busy, and then "12160 recipes fit". More
  samples don't help: all 256 levels took 2 min 26 s.
- It doesn't need a constant check. `AA 01`, 15 copies of one of `00 19 33 4C 80 B2 E5 FF`, and the
  XOR make eight samples that took 69 s, and as long with `--sync AA01`. With `--size 1` they took
  4 ms. Data of 24 or 64 bytes was slow too. Such frames with a sum or a CRC took under 2 s.

**2. `--sync` can lose the request that separates two recipes, and the report then says that either
may do.** This is rare: it was seen for a negated sum with an end-around carry. With
`--sync B839A8FD`:

    B8 39 A8 FD 00 00 68
    B8 39 A8 FD 01 10 00 57
    B8 39 A8 FD 01 3A 00 2D
    B8 39 A8 FD 01 66 00 01
    B8 39 A8 FD 01 CD 00 99
    B8 39 A8 FD 01 CE 00 98
    B8 39 A8 FD 02 E0 7E 00 07

- Right: a request such as `B8 39 A8 FD 01 67 00 ??`, since SPEC.md promises a sample that separates
  the recipes. That frame keeps every fixed byte, recipe 1 gives `FF` for it and recipe 3 gives `00`.
  The program asks for just that without `--sync`.
- Seen: it asks for `B8 39 A8 FD 8C DB ??`, which changes fixed bytes, and ends "if the device never
  changes them, any of these may do". Whoever picks the wrong one has about one frame in 255
  refused. Rule 6 isn't broken, since it only speaks of messages that were tried.
- A 16-bit sum can get no separating request at all. Give `--size 2 --max-head 0 --sync AA55` and
  the lines `aa5539d86441c0e5bd39ab`, `aa5537ce91cbb0dc10`, `aa55553223a6dcd2`, `aa55f610fb1c647d`,
  `aa55ce5979610df0`, `aa556eaae60100` and `aa556fa9e60001`. It says "No message that was tried
  separates the first recipe from the others". Without `--sync` it asks for `AA 55 6F AA E6 ?? ??`,
  which does.

### For the owner to decide
- **A CRC in a field that has a whole byte to spare isn't found, if the field's size is given.** A
  CRC-16 sent as 8 digits with `--digits 8`, and a CRC-24 in 4 bytes with `--size 4`, both give "No
  recipe was found", which blames a damaged sample. README.md's "one that doesn't fill its bytes has
  to sit in their low bits" can be read as covering them.
- **Repeating data hides the device's own recipe,** as README.md's limits say. For `AA v v v` or
  bug 1's `AA 01` frames, the XOR of every byte isn't listed at any `--top`. Other XORs are, far down
  the list, so "only CRCs are listed" is true just of the first ten. Nothing was called settled.
- **"Any of these may do" rests on a few lengths.** With a Fletcher sum of 32-bit words and data
  that ends in `00`, it was said of two recipes that cover and skip that byte. They disagree whenever
  it begins a word, which it did in no sample and no message that was tried.
- **A request may only rule out the starts that are shown.** For six Modbus-style frames of one
  length that begin with `AA`, it predicted different checks for recipes 1 and 2. After the capture
  both still fitted, 2 with another init.
- **An Internet checksum that covers the sync bytes never settles with `--sync` alone,** as the open
  questions in NOTES.md say. The report goes on asking for more evidence, which can't help.
- **One stray byte, such as an ACK on its own line, leaves no layout to try.** The report still says
  "Tried checks of 1 to 8 bytes", and doesn't name the line.

## 2027-01-07, second review, of 7fd2a91

Two more bugs were found. The code is as it was for the review above, so its two are still open.

### What was tried
- 100,000 made-up devices with up to four types of message, built from counters, flags, copied and
  inverted bytes, BCD, padding and inner checks. Each "Settled" or "may do" was tried on fresh frames.
  Nothing panicked. Four runs took over 4 s, all on repeating data like that of the first review's
  bug 1, and one of them was stopped at 15 s.
- 40,000 tiny captures of noise or extreme bytes, with mixed options. Nothing panicked, and every
  request had the right length, sync bytes, terminator and predictions.
- Logs with timestamps and stray lines, long preambles, lengths after the data or in two bytes, a
  Modbus frame inside a CRC-32 frame, and following "Try --end 00" for a 16-bit sum.
- 20,000 frames of up to 1.5 KB, blank 4 KB pages, zero padding after the check, 3,000 different
  lengths, a damaged line among 100,000, and two or three samples of up to 1 KB (under 3 s each).
- UTF-16, a file name that isn't UTF-8, a pipe as the file, and closed standard input and output.

### Bugs

**1. A stray line that's logged twice, with two timestamps, gets a wrong CRC called "Settled".** Here
are six Modbus frames, and a device's `READY`, which has no check. With no options:

    12:30:10 01 03 00 00 00 02 C4 0B
    12:30:11 02 03 00 10 00 04 45 FF
    12:30:12 11 04 00 08 00 01 B2 98
    12:30:13 05 06 00 01 00 FF 99 CE
    12:30:14 0A 01 00 13 00 25 0D 6F
    12:30:15 17 03 00 6B 00 03 76 E1
    12:30:21 52 45 41 44 59
    12:30:22 52 45 41 44 59

- Right: "Not settled", since init and xorout rest on one sample (rule 3, and NOTES.md on a CRC that's
  bent to fit a damaged line). The last two lines differ only in bytes that the recipe skips, so the
  second tests nothing. The program says just that without the last line, or without the timestamps.
- Seen: "Settled", with "skips the first 3 bytes: init=0x3E37 xorout=0x309A" and no warning. The
  device uses 0xFFFF and 0x0000. For `01 03 02 00 64` it sends `B9 AF`, and the recipe gives `62 C5`.
- With random stray lines of other lengths in place of `READY`, 208 of 400 were settled when logged
  twice, and none when logged once. A frame that's cut short, `01 03 00 00 00 02 84`, does it too.

**2. A request breaks a one-byte length field that comes after the data, and doesn't say so.** This
is minor. Each frame is an address, data, the data's length and a Modbus CRC. With no options:

    05 E5 BD 02 E1 8E
    06 91 CB 02 87 B0
    09 EF E2 6C 07 D7 05 5F EB
    08 77 38 A5 C6 F1 05 7E E0

- Right: a request such as `C5 10 C7 02 ?? ??`, whose answer settles it. NOTES.md says that a request
  keeps a one-byte length field right, or else that the report says so.
- Seen: it asks for `C5 10 C7 0F ?? ??`, with a length of 15 for two bytes, which the device can't send.

### For the owner to decide
- **Repeating data can get a wrong recipe "Settled",** which the review above didn't see, and
  README.md's limit doesn't say. Give `--sync AA`, and frames that end in the XOR of every byte:
  `AA 01 v v v` for v in `10 47 80 E9 25 FF`, and `AA 02 v 00` for v in `14 32 64 C8`. It settles on
  a 16-bit CRC with poly=0x0001, and the XOR is only among the "Not counted". The device's
  `AA 02 2C 01 85` doesn't fit that CRC. `--size 1` settles on the XOR. It happened to 2 of the
  100,000 devices, and can happen without `--sync`.
- **Two lengths settle any init and xorout, though only a third could test them.** With a radio's
  `--sync AAAAAAAAD391D391`, the sync bytes use up all of `--max-head`, so skipping the length byte
  after them is never tried. Eight frames with 5 or 6 bytes of data, and a CRC-16/CMS of just the data,
  give "Settled" with init=0x397D xorout=0xE667. That's wrong for every other length from 1 to 11.
  `--max-head 9` puts the right recipe first, but nothing suggests it.
- **One frame of 256 bytes or more hides a two-byte length field.** For u-blox frames with 4, 8 and
  308 bytes of data, the request has `6D AF` as the length of four bytes, with no warning. With 208 in
  place of 308 it has `04 00`.
- **Requests ignore the recipes that `--top` leaves out.** With `--top 1`, examples/ublox.txt asks
  "for more evidence" with a frame on which all three recipes agree. Nothing says that a higher
  `--top` would give one that separates them.
- **A lost byte that's written as one hyphen, or as an empty field, is closed up.** `01 03 - 00` and
  `01,03,,00` are both read as three bytes, while `01 03 -- 00` is refused by its line's number.
