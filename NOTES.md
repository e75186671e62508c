# Notes

## Open questions
- Does a request with no covered bytes meet rule 15, if the length field is one of those it leaves
  out? It's taken to, for a field before or after the data. The report says "That has no covered
  bytes", and that the device may never send it, but not that it changes fixed bytes.
- With just two lengths, a byte after the data that counts it can look exactly like a length in the
  header, as in `00 00` and `00 01 00`. It's taken to be in the header, and is only kept right there.

## Rules that must always hold
1. Every recipe that I'm shown reproduces the check bytes of every one of my samples, exactly.
2. If my device uses a recipe of a kind that's searched for, it's found, or I'm told that the
   search couldn't be finished.
3. I'm never told that a recipe is settled while another fits, a parameter is open, the fit could
   be luck, or all my samples have one length. Recipes that count as one by `--sync` aren't others.
4. A sample that I'm asked to capture to separate recipes really does: whichever of two recipes
   is right, what the device sends rules out the other.
5. A line that can't be read is refused by its number, and is never skipped or guessed at.
6. Any recipe that I'm told may do gives the same check bytes as the first, on every message like my
   samples that was tried.
7. Unless I give `--size` or `--digits`, nothing is settled while all my samples end in the same
   byte, once the terminator is removed.
8. A line of hex with a byte that's marked as lost is refused by its number.
9. Every recipe that I'm shown rebuilds each of my frames exactly, digits and terminator included.
10. A frame that I'm asked to capture, with a predicted ending put in, is accepted with the same
    options, and fits the recipe that predicted it.
11. Options that I'm told to try are accepted for my samples, and give a recipe that isn't marked
    "could be luck".
12. A frame that lacks my sync bytes is refused, and never skipped.
13. Apart from starts that the report calls open, recipes that count as one give the same check on
    every frame that begins with my sync bytes.
14. An unusual init and xorout are never called settled while they rest on the samples of any one
    length.
15. A request keeps a one-byte length field right, before or after the data, or else the report says
    that it changes fixed bytes.

## Other rules that a user would notice
- Lines end in LF or CR LF. A line of hex with a carriage return inside it, even in a comment, is
  refused. With `--text`, so is one with any other carriage return, even at the end of the input.
- In hex, spaces, tabs, commas, colons and hyphens separate bytes, and a line of nothing else, such
  as `-----` or `-- -- --`, is blank. In a line that has any byte, two hyphens in a row anywhere
  before the comment mark a lost byte.
- `--end` and `--sync` are written like a line of hex, without a comment. The NN of `\xNN` may be in
  either case.
- A frame is refused if it lacks the terminator, has nothing before it or lacks the digits, or if its
  check mixes upper and lower case or contradicts an earlier check's. One that's only a check and
  a terminator is read. If several lines are at fault, in any of these ways, the first is named.
- With `--sync`, a frame needs its digits, or else one byte, between the sync bytes and any
  terminator. No check is tried that would reach into the shortest sample's sync bytes.
- With `--end` or `--digits`, the search and all the rules below are about what's left once the
  terminator is removed and the digits are decoded. Only the lengths in the report's first line and
  in a request count whole frames. "Stored as" gives the terminator in hex, even with `--text`.
- If no check's digits have a letter, nothing is settled, and predictions use upper case.
- A repeated sample counts once.
- Every sample has to be long enough for a recipe's skipped bytes and check, and at least one has to
  have a byte that's covered. So one very short sample narrows the search.
- Recipes are ranked by how many more check bits they predict than it takes to describe them, so
  customary ones come first. One with fewer than 16 bits to spare is marked "could be luck".
- By rule 14, the first recipe is doubted if it's a CRC with no "1b", and leaving out all the samples
  of some one length would leave its init and xorout open. A well-known pair is exempt, and so is one
  where each is 0 or all ones.
- With that doubt, a request "for more evidence" has the shortest length above the shortest sample's
  that no sample has. If a length field can't count that, it's the request that it would otherwise be.
- A last byte that's the same in every sample may be a terminator, even with `--size`. The exception
  is 00 or FF as the top byte of a sum that's wider than its words, and it only applies with
  `--size`. Without it, the report says which size to give, if the first recipe is such a sum.
- A shorter check that a longer one implies, such as the low byte of a 16-bit sum, is mentioned but
  not listed, once the longer one has 16 more bits to spare. `--size` lists it. It has to be implied
  for every possible message, or if both have an open start, for every one of the samples' lengths.
  One that's only nearly implied is listed, and stands in the way of "Settled".
- If the samples give no multiple of a CRC's polynomial, or leave one of over 4,096 bits or with
  over 256 candidates, only well-known polynomials are tried there, and the report says so.
- Sums that agree on every possible message are listed once. So a negated sum with an end-around
  carry that doesn't start from 0 is shown as an inverted sum modulo 255 or 65535, from one less.
- Pairs of init and xorout that agree on every possible message count as one recipe.
- With `--sync`, recipes count as one if they differ only in how many sync bytes they skip, and in
  starts that make up for it. The first is kept. That's done after shorter checks are set aside, so
  it doesn't change "Not counted". They're compared on the frames that both have room for.
- By rule 13, a recipe is still listed if one of its starts gives a check that no start of the
  earlier one can, as an end-around sum's start of 0 may. So is a sum of words that skips part of a
  word more or less than the earlier one.
- With `--sync`, a sum that's shown as inverted counts as one with the negated sums that skip other
  sync bytes, if their checks agree. "Inverted" is only how a negated sum with some start is shown.
- By rule 10, a request never changes the sync bytes or leaves them open, even if nothing else would
  separate the recipes.
- A suggested sample keeps the bytes that are the same in every sample, and keeps a one-byte length
  field right, unless only changing them separates the recipes. The report then says so. It's never
  longer than that field can count. Samples of one length can't show such a field, so it's left as is.
- A length field is a byte that goes up by one as the samples' length does, at a fixed distance from
  the start or before the first recipe's check. The second kind is never a sync byte. Nor is it read
  into a header such as `01 02`, or `01` and a length, which can look like one in two lengths.
- With `--text`, a request invents only printable bytes, unless none that was tried separates the
  recipes and others do. Fixed bytes and a length field aren't invented, so they may be any byte,
  but a length field that's printable in every sample doesn't grow past `~`.
- In a sample that's to separate recipes, `??` stands over the longest check among the first recipe
  and those that it's separated from. Whatever is sent there rules out the first or one of those.
- When only changing fixed bytes, or sending no covered bytes, separates the recipes, the report
  says which may do otherwise: "any of these" if the listed checks have one length, those of the
  first's length if the rest are shorter, and none if one is longer. Unlisted ones aren't meant.
- When no message that was tried separates the first recipe from the others, and the listed checks
  differ in length, the report says to give `--size` if more samples don't settle it.
- Given neither `--end` nor `--digits`, a report that isn't settled tries each terminator of up to
  four bytes and each number of digits that the samples and `--size` allow. A framing counts if its
  first recipe isn't marked "could be luck", and has as many bits to spare as the report's own first.
  The last line names the one with the most to spare, then the shortest terminator, then the fewest
  digits. Those options are to be added to the ones that were given, including any `--sync`. The exit
  code doesn't change.
- The same input always gives the same report.
