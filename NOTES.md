# Notes

## Rules that must always hold
1. Every recipe that I'm shown rebuilds each of my frames exactly, with its check bytes and any
   digits and terminator.
2. If my device uses a recipe of a kind that's searched for, it's found, or I'm told that the
   search couldn't be finished.
3. I'm never told that a recipe is settled while:
   - another fits, unless the two count as one by `--sync`;
   - a parameter is open, or the fit could be luck;
   - all my samples have one length;
   - an unusual init and xorout rest on the samples of any one length; or
   - all my samples end in the same byte once the terminator is removed, unless I give `--size` or
     `--digits`.
4. A line that can't be read, has a byte that's marked as lost or lacks my sync bytes is refused by
   its number, and is never skipped or guessed at.
5. A sample that I'm asked to capture to separate recipes really does: whichever of two recipes
   is right, what the device sends rules out the other.
6. A frame that I'm asked to capture, with a predicted ending put in, is accepted with the same
   options, and fits the recipe that predicted it. So a request never changes my sync bytes or leaves
   them open, even if nothing else would separate the recipes.
7. A request keeps a one-byte length field right, before or after the data, or else the report says
   that it changes fixed bytes or has no covered bytes.
8. Any recipe that I'm told may do gives the same check bytes as the first, on every message like my
   samples that was tried.
9. Options that I'm told to try are accepted for my samples, and give a recipe that isn't marked
   "could be luck".
10. Apart from starts that the report calls open, recipes that count as one give the same check on
    every frame that begins with my sync bytes.

## Other rules that a user would notice

### Reading the input
- Lines end in LF or CR LF. A line of hex with a carriage return inside it, even in a comment, is
  refused. With `--text`, so is one with any other carriage return, even at the end of the input.
- In hex, spaces, tabs, commas, colons and hyphens separate bytes, and a line of nothing else, such
  as `-----` or `-- -- --`, is blank. In a line that has any byte, two hyphens in a row anywhere
  before the comment mark a lost byte.
- `--end` and `--sync` are written like a line of hex, without a comment. The NN of `\xNN` may be in
  either case.
- A frame has to end in the terminator, with its digits, or else at least one byte, between that and
  any sync bytes. It needs no data. It's refused otherwise, or if its check mixes upper and lower
  case or contradicts an earlier check's. If several lines are at fault, the first is named.
- With `--end` or `--digits`, the search and all the rules below are about what's left once the
  terminator is removed and the digits are decoded. Only the lengths in the report's first line and
  in a request count whole frames. "Stored as" gives the terminator in hex, even with `--text`.
- A repeated sample counts once.

### Which recipes are listed
- A recipe is only tried if it covers a byte of at least one sample, and its check doesn't reach into
  the shortest sample's sync bytes.
- If the samples give no multiple of a CRC's polynomial, or leave one of over 4,096 bits or with
  over 256 candidates, only well-known polynomials are tried there, and the report says so.
- Recipes are ranked by how many more check bits they predict than it takes to describe them, so
  customary ones come first. One with fewer than 16 bits to spare is marked "could be luck".
- A shorter check that a longer one implies is only set aside once the longer one has 16 more bits to
  spare. It has to be implied for every possible message, or if both have an open start, for every
  one of the samples' lengths. One that's only nearly implied is listed, and stands in the way of
  "Settled". "Not counted" includes those that `--sync` would count as one.
- Sums that agree on every possible message are listed once. So a negated sum with an end-around
  carry that doesn't start from 0 is shown as an inverted sum modulo 255 or 65535, from one less.
- With `--sync`, recipes count as one if they differ only in how many sync bytes they skip, and in
  starts that make up for it, on the frames that both have room for. "Inverted" is only how a negated
  sum with some start is shown, so those two can count as one. A recipe is still listed if one of its
  starts gives a check that no start of the earlier one can, or if it's a sum of words that skips part
  of a word more or less.
- The same input always gives the same report.

### What's left open
- An unusual init and xorout rest on one length if the first recipe is a CRC with no "1b", and leaving
  out all the samples of that length would leave them open.
- When the samples all end in 00 or FF, and the first recipe reads that as the top byte of a sum
  that's wider than its words, the report says which `--size` would settle it.

### Requests
- A request keeps the bytes that are the same in every sample, and keeps any length field right, unless
  only changing them separates the recipes. It's never longer than that field can count.
- A length field is a byte that goes up by one as the samples' length does, at a fixed distance from
  the start or before the first recipe's check. The second kind is never a sync byte, or part of a
  header such as `01 02`. Samples of one length can't show a length field, so it's a fixed byte there.
- If an unusual init and xorout rest on one length, a request "for more evidence" has the shortest
  length above the shortest sample's that no sample has, so long as any length field can count that.
- With `--text`, a request invents only printable bytes, unless none that was tried separates the
  recipes and others do. Fixed bytes and a length field aren't invented, so they may be any byte,
  but a length field that's printable in every sample doesn't grow past `~`.
- In a request that's to separate recipes, `??` stands over the longest check among the first recipe
  and those that it's separated from.
- If no check's digits have a letter, predictions use upper case.
- When only changing fixed bytes, or sending no covered bytes, separates the recipes, the report
  says which may do otherwise: "any of these" if the listed checks have one length, those of the
  first's length if the rest are shorter, and none if one is longer. Unlisted ones aren't meant.
- When no message that was tried separates the first recipe from the others, and the listed checks
  differ in length, the report says to give `--size` if more samples don't settle it.

### Options to try
- If several sets of options are worth a try, the last line names the one whose first recipe has the
  most bits to spare, then the shortest terminator, then the fewest digits.
