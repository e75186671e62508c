# Notes

## Rules that must always hold
1. Every recipe that I'm shown reproduces the check bytes of every one of my samples, exactly.
2. If my device uses a recipe of a kind that's searched for, it's found, or I'm told that the
   search couldn't be finished.
3. I'm never told that a recipe is settled while another fits, a parameter is open, the fit could
   be luck, or all my samples have one length.
4. A sample that I'm asked to capture to separate recipes really does: whichever of two recipes
   is right, what the device sends rules out the other.
5. A line that can't be read is refused by its number, and is never skipped or guessed at.
6. Any recipe that I'm told may do gives the same check bytes as the first, on every message like my
   samples that was tried.
7. Unless I give `--size`, nothing is settled while all my samples end in the same byte.
8. A line with a byte that's marked as lost is refused by its number.

## Other rules that a user would notice
- Lines end in LF or CR LF. One with a carriage return inside it, even in a comment, is refused.
- Spaces, tabs, commas, colons and hyphens separate bytes, and a line of nothing else, such as `-----`
  or `-- -- --`, is blank. In a line that has any byte, two hyphens in a row anywhere before the
  comment mark a lost byte.
- A repeated sample counts once.
- Every sample has to be long enough for a recipe's skipped bytes and check, and at least one has to
  have a byte that's covered. So one very short sample narrows the search.
- Recipes are ranked by how many more check bits they predict than it takes to describe them, so
  customary ones come first. One with fewer than 16 bits to spare is marked "could be luck".
- A CRC isn't settled while just one sample separates its init from its xorout, since they can be
  bent to fit a damaged line. One is enough if they're a well-known pair, or each is 0 or all ones.
- A last byte that's the same in every sample may be a terminator, even with `--size`. The exception
  is 00 or FF as the top byte of a sum that's wider than its words, and it only applies with
  `--size`. Without it, the report says which size to give, if the first recipe is such a sum.
- A shorter check that a longer one implies, such as the low byte of a 16-bit sum, is mentioned but
  not listed, once the longer one has 16 more bits to spare. `--size` lists it. It has to be implied
  for every possible message, or if both have an open start, for every one of the samples' lengths.
  One that's only nearly implied is listed, and stands in the way of "Settled".
- If the samples give no multiple of a CRC's polynomial, or leave one of over 4,096 bits or with
  over 256 candidates, only well-known polynomials are tried there, and the report says so.
- Sums that agree on every possible message are listed once. So a negated sum with an end-around
  carry that doesn't start from 0 is shown as an inverted sum modulo 255 or 65535, from one less.
- Pairs of init and xorout that agree on every possible message count as one recipe.
- A suggested sample keeps the bytes that are the same in every sample, and keeps a one-byte length
  field right, unless only changing them separates the recipes. The report then says so. It's never
  longer than that field can count. Samples of one length can't show such a field, so it's left as is.
- In a sample that's to separate recipes, `??` stands over the longest check among the first recipe
  and those that it's separated from. Whatever is sent there rules out the first or one of those.
- When only changing fixed bytes, or sending no covered bytes, separates the recipes, the report
  says which may do otherwise: "any of these" if the listed checks have one length, those of the
  first's length if the rest are shorter, and none if one is longer. Unlisted ones aren't meant.
- When no message that was tried separates the first recipe from the others, and the listed checks
  differ in length, the report says to give `--size` if more samples don't settle it.
- The same input always gives the same report.
