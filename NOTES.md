# Notes

## Open questions
- SPEC.md says that the command "tests which bytes are covered". That's taken to mean one unbroken
  run of bytes, which may leave out some at the start and some just before the check. A byte that's
  skipped in the middle isn't looked for.
- SPEC.md says that messages end in their check bytes. So a terminator after the check has to be
  removed from the samples first, and a check that's sent as ASCII digits has to be decoded.

## Rules that must always hold
1. Every recipe that I'm shown reproduces the check bytes of every one of my samples, exactly.
2. If my device uses a recipe of a kind that's searched for, it's found, or I'm told that the
   search couldn't be finished.
3. I'm never told that a recipe is settled while another fits, a parameter is open, the fit could
   be luck, or all my samples have one length.
4. A sample that I'm asked to capture to separate recipes really does: whichever of two recipes
   is right, what the device sends rules out the other.
5. A line that can't be read is refused by its number, and is never skipped or guessed at.
