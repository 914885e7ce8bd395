# Notes

## Open questions
- The Promises in SPEC.md speak of any integers, but `price` and `high_reading` only take minutes
  within two million years of 1970. No input can get near that limit. Is it acceptable?
- SPEC.md doesn't say what happens when a file of stays changes during a run. The program prices
  what was there at the start (see below). Should it price stays that are added meanwhile? Then
  `< stays >> stays` would never end.

## Rules that must always hold
1. The tickets that I'm charged for cover every minute of my stay, and the total is what they cost.
2. No other tickets would have covered my stay for less, even on a night when the clocks change.
3. Leaving later never costs me less, and nor does arriving earlier.
4. I pay nothing if I leave within the free minutes, and nobody who stays longer parks for nothing.
5. The clock that day and evening tickets go by never runs backwards.
6. Each stay gets its own line, in order, whatever the other lines hold and whichever offsets its
   times are written in.
7. Nobody is charged from a tariff that has a mistake in it.
8. A good tariff is never turned down, every good stay gets its price, and no input causes a crash.

## Other rules
- The argument is always a path. There are no options, so `--help` and `-` name files.
- A CR at the very end of a last line that has no LF isn't dropped, and belongs to a field.
- A reader that closes standard output early is a failure to write: `output`, and exit 2.
- If standard error can't be written, its messages are lost. The answers and exit code are the same.
- If standard input fails partway through a line, that line isn't priced.
- A file on standard input is read up to the size that it has when the first stay is read, so what's
  added later isn't priced. If it's found to have got shorter, that's `input`, and exit 2.
- A file that's open for writing too, or that has been partly read already, is read like a pipe,
  until there's no more. So its answers mustn't be added to it, or the run never ends.
