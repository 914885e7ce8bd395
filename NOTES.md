# Notes

## Open questions
None.

## Rules that must always hold
1. The tickets that I'm charged for cover every minute of my stay, and each is charged at its own
   day's price.
2. No other tickets on sale would have covered my stay for less, even on a night when the clocks
   change.
3. Leaving later never costs me less, and nor does arriving earlier, whatever the days' prices.
4. I pay nothing exactly when I leave within the free minutes, or every minute of my stay is in a
   free day.
5. The clock that day and evening tickets go by never runs backwards.
6. Each stay gets its own line, in order, whatever the other lines hold and whichever offsets its
   times are written in.
7. Nobody is charged from a tariff that has a mistake in it.
8. A good tariff is never turned down, every good stay gets its price, and no input causes a crash.

## Other rules
- The argument is always a path. There are no options, so `--help` and `-` name files.
- A CR at the very end of a last line that has no LF isn't dropped, and belongs to a field.
- A span of one day is still a span, so a date outranks it and doesn't repeat it.
- Weekdays also apply just outside 2000 to 2099, where an offset or an early ticket can reach.
- A reader that closes standard output early is a failure to write: `output`, and exit 2.
- If standard error can't be written, its messages are lost. The answers and exit code are the same.
- If standard input fails partway through a line, that line isn't priced.
- The start in R16 is when the first stay is read, and the file is read up to the size that it has
  then. If it's found to have got shorter, that's `input`, and exit 2.
- If a file is read like a pipe (R16), its answers mustn't be added to it, or the run never ends.
