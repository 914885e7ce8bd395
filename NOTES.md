# Notes

## Open questions
None.

## Rules that must always hold
1. The tickets that I'm charged for cover every minute of my stay, and each is charged at its own
   day's price.
2. No other tickets on sale would have covered my stay for less, even on a night when the clocks
   change.
3. Leaving later never costs me less, and nor does arriving earlier, whatever the days' prices and
   free minutes.
4. I pay nothing exactly when I leave within the free minutes, mine or those that an earlier arrival
   would have had, or every minute of my stay is in a free day.
5. The clock that day and evening tickets go by never runs backwards.
6. Each stay gets its own line, in order, whatever the other lines hold and whichever offsets its
   times are written in.
7. Nobody is charged from a tariff that has a mistake in it.
8. A good tariff is never turned down, every good stay gets its price, and no input causes a crash.
9. Whenever I pay, it's for the cheapest tickets that cover my whole stay, free minutes included.
10. My free minutes go by the site's calendar, whichever offsets my times are written in.
11. A tariff with no `on` line for `free` gives every stay the plain line's free minutes, and is no
    slower for such lines being allowed.
12. Every price printed from a file of stays is for a stay as it stood at the start, even in a run
    that stops early.
13. A file that's left alone, or only added to, is always priced to its original end.

## Other rules
- The argument is always a path. There are no options, so `--help` and `-` name files.
- A CR at the very end of a last line that has no LF isn't dropped, and belongs to a field.
- A span of one day is still a span, so a date outranks it and doesn't repeat it.
- Weekdays also apply just outside 2000 to 2099, where an offset or an early ticket can reach.
- A reader that closes standard output early is a failure to write: `output`, and exit 2.
- If standard error can't be written, its messages are lost. The answers and exit code are the same.
- If standard input fails partway through a line, that line isn't priced.
- A file of stays is read through once before the first answer, and once more if it grew meanwhile.
  The start in R16 is the end of that, so what's added before then may be priced.
- A change only stops the run if it's to a 64 KB block that hasn't been priced yet. No line that
  ends in that block is answered.
- Pipes and terminals are answered as each line arrives. Guarding a file of stays may make a million
  stays take up to a third longer, and memory grow by a thousandth of the file's size.
