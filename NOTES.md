# Notes

## Rules that must always hold
1. Whenever I pay, it's for the cheapest tickets on sale that cover every minute of my stay, free
   minutes included, even on a night when the clocks change. Each is charged at its own day's price.
2. Leaving later never costs me less, and nor does arriving earlier, whatever the days' prices and
   free minutes.
3. I pay nothing exactly when I leave within the free minutes, mine or those that an earlier arrival
   would have had, or every minute of my stay is in a free day.
4. The clock that day and evening tickets go by never runs backwards.
5. Each stay gets its own line, in order. Its price and free minutes go by the site's calendar,
   whatever the other lines hold and whichever offsets its times are written in.
6. Nobody is charged from a tariff that has a mistake in it.
7. A good tariff is never turned down, every good stay gets its price, and no input causes a crash.
8. Every price printed from a file of stays is for a stay as it stood at the start, even in a run
   that stops early.
9. A file that's left alone, or only added to, is always priced to its original end.

## Other rules
- There are no options, so `--help` and `-` name files.
- Weekdays also apply just outside 2000 to 2099, where an offset or an early ticket can reach.
- A reader that closes standard output early is a failure to write: `output`, and exit 2.
- If standard error can't be written, its messages are lost. The answers and exit code are the same.
- A file of stays is read through once before the first answer, and once more if it grew meanwhile.
  The start in R16 is the end of that, so what's added before then may be priced.
- A change only stops the run if it's to a 64 KB block that hasn't been priced yet. No line that
  ends in that block is answered.
- Guarding a file of stays may make a million stays take up to a third longer, and memory grow by a
  thousandth of the file's size.
