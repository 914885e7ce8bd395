# Notes

## Open questions
1. Is R18 the right way to keep rule 3? The ticket for `on DAYS free` gives a stay just the free
   minutes of the day that it arrives in. With `free 10` and `on sat,sun free 120`, Sunday 23:30 to
   Monday 01:00 is then free, but Monday 00:10 to 01:00 costs 250, so arriving earlier costs less.
   That breaks rule 3 (P4), which the ticket doesn't name, so the rule is kept and the Monday stay
   is free too. Nobody pays more than the ticket says. But a day's free minutes spill into the next
   day, and after `on sun free 1440`, every stay that ends by 23:59 on Monday and begins that day is
   free. The other choices are to charge the Sunday driver, or to give up that half of rule 3.

## Rules that must always hold
1. The tickets that I'm charged for cover every minute of my stay, and each is charged at its own
   day's price.
2. No other tickets on sale would have covered my stay for less, even on a night when the clocks
   change.
3. Leaving later never costs me less, and nor does arriving earlier, whatever the days' prices and
   free minutes.
4. I pay nothing exactly when I leave within the free minutes, mine or those that an earlier arrival
   would have had, or every minute of my stay is in a free day.
5. The clock that day and evening tickets go by never runs backwards.
6. Each stay gets its own line, in order, whatever the other lines hold and whichever offsets its
   times are written in.
7. Nobody is charged from a tariff that has a mistake in it.
8. A good tariff is never turned down, every good stay gets its price, and no input causes a crash.
9. Whenever I pay, it's for the cheapest tickets that cover my whole stay, free minutes included.
10. My free minutes go by the site's calendar, whichever offsets my times are written in.
11. A tariff with no `on` line for `free` gives every stay the plain line's free minutes, and is no
    slower for such lines being allowed.

## Other rules
- The argument is always a path. There are no options, so `--help` and `-` name files.
- A CR at the very end of a last line that has no LF isn't dropped, and belongs to a field.
- A span of one day is still a span, so a date outranks it and doesn't repeat it.
- Weekdays also apply just outside 2000 to 2099, where an offset or an early ticket can reach.
- A reader that closes standard output early is a failure to write: `output`, and exit 2.
- If standard error can't be written, its messages are lost. The answers and exit code are the same.
- If standard input fails partway through a line, that line isn't priced.
- The start in R16 is when the first stay is read, and the file is read up to the size that it has
  then. If it's found to have got shorter, that's `input`, and exit 2.
- If a file is read like a pipe (R16), its answers mustn't be added to it, or the run never ends.
