# Reviews
The bug below has since been fixed. The owner kept the behavior in the other points, and README.md
gives each as a limit.

## 2027-01-06, at 56af134
One bug found.

### Bug: a file of stays that's overwritten during a run gives wrong prices, and exit 0
Input: a new export is copied over the file of stays while it's being priced. The `sleep` stands
for a slow reader.

    printf 'hour 250\noffset Z\n' > tariff
    yes '2025-01-15T09:00Z 2025-01-15T10:01Z' | head -n 500000 > stays
    yes '2025-01-16T01:00Z 2025-01-16T23:01Z' | head -n 500000 > new
    { tmp/main tariff < stays; echo "exit $?" >&2; } | { sleep 1; cp new stays; cat; } | uniq -c

The right answer is 500,000 lines of `500 2 0 0`. By R16, "a file of stays is priced as it stood at
the start of the run", and neither exception applies: standard input is open only for reading, and
none of it had been read. Failing that, `input` and exit 2 would at least warn, as for a file that's
cut short.

The program exited with 0, wrote nothing to standard error, and printed:

       7850 500 2 0 0
          1 9750 39 0 0
     492149 5750 23 0 0

So most of the prices are for the new file's stays. The 9750 is for a stay that's in neither file:
it's the price from the old file's arrival to the new file's departure.

It happened on every try, and with a longer new file too. It needs no pipe: with 100,000 stays of a
month each, the output going to a file and the `cp` after 0.3 s, three runs of three did the same.
A new file that's shorter does end in `input` and exit 2, but only after such wrong lines, which
SPEC.md says stand.

### For the owner to decide
These are as SPEC.md and NOTES.md say, but could hurt.

1. Free minutes spill into the next day (R18, the open question in NOTES.md). With `hour 250`,
   `free 10` and `on sun free 1440`, Monday 08:00 to 18:00 gives `0 0 0 0`, and the same hours on
   Tuesday give `2500 10 0 0`. An operator who means "Sundays are free" loses Monday's takings too,
   and the ticket gave Monday only its own free minutes. `on sun day 0` doesn't spill.
2. Skipping a header line turns R16 off. With `(read header; tmp/main tariff) < stays`, a file that
   was emptied partway gave 568 of 500,000 prices and `stay 569: malformed`, with exit 1 and not 2.
   With `>> stays` as well, the run fed on its own answers until a file size limit stopped it.

### Tried, with nothing wrong
- 287,346 stays on 2,000 random tariffs, against a separate minute-by-minute model written from
  SPEC.md. They had ties, every form of `on` line, the edges of R17 and R18, clock jumps of up to
  28 hours in clusters, mixed offsets, a leap day and both ends of the century.
- 15,000 tariff files and 200,000 stay lines, most of them damaged, against a separate reader:
  every message, line number and refusal matched. Also the 401st change and the 1,001st `on` line.
- A tariff through a link, a pipe or a slow FIFO, under odd names, or replaced during a run.
- A file of stays that's added to, removed, or replaced by `mv` during a run.
- Closed, slow and non-blocking streams, a full standard error, signals, stray CRs and tabs, and
  piping the program into itself.
- Speed and memory. The slowest were 3.5 s for a million stays just after 400 changes a minute
  apart, and 2.7 ms for a year on the awkward tariff. Memory didn't grow with a line of 500 MB, or
  with ten million lines.

## 2027-01-06, at 23207c9
No new bug found. The code hasn't changed since the review above, and its bug is still there, with
the same output.

### For the owner to decide
These are as SPEC.md and NOTES.md say, but could hurt.

1. R16 doesn't hold while the tariff is on its way. NOTES.md puts "the start of the run" at the
   first stay that's read, which is later if the tariff comes from a slow command. Here the three
   stays get no prices, and the run exits with 0 and no message. Had the file been emptied partway
   through the stays, it would be `input` and exit 2. A stay that's added in the wait is priced.

       printf 'hour 250\noffset Z\n' > tariff
       yes '2025-01-15T09:00Z 2025-01-15T10:01Z' | head -n 3 > stays
       (sleep 0.3; : > stays) & tmp/main <(sleep 1; cat tariff) < stays

2. A tariff that's cut short can still be a good one, since its last line may lack its LF. If
   `hour 250`, `offset Z` and `day 1500` lose their last three bytes, as in a copy that failed, the
   stay above gives `15 0 0 1` and exit 0, where it should pay 500. Requiring the LF would catch
   this, but not a cut between lines.

### Tried, with nothing wrong
- Long stays: 10,000 stays, 2,000 of them of the full 366 days, on 2,000 random tariffs, against a
  new minute-by-minute model. The tariffs had near ties, up to 1,000 `on` lines and up to 400
  changes. The program from `stet release` gave the same answers. A year took about 1 ms at worst.
- The last ticket's promise that older tariffs keep their answers and speed, against a build of
  f88ba0f. The answers were the same on the 1,000 of those tariffs that it was given, which had no
  `on` line for `free`. On README.md's tariffs, the times were within about 5%.
- Reads that end anywhere: 39,719 lines, most of them damaged, sent a byte at a time and in small
  pieces. Files of stays and tariffs of sizes within two bytes of the buffers' sizes, with the
  answers added to the file of stays. A stay that lies 5 GB into a file.
- A terminal, with Ctrl-D in the middle of a line and a hang-up. A connection that's reset in the
  middle of a line, and one socket for all three streams, with a slow reader.
- Read and write errors injected partway through a run, and a limit on the output's size. Each gave
  the right message and exit 2, and the answers before it were right.
- About 60 paths to the tariff, with `..` after a link, `/./`, and names that aren't UTF-8. A tariff
  in a here-document, on a terminal, locked or leased by another program, or named from a folder
  that has been removed. An empty environment, and few descriptors or little stack.
