# Cheapest parking tariff finder

This command prices stays in a car park from its gate records. It charges each stay for the cheapest
set of hour, evening and day tickets that covers it, on nights when the clocks change too. Prices
and free minutes can differ at weekends, on holidays and in season. SPEC.md has every format, rule
and message.

## Pricing a file of stays
The program takes the name of a tariff file, and reads the stays from standard input. Run these
commands in the project's folder, to build it and price four stays.

    stet build

    cat > tmp/city.txt <<END
    hour 250
    evening 600 18:00 06:00
    day 1500
    free 10
    offset +01:00
    change 2025-03-30T01:00Z +02:00
    change 2025-10-26T01:00Z +01:00
    END

    cat > tmp/stays.txt <<END
    2025-01-15T09:00+01:00 2025-01-15T09:10+01:00
    2025-01-15T09:00+01:00 2025-01-15T15:00+01:00
    2025-01-15T17:30+01:00 2025-01-15T23:00+01:00
    2025-10-26T02:50+02:00 2025-10-26T02:10+01:00
    END

    tmp/main tmp/city.txt < tmp/stays.txt

Each stay is an arrival and a departure, and each time ends with its offset from UTC, or `Z` for
none. The program prints a line for each stay, with the total and then the numbers of hour, evening
and day tickets.

    0 0 0 0
    1500 0 0 1
    850 1 1 0
    250 1 0 0

The first stay is within the free minutes. Six hour tickets would cost the second as much as a day
ticket does, and a tie goes to fewer tickets. The third takes an hour ticket and then an evening
ticket. The last is only 20 minutes long, because the clocks went back during it.

A stay is refused if its line is badly formed, if it ends before it begins, or if it's longer than
366 days. It gets the line `-`, with the reason on standard error, and the run goes on. The exit
code is 0 if every stay was priced, 1 if any was refused, and 2 if the run couldn't start or finish.

## Writing a tariff
Prices are in the smallest coin, such as cents. Only the `hour` and `offset` lines are required.

| Line | What it means |
|-|-|
| `hour 250` | A ticket for any 60 minutes costs 250. |
| `evening 600 18:00 06:00` | A ticket from 18:00 until 06:00 the next morning costs 600. |
| `day 1500` | A ticket from one midnight to the next costs 1500. |
| `free 10` | A stay of up to 10 minutes is free. A longer one pays for those minutes too. |
| `offset +01:00` | The site's clock is an hour ahead of UTC, until the first change. |
| `change 2025-03-30T01:00Z +02:00` | From that instant, the clock is two hours ahead of UTC. |

The program has no time zone data, so list each change of the clocks, from the earliest to the
latest.

A line that begins with `on` sets one kind of ticket's price, or the free minutes, on some days. A
date outranks a span of dates, which outranks weekdays, which outrank the plain lines above.

| Line | What it means |
|-|-|
| `on sat,sun hour 100` | An hour ticket that starts at the weekend costs 100. |
| `on sat evening none` | No evening ticket is sold for Saturday night. |
| `on 2025-07-01/2025-08-31 day 2000` | A day ticket costs 2000 in July and August 2025. |
| `on 2025-12-25 day 0` | That Christmas Day is free. |
| `on sat,sun free 120` | A stay that arrives at the weekend is free for up to two hours. |

A stay gets the free minutes of the day that it arrives in. It's also free if arriving earlier would
have made it so. With the last line above, a driver who arrives at 23:59 on Sunday can stay until
01:59 for nothing, so one who arrives at 00:10 on Monday can too. **So `on sun free 1440` makes
nearly all of Monday free too.** To make just Sunday free, write `on sun day 0`.

## If a file changes during a run
A file of stays is priced as it stood at the start. You can add to it, rename another over it or
remove it, and the run still finishes. If it's overwritten where it hasn't been priced yet, the run
stops with the message `input` and exit code 2, and the answers so far are for the original stays.
To notice that, the program reads the whole file before its first answer, keeps a digest (a short
fingerprint) of each 64 KB block, and checks each block again before pricing it. Stays from a pipe
or a terminal are simply answered as they arrive.

This protection has limits:

- The start comes after the tariff has been read, and before the first answer. An export that's
  only half written by then is priced as far as it goes, even if that's the middle of a line.
- A file that has been partly read, as when a script reads its header line first, isn't protected.
  Nor is one that's open for writing too. They're read like a pipe, so don't add the answers to
  them, or the run never ends.
- A tariff's last line needn't end with a line break, so a tariff that's cut short may pass for a
  good one, with `day 15` in place of `day 1500`. Write a new tariff under another name, and rename
  the finished copy into place. That's the safest way to export stays too.
- A digest has 64 bits, so a changed block gets past by chance about once in 2^64 times. It's no
  defence against someone who prepares both versions of the file so that they match.
- The start is only a single moment if the file isn't changed again and again while it's first being
  read. Otherwise the lines, or the place where they end, could come from different moments before
  the first answer.

## Speed and memory
A million ordinary stays take about half a second, and a stay of a year about 0.1 ms. With `on`
lines, they can take two or three times as long. The slowest tariff that we know moves the clock by
a minute 400 times, and has tickets that all cost nearly the same by the hour. On that, a year takes
2 ms.

When the stays come from a pipe, memory doesn't grow with the number or the length of the lines.
When they come from a file, ordinary stays take about a fifth longer, and memory grows by about
130 KB for each GB.

## What's proved
The code states its rules as claims, and `stet prove` proves that they hold for every input.

### Prices
These hold for every tariff, and every stay within two million years of 1970. The code that works
out prices accepts little more than that.

- A stay gets `0 0 0 0` if it's within the free minutes of the day that it arrives in, by the site's
  clock. A stay that would otherwise pay gets that too, if a driver who came earlier and left at the
  same time would be within their free minutes.
- Any other stay is charged for tickets that cover every minute of it, and the total is the sum of
  each one's price on its own day. No other tickets on sale cover it for less, not even hour tickets
  that start on a cheaper day, before arrival.
- A tie goes to the fewest tickets, then the most day tickets, and then the most evening tickets.
- Leaving later never costs less, and nor does arriving earlier, whatever each day's prices and free
  minutes.
- A stay costs nothing exactly when free minutes let it off in one of those two ways, or all of it
  is on days whose day ticket costs 0.
- Free minutes never let off a stay of more than 24 hours. If no `on` line sets them, they let off
  just the stays that are within the `free` line's minutes.
- The clock that days and evenings go by never runs backwards. It's the latest time that the site's
  clock has shown so far.
- Working out a price, or the time on that clock, can't crash, overflow or loop forever.
- However long a stay is, the search keeps at most 62 sets of tickets from one step to the next.

### Reading the tariff
These hold whatever bytes the file has, up to its size limit of 1,048,576 bytes.

- The file is accepted exactly when it has no mistake, and the tariff is then just what it says.
  Each day has the prices and free minutes that its `on` lines give it, and no others.
- Otherwise the program finds the first bad line and what's wrong with it, or the required line
  that's absent.
- No stay is read, and nothing goes to standard output, until a good tariff has been read.

### Answering the stays
These hold whatever bytes are read from standard input, in a run that ends with exit code 0 or 1.

- Standard output has one line for each line of input, in order, and nothing else. Each depends only
  on its own line and the tariff.
- A line is refused with `-` exactly when SPEC.md says so. Otherwise its times become the right
  instants, and the four numbers are the price and tickets for the stay between them. So the offsets
  that they're written in don't matter.
- The exit code is 1 exactly when a stay was refused.
- The message for each refused line has the right line number and reason. That it reaches standard
  error is only tested.
- At most 100 bytes are kept of a line that hasn't ended yet, and that never changes its answer.

### A file of stays that changes
These hold if the file stays the same while it's first being read, whatever happens to it later.

- Its blocks are priced in order, and each has the size and digest of the original's. That's checked
  on every block, before it's priced. The run only ends with 0 or 1 once it has priced them all.
- If the file is left alone or only added to, it's read to its original end, unless a read or the
  output fails.

### The run as a whole
- A run only stops with exit code 2 for a reason that SPEC.md gives: the wrong number of arguments,
  a tariff that's unreadable, too large or bad, a stream that fails, or a file of stays that has
  changed.
- When a run stops with `input`, the whole lines before that have been answered, and a part of one
  hasn't.
- The program uses no clock, randomness or environment variable.
- No index in this program's code can be out of range, and no number can overflow, apart from the
  two that count lines. Those are checked at run time, and would need 2^63 lines. It takes
  `stet release` to prove this one.

### Where the proofs stop
The proofs judge the code by the definitions in these files, which are written from SPEC.md. Only
its examples test that they say what it says, so read them beside it.

| File | What it defines |
|-|-|
| src/forms.stet | lines, fields, numbers, clocks, offsets, times, and the days in an `on` line |
| src/tariff_rules.stet | what a tariff file says, and its mistakes |
| src/replies.stet | when a stay is refused, and what's printed |
| src/tickets.stet | what tickets cover, what they cost on each day, which win, and which stays need none |
| src/clock.stet | what the site's clock shows, and the latest time that it has shown |

The proofs begin with the bytes that Stet's standard library reads, and end with those that it's
given to write. They assume that library's own claims, and that memory doesn't run out.

## What's only tested
`stet test --scripts` runs the tests. They check these things, which no proof covers:

- The tariff that's read is the file that the argument names.
- The rest of the program, beyond prices and the site's clock, doesn't crash or loop forever.
- A changed block gets a different digest, and a change while the file is first being read gives no
  wrong answer. The tests change the file before each of a run's file operations.
- Renaming another file over the file of stays, or removing it, leaves the run alone.
- The messages that go with exit code 2 have the right wording, and standard error gets every
  message and nothing else.
- A stay from a pipe is answered as soon as its line arrives.
- The largest inputs are priced quickly. test/large.sh fails if a 366-day stay on the slowest tariff
  takes more than about 20 ms, or a million stays on 1,000 `on` lines more than 10 s. The other
  figures for speed, and those for memory, were measured by hand.

The tests also compare prices with a separate model that works a minute at a time, in
src/model.tests. The limits in package.stet are enforced at run time. They let the program read no
file but the one that it's given, and change none.
