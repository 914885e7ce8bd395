# Cheapest parking tariff finder

Prices each stay in a car park by the cheapest set of hour, evening and day tickets that covers it,
on nights when the clocks change too. Prices and free minutes can differ at weekends, on holidays
and in season. SPEC.md has the formats, rules and messages.

## Running it
`stet build` writes the program to tmp/main. It takes a tariff file, and reads one stay from each
line of standard input.

    cat > tmp/city.txt <<END
    hour 250
    evening 600 18:00 06:00
    day 1500
    free 10
    offset +01:00
    change 2025-03-30T01:00Z +02:00
    change 2025-10-26T01:00Z +01:00
    END
    echo '2025-01-15T17:30+01:00 2025-01-15T23:00+01:00' | tmp/main tmp/city.txt

That prints `850 1 1 0`: the total, and the numbers of hour, evening and day tickets. The exit code
is 1 if a stay was refused, and 2 if the run couldn't start or finish.

An `on` line in the tariff sets one kind of ticket's price, or the free minutes, on some days. A
date outranks a span, which outranks weekdays, which outrank the plain line.

    on sat,sun hour 100
    on sat evening none
    on 2025-07-01/2025-08-31 day 2000
    on 2025-12-25 day 0
    on sat,sun free 120

A stay gets the free minutes of the day that it arrives in. It's also free if arriving earlier would
have made it so (R18). Here, a driver who arrives at 23:59 on Sunday can stay until 01:59 for
nothing, so one who arrives at 00:10 on Monday can too. **So `on sun free 1440` makes nearly all of
Monday free too.** A wholly free Sunday is written `on sun day 0`.

A million ordinary stays take about half a second, and a stay of a year about 0.1 ms. With `on`
lines, both take up to twice as long. On a tariff that's made to be awkward, a year takes 2 ms.
From a pipe, memory doesn't grow with the number or the length of the lines. From a file, ordinary
stays take about a fifth longer, and memory grows by about 130 KB for each GB.

## Files that change
With `< stays`, the file is priced as it stood at the start (R16). You can add to it, rename another
over it or remove it, and the run still finishes. If it's overwritten where it hasn't been priced
yet, the run stops with `input` and exit 2, and the answers so far are for the original stays. To
notice that, the program reads the whole file before its first answer, keeps a digest of each 64 KB,
and checks each block again before pricing it. These are the limits:

- The start comes after the tariff has been read, and before the first answer. An export that's
  only half written by then is priced as far as it goes, even if that's the middle of a line.
- A file that has been partly read, as when a script reads its header line first, isn't protected.
  Nor is one that's open for writing too. They're read like a pipe, so don't add the answers to
  them, or the run never ends.
- A tariff's last line may lack its LF, so a tariff that's cut short may pass for a good one, with
  `day 15` in place of `day 1500`. Write a new tariff under another name, and rename the finished
  copy into place. That's the safest way to export stays too.
- A digest has 64 bits, so a changed block gets past by chance about once in 2^64 times. It's no
  defence against someone who prepares both versions of the file so that they match.
- The start is only a single moment if the file isn't changed again and again while it's first being
  read. Then the lines, or the place where they end, could come from different moments before the
  first answer.

## What's proved
**Prices.** These hold of `price` and `high_reading`, for every tariff, and every stay within two
million years of 1970. The functions accept little more than that.

- A stay gets `0 0 0 0` if it's within the free minutes of the day that it arrives in, by the site's
  clock (R17). A stay that would otherwise pay gets that too, if a driver who came earlier and left
  at the same time would be within their free minutes (R18).
- Any other stay is charged for tickets that cover every minute of it, and the total is the sum of
  each one's price on its own day. No other tickets on sale cover it for less (P1), or win the
  tie-break (R9). That includes hour tickets that start on a cheaper day, before arrival.
- Leaving later never costs less (P2), and nor does arriving earlier (P4), whatever each day's
  prices and free minutes.
- A stay costs nothing exactly when free minutes let it off in one of those two ways, or all of it
  is on days whose day ticket costs 0 (P2).
- Free minutes never let off a stay of more than 24 hours. With no `on` line for `free`, they let
  off just the stays within the plain line's minutes.
- The clock that days and evenings go by never runs backwards. It's the latest time that the site's
  clock has shown so far (P3).
- Both functions always return an answer. They can't crash, overflow or loop forever.
- However long a stay is, the search keeps at most 62 sets of tickets from one step to the next.

**The tariff.** Whatever bytes the file holds, up to its size limit:

- They're accepted exactly when they have no mistake, and the tariff is then just what they say.
  Each day has the prices and free minutes that its `on` lines give it, and no others.
- Otherwise the reader finds the first bad line and its word, or the required line that's absent.
- No stay is read, and nothing goes to standard output, until a good tariff has been read.

**The stays.** These hold of whatever bytes are read from standard input, in a run that ends with
0 or 1.

- Standard output has one line for each line of input, in order, and nothing else. Each depends only
  on its own line and the tariff (P5).
- A line is refused with `-` exactly when SPEC.md says so. Otherwise its times become the right
  instants (R1), and the four numbers are the price and tickets for the stay between them. So the
  offsets that they're written in don't matter (P6).
- The exit code is 1 exactly when a stay was refused.
- The message for each refused line has the right line number and reason. That it reaches standard
  error is only tested.
- At most 100 bytes are kept of a line that hasn't ended yet, and that never changes its answer.

**A file of stays.** If it stays the same during the first reading, then whatever happens later:

- Its blocks are priced in order, and each has the size and digest of the original's. That's checked
  on every block, before it's priced. The run only ends with 0 or 1 once it has priced them all.
- If the file is left alone or only added to, it's read to its original end, unless a read or the
  output fails.

**Stopping early.** A run only stops with exit code 2 for a reason that SPEC.md gives: the wrong
number of arguments, a tariff that's unreadable, too large or bad, a stream that fails, or a file of
stays that has changed. After `input`, the whole lines before that have been answered, and a part of
one hasn't.

The program uses no clock, randomness or environment variable.

**Crashes.** No index in this program's code can be out of range, and no number can overflow, apart
from the two that count lines. Those are checked at run time, and would need 2^63 lines. Outside
the two pricing functions, it's only tested that nothing else crashes or loops forever.

### Where the proofs stop
They judge the code by these definitions, which are written from SPEC.md. That they say what it says
is only tested, by its examples, so read them beside it.

| File | Defines |
|-|-|
| src/forms.stet | lines, fields, numbers, clocks, offsets, times and DAYS |
| src/tariff_rules.stet | what a tariff file says, and its mistakes |
| src/replies.stet | when a stay is refused, and what's printed |
| src/tickets.stet | what tickets cover, what they cost on each day, which win, and which stays need none |
| src/clock.stet | the site's clock, in `reading` and `high` |

They begin with the bytes that std's `io` returns, and end with those that it's given to write. They
assume std's own claims, and that memory doesn't run out.

## What's only tested
- That the file that's read is the one that the argument names.
- That a changed block gets a different digest, and that a change during the first reading gives no
  wrong answer. src/changing.tests changes the file before each of a run's file operations.
- That renaming another file over the file of stays, or removing it, leaves the run alone.
- The wording of the messages that go with exit code 2, and that standard error gets each
  message and complaint, and nothing else.
- That each stay is answered as soon as its line arrives.
- Speed. test/large.sh runs the largest inputs, and fails if a 366-day stay on the awkward tariff
  takes more than about 20 ms, or a million stays on 1,000 `on` lines more than 10 s. The other
  figures above, and memory, were measured by hand.

Prices are also compared with a separate model that works a minute at a time, in src/model.tests.
The limits in package.stet are enforced at run time, and let the program read no file but the one
that it's given, and change none.
