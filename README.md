# Cheapest parking tariff finder

Prices each stay in a car park by the cheapest set of hour, evening and day tickets that covers it,
on nights when the clocks change too. SPEC.md has the formats, rules and messages.

## Running it
`stet build` writes the program to tmp/main. It takes a tariff file, and reads one stay from each
line of standard input.

    cat > tmp/city.txt <<END
    hour 250
    evening 600 18:00 06:00
    day 1500
    free 10
    offset +01:00
    change 2025-03-30T01:00Z +02:00
    change 2025-10-26T01:00Z +01:00
    END
    echo '2025-01-15T17:30+01:00 2025-01-15T23:00+01:00' | tmp/main tmp/city.txt

That prints `850 1 1 0`: the total, and the numbers of hour, evening and day tickets. The exit code
is 1 if a stay was refused, and 2 if the run couldn't start or finish.

A million ordinary stays take under a second. A stay of a year takes about 0.1 ms, or 2 ms on a
tariff that's made to be awkward. Memory doesn't grow with the number or the length of the lines.

## What's proved
These hold for every tariff and stay, of the functions `price` and `high_reading`.

- A stay past the free minutes is charged for tickets that cover every minute of it, and the total
  is what they cost. No other tickets cover it for less (P1), or win the tie-break (R9).
- Leaving later never costs less (P2), and nor does arriving earlier (P4).
- A stay costs nothing exactly when it's within the free minutes (P2).
- The high reading is the greatest reading of any minute so far (P3), so it never runs backwards.
- Both functions always come to an end.

The proofs judge the code by the definitions in src/tickets.stet, and by `reading` and `high` in
src/clock.stet. They're about calls that return. That no number overflows and no index is out of
range is checked at run time, and tested on the largest inputs.

## What's only tested
- Reading the tariff and the stays, turning times into instants, and printing the answers.
- Every message and exit code, and that a tariff with a mistake prices nothing.
- Each input line gets one output line, which doesn't depend on the other lines (P5), or on the
  offsets that its times are written in (P6).

Prices are also compared with a separate model that works a minute at a time, in src/model.tests.
