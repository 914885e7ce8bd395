#!/bin/sh
# Runs the largest inputs through the built program, $PROGRAM. It runs in an empty folder.
set -eu
. "$(dirname "$0")/helpers.sh"

# Prints each run of equal lines in the file as its count and the line.
runs_in() { uniq -c "$1" | sed 's/^ *//'; }

# The most changes: the clocks go forward and back twice in each year of the century.
printf 'hour 1000000\nevening 600 18:00 06:00\nday 1500\noffset Z\n' > tariff
for year in $(seq 2000 2099); do
  printf "change $year-%s-01T01:00Z %s\n" 02 +01:00 05 Z 08 +01:00 11 Z >> tariff
done

# The longest stay, many times. It takes in 366 whole days.
yes '2096-01-01T00:00Z 2097-01-01T00:00Z' | head -n 5000 | "$PROGRAM" tariff > out
expect_equal '5000 549000 0 0 366' "$(runs_in out)"

# The longest stay on the most awkward tariff, which is `drifting(400)` in src/pricing.tests. These
# take about a second, so the limit on processor time only stops a search that's far slower.
printf 'hour 100\nevening 1199 18:07 06:07\nday 2401\noffset Z\n' > drifting
for n in $(seq 0 399); do
  at=$(date -u -d "2025-01-01 00:00 UTC + $((n * 1300)) minutes" +%Y-%m-%dT%H:%MZ)
  printf 'change %s +%02d:%02d\n' "$at" $((n / 60)) $((n % 60)) >> drifting
done
yes '2025-01-01T00:00Z 2026-01-02T00:00Z' | head -n 500 |
  (ulimit -t 10; "$PROGRAM" drifting) > out
expect_equal '500 878396 8736 4 0' "$(runs_in out)"

# The most `on` lines: spans that fill the century for each kind, weekdays, and 994 dates. The last
# of those is a free day, 2025-01-15, and the hour ticket from its last minute is cheap.
printf 'hour 1\nevening 1 18:00 06:00\noffset Z\n' > seasons
printf 'on 2000-01-01/2099-12-31 %s\n' 'hour 250' 'evening 600' 'day 1500' >> seasons
printf 'on sat,sun %s 1\n' hour evening day >> seasons
seq 0 991 | sed 's/.*/2030-01-01 + & days/' | date -u -f - '+on %F day 900' >> seasons
printf 'on 2025-01-15 %s\n' 'hour 10' 'day 0' >> seasons
expect_equal 1000 "$(grep -c '^on ' seasons)"

# A million ordinary stays take about a second, and so do a few thousand of the longest.
yes '2025-01-15T09:00Z 2025-01-16T01:59Z' | head -n 1000000 |
  (ulimit -t 10; "$PROGRAM" seasons) > out
expect_equal '1000000 260 2 0 1' "$(runs_in out)"
yes '2030-01-01T00:00Z 2031-01-02T00:00Z' | head -n 2000 |
  (ulimit -t 10; "$PROGRAM" seasons) > out
expect_equal '2000 329400 0 0 366' "$(runs_in out)"

# The most `on` lines for `free`, with the most changes. The stays are within the free minutes of
# 2025-01-15, let off by R18, and a minute too late for that.
cp tariff shoppers
printf 'on %s free %s\n' 2000-01-01/2099-12-31 10 sat,sun 1440 2025-01-15 120 >> shoppers
seq 0 996 | sed 's/.*/2030-01-01 + & days/' | date -u -f - '+on %F free 1440' >> shoppers
expect_equal 1000 "$(grep -c '^on ' shoppers)"
for stay in '15T23:59Z 2025-01-16T01:59Z' '16T00:10Z 2025-01-16T01:59Z' \
  '16T00:10Z 2025-01-16T02:00Z'; do
  yes "2025-01-$stay" | head -n 400000
done | (ulimit -t 10; "$PROGRAM" shoppers) > out
expect_equal "$(printf '800000 0 0 0 0\n400000 600 0 1 0')" "$(runs_in out)"
echo '2030-01-01T00:00Z 2031-01-02T00:00Z' | "$PROGRAM" shoppers > out
expect_equal '549000 0 0 366' "$(cat out)"

# The largest total.
printf 'hour 1000000\noffset Z\n' > dear
echo '2096-01-01T00:00Z 2097-01-01T00:00Z' | "$PROGRAM" dear > out
expect_equal '8784000000 8784 0 0' "$(cat out)"

# A million stays, and then one that's refused.
code=0
{ yes '2025-01-15T19:00Z 2025-01-16T05:00Z' | head -n 1000000; echo; } |
  "$PROGRAM" tariff > out 2> err || code=$?
expect_equal "$(printf '1000000 600 0 1 0\n1 -')" "$(runs_in out)"
expect_equal '1 stay 1000001: missing' "$code $(cat err)"

# A million stays from a file, which is read twice.
yes '2025-01-15T19:00Z 2025-01-16T05:00Z' | head -n 1000000 > stays
(ulimit -t 10; "$PROGRAM" tariff < stays) > out
expect_equal '1000000 600 0 1 0' "$(runs_in out)"

# A million refused stays each get their complaint, in order.
code=0
yes x | head -n 1000000 | "$PROGRAM" tariff > out 2> err || code=$?
expect_equal '1 1000000 -' "$code $(runs_in out)"
seq 1000000 | sed 's/.*/stay &: missing/' | cmp - err

# Lines of 50 MB: a stay with a wide gap in it, and a single field.
code=0
{
  printf 2025-01-15T19:00Z
  head -c 50000000 /dev/zero | tr '\0' ' '
  echo 2025-01-16T05:00Z
  head -c 50000000 /dev/zero
} | "$PROGRAM" tariff > out 2> err || code=$?
expect_equal "$(printf '600 0 1 0\n-')" "$(cat out)"
expect_equal '1 stay 2: missing' "$code $(cat err)"
