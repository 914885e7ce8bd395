#!/bin/sh
# Tries the built program, $PROGRAM, on a file of stays that changes while it's being read. It runs
# in an empty folder.
set -eu
. "$(dirname "$0")/helpers.sh"

printf 'hour 250\noffset Z\n' > tariff
stay='2025-01-15T09:00Z 2025-01-15T10:01Z'

# What's printed is never taken for more stays. The size limit stops a run that feeds on itself.
echo "$stay" > stays
code=0
(ulimit -f 100; "$PROGRAM" tariff < stays >> stays 2> /dev/null) || code=$?
expect_equal "$(printf '0 %s\n500 2 0 0' "$stay")" "$code $(head -n 5 stays)"

echo x > stays
code=0
(ulimit -f 100; "$PROGRAM" tariff < stays > /dev/null 2>> stays) || code=$?
expect_equal "$(printf '1 x\nstay 1: missing')" "$code $(head -n 5 stays)"

# Prices 500,000 stays, and runs the command when the first answer arrives. There are more answers
# than a pipe holds, so the program is still reading then.
price_during() {
  cp original stays
  { code=0; "$PROGRAM" tariff < stays 2> err || code=$?; echo "$code" > code; } |
    { read -r first; "$@"; echo "$first"; cat; } > out
}

# The run stops, with no wrong price, and with no blame for a stay that was cut in two.
expect_stop() {
  price_during "$@"
  expect_equal '500 2 0 0' "$(uniq out)"
  expect_equal '2 input' "$(cat code) $(cat err)"
}

expect_finish() {
  price_during "$@"
  expect_equal '500 2 0 0' "$(uniq out)"
  expect_equal '0 500000 ' "$(cat code) $(grep -c '' out) $(cat err)"
}

# Makes line 400,000 leave at 19:01. The file keeps its size and its modification time.
change_one_digit() {
  touch -r stays time
  printf 9 | dd of=stays bs=1 seek=$((399999 * 36 + 30)) conv=notrunc 2> /dev/null
  touch -r time stays
}

yes "$stay" | head -n 500000 > original
yes '2025-01-16T01:00Z 2025-01-16T23:01Z' | head -n 500000 > new
head -n 100000 new > shorter

expect_stop cp /dev/null stays
expect_stop cp new stays
expect_stop cp shorter stays
expect_stop change_one_digit

expect_finish sh -c 'cat new >> stays'
expect_finish rm stays
expect_finish mv new stays

# Nor are answers taken for stays when they're added long before the file has all been priced.
cp original stays
(ulimit -f 100000; "$PROGRAM" tariff < stays >> stays)
yes '500 2 0 0' | head -n 500000 | cat original - | cmp - stays

# The start comes after the tariff has been read. A FIFO only opens once the program is reading it.
mkfifo slow
"$PROGRAM" slow < stays > out 2> err &
{ printf '%s\n2025-01-16T01:00Z' "$stay" > stays; cat tariff; } > slow
code=0
wait $! || code=$?
expect_equal "$(printf '1 500 2 0 0\n- stay 2: missing')" "$code $(cat out) $(cat err)"
