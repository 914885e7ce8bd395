#!/bin/sh
# Tries the built program, $PROGRAM, on a file of stays that changes while it's being read. It runs
# in an empty folder.
set -eu

# check EXPECTED ACTUAL
check() {
  [ "$1" = "$2" ] || { echo "expected '$1', but got '$2'"; exit 1; }
}

printf 'hour 250\noffset Z\n' > tariff
stay='2025-01-15T09:00Z 2025-01-15T10:01Z'

# What's printed is never taken for more stays. The size limit stops a run that feeds on itself.
echo "$stay" > stays
code=0
(ulimit -f 100; "$PROGRAM" tariff < stays >> stays 2> /dev/null) || code=$?
check "$(printf '0 %s\n500 2 0 0' "$stay")" "$code $(head -n 5 stays)"

echo x > stays
code=0
(ulimit -f 100; "$PROGRAM" tariff < stays > /dev/null 2>> stays) || code=$?
check "$(printf '1 x\nstay 1: missing')" "$code $(head -n 5 stays)"

# A file that's emptied partway can't be read, and the stay that was cut in two isn't blamed. There
# are more answers than a pipe holds, so the program is still reading when the first one arrives.
yes "$stay" | head -n 500000 > stays
{ code=0; "$PROGRAM" tariff < stays 2> err || code=$?; echo "$code" > code; } |
  { read -r first; : > stays; echo "$first"; cat; } > out
check '2 input' "$(cat code) $(cat err)"
check '500 2 0 0' "$(uniq out)"
