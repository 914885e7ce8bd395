#!/bin/sh
# Tries the built program, $PROGRAM, on real files and streams. It runs in an empty folder.
set -eu
. "$(dirname "$0")/helpers.sh"

printf 'hour 250\noffset Z\n' > tariff
printf '2025-01-15T09:00Z 2025-01-15T10:01Z\n' > stays

expect_run 0 '500 2 0 0' '' "$PROGRAM" tariff < stays
expect_run 0 '' '' "$PROGRAM" tariff < /dev/null
printf '\377\000 \376\n' | expect_run 1 - 'stay 1: malformed' "$PROGRAM" tariff

# A file of stays is read in blocks of 64 KB. These are empty, or end at or beside a block's end.
: > empty
expect_run 0 '' '' "$PROGRAM" tariff < empty
for size in 65535 65536 65537 131072; do
  printf "%${size}s" "$(cat stays)" > padded
  expect_run 0 '500 2 0 0' '' "$PROGRAM" tariff < padded
done

# A file whose header line has been read is priced from there.
echo 'arrival departure' | cat - stays > headed
expect_run 0 '500 2 0 0' '' sh -c 'read -r header; "$PROGRAM" tariff' < headed

# The argument is a path, whatever it looks like and whatever kind of file it names.
expect_run 2 '' usage "$PROGRAM" < stays
for name in -t --help -- - 'a b' a=b; do
  cp tariff "./$name"
  expect_run 0 '500 2 0 0' '' "$PROGRAM" "$name" < stays
done
ln -s tariff link
expect_run 0 '500 2 0 0' '' "$PROGRAM" link < stays
cat tariff | expect_run 0 '500 2 0 0' '' "$PROGRAM" /dev/fd/3 3<&0 < stays
for name in absent absent/tariff tariff/below . ''; do
  expect_run 2 '' unreadable "$PROGRAM" "$name" < stays
done

# The largest tariff file, and one byte more.
{ cat tariff; yes '#'; } | head -c 1048576 > largest
expect_run 0 '500 2 0 0' '' "$PROGRAM" largest < stays
echo >> largest
expect_run 2 '' 'too large' "$PROGRAM" largest < stays
expect_run 2 '' 'too large' "$PROGRAM" /dev/zero < stays

# Streams that fail.
expect_run 2 '' input "$PROGRAM" tariff < .
expect_run 2 '' input "$PROGRAM" tariff 0> write-only
expect_run 2 '' output sh -c '"$PROGRAM" tariff > /dev/full' < stays
