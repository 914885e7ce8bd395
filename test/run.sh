#!/bin/sh
# Tries the built program, $PROGRAM, on real files and streams. It runs in an empty folder.
set -eu

# check CODE STDOUT STDERR COMMAND...
check() {
  expected="$1|$2|$3"
  shift 3
  code=0
  "$@" > out 2> err || code=$?
  actual="$code|$(cat out)|$(cat err)"
  if [ "$actual" != "$expected" ]; then
    echo "$*: expected '$expected', but got '$actual'"
    exit 1
  fi
}

printf 'hour 250\noffset Z\n' > tariff
printf '2025-01-15T09:00Z 2025-01-15T10:01Z\n' > stays

check 0 '500 2 0 0' '' "$PROGRAM" tariff < stays
check 0 '' '' "$PROGRAM" tariff < /dev/null
printf '\377\000 \376\n' | check 1 - 'stay 1: malformed' "$PROGRAM" tariff

# A file of stays is read in blocks of 64 KB. These are empty, or end at or beside a block's end.
: > empty
check 0 '' '' "$PROGRAM" tariff < empty
for size in 65535 65536 65537 131072; do
  printf "%${size}s" "$(cat stays)" > padded
  check 0 '500 2 0 0' '' "$PROGRAM" tariff < padded
done

# A file whose header line has been read is priced from there.
echo 'arrival departure' | cat - stays > headed
check 0 '500 2 0 0' '' sh -c 'read -r header; "$PROGRAM" tariff' < headed

# The argument is a path, whatever it looks like and whatever kind of file it names.
check 2 '' usage "$PROGRAM" < stays
for name in -t --help -- - 'a b' a=b; do
  cp tariff "./$name"
  check 0 '500 2 0 0' '' "$PROGRAM" "$name" < stays
done
ln -s tariff link
check 0 '500 2 0 0' '' "$PROGRAM" link < stays
cat tariff | check 0 '500 2 0 0' '' "$PROGRAM" /dev/fd/3 3<&0 < stays
for name in absent absent/tariff tariff/below . ''; do
  check 2 '' unreadable "$PROGRAM" "$name" < stays
done

# The largest tariff file, and one byte more.
{ cat tariff; yes '#'; } | head -c 1048576 > largest
check 0 '500 2 0 0' '' "$PROGRAM" largest < stays
echo >> largest
check 2 '' 'too large' "$PROGRAM" largest < stays
check 2 '' 'too large' "$PROGRAM" /dev/zero < stays

# Streams that fail.
check 2 '' input "$PROGRAM" tariff < .
check 2 '' input "$PROGRAM" tariff 0> write-only
check 2 '' output sh -c '"$PROGRAM" tariff > /dev/full' < stays
