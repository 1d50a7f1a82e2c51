#!/bin/sh
# Converts millions of linked records on all cores, in long runs and in short ones, and with markers.
set -e
. "$(dirname "$0")/generated.sh"
skip_without_cc
build_generator generate

for options in 1 7 100000 "7 16"; do
  ./generate 3000000 $options
  convert_both_ways big
done

# With bad values in many pieces, the first is the one that's named, and nothing is left behind.
./generate 3000000 3000000
record_size=$(($(wc -c < big.64) / 3000000))
for record in 2000000 2010000 2020000 2030000 2999999; do
  printf '\000\000\000\000\001\000\000\000' |
    dd of=big.64 bs=1 seek=$((record * record_size + 8)) conv=notrunc 2> /dev/null
done

code=0
message=$("$PROGRAM" narrow big.schema big.64 out 2>&1) || code=$?
[ "$code" = 1 ]
echo "$message" | grep "record 2000001 at byte $((2000000 * record_size)): .*key is 4294967296,"
[ "$(ls -A | xargs)" = "big.32 big.64 big.schema generate" ]
