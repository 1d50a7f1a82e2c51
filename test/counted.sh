#!/bin/sh
# Converts counted arrays on all cores: millions of short ones, long ones, and one of many regions.
set -e
. "$(dirname "$0")/generated.sh"
skip_without_cc
build_generator counted

for sizes in "3000000 30 100000" "200000 400 100000" "1000 65535 100000" "100 30 10000000"; do
  ./counted $sizes
  convert_both_ways counted
done

# A bad item at the end of the long array is named. With a byte less, the file is cut short instead.
size=$(wc -c < counted.32)
printf '\001\000\000\000' | dd of=counted.32 bs=1 seek=$((size - 4)) conv=notrunc 2> /dev/null
"$PROGRAM" widen counted.schema counted.32 out 2>&1 | grep 'record 101 .*Route.stops\[9999999\] is 0x1,'
head -c $((size - 1)) counted.32 > short
"$PROGRAM" widen counted.schema short out 2>&1 | grep 'record 101 .*the file ends inside it'
[ ! -e out ]

# The padding after the items may be far larger than they are, and differs with each length.
echo 'tag u8 layout 64 { align records 0x100_0000 } record A = 1 { n: u8, a: u8[n] }' > padded.schema
printf '\001\003abc\001\000\001\001d' > padded.32
"$PROGRAM" widen padded.schema padded.32 padded.64 | grep "to $((3 << 24))"
"$PROGRAM" narrow padded.schema padded.64 out
cmp out padded.32
