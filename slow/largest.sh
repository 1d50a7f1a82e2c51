#!/bin/sh
# Converts files that fill the 32-bit address space. Run it in an empty folder with 30 GB free, and
# with the built program's path in PROGRAM.
set -e
. "$(dirname "$0")/../test/generated.sh"
build_generator generate

for options in 10000 1 "1 16"; do
  ./generate 238000000 $options
  convert_both_ways big
done

# One record of exactly 2^32 bytes, whose last field refers to itself.
rm big.32 big.64
echo 'record Table = 1 { slots: ref[0x3fff_ffff] }' > big.schema
printf '\001' | tee big.32 > big.64
truncate -s $((0xfffffffc)) big.32
truncate -s $((0x1fffffff8)) big.64
printf '\374\377\377\377' >> big.32
printf '\370\377\377\377\001\000\000\000' >> big.64
convert_both_ways big

# The marker -4 would be that field's address too.
mv big.schema plain.schema
echo 'marker -4' | cat - plain.schema > big.schema
"$PROGRAM" widen big.schema big.32 out 2>&1 | grep "is 0xfffffffc, which is both a marker and an"
"$PROGRAM" narrow big.schema big.64 out 2>&1 | grep "would become the marker 0xfffffffc"
[ ! -e out ]
mv plain.schema big.schema

# There's no room for one more record in 32 bits.
echo 'record Extra = 2 {}' >> big.schema
printf '\002\000\000\000\000\000\000\000' >> big.64
"$PROGRAM" narrow big.schema big.64 out 2>&1 | grep "record 2 at byte 8589934592: it doesn't fit"
[ ! -e out ]

# The same record with a counted array, and then with one item too many.
echo 'record Table = 1 { count: ulong, slots: ref[count] }' > big.schema
printf '\001\000\000\000\376\377\377\077' > big.32
printf '\001\000\000\000\000\000\000\000\376\377\377\077' > big.64
truncate -s $((0xfffffffc)) big.32
truncate -s $((0x1fffffff8)) big.64
printf '\374\377\377\377' >> big.32
printf '\370\377\377\377\001\000\000\000' >> big.64
convert_both_ways big

printf '\377' | dd of=big.64 bs=1 seek=8 conv=notrunc 2> /dev/null
"$PROGRAM" narrow big.schema big.64 out 2>&1 | grep "record 1 at byte 0: the file ends inside it"
truncate -s +8 big.64
"$PROGRAM" narrow big.schema big.64 out 2>&1 | grep "record 1 at byte 0: it doesn't fit"
[ ! -e out ]

# Short strings of mixed lengths, and then strings of every length that a u16 can count.
rm big.32 big.64 big.schema generate
build_generator counted
for sizes in "165000000 30 10000000" "143000 65535 1000000"; do
  ./counted $sizes
  convert_both_ways counted
done

rm counted.32 counted.64 counted.schema counted
