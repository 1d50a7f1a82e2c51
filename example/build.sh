#!/bin/sh
# Makes shop.32 and shop.64 from shop.c, in the current folder. It needs gcc and binutils for x86.
set -e

# The arguments are the number of bits, the linker's name for the processor, and the base address.
snapshot() {
  gcc "-m$1" -fno-pic -c "$(dirname "$0")/shop.c" -o shop.o
  ld -m "$2" -Tdata="$3" -e 0 shop.o -o shop.elf
  objcopy -O binary -j .data shop.elf "shop.$1"
  chmod -x "shop.$1"
  rm shop.o shop.elf
}

snapshot 32 elf_i386 0x08050000
snapshot 64 elf_x86_64 0x7f0000000000
