// Schemas and snapshots that several tests share. A C compiler or a person laid each one out.

// Returns bytes that are written as little-endian words of 32 bits.
pub fn words_32(numbers: [u32]) -> List<u8> {
  numbers.flat_map(number => copy number.le_bytes()[..])
}

// Returns bytes that are written as little-endian words of 64 bits.
pub fn words_64(numbers: [u64]) -> List<u8> {
  numbers.flat_map(number => copy number.le_bytes()[..])
}

// A record with one long, which holds 7, and what `layout` prints for it.
pub const long_schema = "record A = 1 \{ a: long }\n"
pub const long_32: List<u8> = [1, 0, 0, 0, 7, 0, 0, 0]
pub const long_64: List<u8> = [1, 0, 0, 0, 0, 0, 0, 0, 7, 0, 0, 0, 0, 0, 0, 0]
pub const long_layout = """
                32-bit  64-bit
  record A = 1  size 8  size 16
    tag: u32    0..4    0..4
    a: long     4..8    8..16

  """

pub const shop_schema: Str = embed "../example/shop.schema"
pub const shop_32: [u8] = embed "../example/shop.32"
pub const shop_64: [u8] = embed "../example/shop.64"

pub const counted_schema: Str = """
  layout 32 \{ base 0x1000 }
  layout 64 \{ base 0x2000 }
  struct Line \{ product: u16, cents: long }
  record Name = 1 \{ length: u16, text: u8[length + 1] }
  record Bill = 2 \{ name: ref<Name>, count: u8, lines: Line[count] }
  record Route = 3 \{ count: long, stops: ref[count] }
  """

// Two Names, a Bill and two Routes, laid out by hand. The last Route leads to the Bill's last
// cents, to nothing, and to the 0 after "Al". `junk` is each byte of the padding.
pub fn counted_32(junk: u8) -> List<u8> {
  concat([
    [1, 0, 0, 0, 2, 0, 'A', 'l', 0, junk, junk, junk],
    [1, 0, 0, 0, 0, 0, 0, junk],
    words_32([2, 0x1000]),
    [2, junk, junk, junk, 7, 0, junk, junk, 100, 0, 0, 0, 8, 0, junk, junk, 25, 0, 0, 0],
    words_32([3, 0]),
    words_32([3, 3, 0x102c, 0, 0x1008]),
  ])
}

pub fn counted_64() -> List<u8> {
  concat([
    [1, 0, 0, 0, 2, 0, 'A', 'l', 0, 0, 0, 0, 0, 0, 0, 0],
    words_32([1, 0]),
    words_32([2, 0, 0x2000, 0, 2, 0, 7, 0, 100, 0, 8, 0, 25, 0]),
    words_32([3, 0, 0, 0]),
    words_32([3, 0, 3, 0, 0x2048, 0, 0, 0, 0x2008, 0]),
  ])
}

pub const marked_schema: Str = """
  layout 32 \{ base 0x1000 }
  layout 64 \{ base 0x7f00_0000_0000 }
  marker 1
  marker 2
  struct Slot \{ hash: u32, entry: ref<Node> }
  record Node = 1 \{ next: ref<Node>, marker: long }
  record Table = 2 \{ cursor: ref, spare: ref[2], count: ulong, slots: Slot[count] }
  """

// Two Nodes and a Table of three slots, laid out by hand.
pub fn marked_32() -> List<u8> {
  words_32([1, 0x100c, 1, 1, 2, 7, 2, 1, 0x1008, 2, 3, 5, 0x1000, 6, 1, 0, 0])
}

pub fn marked_64() -> List<u8> {
  start: u64 = 0x7f00_0000_0000
  words_64([1, start + 24, 1, 1, 2, 7, 2, 1, start + 16, 2, 3, 5, start, 6, 1, 0, 0])
}
