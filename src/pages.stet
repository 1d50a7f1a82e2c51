// Finds the block of runs that an offset in the source belongs to, with one read and no search.
import masks
import ./blocks { Block }

const max_starts = 14
const max_page_bits = 16

type PageBits = Int where 0 <= it <= max_page_bits

// The source is cut into equal pages, and each has one vector. Its first 14 lanes are the offsets
// in the page of the blocks that start there, or all ones. The last two count the blocks before it.
data Page { lanes: [u16; 16] }

fn Page.new(blocks_before: u32) -> Page {
  var lanes = [u16.max_value(); 16]
  lanes[max_starts] = u16.wrap(blocks_before)
  lanes[max_starts + 1] = u16(blocks_before >> 16)
  Page { lanes }
}

inline fn Page.blocks_before(self) -> u32 {
  u32(@lanes[max_starts]) | (u32(@lanes[max_starts + 1]) << 16)
}

pub type Pages { bits: PageBits, list: List<Page> }

// The last block has to start at the source's end.
pub fn Pages.new(blocks: [Block]) -> Pages {
  bits = choose_page_bits(blocks)
  var list = List<Page>()
  list.reserve((blocks[blocks.size - 1].start.source >> bits) + 2)
  for position, block in blocks {
    list.grow_to((block.start.source >> bits) + 1, Page(u32(position)))
    edit page = list[list.size - 1]
    lane = position - page.blocks_before()
    if lane < max_starts { page.lanes[lane] = in_page(block.start.source, bits) }
  }

  list.push(Page(u32(blocks.size)))
  Pages { bits, list }
}

// Chooses the largest pages that are seldom crowded, but no more of them than there are blocks.
fn choose_page_bits(blocks: [Block]) -> PageBits {
  // A page's worth of blocks crowds the pages of 2^bits bytes if it spans fewer bytes than that.
  var crowds = [0; 65], total = 0
  for i in max_starts..blocks.size by max_starts {
    crowds[u64(blocks[i].start.source - blocks[i - max_starts].start.source).bit_width()] += 1
  }

  least = u64(blocks[blocks.size - 1].start.source / blocks.size).bit_width()
  for bits in 0..max_page_bits {
    total += crowds[bits + 1]
    if bits >= least and total * max_starts > blocks.size / 100 { return bits }
  }

  max_page_bits
}

inline fn in_page(offset: Size, bits: PageBits) -> u16 { u16(offset & ((1 << bits) - 1)) }

pub inline fn Pages.prefetch(self, offset: u64) { @list.prefetch(Int.wrap(offset >> @bits)) }

// Returns the position of the block. Call it from a `simd fn`.
pub inline fn Pages.block_at(self, blocks: [Block], offset: Size) -> Int {
  (page, wanted) = (@list[offset >> @bits], in_page(offset, @bits))
  started = masks.bitmask_x16(lane => page.lanes[lane] <= wanted) & ((1 << max_starts) - 1)
  if started == (1 << max_starts) - 1 { return @search(blocks, offset) }

  Int(page.blocks_before()) + started.count_ones() - 1
}

// This is for a page that may have more blocks than lanes.
inline fn Pages.search(self, blocks: [Block], offset: Size) -> Int {
  (first, end) =
    (@list[offset >> @bits].blocks_before(), @list[(offset >> @bits) + 1].blocks_before())
  Int(first) + blocks[first..end].partition_point(block => block.start.source <= offset) - 1
}
