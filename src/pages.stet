// Finds the block of runs that an offset in the source belongs to, with one read and no search.
import masks
import ./blocks { Block }

part proofs/pages

const max_starts = 14
const max_page_bits = 16

type PageBits = Int where 0 <= it <= max_page_bits

// The source is cut into equal pages, and each has one vector. Its first 14 lanes are the offsets
// in the page of the blocks that start there, or all ones. The last two count the blocks before it.
data Page { lanes: [u16; 16] }

fn Page.new(blocks_before: u32) -> Page {
  claim result.blocks_before() == blocks_before
  claim every lane in 0..max_starts { result.lanes[lane] == u16.max_value() }

  var lanes = [u16.max_value(); 16]
  lanes[max_starts] = u16.wrap(blocks_before)
  lanes[max_starts + 1] = u16(blocks_before >> 16)
  Page { lanes }
}

inline fn Page.blocks_before(self) -> u32 {
  u32(@lanes[max_starts]) | (u32(@lanes[max_starts + 1]) << 16)
}

pub type Pages { bits: PageBits, list: List<Page>, pub readonly blocks: ProofOnly<List<Block>> }
  claim are_sorted(@blocks)
  claim every number, page in @list {
    page.follows(number, @blocks, @bits) and page.describes(number, @blocks, @bits)
  }

pub spec fn are_sorted(blocks: [Block]) -> Bool {
  every j in 0..blocks.size {
    every i in 0..j { blocks[i].start.source <= blocks[j].start.source }
  }
}

// The last block has to start at the source's end.
pub fn Pages.new(blocks: [Block]) -> Pages {
  proved require are_sorted(blocks)
  claim result.blocks == blocks

  bits = choose_page_bits(blocks)
  var list = List<Page>()
  list.reserve((blocks[blocks.size - 1].start.source >> bits) + 2)
  proof pages_are_sorted(blocks, bits)
  for position, block in blocks {
    invariant list.size
      == if position == 0 { 0 } else { page_of(blocks[position - 1].start.source, bits) + 1 }
    invariant every number, page in list {
      page.follows(number, blocks, bits) and page.describes(number, blocks[..position], bits)
    }

    list.grow_to(page_of(block.start.source, bits) + 1, Page(u32(position)))
    prove every number, page in list {
      page.follows(number, blocks, bits) and page.describes(number, blocks[..position], bits)
    }

    list[list.size - 1].add(position, in_page(block.start.source, bits))
  }

  list.push(Page(u32(blocks.size)))
  Pages { bits, list, blocks: proof_only(blocks) }
}

// Notes where a block starts, unless the page has no lane left for it.
fn Page.add(edit self, position: Size, start: u16) {
  claim @blocks_before() == (old self).blocks_before()
  claim every lane in 0..max_starts {
    @lanes[lane] == if lane == position - @blocks_before() { start } else { old @lanes[lane] }
  }

  lane = position - @blocks_before()
  if lane < max_starts { @lanes[lane] = start }
}

// Chooses the largest pages that are seldom crowded, but no more of them than there are blocks.
fn choose_page_bits(blocks: [Block]) -> PageBits {
  // A page's worth of blocks crowds the pages of 2^bits bytes if it spans fewer bytes than that.
  var crowds = [0; 65], total = 0
  for i in max_starts..blocks.size by max_starts {
    crowds[u64(blocks[i].start.source - blocks[i - max_starts].start.source).bit_width()] += 1
  }

  least = u64(blocks[blocks.size - 1].start.source / blocks.size).bit_width()
  for bits in 0..max_page_bits {
    total += crowds[bits + 1]
    if bits >= least and total * max_starts > blocks.size / 100 { return bits }
  }

  max_page_bits
}

inline fn page_of(offset: Size, bits: PageBits) -> Size { offset >> bits }
inline fn in_page(offset: Size, bits: PageBits) -> u16 { u16(offset & ((1 << bits) - 1)) }

pub inline fn Pages.prefetch(self, offset: u64) { @list.prefetch(Int.wrap(offset >> @bits)) }

pub spec fn is_in_block(blocks: [Block], position: Int, offset: Int) -> Bool {
  0 <= position < blocks.size - 1
    and blocks[position].start.source <= offset < blocks[position + 1].start.source
}

// Returns the position of the block. Call it from a `simd fn`.
pub inline fn Pages.block_at(self, blocks: [Block], offset: Size) -> Int {
  proved require blocks == @blocks
  claim every position in 0..blocks.size {
    if is_in_block(blocks, position, offset) { result == position }
  }

  (page, wanted) = (@list[page_of(offset, @bits)], in_page(offset, @bits))
  started = masks.bitmask_x16(lane => page.lanes[lane] <= wanted) & ((1 << max_starts) - 1)
  if started == (1 << max_starts) - 1 { return @search(blocks, offset) }

  prove every position in 0..blocks.size {
    if is_in_block(blocks, position, offset) {
      started.count_ones() == position + 1 - page.blocks_before()
    }
  } by {
    lanes_count_blocks(page, blocks, @bits, offset, position)
  }

  Int(page.blocks_before()) + started.count_ones() - 1
}

// This is for a page that may have more blocks than lanes.
inline fn Pages.search(self, blocks: [Block], offset: Size) -> Int {
  proved require blocks == @blocks
  claim every position in 0..blocks.size {
    if is_in_block(blocks, position, offset) { result == position }
  }

  number = page_of(offset, @bits)
  (first, end) = (@list[number].blocks_before(), @list[number + 1].blocks_before())

  Int(first) + blocks[first..end].partition_point(block => block.start.source <= offset) - 1
}
