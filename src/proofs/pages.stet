// Why a page's lanes count the blocks that start in it at or before an offset.
part of pages

// The page counts just the blocks that start on earlier pages.
spec fn Page.follows(self, number: Int, blocks: [Block], bits: PageBits) -> Bool {
  @blocks_before() <= blocks.size and every i, block in blocks {
    (i < @blocks_before()) == (page_of(block.start.source, bits) < number)
  }
}

// Its lanes have the next blocks' starts, for those that are on this page.
spec fn Page.describes(self, number: Int, blocks: [Block], bits: PageBits) -> Bool {
  every lane in 0..max_starts {
    @lanes[lane]
      == if blocks.get(@blocks_before() + lane) is some(block)
          and page_of(block.start.source, bits) == number {
            in_page(block.start.source, bits)
          } else {
            u16.max_value()
          }
  }
}

proof fn pages_are_sorted(blocks: [Block], bits: PageBits) {
  require are_sorted(blocks)
  claim every j in 0..blocks.size {
    every i in 0..j {
      page_of(blocks[i].start.source, bits) <= page_of(blocks[j].start.source, bits)
    }
  }
}

proof fn lanes_count_blocks(
  page: Page,
  blocks: [Block],
  bits: PageBits,
  offset: Size,
  position: Int,
) {
  spec number = page_of(offset, bits)
  spec last = position - page.blocks_before()

  require are_sorted(blocks), is_in_block(blocks, position, offset)
  require page.follows(number, blocks, bits), page.describes(number, blocks, bits)
  require any lane in 0..max_starts { page.lanes[lane] > in_page(offset, bits) }

  claim -1 <= last < max_starts
  claim every lane in 0..max_starts {
    (page.lanes[lane] <= in_page(offset, bits)) == (lane <= last)
  }

  prove every i, block in blocks {
    (i <= position)
      == (page_of(block.start.source, bits) < number
        or (page_of(block.start.source, bits) == number
          and in_page(block.start.source, bits) <= in_page(offset, bits)))
  }
}
