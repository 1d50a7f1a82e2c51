import random
import ./pairs { Pair }

test "every offset leads to its own block, however the blocks are spread" (seed: u32) {
  var rng = random.new(seed)
  var blocks: List<Block> = [Block { start: Pair {} }], end = 0
  for _ in 0..rng.below(8) {
    scale = 1 << rng.below(18)
    for _ in 0..rng.below(40) {
      end += 1 + rng.below(scale)
      blocks.push(Block { start: Pair { source: end } })
    }
  }

  pages = Pages(blocks)
  for i in 0..blocks.size - 1 {
    (first, last) = (blocks[i].start.source, blocks[i + 1].start.source - 1)
    for offset in [first, min(first | 0xffff, last), first + rng.below(last - first + 1), last] {
      expect pages.block_at(blocks, offset) == i
    }
  }
}

test "evenly spread blocks get the largest pages that hold them" {
  blocks = List.filled_by(1000, i => Block { start: Pair { source: i * 2000 } })
  expect choose_page_bits(blocks) == 14
}
