// The facts about bits that packing and searching rely on.
part of blocks

spec fn is_mask(bits: u32) -> Bool { bits & (bits +% 1) == 0 }

spec fn is_moved(block: Block, moved: Block, distance: Int) -> Bool {
  moved.start.point() == block.start.point().moved(distance)
    and moved.uppers == block.uppers
    and moved.lowers == block.lowers
}

// A code's upper 16 bits say whether its run starts at or before an offset.
proof fn upper_decides(packing: Packing, upper: u16, lower: u8, in_block: Size) {
  spec shifted = min(in_block, Int(packing.max_source)) << packing.source_shift
  claim (upper <= u16.wrap((shifted | Int(packing.lower_mask)) >> 8))
    == (packing.offset_in((u32(upper) << 8) | u32(lower)).source <= in_block)
}
