// Packs runs sixteen to a cache line. A file may have hundreds of millions of runs, and they're
// looked up at random, so their size sets both the program's memory and its speed.
import masks
import ./plan { Pair, Plan, ShapeId }

pub const block_size = 16

const code_bits = 24

type Lane = Int where 0 <= it < block_size
type Shift = Int where 0 <= it <= code_bits

// A run ends where the next one starts.
pub data Run { start: Pair, shape: ShapeId }

// Each run has a 24-bit code. From the top, that's its offset from the block's start in the source,
// its shape, and its offset in the target. So the codes are in order, and their upper 16 bits are
// enough to search by. A block with fewer than 16 runs repeats its last code, as empty runs.
pub data Block {
  start: Pair,
  uppers: [u16; block_size] = [0; block_size],
  lowers: [u8; block_size] = [0; block_size],
}

// How a code's bits are shared out. The offsets get what the shape leaves, and they drop the low
// bits that are zero in the size of every record.
pub type Packing {
  max_source: u32,      // The largest offset in the source that a code can hold.
  source_shift: Shift,  // How far left it's moved, which is at least 8.
  lower_mask: u32,      // The bits of a code that are below it.
  shape_mask: u32,
  shape_shift: Shift,
  target_mask: u32,
  target_shift: Shift,  // How far right the offset in the target is moved.
}

fn Packing.new(plan: Plan) -> Packing {
  var source_sizes: u64 = 0, target_sizes: u64 = 0
  for id, declared in plan.schema.types {
    if declared.tag is none { continue }
    source_sizes |= u64(plan.size_of(id).source)
    target_sizes |= u64(plan.size_of(id).target)
  }

  shape_bits = u64(plan.shapes.size - 1).bit_width()
  target_bits = (code_bits - shape_bits + 1) / 2
  lower_bits = shape_bits + target_bits
  source_shift = max(lower_bits - source_sizes.trailing_zeros(), 8)
  Packing {
    max_source: (u32(1) << (code_bits - source_shift)) - 1,
    source_shift,
    lower_mask: (u32(1) << lower_bits) - 1,
    shape_mask: (u32(1) << shape_bits) - 1,
    shape_shift: target_bits,
    target_mask: (u32(1) << target_bits) - 1,
    target_shift: min(target_sizes.trailing_zeros(), code_bits),
  }
}

// Returns none if a code can't hold this offset from the block's start. It can always hold 0.
inline fn Packing.encode(self, offset: Pair, shape: ShapeId) -> u32? {
  source = (u32(offset.source & Int(@max_source)) << @source_shift) & ~@lower_mask
  target = u32((offset.target >> @target_shift) & Int(@target_mask))
  code = source | (u32(shape) << @shape_shift) | target
  if @offset_in(code) == offset { code } else { none }
}

pub inline fn Packing.offset_in(self, code: u32) -> Pair {
  Pair {
    source: (code & ~@lower_mask) >> @source_shift,
    target: Int(code & @target_mask) << @target_shift,
  }
}

pub inline fn Packing.shape_in(self, code: u32) -> u32 { (code >> @shape_shift) & @shape_mask }

inline fn Block.code(self, lane: Lane) -> u32 { (u32(@uppers[lane]) << 8) | u32(@lowers[lane]) }

pub inline fn Block.run(self, lane: Lane, packing: Packing) -> Run {
  code = @code(lane)
  Run { start: @start.plus(packing.offset_in(code)), shape: packing.shape_in(code) }
}

// Returns the code of the last run that starts at or before an offset from the block's start in the
// source. Call it from a `simd fn`.
pub inline fn Block.code_at(self, in_block: Size, packing: Packing) -> u32 {
  // This is the upper part of the largest code that a run could have if it started there.
  shifted = min(in_block, Int(packing.max_source)) << packing.source_shift
  largest = u16.wrap((shifted | Int(packing.lower_mask)) >> 8)
  started = masks.bitmask_x16(lane => @uppers[lane] <= largest)
  @code((started >> 1).count_ones())  // The first run has always started.
}

// Collects runs in order. `lanes_used` is how many runs the last block has.
pub type Packer {
  pub readonly packing: Packing,
  blocks: List<Block> = [],
  lanes_used: Int where 0 < it <= block_size = block_size,
  last_shape: ShapeId? = none,
}

pub fn Packer.new(plan: Plan) -> Packer { Packer { packing: Packing(plan) } }

pub fn Packer.reserve(edit self, blocks: Size) { @blocks.reserve(blocks) }

// Starts a run, unless the last one has this shape and can go on.
pub inline fn Packer.add(edit self, start: Pair, shape: ShapeId) {
  if @last_shape == shape { return }
  @last_shape = shape

  if @lanes_used < block_size {
    edit block = @blocks[@blocks.size - 1]
    if @packing.encode(start.minus(block.start), shape) is some(code) {
      block.fill_from(@lanes_used, code)
      @lanes_used += 1
      return
    }
  }

  var block = Block { start }
  block.fill_from(0, @packing.encode(Pair {}, shape) else panic("a code can hold 0"))
  @blocks.push(block)
  @lanes_used = 1
}

inline fn Block.fill_from(edit self, first: Lane, code: u32) {
  for lane in first..block_size {
    @uppers[lane] = u16(code >> 8)
    @lowers[lane] = u8.wrap(code)
  }
}

// Adds another packer's runs, which lie `distance` bytes further on in the target.
pub fn Packer.append(edit self, later: Packer, distance: Size) {
  if later.blocks.is_empty() { return }
  for block in later.blocks {
    @blocks.push(Block { ..block, start: block.start.plus(Pair { target: distance }) })
  }

  (@lanes_used, @last_shape) = (later.lanes_used, later.last_shape)
}

pub fn Packer.finish(take self) -> List<Block> { take @blocks }
