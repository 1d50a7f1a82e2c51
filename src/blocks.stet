// Packs runs sixteen to a cache line. A file may have hundreds of millions of runs, and they're
// looked up at random, so their size sets both the program's memory and its speed.
import masks
import ./pairs { Pair, Point }
import ./plan { Plan }
import ./shapes { ShapeId }

part proofs/blocks

pub const block_size = 16

const code_bits = 24

type Lane = Int where 0 <= it < block_size
type Shift = Int where 0 <= it <= code_bits

// A run ends where the next one starts.
pub data Run { start: Pair, shape: ShapeId }

// Where a run or an item starts, and its shape, as proofs see it.
pub spec data Anchor { start: Point, shape: Int }

pub spec fn Anchor.seen_from(self, origin: Point) -> Anchor {
  Anchor { start: @start.minus(origin), shape: @shape }
}

pub spec fn Anchor.moved(self, distance: Int) -> Anchor {
  Anchor { start: @start.moved(distance), shape: @shape }
}

// Each run has a 24-bit code. From the top, that's its offset from the block's start in the source,
// its shape, and its offset in the target. So the codes are in order, and their upper 16 bits are
// enough to search by. A block with fewer than 16 runs repeats its last code, as empty runs.
pub data Block {
  start: Pair,
  uppers: [u16; block_size] = [0; block_size],
  lowers: [u8; block_size] = [0; block_size],
}

// How a code's bits are shared out. The offsets get what the shape leaves, and they drop the low
// bits that are zero in the size of every record, and of each segment of a form.
pub type Packing {
  max_source: u32,      // The largest offset in the source that a code can hold.
  source_shift: Shift,  // How far left it's moved, which is at least 8.
  lower_mask: u32,      // The bits of a code that are below it.
  shape_mask: u32,
  shape_shift: Shift,
  target_mask: u32,
  target_shift: Shift,  // How far right the offset in the target is moved.
}
  claim @source_shift >= 8 and @max_source == (1 << (code_bits - @source_shift)) - 1
  claim @target_mask == (1 << @shape_shift) - 1
  claim is_mask(@shape_mask) and is_mask(@lower_mask)
  claim @lower_mask == (u64(@shape_mask) << @shape_shift) | u64(@target_mask)
  claim 1 << @source_shift <= @lower_mask + 1 <= 1 << code_bits

fn Packing.new(plan: Plan) -> Packing {
  require plan.shapes.size <= 1 << code_bits

  var source_sizes: u64 = 0, target_sizes: u64 = 0
  for id, declared in plan.schema.types {
    if declared.tag is none { continue }
    source_sizes |= u64(plan.size_of(id).source)
    target_sizes |= u64(plan.size_of(id).target)
  }

  for _, flat in plan.forms {
    for segment in flat.segments {
      size = plan.shapes[segment.shape].size.times(segment.count)
      source_sizes |= u64(size.source)
      target_sizes |= u64(size.target)
    }
  }

  shape_bits = u64(plan.shapes.size - 1).bit_width()
  target_bits = (code_bits - shape_bits + 1) / 2
  lower_bits = shape_bits + target_bits
  source_shift = max(lower_bits - source_sizes.trailing_zeros(), 8)
  Packing {
    max_source: (u32(1) << (code_bits - source_shift)) - 1,
    source_shift,
    lower_mask: (u32(1) << lower_bits) - 1,
    shape_mask: (u32(1) << shape_bits) - 1,
    shape_shift: target_bits,
    target_mask: (u32(1) << target_bits) - 1,
    target_shift: min(target_sizes.trailing_zeros(), code_bits),
  }
}

// Returns none if a code can't hold this offset from the block's start. It can always hold 0.
inline fn Packing.encode(self, offset: Pair, shape: ShapeId) -> u32? {
  require shape <= @shape_mask

  claim if result is some(code) { @offset_in(code) == offset and @shape_in(code) == shape }
  claim if offset == Pair {} { result is not none }

  source = (u32(offset.source & Int(@max_source)) << @source_shift) & ~@lower_mask
  target = u32((offset.target >> @target_shift) & Int(@target_mask))
  code = source | (u32(shape) << @shape_shift) | target
  if @offset_in(code) == offset { code } else { none }
}

pub inline fn Packing.offset_in(self, code: u32) -> Pair {
  Pair {
    source: (code & ~@lower_mask) >> @source_shift,
    target: Int(code & @target_mask) << @target_shift,
  }
}

pub inline fn Packing.shape_in(self, code: u32) -> u32 { (code >> @shape_shift) & @shape_mask }

pub inline fn Block.code(self, lane: Lane) -> u32 { (u32(@uppers[lane]) << 8) | u32(@lowers[lane]) }

pub inline fn Block.run(self, lane: Lane, packing: Packing) -> Run {
  code = @code(lane)
  Run { start: @start.plus(packing.offset_in(code)), shape: packing.shape_in(code) }
}

// Whether the runs up to this lane's start at or before an offset, and the later ones don't.
pub spec fn Block.is_last_started(self, last: Int, in_block: Int, packing: Packing) -> Bool {
  every lane in 0..block_size {
    (packing.offset_in(@code(lane)).source <= in_block) == (lane <= last)
  }
}

// Returns the code of the last run that starts at or before an offset from the block's start in the
// source. Call it from a `simd fn`.
pub inline fn Block.code_at(self, in_block: Size, packing: Packing) -> u32 {
  claim every lane in 0..block_size {
    if @is_last_started(lane, in_block, packing) { result == @code(lane) }
  }

  // This is the upper part of the largest code that a run could have if it started there.
  shifted = min(in_block, Int(packing.max_source)) << packing.source_shift
  largest = u16.wrap((shifted | Int(packing.lower_mask)) >> 8)
  started = masks.bitmask_x16(lane => @uppers[lane] <= largest)
  prove every lane in 0..block_size {
    (@uppers[lane] <= largest) == (packing.offset_in(@code(lane)).source <= in_block)
  } by {
    upper_decides(packing, @uppers[lane], @lowers[lane], in_block)
  }

  prove every lane in 0..block_size {
    if @is_last_started(lane, in_block, packing) { (started >> 1).count_ones() == lane }
  }

  @code((started >> 1).count_ones())  // The first run has always started.
}

// Returns the runs as they fill whole blocks, with the last one repeated.
pub spec fn padded(runs: [Anchor]) -> [Anchor] {
  last = runs.last() else return []
  runs + range_list(0, (block_size - runs.size % block_size) % block_size).map(_ => last)
}

// Whether the blocks unpack to just these runs, and then to repeats of the last one.
pub spec fn unpack_to(blocks: [Block], packing: Packing, runs: [Anchor]) -> Bool {
  blocks.size * block_size - block_size < runs.size <= blocks.size * block_size
    and every position in 0..blocks.size {
      runs[position * block_size].start == blocks[position].start.point()
        and every lane in 0..block_size {
          blocks[position].holds(
            lane,
            packing,
            runs[min(position * block_size + lane, runs.size - 1)],
          )
        }
    }
}

pub spec fn Block.holds(self, lane: Lane, packing: Packing, run: Anchor) -> Bool {
  offset = packing.offset_in(@code(lane))
  run.start.source == @start.source + offset.source
    and run.start.target == @start.target + offset.target
    and run.shape == packing.shape_in(@code(lane))
}

// Collects runs in order. `lanes_used` is how many runs the last block has.
pub type Packer {
  pub readonly packing: Packing,
  blocks: List<Block> = [],
  lanes_used: Int where 0 < it <= block_size = block_size,
  last_shape: ShapeId? = none,
  pub readonly runs: ProofOnly<List<Anchor>> = proof_only([]),
}
  claim unpack_to(@blocks, @packing, @runs)
  claim @runs.size == (@blocks.size - 1) * block_size + @lanes_used
  claim @last_shape == @runs.last()?.shape

pub fn Packer.new(plan: Plan) -> Packer {
  claim result.runs.is_empty()

  Packer { packing: Packing(plan) }
}

pub fn Packer.reserve(edit self, blocks: Size) {
  claim @runs == old @runs

  @blocks.reserve(blocks)
}

// Starts a run, unless the last one has this shape and can go on.
pub inline fn Packer.add(edit self, start: Pair, shape: ShapeId) {
  claim adds_run(old @runs, @runs, Anchor { start: start.point(), shape })

  if @last_shape == shape { return }
  @last_shape = shape

  if @lanes_used < block_size {
    edit block = @blocks[@blocks.size - 1]
    if @packing.encode(start.minus(block.start), shape) is some(code) {
      block.fill_from(@lanes_used, code)
      @lanes_used += 1
      @runs = proof_only(@runs + [Anchor { start: start.point(), shape }])
      return
    }
  }

  var block = Block { start }
  block.fill_from(0, @packing.encode(Pair {}, shape) else panic("a code can hold 0"))
  @blocks.push(block)
  @lanes_used = 1
  @runs = proof_only(padded(@runs) + [Anchor { start: start.point(), shape }])
}

pub spec fn adds_run(before: [Anchor], after: [Anchor], run: Anchor) -> Bool {
  if before.last()?.shape == run.shape { return after == before }
  after == before + [run] or after == padded(before) + [run]
}

inline fn Block.fill_from(edit self, first: Lane, code: u32) {
  claim @start == old @start
  claim every lane in 0..block_size {
    @code(lane) == if lane < first { (old self).code(lane) } else { code }
  }

  for lane in first..block_size {
    @uppers[lane] = u16(code >> 8)
    @lowers[lane] = u8.wrap(code)
  }
}

// Adds another packer's runs, which lie `distance` bytes further on in the target.
pub fn Packer.append(edit self, later: Packer, distance: Size) {
  require later.packing == @packing
  claim @runs
    == if later.runs.is_empty() {
      old @runs
    } else {
      padded(old @runs) + later.runs.map(run => run.moved(distance))
    }

  if later.blocks.is_empty() { return }
  for i, block in later.blocks {
    invariant @blocks.size == old @blocks.size + i and @blocks[..old @blocks.size] == old @blocks
    invariant every j in 0..i {
      is_moved(later.blocks[j], @blocks[old @blocks.size + j], distance)
    }

    @blocks.push(Block { ..block, start: block.start.plus(Pair { target: distance }) })
  }

  (@lanes_used, @last_shape) = (later.lanes_used, later.last_shape)
  @runs = proof_only(padded(@runs) + later.runs.map(run => run.moved(distance)))
}

pub fn Packer.finish(take self) -> List<Block> {
  claim unpack_to(result, (old self).packing, (old self).runs)

  take @blocks
}
