// Maps the address of a record or a field in the source to its address in the target.
import ./blocks { Block, Packing }
import ./pages { Pages }
import ./plan { Plan, Shape }
import ./runs { Runs, blocks_are_sorted }
import ./schema { TypeId, Width }

const batch_size = 512
const prefetch_distance = 48  // This counts references.

// What starts at a byte of an item. The low bit is set if it's a field, and the rest are 0 unless
// it's a record's tag.
type Kind = u32

fn kind_of_field(starts: TypeId?) -> Kind {
  if starts is some(id) { u32(id) * 2 + 3 } else { 1 }
}

// What a reference may lead to. It's tested without a branch on whether it names a record type.
pub data Wanted { mask: u32 = 0, kind: Kind = 0 }

pub fn Wanted.new(record: TypeId?) -> Wanted {
  Wanted { mask: if record is none { 1 } else { u32.max_value() }, kind: kind_of_field(record) }
}

// `offset` is where the field is in the target's item.
data Move { kind: Kind = 0, offset: u32 = 0 }

// `moves` has each byte of an item in the source, up to the start of its last field.
data Item { source_size: Size, target_size: Size, reciprocal: u64, moves: List<Move> }

fn Item.new(shape: Shape) -> Item {
  var moves = List<Move>()
  for slot in shape.slots {
    moves.grow_to(slot.offset.source, Move {})
    starts = if moves.is_empty() { shape.starts } else { none }
    moves.push(Move { kind: kind_of_field(starts), offset: u32(slot.offset.target) })
  }

  Item {
    source_size: shape.size.source,
    target_size: shape.size.target,
    reciprocal: u64.max_value() / u64(shape.size.source),
    moves,
  }
}

// Divides an offset in a run by the item's size, and returns the quotient and the remainder.
inline fn Item.locate(self, in_run: InRun) -> (Int, Int) {
  position = Int(u64(in_run + 1).mul_high(@reciprocal))
  in_item = in_run - position * @source_size
  if in_item < @source_size { return (position, in_item) }

  // The estimate is one too low, which takes a run of gigabytes of large items.
  (position + 1, in_item - @source_size)
}

pub type AddressMap {
  source_base: u64,
  target_base: u64,
  source_size: Size,
  target_width: Width,
  packing: Packing,
  blocks: [Block],
  pages: Pages,
  items: List<Item>,  // This is indexed by ShapeId.
}
  claim @pages.blocks == @blocks

pub fn AddressMap.new(plan: Plan, runs: Runs) -> AddressMap {
  proof blocks_are_sorted(runs)
  AddressMap {
    source_base: plan.source.base,
    target_base: plan.target.base,
    source_size: runs.size().source,
    target_width: plan.target.width,
    packing: runs.packing,
    blocks: runs.blocks,
    pages: Pages(runs.blocks),
    items: plan.shapes.map(shape => Item(shape)),
  }
}

// Returns none unless the address is null, or is the start of a field. If a record type is
// `wanted`, that field has to be the tag of such a record.
pub fn AddressMap.relocate(self, address: u64, wanted: TypeId?) -> u64? {
  if address == 0 { return 0 }

  var batch = Batch {}, moved = [u8(0); 8]
  batch.add(address, 0, Wanted(wanted))
  if @relocate_all(edit batch, edit moved) { moved.load_le64(0) } else { none }
}

// These have room for the sums that are stored in them, so that their loops need no guards.
type InRun = Int where -(1 << 32) <= it <= 1 << 56
type RunStart = Int where 0 <= it <= 1 << 57

// References that are waiting to be relocated. Each has the same position in all of the arrays.
pub type Batch {
  count: Int where 0 <= it <= batch_size = 0,
  addresses: [u64; batch_size] = [0; batch_size],
  destinations: [Size; batch_size] = [0; batch_size],
  wanted: [Wanted; batch_size] = [Wanted {}; batch_size],

  // What the steps of relocation find. An offset is from the file's start, and then from its
  // block's.
  offsets: [Size; batch_size] = [0; batch_size],
  blocks: [Int; batch_size + prefetch_distance] = [0; batch_size + prefetch_distance],
  codes: [u32; batch_size] = [0; batch_size],
  block_targets: [Size; batch_size] = [0; batch_size],
  shapes: [u32; batch_size] = [0; batch_size],
  in_runs: [InRun; batch_size] = [0; batch_size],
  run_targets: [RunStart; batch_size] = [0; batch_size],
}

pub fn Batch.new() -> Batch { Batch {} }

pub inline fn Batch.is_full(self) -> Bool { @count == batch_size }

// Adds a reference whose new address is to be stored at an offset, unless it's null.
pub inline fn Batch.add(edit self, address: u64, destination: Size, wanted: Wanted) {
  require not @is_full()

  @addresses[@count] = address
  @destinations[@count] = destination
  @wanted[@count] = wanted
  @count += Int(address != 0)  // A branch here would often be mispredicted.
}

// Call this well before an address is relocated. Any address will do.
pub inline fn AddressMap.prefetch(self, address: u64) { @pages.prefetch(address -% @source_base) }

// Stores each reference's new address in the target, and empties the batch. Returns false if one of
// them leads nowhere.
//
// Each step is a short loop over the whole batch, so that the processor works on many references at
// once, and their cache misses overlap.
pub simd fn AddressMap.relocate_all(self, edit batch: Batch, edit target: [u8]) -> Bool {
  if not @find_offsets(edit batch) { return false }
  @find_runs(edit batch)
  is_stored = match @target_width {
    :narrow => @store_all(batch, (at, address) => target.store_le32(at, u32(address)))
    :wide => @store_all(batch, (at, address) => target.store_le64(at, address))
  }

  batch.count = 0
  is_stored
}

// Returns false if an address is outside the file.
inline fn AddressMap.find_offsets(self, edit batch: Batch) -> Bool {
  // Rows of 64 bytes also get `relocate_all` a version for AVX-512, whose searches are shorter.
  var outside = [u64(0); 8]
  for first in 0..batch.count by 8 {
    // An address below the base wraps around to an offset beyond the end.
    var row = [u64(0); 8]
    for k in 0..8 {
      row[k] = min(batch.addresses[first + k] -% @source_base, u64(@source_size))
    }

    for k in 0..8 { batch.offsets[first + k] = Size(row[k]) }
    for k in 0..8 {
      outside[k] = max(outside[k], if first + k < batch.count { row[k] } else { 0 })
    }
  }

  batch.count == 0 or outside.all(offset => offset < u64(@source_size))
}

inline fn AddressMap.find_runs(self, edit batch: Batch) {
  for i in 0..batch.count { batch.blocks[i] = @pages.block_at(@blocks, batch.offsets[i]) }

  for i in 0..prefetch_distance { @blocks.prefetch(batch.blocks[i]) }
  for i in 0..batch.count {
    @blocks.prefetch(batch.blocks[i + prefetch_distance])
    block = @blocks[batch.blocks[i]]
    batch.offsets[i] -= block.start.source
    batch.codes[i] = block.code_at(batch.offsets[i], @packing)
    batch.block_targets[i] = block.start.target
  }

  for i in 0..batch.count {
    start = @packing.offset_in(batch.codes[i])
    batch.shapes[i] = @packing.shape_in(batch.codes[i])
    batch.in_runs[i] = batch.offsets[i] - start.source
    batch.run_targets[i] = batch.block_targets[i] + start.target
  }
}

// Finding the runs has refused any file whose new addresses are too large for the target.
inline fn AddressMap.store_all(self, batch: Batch, store: fn(Size, u64)) -> Bool {
  for i in 0..batch.count {
    (item, wanted) = (@items[batch.shapes[i]], batch.wanted[i])
    (position, in_item) = item.locate(batch.in_runs[i])
    moved = item.moves.get(in_item) else return false
    if moved.kind & wanted.mask != wanted.kind { return false }

    offset = batch.run_targets[i] + position * item.target_size + moved.offset
    store(batch.destinations[i], @target_base + u64(offset))
  }

  true
}
