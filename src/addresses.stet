// Maps the address of a record or a field in the source to its address in the target.
import ./blocks { Block, Packing, block_size }
import ./model { Model, byte_of, model_of, new_offset }
import ./pages { Pages, is_in_block }
import ./pairs { Point }
import ./plan { Plan }
import ./runs { Runs, blocks_are_sorted, stand_for }
import ./schema { TypeId, Width }
import ./shapes { Shape, Slot }
import ./tiling { runs_are_sorted }

part proofs/addresses

const batch_size = 512
const prefetch_distance = 48  // This counts references.

// What starts at a byte of an item. The low bit is set if it's a field, and the rest are 0 unless
// it's a record's tag.
type Kind = u32

fn kind_of_field(starts: TypeId?) -> Kind {
  if starts is some(id) { u32(id) * 2 + 3 } else { 1 }
}

// What a reference may lead to. It's tested without a branch on whether it names a record type.
pub type Wanted {
  mask: u32 = 1,
  kind: Kind = 1,
  pub readonly record: ProofOnly<TypeId?> = proof_only(none),
}
  claim @kind == kind_for(@record) and @mask == if @record is none { 1 } else { u32.max_value() }

pub fn Wanted.new(record: TypeId?) -> Wanted {
  claim result.record == record

  Wanted {
    mask: if record is none { 1 } else { u32.max_value() },
    kind: kind_of_field(record),
    record: proof_only(record),
  }
}

// Whether it may lead to a field, which `starts` a record if it's a tag.
pub inline fn Wanted.allows(self, starts: TypeId?) -> Bool {
  claim result == (@record is none or @record == starts)

  kind_of_field(starts) & @mask == @kind
}

// `offset` is where the field is in the target's item.
data Move { kind: Kind = 0, offset: u32 = 0 }

// `moves` has each byte of an item in the source, up to the start of its last field.
data Item { source_size: Size, target_size: Size, reciprocal: u64, moves: List<Move> }

fn Item.new(shape: Shape) -> Item {
  proved require any from: Width { shape.is_sound(from) }
  claim result.is_for(shape)

  var moves = List<Move>()
  for i, slot in shape.slots {
    invariant moves.size == if i == 0 { 0 } else { shape.slots[i - 1].offset.source + 1 }
    invariant are_moves_for(moves, shape.slots[..i], shape.starts)

    moves.grow_to(slot.offset.source, Move {})
    starts = if moves.is_empty() { shape.starts } else { none }
    moves.push(Move { kind: kind_of_field(starts), offset: u32(slot.offset.target) })
  }

  Item {
    source_size: shape.size.source,
    target_size: shape.size.target,
    reciprocal: u64.max_value() / u64(shape.size.source),
    moves,
  }
}

// Divides an offset in a run by the item's size, and returns the quotient and the remainder.
inline fn Item.locate(self, in_run: InRun) -> (Int, Int) {
  proved require in_run >= 0 and @has_reciprocal()
  claim result.0 == in_run / @source_size and result.1 == in_run % @source_size

  position = Int(u64(in_run + 1).mul_high(@reciprocal))
  proof estimate_is_close(in_run, @source_size, @reciprocal, position)
  in_item = in_run - position * @source_size
  if in_item < @source_size { return (position, in_item) }

  // The estimate is one too low, which takes a run of gigabytes of large items.
  (position + 1, in_item - @source_size)
}

pub type AddressMap {
  source_base: u64,
  target_base: u64,
  source_size: Size,
  target_width: Width,
  packing: Packing,
  blocks: [Block],
  pages: Pages,
  items: List<Item>,  // This is indexed by ShapeId.
  pub readonly model: ProofOnly<Model>,
}
  claim @source_base == @model.source_base and @target_base == @model.target_base
  claim @source_size == @model.tiling.end.source and @source_base + @source_size <= 1 << 64
  claim @target_width == @model.from.other()
  claim @model.tiling.is_sound() and @model.tiling.start_of(0) == Point {}
  claim @pages.blocks == @blocks and stand_for(@blocks, @packing, @model.tiling)
  claim @items.size == @model.tiling.shapes.size
  claim every id, shape in @model.tiling.shapes { @items[id].is_for(shape) }

pub fn AddressMap.new(plan: Plan, runs: Runs) -> AddressMap {
  require runs.size().source <= plan.source.max_file_size()
  proved require runs.tiling.shapes == plan.shapes
  claim result.model == model_of(plan, runs.tiling)

  proof blocks_are_sorted(runs)
  AddressMap {
    source_base: plan.source.base,
    target_base: plan.target.base,
    source_size: runs.size().source,
    target_width: plan.target.width,
    packing: runs.packing,
    blocks: runs.blocks,
    pages: Pages(runs.blocks),
    items: plan.shapes.map(shape => Item(shape)),
    model: proof_only(model_of(plan, runs.tiling)),
  }
}

// Returns none unless the address is null, or is the start of a field. If a record type is
// `wanted`, that field has to be the tag of such a record.
pub fn AddressMap.relocate(self, address: u64, wanted: TypeId?) -> u64? {
  claim (result is none) == (@model.new_address(address, wanted) is none)
  claim if result is some(moved) { @model.new_address(address, wanted) == Int(moved) }

  if address == 0 { return 0 }

  var batch = Batch {}, moved = [u8(0); 8]
  batch.add(address, 0, Wanted(wanted))
  if @relocate_all(edit batch, edit moved) { moved.load_le64(0) } else { none }
}

// These have room for the sums that are stored in them, so that their loops need no guards.
type InRun = Int where -(1 << 32) <= it <= 1 << 56
type RunStart = Int where 0 <= it <= 1 << 57

// A reference whose new address is to be stored at `destination`, as proofs see it.
pub spec data Reference { address: Int, record: TypeId?, destination: Int }

// References that are waiting to be relocated. Each has the same position in all of the arrays.
pub type Batch {
  count: Int where 0 <= it <= batch_size = 0,
  addresses: [u64; batch_size] = [0; batch_size],
  destinations: [Size; batch_size] = [0; batch_size],
  wanted: [Wanted; batch_size] = [Wanted {}; batch_size],

  // What the steps of relocation find. An offset is from the file's start, and then from its
  // block's.
  offsets: [Size; batch_size] = [0; batch_size],
  blocks: [Int; batch_size + prefetch_distance] = [0; batch_size + prefetch_distance],
  codes: [u32; batch_size] = [0; batch_size],
  block_targets: [Size; batch_size] = [0; batch_size],
  shapes: [u32; batch_size] = [0; batch_size],
  in_runs: [InRun; batch_size] = [0; batch_size],
  run_targets: [RunStart; batch_size] = [0; batch_size],
  pub readonly references: ProofOnly<List<Reference>> = proof_only([]),
}
  claim @references.size == @count
  claim every i, reference in @references {
    reference.address != 0
      and reference == Reference {
        address: @addresses[i],
        record: @wanted[i].record,
        destination: @destinations[i],
      }
  }

pub fn Batch.new() -> Batch { Batch {} }

pub inline fn Batch.clear(edit self) {
  claim @references.is_empty()

  @count = 0
  @references = proof_only([])
}

pub inline fn Batch.is_full(self) -> Bool { @count == batch_size }

// Adds a reference whose new address is to be stored at an offset, unless it's null.
pub inline fn Batch.add(edit self, address: u64, destination: Size, wanted: Wanted) {
  require not @is_full()
  claim @references
    == if address == 0 {
      old @references
    } else {
      old @references + [Reference { address, record: wanted.record, destination }]
    }

  @addresses[@count] = address
  @destinations[@count] = destination
  @wanted[@count] = wanted
  @count += Int(address != 0)  // A branch here would often be mispredicted.
  @references = proof_only(
    if address == 0 {
      @references
    } else {
      @references + [Reference { address, record: wanted.record, destination }]
    }
  )
}

// Call this well before an address is relocated. Any address will do.
pub inline fn AddressMap.prefetch(self, address: u64) { @pages.prefetch(address -% @source_base) }

// Stores each reference's new address in the target, and empties the batch. Returns false if one of
// them leads nowhere.
//
// Each step is a short loop over the whole batch, so that the processor works on many references at
// once, and their cache misses overlap.
pub simd fn AddressMap.relocate_all(self, edit batch: Batch, edit target: [u8]) -> Bool {
  spec references = old batch.references
  claim result == every reference in references { reference.new_address(@model) is not none }
  claim if result {
    batch.references.is_empty() and are_stored(@model, references, old target, target)
  }

  if not @find_offsets(edit batch) {
    prove every reference in references {
      if reference.new_address(@model) is not none {
        0 <= reference.address - @source_base < @source_size
      }
    } by {
      only_inside_is_mapped(@model, reference)
    }

    return false
  }

  @find_runs(edit batch)
  is_stored = match @target_width {
    :narrow => @store_all(batch, :narrow, edit target)
    :wide => @store_all(batch, :wide, edit target)
  }

  batch.clear()
  is_stored
}

pub spec fn Reference.new_address(self, model: Model) -> Int? {
  model.new_address(@address, @record)
}

pub spec fn Reference.covers(self, model: Model, at: Int) -> Bool {
  @destination <= at < @destination + model.from.other().long_size
}

// Each byte is one of a reference's new address, or else it's as it was.
pub spec fn are_stored(model: Model, references: [Reference], before: [u8], after: [u8]) -> Bool {
  after.size == before.size and every at in 0..after.size {
    (after[at] == before[at] and every reference in references { not reference.covers(model, at) })
      or any reference in references {
        reference.covers(model, at)
          and reference.new_address(model) is some(address)
          and 0 <= address < 1 << model.from.other().bits
          and after[at] == byte_of(address, at - reference.destination)
      }
  }
}

// Returns false if an address is outside the file.
inline fn AddressMap.find_offsets(self, edit batch: Batch) -> Bool {
  claim batch.references == old batch.references
  claim result
    == every reference in batch.references { 0 <= reference.address - @source_base < @source_size }
  claim if result { @has_offsets(batch) }

  // Rows of 64 bytes also get `relocate_all` a version for AVX-512, whose searches are shorter.
  var outside = [u64(0); 8]
  for first in 0..batch.count by 8 {
    invariant every i in 0..min(first, batch.count) {
      batch.offsets[i] == @capped_offset(batch.addresses[i]) and batch.offsets[i] <= outside[i % 8]
    }

    invariant every k in 0..8 {
      outside[k] == 0
        or any i in 0..batch.count { outside[k] == @capped_offset(batch.addresses[i]) }
    }

    // An address below the base wraps around to an offset beyond the end.
    var row = [u64(0); 8]
    for k in 0..8 {
      row[k] = min(batch.addresses[first + k] -% @source_base, u64(@source_size))
    }

    prove every k in 0..8 { row[k] == @capped_offset(batch.addresses[first + k]) }
    for k in 0..8 { batch.offsets[first + k] = Size(row[k]) }
    for k in 0..8 {
      outside[k] = max(outside[k], if first + k < batch.count { row[k] } else { 0 })
    }
  }

  batch.count == 0 or outside.all(offset => offset < u64(@source_size))
}

inline fn AddressMap.find_runs(self, edit batch: Batch) {
  proved require @has_offsets(batch)
  claim batch.references == old batch.references and @has_runs(batch)

  spec offsets = batch.offsets
  spec tiling = @model.tiling
  for i in 0..batch.count {
    invariant every j in 0..i { batch.blocks[j] == tiling.run_at(offsets[j]) / block_size }

    proof run_is_in_its_block(self, offsets[i])
    batch.blocks[i] = @pages.block_at(@blocks, batch.offsets[i])
  }

  for i in 0..prefetch_distance { @blocks.prefetch(batch.blocks[i]) }
  for i in 0..batch.count {
    invariant every j in 0..i {
      @is_code_for(offsets[j], batch.offsets[j], batch.codes[j], batch.block_targets[j])
    }

    proof run_is_in_its_block(self, offsets[i])
    @blocks.prefetch(batch.blocks[i + prefetch_distance])
    block = @blocks[batch.blocks[i]]
    batch.offsets[i] -= block.start.source
    batch.codes[i] = block.code_at(batch.offsets[i], @packing)
    batch.block_targets[i] = block.start.target
  }

  for i in 0..batch.count {
    start = @packing.offset_in(batch.codes[i])
    batch.shapes[i] = @packing.shape_in(batch.codes[i])
    batch.in_runs[i] = batch.offsets[i] - start.source
    batch.run_targets[i] = batch.block_targets[i] + start.target
  }
}

// Finding the runs has refused any file whose new addresses are too large for the target.
inline fn AddressMap.store_all(self, batch: Batch, width: Width, edit target: [u8]) -> Bool {
  proved require @has_runs(batch) and width == @target_width
  claim result == every reference in batch.references { reference.new_address(@model) is not none }
  claim if result { are_stored(@model, batch.references, old target, target) }

  for i in 0..batch.count {
    invariant are_stored(@model, batch.references[..i], old target, target)

    offset = @new_offset(batch, i) else return false
    store(edit target, batch.destinations[i], @target_base + u64(offset), width)
  }

  true
}

// Returns the offset in the target that one of the references leads to.
inline fn AddressMap.new_offset(self, batch: Batch, i: Int) -> Int? {
  proved require @has_runs(batch) and 0 <= i < batch.count
  claim if result is some(offset) {
    batch.references[i].new_address(@model) == @target_base + offset
  } else {
    batch.references[i].new_address(@model) is none
  }

  (item, wanted) = (@items[batch.shapes[i]], batch.wanted[i])
  (position, in_item) = item.locate(batch.in_runs[i])
  proof address_is_in_run(
    self,
    batch.references[i],
    batch.shapes[i],
    batch.in_runs[i],
    batch.run_targets[i],
  )
  proof moves_give_offsets(item, @model.tiling.shapes[batch.shapes[i]], in_item, wanted)
  moved = try item.moves.get(in_item)
  if moved.kind & wanted.mask != wanted.kind { return none }

  batch.run_targets[i] + position * item.target_size + moved.offset
}

pub inline fn store(edit target: [u8], at: Size, address: u64, width: Width) {
  claim address < 1 << width.bits and is_stored_at(old target, target, at, address, width.long_size)

  if width is :narrow {
    target.store_le32(at, u32(address))
  } else {
    target.store_le64(at, address)
  }
}
