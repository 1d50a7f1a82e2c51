// Maps the address of a record or a field in the source to its address in the target.
import hint
import ./blocks { Block, Packing }
import ./pages { Pages }
import ./plan { Plan, Shape }
import ./runs { Runs }
import ./schema { TypeId, Width }

const prefetch_distance = 32  // This counts references.

// What starts at a byte of an item. The low bit is set if it's a field, and the rest are 0 unless
// it's a record's tag.
type Kind = u32

fn kind_of_field(starts: TypeId?) -> Kind {
  if starts is some(id) { u32(id) * 2 + 3 } else { 1 }
}

// What a reference may lead to. It's tested without a branch on whether it names a record type.
pub data Wanted { mask: u32 = 0, kind: Kind = 0 }

pub fn Wanted.new(record: TypeId?) -> Wanted {
  Wanted { mask: if record is none { 1 } else { u32.max_value() }, kind: kind_of_field(record) }
}

// `offset` is where the field is in the target's item.
data Move { kind: Kind = 0, offset: u32 = 0 }

// `moves` has each byte of an item in the source, up to the start of its last field.
data Item { source_size: Size, target_size: Size, reciprocal: u64, moves: List<Move> }

fn Item.new(shape: Shape) -> Item {
  var moves = List<Move>()
  for slot in shape.slots {
    moves.grow_to(slot.offset.source, Move {})
    starts = if moves.is_empty() { shape.starts } else { none }
    moves.push(Move { kind: kind_of_field(starts), offset: u32(slot.offset.target) })
  }

  Item {
    source_size: shape.size.source,
    target_size: shape.size.target,
    reciprocal: u64.max_value() / u64(shape.size.source),
    moves,
  }
}

// Divides an offset in a run by the item's size, and returns the quotient and the remainder.
inline fn Item.locate(self, in_run: Size) -> (Int, Int) {
  position = Int(u64(in_run + 1).mul_high(@reciprocal))
  in_item = in_run - position * @source_size
  if in_item < @source_size { return (position, in_item) }

  // The estimate is one too low, which takes a run of gigabytes of large items.
  hint.cold_path()
  (position + 1, in_item - @source_size)
}

pub type AddressMap {
  source_base: u64,
  target_base: u64,
  source_size: Size,
  target_width: Width,
  packing: Packing,
  blocks: [Block],
  pages: Pages,
  items: List<Item>,  // This is indexed by ShapeId.
}

pub fn AddressMap.new(plan: Plan, runs: Runs) -> AddressMap {
  AddressMap {
    source_base: plan.source.base,
    target_base: plan.target.base,
    source_size: runs.size().source,
    target_width: plan.target.width,
    packing: runs.packing,
    blocks: runs.blocks,
    pages: Pages(runs.blocks),
    items: plan.shapes.map(shape => Item(shape)),
  }
}

// Returns none unless the address is null, or is the start of a field. If a record type is
// `wanted`, that field has to be the tag of such a record.
pub fn AddressMap.relocate(self, address: u64, wanted: TypeId?) -> u64? {
  if address == 0 { return 0 }

  offset = try @offset_of(address)
  @relocate_in(@blocks[@pages.block_at(@blocks, offset)], offset, Wanted(wanted))
}

// A reference that isn't null, and is to be stored `at` an offset. `relocate_all` fills in the
// rest.
pub data Reference { address: u64 = 0, at: Size = 0, wanted: Wanted = Wanted {}, block: Int = 0 }

// Stores each reference's new address in the target, or returns false if one leads nowhere.
//
// A distant reference misses the cache twice, for its page and then for its block. Each has a loop
// of its own, in which the misses of many references overlap.
pub fn AddressMap.relocate_all(self, edit references: [Reference], edit target: [u8]) -> Bool {
  @find_blocks(edit references) and @store_all(references, edit target)
}

simd fn AddressMap.find_blocks(self, edit references: [Reference]) -> Bool {
  for i in 0..references.size {
    if i + prefetch_distance < references.size {
      @pages.prefetch(references[i + prefetch_distance].address -% @source_base)
    }

    offset = @offset_of(references[i].address) else return false
    references[i].block = @pages.block_at(@blocks, offset)
  }

  true
}

simd fn AddressMap.store_all(self, references: [Reference], edit target: [u8]) -> Bool {
  for reference in references.first_items(prefetch_distance) { @blocks.prefetch(reference.block) }
  for i, reference in references {
    if i + prefetch_distance < references.size {
      @blocks.prefetch(references[i + prefetch_distance].block)
    }

    offset = Size(reference.address - @source_base)
    address = @relocate_in(@blocks[reference.block], offset, reference.wanted) else return false
    match @target_width {
      // Finding the runs has refused any file with an address that's too large.
      :narrow => target.store_le32(reference.at, u32(address))
      :wide => target.store_le64(reference.at, address)
    }
  }

  true
}

inline fn AddressMap.offset_of(self, address: u64) -> Size? {
  if address < @source_base or address - @source_base >= u64(@source_size) { return none }
  Size(address - @source_base)
}

inline fn AddressMap.relocate_in(self, block: Block, offset: Size, wanted: Wanted) -> u64? {
  in_block = offset - block.start.source
  run = block.run_at(in_block, @packing)
  item = @items[run.shape]
  (position, in_item) = item.locate(in_block - run.start.source)
  moved = try item.moves.get(in_item)
  if moved.kind & wanted.mask != wanted.kind { return none }

  start = block.start.target + run.start.target + position * item.target_size
  @target_base + u64(start + moved.offset)
}
