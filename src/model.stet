// The plain conversion that the fast one is proved to match. This is only for proofs.
import ./blocks { Mark }
import ./longs { fits, is_long }
import ./plan { Plan, Point, Shape, Slot }
import ./schema { TypeId, Width }
import ./shuffle { extended_byte }
import ./tiling { Tiling, item_at_is_the_one }

pub spec data Model { from: Width, source_base: Int, target_base: Int, tiling: Tiling }

pub spec fn model_of(plan: Plan, tiling: Tiling) -> Model {
  Model {
    from: plan.source.width,
    source_base: plan.source.base,
    target_base: plan.target.base,
    tiling,
  }
}

// Returns one byte of a little-endian number.
pub spec fn byte_of(number: Int, byte: Int) -> Int {
  if 0 <= byte < 8 { (number >> (8 * byte)) % 256 } else { 0 }
}

// Whether a reference to this type of record, or with none to anything, may lead to a field.
pub spec fn may_reach(record: TypeId?, shape: Shape, slot: Slot) -> Bool {
  record is none or (slot.offset.source == 0 and shape.starts == record)
}

// Returns where the field that starts at an offset in an item moves to.
pub spec fn new_offset(shape: Shape, in_item: Int, record: TypeId?) -> Int? {
  slot = try shape.slots.first_where(each => each.offset.source == in_item)
  if may_reach(record, shape, slot) { slot.offset.target } else { none }
}

pub spec fn Model.new_address(self, address: Int, record: TypeId?) -> Int? {
  opaque
  if address == 0 { return 0 }
  offset = address - @source_base
  item = try @tiling.item_at(offset)
  moved = try new_offset(try @tiling.shapes.get(item.shape), offset - item.start.source, record)
  @target_base + item.start.target + moved
}

// The address of any field of any item becomes that of the same field of the same item.
pub proof fn references_keep_their_fields(
  model: Model,
  item: Mark,
  shape: Shape,
  slot: Slot,
  record: TypeId?,
) {
  require model.tiling.is_sound(),
    model.tiling.has(item),
    model.tiling.shapes.get(item.shape) == shape
  require shape.is_sound(model.from), shape.slots.has(slot)

  spec address = model.source_base + item.start.source + slot.offset.source
  claim if address != 0 and may_reach(record, shape, slot) {
    model.new_address(address, record) == model.target_base + item.start.target + slot.offset.target
  }

  item_at_is_the_one(model.tiling, item, address - model.source_base)
}

// No other address is accepted, apart from null.
pub proof fn other_references_are_refused(model: Model, address: Int, record: TypeId?) {
  require model.tiling.is_sound(), address != 0, model.new_address(address, record) is not none
  claim any item: Mark {
    model.tiling.has(item)
      and model.tiling.shapes.get(item.shape) is some(shape)
      and any slot in shape.slots {
        address == model.source_base + item.start.source + slot.offset.source
          and may_reach(record, shape, slot)
      }
  }

  if model.tiling.item_at(address - model.source_base) is some(item) {
    item_at_is_the_one(model.tiling, item, address - model.source_base)
  }
}

// Returns the long, ulong or reference at an offset in the source, without a sign.
pub spec fn Model.word_at(self, source: [u8], at: Int) -> u64? {
  if at < 0 or at + @from.long_size > source.size { return none }
  if @from is :narrow { u64(source.load_le32(at)) } else { source.load_le64(at) }
}

// Whether the field at `start` in the source can be converted, and then has this byte at `at`.
pub spec fn Model.is_field_byte(
  self,
  slot: Slot,
  source: [u8],
  start: Int,
  at: Int,
  byte: Int,
) -> Bool {
  if start < 0 or start + slot.scalar.size(@from) > source.size { return false }
  if slot.scalar is :ref {
    address = @word_at(source, start) else return false
    moved = @new_address(address, slot.points_to) else return false
    return 0 <= moved < 1 << @from.other().bits and byte == byte_of(moved, at)
  }

  if is_long(slot) and @from is :wide and not fits(slot.scalar, source.load_le64(start)) {
    return false
  }

  byte == extended_byte(slot.scalar, @from, source, start, at)
}

// Whether the slots at `start` in the source have this byte at `at` in the target. Padding is 0.
pub spec fn Model.is_converted(
  self,
  slots: [Slot],
  source: [u8],
  start: Int,
  at: Int,
  byte: Int,
) -> Bool {
  (every slot in slots {
    if slot.covers(@from, at) {
      @is_field_byte(slot, source, start + slot.offset.source, at - slot.offset.target, byte)
    }
  }) and (byte == 0 or any slot in slots { slot.covers(@from, at) })
}

// A part of the file that's converted by itself. It begins at `start`, and has the bytes `source`.
pub spec data Part { model: Model, start: Point, source: List<u8> }

// Whether the part's output has this byte at an offset.
pub spec fn Part.gives(self, at: Int, byte: Int) -> Bool {
  opaque
  any item: Mark {
    @model.tiling.has(item) and @item_gives(item.seen_from(@start), at, byte)
  }
}

pub spec fn Part.item_gives(self, item: Mark, at: Int, byte: Int) -> Bool {
  shape = @model.tiling.shapes.get(item.shape) else return false
  0 <= at - item.start.target < shape.size.target
    and @model.is_converted(shape.slots, @source, item.start.source, at - item.start.target, byte)
}

// A long or a ulong whose bytes are all converted has the value that it had.
pub proof fn longs_keep_their_values(model: Model, slot: Slot, source: [u8], target: [u8]) {
  require is_long(slot),
    source.size == model.from.long_size,
    target.size == model.from.other().long_size
  require every at, byte in target { model.is_field_byte(slot, source, 0, at, byte) }

  spec narrow = if model.from is :narrow { source.load_le32(0) } else { target.load_le32(0) }
  spec wide = if model.from is :narrow { target.load_le64(0) } else { source.load_le64(0) }
  claim if slot.scalar is :long { Int(i32.wrap(narrow)) == Int.wrap(wide) } else { narrow == wide }
}
