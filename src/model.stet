// The plain conversion that the fast one is proved to match. This is only for proofs.
import ./blocks { Anchor }
import ./longs { fits, is_long }
import ./pairs { Point }
import ./plan { Plan }
import ./schema { Marker, TypeId, Width }
import ./shapes { Shape, Slot }
import ./shuffle { extended_byte }
import ./tiling { Tiling, item_at_is_the_one }

pub spec data Model {
  from: Width,
  source_base: Int,
  target_base: Int,
  markers: List<Marker>,
  tiling: Tiling,
}

pub spec fn model_of(plan: Plan, tiling: Tiling) -> Model {
  Model {
    from: plan.source.width,
    source_base: plan.source.base,
    target_base: plan.target.base,
    markers: plan.schema.markers,
    tiling,
  }
}

// Returns one byte of a little-endian number.
pub spec fn byte_of(number: Int, byte: Int) -> Int {
  if 0 <= byte < 8 { (number >> (8 * byte)) % 256 } else { 0 }
}

// Whether a reference to this type of record, or with none to anything, may lead to a field.
pub spec fn may_reach(record: TypeId?, shape: Shape, slot: Slot) -> Bool {
  record is none or (slot.offset.source == 0 and shape.starts == record)
}

// Returns where the field that starts at an offset in an item moves to.
pub spec fn new_offset(shape: Shape, in_item: Int, record: TypeId?) -> Int? {
  slot = try shape.slots.first_where(each => each.offset.source == in_item)
  if may_reach(record, shape, slot) { slot.offset.target } else { none }
}

pub spec fn Model.new_address(self, address: Int, record: TypeId?) -> Int? {
  opaque
  if address == 0 { return 0 }
  offset = address - @source_base
  item = try @tiling.item_at(offset)
  moved = try new_offset(try @tiling.shapes.get(item.shape), offset - item.start.source, record)
  @target_base + item.start.target + moved
}

// The address of any field of any item becomes that of the same field of the same item.
pub proof fn references_keep_their_fields(
  model: Model,
  item: Anchor,
  shape: Shape,
  slot: Slot,
  record: TypeId?,
) {
  require model.tiling.is_sound(),
    model.tiling.has(item),
    model.tiling.shapes.get(item.shape) == shape
  require shape.is_sound(model.from), shape.slots.has(slot)

  spec address = model.source_base + item.start.source + slot.offset.source
  claim if address != 0 and may_reach(record, shape, slot) {
    model.new_address(address, record) == model.target_base + item.start.target + slot.offset.target
  }

  item_at_is_the_one(model.tiling, item, address - model.source_base)
}

// No other address is accepted, apart from null.
pub proof fn other_references_are_refused(model: Model, address: Int, record: TypeId?) {
  require model.tiling.is_sound(), address != 0, model.new_address(address, record) is not none
  claim any item: Anchor {
    model.tiling.has(item)
      and model.tiling.shapes.get(item.shape) is some(shape)
      and any slot in shape.slots {
        address == model.source_base + item.start.source + slot.offset.source
          and may_reach(record, shape, slot)
      }
  }

  if model.tiling.item_at(address - model.source_base) is some(item) {
    item_at_is_the_one(model.tiling, item, address - model.source_base)
  }
}

// Returns a number's bits in a reference of this width, without a sign.
pub spec fn unsigned(number: Int, width: Width) -> Int {
  if number >= 0 {
    number
  } else if width is :narrow {
    number + (1 << 32)
  } else {
    number + (1 << 64)
  }
}

// Whether the value is the marker or an address, and those two are alike in just one of the files.
pub spec fn Model.confuses(self, marker: Int, value: Int, record: TypeId?) -> Bool {
  (before, after) = (unsigned(marker, @from), unsigned(marker, @from.other()))
  any address: u64 {
    @new_address(address, record) is some(moved)
      and (value == before or value == address)
      and (address == before) != (moved == after)
  }
}

// Returns what a reference holds once it's converted, or none if it's refused.
pub spec fn Model.new_value(self, value: Int, record: TypeId?) -> Int? {
  opaque

  claim if value == 0 { result == 0 }

  if any marker in @markers { @confuses(marker, value, record) } { return none }
  marker = @markers.first_where(each => unsigned(each, @from) == value)
    else return @new_address(value, record)
  unsigned(marker, @from.other())
}

// A reference holds a marker afterward exactly if it held that marker before.
pub proof fn markers_stay_themselves(model: Model, value: u64, record: TypeId?, marker: Marker) {
  require model.markers.has(marker)
  require every a in model.markers {
    every b in model.markers { a == b or unsigned(a, :narrow) != unsigned(b, :narrow) }
  }

  claim if model.new_value(value, record) is some(new) {
    (new == unsigned(marker, model.from.other())) == (value == unsigned(marker, model.from))
  }
}

// Whatever the markers are, an address is relocated or refused, and never just kept. A value that
// leads nowhere is only accepted if it's a marker, and then it still leads nowhere.
pub proof fn markers_redirect_nothing(model: Model, value: u64, record: TypeId?) {
  claim if model.new_value(value, record) is some(new) {
    if model.new_address(value, record) is some(moved) {
      new == moved
    } else {
      (any marker in model.markers { value == unsigned(marker, model.from) })
        and every address: u64 { model.new_address(address, record) != new }
    }
  }
}

// A marker is accepted if it's no address in either file, and so is an address that's no marker in
// either file.
pub proof fn only_clashes_are_refused(model: Model, value: u64, record: TypeId?) {
  spec (from, to) = (model.from, model.from.other())
  claim if model.new_address(value, record) is some(moved) {
    model.new_value(value, record) == moved or any marker in model.markers {
      unsigned(marker, from) == value or unsigned(marker, to) == moved
    }
  } else {
    (model.new_value(value, record) is not none)
      == ((any marker in model.markers { unsigned(marker, from) == value })
        and every marker in model.markers {
          unsigned(marker, from) != value
            or every address: u64 { model.new_address(address, record) != unsigned(marker, to) }
        })
  }
}

// Returns the long, ulong or reference at an offset in the source, without a sign.
pub spec fn Model.word_at(self, source: [u8], at: Int) -> u64? {
  if at < 0 or at + @from.long_size > source.size { return none }
  if @from is :narrow { u64(source.load_le32(at)) } else { source.load_le64(at) }
}

// Whether the field at `start` in the source can be converted, and then has this byte at `at`.
pub spec fn Model.is_field_byte(
  self,
  slot: Slot,
  source: [u8],
  start: Int,
  at: Int,
  byte: Int,
) -> Bool {
  if start < 0 or start + slot.scalar.size(@from) > source.size { return false }
  if slot.scalar is :ref {
    value = @word_at(source, start) else return false
    moved = @new_value(value, slot.points_to) else return false
    return 0 <= moved < 1 << @from.other().bits and byte == byte_of(moved, at)
  }

  if is_long(slot) and @from is :wide and not fits(slot.scalar, source.load_le64(start)) {
    return false
  }

  byte == extended_byte(slot.scalar, @from, source, start, at)
}

// Whether the slots at `start` in the source have this byte at `at` in the target. Padding is 0.
pub spec fn Model.is_converted(
  self,
  slots: [Slot],
  source: [u8],
  start: Int,
  at: Int,
  byte: Int,
) -> Bool {
  (every slot in slots {
    if slot.covers(@from, at) {
      @is_field_byte(slot, source, start + slot.offset.source, at - slot.offset.target, byte)
    }
  }) and (byte == 0 or any slot in slots { slot.covers(@from, at) })
}

// A piece of the file, as the model sees it. It begins at `start`, and has the bytes `source`.
pub spec data ModelPiece { model: Model, start: Point, source: List<u8> }

// Whether the piece's output has this byte at an offset.
pub spec fn ModelPiece.gives(self, at: Int, byte: Int) -> Bool {
  opaque
  any item: Anchor {
    @model.tiling.has(item) and @item_gives(item.seen_from(@start), at, byte)
  }
}

pub spec fn ModelPiece.item_gives(self, item: Anchor, at: Int, byte: Int) -> Bool {
  shape = @model.tiling.shapes.get(item.shape) else return false
  0 <= at - item.start.target < shape.size.target
    and @model.is_converted(shape.slots, @source, item.start.source, at - item.start.target, byte)
}

// A long or a ulong whose bytes are all converted has the value that it had.
pub proof fn longs_keep_their_values(model: Model, slot: Slot, source: [u8], target: [u8]) {
  require is_long(slot),
    source.size == model.from.long_size,
    target.size == model.from.other().long_size
  require every at, byte in target { model.is_field_byte(slot, source, 0, at, byte) }

  spec narrow = if model.from is :narrow { source.load_le32(0) } else { target.load_le32(0) }
  spec wide = if model.from is :narrow { target.load_le64(0) } else { source.load_le64(0) }
  claim if slot.scalar is :long { Int(i32.wrap(narrow)) == Int.wrap(wide) } else { narrow == wide }
}
