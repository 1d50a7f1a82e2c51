// The plain conversion that the fast one is proved to match. This is only for proofs.
import ./blocks { Mark }
import ./plan { Plan, Shape, Slot }
import ./schema { TypeId, Width }
import ./tiling { Tiling, item_at_is_the_one }

pub spec data Model { from: Width, source_base: Int, target_base: Int, tiling: Tiling }

pub spec fn model_of(plan: Plan, tiling: Tiling) -> Model {
  Model {
    from: plan.source.width,
    source_base: plan.source.base,
    target_base: plan.target.base,
    tiling,
  }
}

// Returns one byte of a little-endian number.
pub spec fn byte_of(number: Int, byte: Int) -> Int {
  if 0 <= byte < 8 { (number >> (8 * byte)) % 256 } else { 0 }
}

// Whether a reference to this type of record, or with none to anything, may lead to a field.
pub spec fn may_reach(record: TypeId?, shape: Shape, slot: Slot) -> Bool {
  record is none or (slot.offset.source == 0 and shape.starts == record)
}

// Returns where the field that starts at an offset in an item moves to.
pub spec fn new_offset(shape: Shape, in_item: Int, record: TypeId?) -> Int? {
  slot = try shape.slots.first_where(each => each.offset.source == in_item)
  if may_reach(record, shape, slot) { slot.offset.target } else { none }
}

pub spec fn Model.new_address(self, address: Int, record: TypeId?) -> Int? {
  opaque
  if address == 0 { return 0 }
  offset = address - @source_base
  item = try @tiling.item_at(offset)
  moved = try new_offset(try @tiling.shapes.get(item.shape), offset - item.start.source, record)
  @target_base + item.start.target + moved
}

// The address of any field of any item becomes that of the same field of the same item.
pub proof fn references_keep_their_fields(
  model: Model,
  item: Mark,
  shape: Shape,
  slot: Slot,
  record: TypeId?,
) {
  require model.tiling.is_sound(),
    model.tiling.has(item),
    model.tiling.shapes.get(item.shape) == shape
  require shape.is_sound(model.from), shape.slots.has(slot)

  spec address = model.source_base + item.start.source + slot.offset.source
  claim if address != 0 and may_reach(record, shape, slot) {
    model.new_address(address, record) == model.target_base + item.start.target + slot.offset.target
  }

  item_at_is_the_one(model.tiling, item, address - model.source_base)
}

// No other address is accepted, apart from null.
pub proof fn other_references_are_refused(model: Model, address: Int, record: TypeId?) {
  require model.tiling.is_sound(), address != 0, model.new_address(address, record) is not none
  claim any item: Mark {
    model.tiling.has(item)
      and model.tiling.shapes.get(item.shape) is some(shape)
      and any slot in shape.slots {
        address == model.source_base + item.start.source + slot.offset.source
          and may_reach(record, shape, slot)
      }
  }

  if model.tiling.item_at(address - model.source_base) is some(item) {
    item_at_is_the_one(model.tiling, item, address - model.source_base)
  }
}
