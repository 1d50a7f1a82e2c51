// Why searching the runs by an offset in either file finds the one field that starts there.
part of runs

spec fn is_well_made(tiling: Tiling, from: Width) -> Bool {
  tiling.is_sound() and every shape in tiling.shapes { shape.is_sound(from) }
}

spec fn holds_offset(tiling: Tiling, item: Anchor, side: Side, offset: Int) -> Bool {
  tiling.has(item)
    and 0 <= item.shape < tiling.shapes.size
    and 0 <= offset - item.start.on(side) < tiling.shapes[item.shape].size.on(side)
}

proof fn fields_are_inside(tiling: Tiling, from: Width) {
  require is_well_made(tiling, from)
  claim every place: Place {
    if is_field(tiling, place) {
      place.offset.source < tiling.end.source and place.offset.target < tiling.end.target
    }
  } by {
    spec position = tiling.run_at(place.offset.source)
    if tiling.item_at(place.offset.source) is some(item) {
      item_is_inside(tiling, position, item)
      runs_are_sorted(tiling, position + 1, tiling.runs.size)
    }
  }
}

proof fn offset_is_in_item(
  tiling: Tiling,
  from: Width,
  position: Int,
  side: Side,
  offset: Int,
  item: Anchor,
) {
  require is_well_made(tiling, from), 0 <= position < tiling.runs.size
  require tiling.start_of(position).on(side) <= offset < tiling.start_of(position + 1).on(side)

  spec run = tiling.runs[position]

  require 0 <= run.shape < tiling.shapes.size

  spec size = tiling.shapes[run.shape].size
  spec earlier = (offset - run.start.on(side)) / size.on(side)

  require item == Anchor { start: run.start.after(earlier, size), shape: run.shape }

  claim holds_offset(tiling, item, side, offset)
}

// The fields that start at an offset are slots of the item that has it.
proof fn fields_are_slots(tiling: Tiling, from: Width, item: Anchor, side: Side, offset: Int) {
  require is_well_made(tiling, from), holds_offset(tiling, item, side, offset)

  spec shape = tiling.shapes[item.shape]
  claim every place: Place {
    if place.offset.on(side) == offset {
      is_field(tiling, place) == any slot in shape.slots { place.is_slot(item, shape, slot) }
    }
  } by {
    item_at_is_the_one(tiling, item, place.offset.source)
    if tiling.item_at(place.offset.source) is some(other) {
      item_at_is_the_one(tiling, other, place.offset.source)
      items_never_overlap(tiling, item, other)
    }
  }
}
