// Why shuffling a piece's groups in order, and relocating its references later, gives each byte of
// the plain conversion.
part of conversion

spec fn Link.is_for(self, slot: Slot) -> Bool {
  slot.scalar is :ref
    and @source == slot.offset.source
    and @target == slot.offset.target
    and @wanted.record == slot.points_to
}

spec fn are_links_for(links: [Link], slots: [Slot]) -> Bool {
  (every slot in slots {
    slot.scalar is not :ref or any link in links { link.is_for(slot) }
  })
    and (every link in links {
      any slot in slots { link.is_for(slot) }
    })
    and (every j in 0..links.size {
      every i in 0..j { links[i].source < links[j].source }
    })
}

spec fn Recipe.slots(self) -> [Slot] { @shuffle.slots }

// Its parts are all for the same slots.
spec fn Recipe.is_sound(self, from: Width) -> Bool {
  are_laid_out(@slots(), from, @group_size)
    and are_links_for(@links, @slots())
    and @shuffle.from == from
    and @shuffle.target_size == @group_size.target
    and (from is :narrow or @range_check.slots == @slots())
}

spec fn Recipe.is_for(self, shape: Shape, from: Width) -> Bool {
  shape.is_sound(from)
    and @is_sound(from)
    and is_multiple(@group_size.point(), shape.size)
    and shape.repeats_as(@slots(), @group_size.source / shape.size.source)
}

spec fn Conversion.can_hold(self, piece: Piece, source: [u8]) -> Bool {
  @runs.tiling.is_boundary(piece.first_run, piece.start.point())
    and @runs.tiling.is_boundary(piece.last_run, piece.end.point())
    and piece.end.source - piece.start.source < source.size
}

// Between two points of the part, there are whole items of this run.
spec fn are_items(part: Part, position: Int, at: Point, end: Point) -> Bool {
  tiling = part.model.tiling
  run = tiling.runs.get(position) else return false
  shape = tiling.shapes.get(run.shape) else return false
  is_multiple(part.start.plus(at).minus(run.start), shape.size)
    and is_multiple(end.minus(at), shape.size)
    and part.start.source + end.source <= tiling.start_of(position + 1).source
    and 0 <= at.source
    and end.source <= part.source.size
    and shape.size.target > 0
}

proof fn no_items_are_left(part: Part, position: Int, at: Point, end: Point) {
  require are_items(part, position, at, end), at.target >= end.target
  claim at == end
}

// The recipe's first `size` bytes are whole slots, and converting those gives the part's bytes.
spec fn is_group(part: Part, recipe: Recipe, at: Point, size: Pair) -> Bool {
  recipe.is_sound(part.model.from)
    and size.is_within(recipe.group_size)
    and 0 <= at.source
    and at.source + size.source <= part.source.size
    and (every slot in recipe.slots() {
      slot.ends_by(part.model.from, size) or size.is_within(slot.offset)
    })
    and every offset in 0..size.target {
      every byte: Int {
        if part.model.is_converted(recipe.slots(), part.source, at.source, offset, byte) {
          part.gives(at.target + offset, byte)
        }
      }
    }
}

proof fn group_is_items(
  part: Part,
  position: Int,
  recipe: Recipe,
  at: Point,
  end: Point,
  size: Pair,
) {
  require are_items(part, position, at, end)

  spec run = part.model.tiling.runs[position]
  spec shape = part.model.tiling.shapes[run.shape]

  require recipe.is_for(shape, part.model.from)
  require size.source == min(recipe.group_size.source, end.source - at.source)
  require size.target == min(recipe.group_size.target, end.target - at.target)

  claim is_group(part, recipe, at, size) and are_items(part, position, at.plus(size.point()), end)

  multiples_add(recipe.group_size.point(), end.minus(at), shape.size)
  multiples_add(part.start.plus(at).minus(run.start), size.point(), shape.size)

  spec items = recipe.group_size.source / shape.size.source
  prove every slot in recipe.slots() {
    slot.ends_by(part.model.from, size) or size.is_within(slot.offset)
  } by {
    no_slot_is_cut(shape, part.model.from, slot, items, size)
  }

  prove every offset in 0..size.target {
    every byte: Int {
      if part.model.is_converted(recipe.slots(), part.source, at.source, offset, byte) {
        part.gives(at.target + offset, byte)
      }
    }
  } by {
    group_gives_byte(part, position, recipe, at, end, offset, byte)
  }
}

proof fn no_slot_is_cut(shape: Shape, from: Width, later: Slot, items: Int, size: Pair) {
  require shape.is_sound(from), is_multiple(size.point(), shape.size)
  require any item in 0..items {
    any slot in shape.slots { slot.repeats_as(later, shape.size, item) }
  }

  claim later.ends_by(from, size) or size.is_within(later.offset)
}

proof fn group_gives_byte(
  part: Part,
  position: Int,
  recipe: Recipe,
  at: Point,
  end: Point,
  offset: Int,
  byte: Int,
) {
  require are_items(part, position, at, end)

  spec run = part.model.tiling.runs[position]
  spec shape = part.model.tiling.shapes[run.shape]

  require recipe.is_for(shape, part.model.from),
    0 <= offset < min(recipe.group_size.target, end.target - at.target)
  require part.model.is_converted(recipe.slots(), part.source, at.source, offset, byte)

  claim part.gives(at.target + offset, byte)

  spec earlier = offset / shape.size.target
  spec distance = Point {}.after(earlier, shape.size)
  spec items = recipe.group_size.source / shape.size.source
  spec item = Mark { start: part.start.plus(at).plus(distance), shape: run.shape }
  multiples_add(part.start.plus(at).minus(run.start), distance, shape.size)
  prove part.model.tiling.has(item)
  item_is_converted(part, shape, recipe.slots(), items, earlier, at.source, offset, byte)
}

// A byte of a group is a byte of one of its items.
proof fn item_is_converted(
  part: Part,
  shape: Shape,
  group: [Slot],
  items: Int,
  earlier: Int,
  start: Int,
  offset: Int,
  byte: Int,
) {
  spec in_item = offset - earlier * shape.size.target

  require shape.is_sound(part.model.from),
    shape.repeats_as(group, items),
    0 <= earlier < items,
    0 <= in_item < shape.size.target
  require part.model.is_converted(group, part.source, start, offset, byte)

  claim part.model.is_converted(
    shape.slots,
    part.source,
    start + earlier * shape.size.source,
    in_item,
    byte,
  )

  prove every slot in shape.slots {
    any later in group { slot.repeats_as(later, shape.size, earlier) }
  }

  prove every later in group {
    if later.covers(part.model.from, offset) {
      any slot in shape.slots { slot.covers(part.model.from, in_item) }
    }
  }
}

// A byte is in hand if it's right, or if it will be stored later.
spec fn is_in_hand(part: Part, references: [Reference], at: Int, byte: Int) -> Bool {
  part.gives(at, byte) or any reference in references { reference.covers(part.model, at) }
}

// Storing this new value for a reference, if there is one, gives the right bytes.
spec fn is_fit(part: Part, reference: Reference, new_value: Int?) -> Bool {
  moved = new_value else return true
  not 0 <= moved < 1 << part.model.from.other().bits
    or every at in reference.destination
        ..reference.destination + part.model.from.other().long_size {
          part.gives(at, byte_of(moved, at - reference.destination))
        }
}

spec fn are_fit(part: Part, references: [Reference]) -> Bool {
  every reference in references { is_fit(part, reference, reference.new_address(part.model)) }
}

spec fn is_under_way(part: Part, target: [u8], references: [Reference], done: Int) -> Bool {
  done <= target.size
    and are_fit(part, references)
    and every at in 0..done { is_in_hand(part, references, at, target[at]) }
}

spec fn Link.reference(self, part: Part, at: Point) -> Reference {
  Reference {
    address: part.model.word_at(part.source, at.source + @source) else 0,
    record: @wanted.record,
    destination: at.target + @target,
  }
}

// Whether a byte belongs to this link, which is in the group and isn't null.
spec fn Link.awaits(self, part: Part, at: Point, size: Pair, byte: Int) -> Bool {
  @source < size.source
    and @reference(part, at).address != 0
    and @reference(part, at).covers(part.model, byte)
}

proof fn link_is_fit(part: Part, recipe: Recipe, at: Point, size: Pair, link: Link) {
  require is_group(part, recipe, at, size), recipe.links.has(link), link.source < size.source

  spec reference = link.reference(part, at)
  claim is_fit(part, reference, part.model.new_value(reference.address, reference.record))
    and at.source + link.source + part.model.from.long_size <= part.source.size
}

// After the shuffle and the range check, only the references that aren't null are left to do.
proof fn shuffle_leaves_references(
  part: Part,
  recipe: Recipe,
  group: [u8],
  at: Point,
  size: Pair,
  output: [u8],
) {
  require is_group(part, recipe, at, size), size.source < group.size, size.target <= output.size
  require every i in 0..size.source { group[i] == part.source[at.source + i] }
  require every offset in 0..size.target {
    is_shuffled(recipe.slots(), part.model.from, group, offset, output[offset])
  }

  require part.model.from is :narrow or all_fit(recipe.slots(), group, size.source)
  claim every byte in at.target..at.target + size.target {
    part.gives(byte, output[byte - at.target])
      or any link in recipe.links { link.awaits(part, at, size, byte) }
  } by {
    spec offset = byte - at.target
    prove every slot in recipe.slots() {
      if slot.covers(part.model.from, offset) {
        part.model.is_field_byte(
          slot,
          part.source,
          at.source + slot.offset.source,
          offset - slot.offset.target,
          output[offset],
        )
      }
    }
  }
}
