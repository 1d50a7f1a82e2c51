// Why shuffling a piece's groups in order, and relocating its references later, gives each byte of
// the plain conversion.
part of conversion

spec fn Link.is_for(self, slot: Slot) -> Bool {
  slot.scalar is :ref
    and @source == slot.offset.source
    and @target == slot.offset.target
    and @wanted.record == slot.points_to
}

spec fn are_links_for(links: [Link], slots: [Slot]) -> Bool {
  (every slot in slots {
    slot.scalar is not :ref or any link in links { link.is_for(slot) }
  })
    and (every link in links {
      any slot in slots { link.is_for(slot) }
    })
    and (every j in 0..links.size {
      every i in 0..j { links[i].source < links[j].source }
    })
}

spec fn Recipe.slots(self) -> [Slot] { @shuffle.slots }

// Its parts are all for the same slots.
spec fn Recipe.is_sound(self, from: Width) -> Bool {
  are_laid_out(@slots(), from, @group_size)
    and are_links_for(@links, @slots())
    and @shuffle.from == from
    and @shuffle.target_size == @group_size.target
    and (from is :narrow or @range_check.slots == @slots())
}

spec fn Recipe.is_for(self, shape: Shape, from: Width) -> Bool {
  shape.is_sound(from)
    and @is_sound(from)
    and is_multiple(@group_size.point(), shape.size)
    and shape.repeats_as(@slots(), @group_size.source / shape.size.source)
}

spec fn Conversion.can_hold(self, piece: Piece, source: [u8]) -> Bool {
  @runs.tiling.is_boundary(piece.first_run, piece.start.point())
    and @runs.tiling.is_boundary(piece.last_run, piece.end.point())
    and piece.end.source - piece.start.source < source.size
}

// Between two points of the piece, there are whole items of this run.
spec fn are_items(piece: ModelPiece, position: Int, at: Point, end: Point) -> Bool {
  tiling = piece.model.tiling
  run = tiling.runs.get(position) else return false
  shape = tiling.shapes.get(run.shape) else return false
  is_multiple(piece.start.plus(at).minus(run.start), shape.size)
    and is_multiple(end.minus(at), shape.size)
    and piece.start.source + end.source <= tiling.start_of(position + 1).source
    and 0 <= at.source
    and end.source <= piece.source.size
    and shape.size.target > 0
}

proof fn no_items_are_left(piece: ModelPiece, position: Int, at: Point, end: Point) {
  require are_items(piece, position, at, end), at.target >= end.target
  claim at == end
}

// The recipe's first `size` bytes are whole slots, and converting those gives the piece's bytes.
spec fn is_group(piece: ModelPiece, recipe: Recipe, at: Point, size: Pair) -> Bool {
  recipe.is_sound(piece.model.from)
    and size.is_within(recipe.group_size)
    and 0 <= at.source
    and at.source + size.source <= piece.source.size
    and (every slot in recipe.slots() {
      slot.ends_by(piece.model.from, size) or size.is_within(slot.offset)
    })
    and every offset in 0..size.target {
      every byte: Int {
        if piece.model.is_converted(recipe.slots(), piece.source, at.source, offset, byte) {
          piece.gives(at.target + offset, byte)
        }
      }
    }
}

proof fn group_is_items(
  piece: ModelPiece,
  position: Int,
  recipe: Recipe,
  at: Point,
  end: Point,
  size: Pair,
) {
  require are_items(piece, position, at, end)

  spec run = piece.model.tiling.runs[position]
  spec shape = piece.model.tiling.shapes[run.shape]

  require recipe.is_for(shape, piece.model.from)
  require size.source == min(recipe.group_size.source, end.source - at.source)
  require size.target == min(recipe.group_size.target, end.target - at.target)

  claim is_group(piece, recipe, at, size) and are_items(piece, position, at.plus(size.point()), end)

  multiples_add(recipe.group_size.point(), end.minus(at), shape.size)
  multiples_add(piece.start.plus(at).minus(run.start), size.point(), shape.size)

  spec items = recipe.group_size.source / shape.size.source
  prove every slot in recipe.slots() {
    slot.ends_by(piece.model.from, size) or size.is_within(slot.offset)
  } by {
    no_slot_is_cut(shape, piece.model.from, slot, items, size)
  }

  prove every offset in 0..size.target {
    every byte: Int {
      if piece.model.is_converted(recipe.slots(), piece.source, at.source, offset, byte) {
        piece.gives(at.target + offset, byte)
      }
    }
  } by {
    group_gives_byte(piece, position, recipe, at, end, offset, byte)
  }
}

proof fn no_slot_is_cut(shape: Shape, from: Width, later: Slot, items: Int, size: Pair) {
  require shape.is_sound(from), is_multiple(size.point(), shape.size)
  require any item in 0..items {
    any slot in shape.slots { slot.repeats_as(later, shape.size, item) }
  }

  claim later.ends_by(from, size) or size.is_within(later.offset)
}

proof fn group_gives_byte(
  piece: ModelPiece,
  position: Int,
  recipe: Recipe,
  at: Point,
  end: Point,
  offset: Int,
  byte: Int,
) {
  require are_items(piece, position, at, end)

  spec run = piece.model.tiling.runs[position]
  spec shape = piece.model.tiling.shapes[run.shape]

  require recipe.is_for(shape, piece.model.from),
    0 <= offset < min(recipe.group_size.target, end.target - at.target)
  require piece.model.is_converted(recipe.slots(), piece.source, at.source, offset, byte)

  claim piece.gives(at.target + offset, byte)

  spec earlier = offset / shape.size.target
  spec distance = Point {}.after(earlier, shape.size)
  spec items = recipe.group_size.source / shape.size.source
  spec item = Anchor { start: piece.start.plus(at).plus(distance), shape: run.shape }
  multiples_add(piece.start.plus(at).minus(run.start), distance, shape.size)
  prove piece.model.tiling.has(item)
  item_is_converted(piece, shape, recipe.slots(), items, earlier, at.source, offset, byte)
}

// A byte of a group is a byte of one of its items.
proof fn item_is_converted(
  piece: ModelPiece,
  shape: Shape,
  group: [Slot],
  items: Int,
  earlier: Int,
  start: Int,
  offset: Int,
  byte: Int,
) {
  spec in_item = offset - earlier * shape.size.target

  require shape.is_sound(piece.model.from),
    shape.repeats_as(group, items),
    0 <= earlier < items,
    0 <= in_item < shape.size.target
  require piece.model.is_converted(group, piece.source, start, offset, byte)

  claim piece.model.is_converted(
    shape.slots,
    piece.source,
    start + earlier * shape.size.source,
    in_item,
    byte,
  )

  prove every slot in shape.slots {
    any later in group { slot.repeats_as(later, shape.size, earlier) }
  }

  prove every later in group {
    if later.covers(piece.model.from, offset) {
      any slot in shape.slots { slot.covers(piece.model.from, in_item) }
    }
  }
}

// A byte is in hand if it's right, or if it will be stored later.
spec fn is_in_hand(piece: ModelPiece, references: [Reference], at: Int, byte: Int) -> Bool {
  piece.gives(at, byte) or any reference in references { reference.covers(piece.model, at) }
}

// Storing this new value for a reference, if there is one, gives the right bytes.
spec fn is_fit(piece: ModelPiece, reference: Reference, new_value: Int?) -> Bool {
  moved = new_value else return true
  not 0 <= moved < 1 << piece.model.from.other().bits
    or every at in reference.destination
        ..reference.destination + piece.model.from.other().long_size {
          piece.gives(at, byte_of(moved, at - reference.destination))
        }
}

spec fn are_fit(piece: ModelPiece, references: [Reference]) -> Bool {
  every reference in references { is_fit(piece, reference, reference.new_address(piece.model)) }
}

spec fn is_under_way(piece: ModelPiece, target: [u8], references: [Reference], done: Int) -> Bool {
  done <= target.size
    and are_fit(piece, references)
    and every at in 0..done { is_in_hand(piece, references, at, target[at]) }
}

spec fn Link.reference(self, piece: ModelPiece, at: Point) -> Reference {
  Reference {
    address: piece.model.word_at(piece.source, at.source + @source) else 0,
    record: @wanted.record,
    destination: at.target + @target,
  }
}

// Whether a byte belongs to this link, which is in the group and isn't null.
spec fn Link.awaits(self, piece: ModelPiece, at: Point, size: Pair, byte: Int) -> Bool {
  @source < size.source
    and @reference(piece, at).address != 0
    and @reference(piece, at).covers(piece.model, byte)
}

proof fn link_is_fit(piece: ModelPiece, recipe: Recipe, at: Point, size: Pair, link: Link) {
  require is_group(piece, recipe, at, size), recipe.links.has(link), link.source < size.source

  spec reference = link.reference(piece, at)
  claim is_fit(piece, reference, piece.model.new_value(reference.address, reference.record))
    and at.source + link.source + piece.model.from.long_size <= piece.source.size
}

// After the shuffle and the range check, only the references that aren't null are left to do.
proof fn shuffle_leaves_references(
  piece: ModelPiece,
  recipe: Recipe,
  group: [u8],
  at: Point,
  size: Pair,
  output: [u8],
) {
  require is_group(piece, recipe, at, size), size.source < group.size, size.target <= output.size
  require every i in 0..size.source { group[i] == piece.source[at.source + i] }
  require every offset in 0..size.target {
    is_shuffled(recipe.slots(), piece.model.from, group, offset, output[offset])
  }

  require piece.model.from is :narrow or all_fit(recipe.slots(), group, size.source)
  claim every byte in at.target..at.target + size.target {
    piece.gives(byte, output[byte - at.target])
      or any link in recipe.links { link.awaits(piece, at, size, byte) }
  } by {
    spec offset = byte - at.target
    prove every slot in recipe.slots() {
      if slot.covers(piece.model.from, offset) {
        piece.model.is_field_byte(
          slot,
          piece.source,
          at.source + slot.offset.source,
          offset - slot.offset.target,
          output[offset],
        )
      }
    }
  }
}
