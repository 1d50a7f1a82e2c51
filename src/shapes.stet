// A shape is the inside of a small item: a record, or a segment of a large one. It has a slot for
// each scalar, which says where that comes from and goes to.
import ./pairs { Pair }
import ./schema { Scalar, TypeId, Width }

pub data Slot { scalar: Scalar, offset: Pair, points_to: TypeId? = none }

pub fn Slot.size(self, from: Width) -> Pair {
  Pair { source: @scalar.size(from), target: @scalar.size(from.other()) }
}

fn Slot.moved(self, distance: Pair) -> Slot { Slot { ..self, offset: @offset.plus(distance) } }

pub fn Slot.ends_by(self, from: Width, limit: Pair) -> Bool {
  @offset.source + @size(from).source <= limit.source
    and @offset.target + @size(from).target <= limit.target
}

pub spec fn Slot.covers(self, from: Width, target_at: Int) -> Bool {
  @offset.target <= target_at < @offset.target + @size(from).target
}

// In both files, each slot ends before the later ones start.
pub spec fn are_in_order(slots: [Slot], from: Width) -> Bool {
  every j in 0..slots.size {
    every i in 0..j { slots[i].ends_by(from, slots[j].offset) }
  }
}

pub spec fn are_laid_out(slots: [Slot], from: Width, size: Pair) -> Bool {
  are_in_order(slots, from) and every slot in slots { slot.ends_by(from, size) }
}

// `starts` is the record type that begins with this shape, if there is one.
pub data Shape { size: Pair, slots: List<Slot>, starts: TypeId? = none }

// The slots are in order, and the first is at the shape's start in both files.
pub spec fn Shape.is_sound(self, from: Width) -> Bool {
  @slots.size > 0
    and @slots[0].offset == Pair {}
    and are_laid_out(@slots, from, @size)
    and @size.source > 0
    and @size.target > 0
}

pub fn Shape.check(self, from: Width) -> Bool {
  claim if result { @is_sound(from) }

  for i, slot in @slots {
    invariant i == 0 or are_laid_out(@slots[..i], from, @slots.get(i)?.offset else @size)

    if not slot.ends_by(from, @slots.get(i + 1)?.offset else @size) { return false }
  }

  @slots.first() is some(first) and first.offset == Pair {}
}

// A position in `Plan.shapes`.
pub type ShapeId = Size

// Adds the slots of `count` items of a shape, which lie one after another from `start`.
pub fn add_copies(edit slots: List<Slot>, shape: Shape, start: Pair, count: Size) {
  for slot in shape.repeated(count) { slots.push(slot.moved(start)) }
}

// Whether `later` is this slot in the item that has `earlier` items of this size before it.
pub spec fn Slot.repeats_as(self, later: Slot, size: Pair, earlier: Int) -> Bool {
  later.scalar == @scalar
    and later.points_to == @points_to
    and later.offset.source == @offset.source + earlier * size.source
    and later.offset.target == @offset.target + earlier * size.target
}

// Whether these are the slots of `count` items of the shape, and no others.
pub spec fn Shape.repeats_as(self, group: [Slot], count: Int) -> Bool {
  (every item in 0..count {
    every slot in @slots {
      any later in group { slot.repeats_as(later, @size, item) }
    }
  })
    and (every later in group {
      any item in 0..count {
        any slot in @slots { slot.repeats_as(later, @size, item) }
      }
    })
}

// Returns the slots of `count` items.
pub fn Shape.repeated(self, count: Size) -> List<Slot> {
  claim @repeats_as(result, count)
  claim every from: Width {
    if @is_sound(from) { are_laid_out(result, from, @size.times(count)) }
  }

  var group = List<Slot>(), start = Pair {}
  for item in 0..count {
    invariant start.source == item * @size.source and start.target == item * @size.target
    invariant @repeats_as(group, item)
    invariant every from: Width {
      if @is_sound(from) { are_laid_out(group, from, start) }
    }

    spec before = group
    for j, slot in @slots {
      invariant group.size == before.size + j and group[..before.size] == before
      invariant every i in 0..j { @slots[i].repeats_as(group[before.size + i], @size, item) }
      invariant every i in before.size..group.size {
        @slots[i - before.size].repeats_as(group[i], @size, item)
      }

      group.push(slot.moved(start))
    }

    start = start.plus(@size)
  }

  group
}
