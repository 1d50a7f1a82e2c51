// Flattens each record type into shapes, which say where every scalar comes from and goes to.
//
// Most records have a single shape. One with a large array is cut into segments, and the array
// becomes a run of its items' shape. So a plan stays small however large the records are, and the
// rest of the program only has to deal with runs of small items.
import ./layout { Layout }
import ./schema { Field, Scalar, Schema, TypeId, Width }

// A size or an offset, in the file that's read and in the file that's written.
pub data Pair { source: Size = 0, target: Size = 0 }

pub fn Pair.plus(self, other: Pair) -> Pair {
  Pair { source: @source + other.source, target: @target + other.target }
}

pub fn Pair.minus(self, other: Pair) -> Pair {
  Pair { source: @source - other.source, target: @target - other.target }
}

pub fn Pair.times(self, count: Size) -> Pair {
  Pair { source: @source * count, target: @target * count }
}

pub fn Pair.is_within(self, limit: Pair) -> Bool {
  @source <= limit.source and @target <= limit.target
}

pub fn Pair.capped_at(self, limit: Pair) -> Pair {
  Pair { source: min(@source, limit.source), target: min(@target, limit.target) }
}

pub fn Pair.larger(self) -> Size { max(@source, @target) }

// A Pair for proofs, whose numbers have no limits.
pub spec data Point { source: Int = 0, target: Int = 0 }

pub spec fn Pair.point(self) -> Point { Point { source: @source, target: @target } }

pub spec fn Point.moved(self, distance: Int) -> Point {
  Point { source: @source, target: @target + distance }
}

pub spec fn Point.plus(self, other: Point) -> Point {
  Point { source: @source + other.source, target: @target + other.target }
}

pub spec fn Point.minus(self, other: Point) -> Point {
  Point { source: @source - other.source, target: @target - other.target }
}

// Returns where `count` items of a size end, if they start here.
pub spec fn Point.after(self, count: Int, size: Pair) -> Point {
  Point { source: @source + count * size.source, target: @target + count * size.target }
}

pub data Slot { scalar: Scalar, offset: Pair, points_to: TypeId? = none }

pub fn Slot.size(self, from: Width) -> Pair {
  Pair { source: @scalar.size(from), target: @scalar.size(from.other()) }
}

fn Slot.moved(self, distance: Pair) -> Slot { Slot { ..self, offset: @offset.plus(distance) } }

pub fn Slot.ends_by(self, from: Width, limit: Pair) -> Bool {
  @offset.source + @size(from).source <= limit.source
    and @offset.target + @size(from).target <= limit.target
}

pub spec fn Slot.covers(self, from: Width, target_at: Int) -> Bool {
  @offset.target <= target_at < @offset.target + @size(from).target
}

// In both files, each slot ends before the later ones start.
pub spec fn are_in_order(slots: [Slot], from: Width) -> Bool {
  every j in 0..slots.size {
    every i in 0..j { slots[i].ends_by(from, slots[j].offset) }
  }
}

pub spec fn are_laid_out(slots: [Slot], from: Width, size: Pair) -> Bool {
  are_in_order(slots, from) and every slot in slots { slot.ends_by(from, size) }
}

// `starts` is the record type that begins with this shape, if there is one.
pub data Shape { size: Pair, slots: List<Slot>, starts: TypeId? = none }

// The slots are in order, and the first is at the shape's start in both files.
pub spec fn Shape.is_sound(self, from: Width) -> Bool {
  @slots.size > 0
    and @slots[0].offset == Pair {}
    and are_laid_out(@slots, from, @size)
    and @size.source > 0
    and @size.target > 0
}

fn Shape.check(self, from: Width) -> Bool {
  claim if result { @is_sound(from) }

  for i, slot in @slots {
    invariant i == 0 or are_laid_out(@slots[..i], from, @slots.get(i)?.offset else @size)

    if not slot.ends_by(from, @slots.get(i + 1)?.offset else @size) { return false }
  }

  @slots.first() is some(first) and first.offset == Pair {}
}

// A position in `Plan.shapes`.
pub type ShapeId = Size

pub data Segment { shape: ShapeId, count: Size }

pub type Plan {
  pub readonly schema: Schema,
  pub readonly source: Layout,
  pub readonly target: Layout,
  pub readonly shapes: List<Shape>,
  pub readonly segments: List<List<Segment>>,  // By TypeId. A struct has none.
}
  claim @target.width == @source.width.other()
  claim every shape in @shapes { shape.is_sound(@source.width) }
  claim @segments.size == @schema.types.size
  claim every id, declared in @schema.types {
    declared.tag is none
      or (id < min(@source.types.size, @target.types.size)
        and make_record(@shapes, @segments[id], Pair {
          source: @source.types[id].extent.size,
          target: @target.types[id].extent.size,
        }))
  }

// Returns the size of some segments, which lie one after another.
pub spec fn total_size(shapes: [Shape], segments: [Segment]) -> Point {
  last = segments.last() else return Point {}
  total_size(shapes, segments[..segments.size - 1])
    .after(last.count, shape_size(shapes, last.shape))
}

pub spec fn shape_size(shapes: [Shape], shape: Int) -> Pair { shapes.get(shape)?.size else Pair {} }

// Whether the segments begin with a single item, and add up to a record's size.
pub spec fn make_record(shapes: [Shape], segments: [Segment], size: Pair) -> Bool {
  segments.size > 0
    and segments[0].count == 1
    and size.source > 0
    and total_size(shapes, segments) == size.point()
    and every segment in segments { segment.shape < shapes.size }
}

fn check_record(shapes: [Shape], segments: [Segment], size: Pair) -> Bool {
  claim if result { make_record(shapes, segments, size) }

  var end = Pair {}
  for i, segment in segments {
    invariant end.point() == total_size(shapes, segments[..i])

    end = end.plus(shapes[segment.shape].size.times(segment.count))
  }

  segments.first()?.count == 1 and size.source > 0 and end == size
}

// A plan that's being made.
type Planner {
  schema: Schema,
  source: Layout,
  target: Layout,
  shapes: List<Shape> = [],
  segments: List<List<Segment>> = [],
}

// A shape takes no more fields once it has `max_flat_size` bytes, and a field that's larger than
// that gets segments of its own.
//
// Flattening isn't proved, so this checks what the proofs of the conversion need from it.
pub fn Plan.new(schema: Schema, from: Width, max_flat_size: Size = 4096) -> Plan {
  var planner = Planner {
    schema,
    source: Layout(schema, from),
    target: Layout(schema, from.other()),
  }

  for id, declared in schema.types {
    added = planner.flatten(id, declared.fields, max_flat_size)
    if declared.tag is not none { planner.shapes[added[0].shape].starts = id }
    planner.segments.push(added)
  }

  planner.drop_unused_shapes()
  Planner { source, target, shapes, segments, .. } = take planner
  if not shapes.all(shape => shape.check(from)) { panic("a shape's fields are in order") }
  if segments.size != schema.types.size { panic("each type has its segments") }
  for id, declared in schema.types {
    size = Pair { source: source.size_of(id), target: target.size_of(id) }
    if declared.tag is not none and not check_record(shapes, segments[id], size) {
      panic("a record's segments add up to its size")
    }
  }

  Plan { schema, source, target, shapes, segments }
}

// Keeps only the shapes that records are made of, so that a ShapeId needs few bits.
fn Planner.drop_unused_shapes(edit self) {
  var new_ids = Map<ShapeId, ShapeId>()
  for id, edit segments in @segments {
    if @schema.types[id].tag is none { segments.clear() }
    for edit segment in segments {
      segment.shape = new_ids.get_or_insert(segment.shape, new_ids.size)
    }
  }

  @shapes = new_ids.keys().map(old_id => @shapes[old_id])
}

pub fn Plan.size_of(self, id: TypeId) -> Pair {
  Pair { source: @source.size_of(id), target: @target.size_of(id) }
}

fn Planner.flatten(edit self, id: TypeId, fields: [Field], max_flat_size: Size) -> List<Segment> {
  // `slots` is the unfinished shape, which begins at `start`.
  var segments = List<Segment>(), slots = List<Slot>(), start = Pair {}
  for at, field in fields {
    offset = Pair { source: @source.types[id].offsets[at], target: @target.types[id].offsets[at] }
    size = Pair { source: @source.field_size(field), target: @target.field_size(field) }
    is_large = size.larger() > max_flat_size
    if not slots.is_empty() and (is_large or offset.minus(start).larger() > max_flat_size) {
      segments.push(@add_shape(offset.minus(start), replace(edit slots, [])))
      start = offset
    }

    item = @item_segments(field)
    if not is_large {
      add_copies(edit slots, @shapes[item[0].shape], offset.minus(start), field.items(0))
      continue
    }

    if item is [only] {
      segments.push(Segment { shape: only.shape, count: only.count * field.items(0) })
    } else {
      for _ in 0..field.items(0) { segments.extend(item) }
    }

    // The field's last item begins the next shape, so that no shape is only padding.
    last = segments.pop() else panic("a field has at least one item")
    if last.count > 1 { segments.push(Segment { ..last, count: last.count - 1 }) }
    slots = @shapes[last.shape].slots
    start = offset.plus(size).minus(@shapes[last.shape].size)
  }

  end = Pair { source: @source.size_of(id), target: @target.size_of(id) }
  segments.push(@add_shape(end.minus(start), slots))
  segments
}

// Returns the segments of the field's type, or of one item if it's an array.
fn Planner.item_segments(edit self, field: Field) -> List<Segment> {
  match field.element {
    :nested(id) => @segments[id]
    :scalar(scalar) => {
      size = Pair { source: scalar.size(@source.width), target: scalar.size(@target.width) }
      points_to =
        field.points_to.map(name => @schema.ids.get(name) else panic("the parser checks each ref"))
      [@add_shape(size, [Slot { scalar, offset: Pair {}, points_to }])]
    }
  }
}

fn Planner.add_shape(edit self, size: Pair, take slots: List<Slot>) -> Segment {
  @shapes.push(Shape { size, slots })
  Segment { shape: @shapes.size - 1, count: 1 }
}

// Adds the slots of `count` items of a shape, which lie one after another from `start`.
pub fn add_copies(edit slots: List<Slot>, shape: Shape, start: Pair, count: Size) {
  for slot in shape.repeated(count) { slots.push(slot.moved(start)) }
}

// Whether `later` is this slot in the item that has `earlier` items of this size before it.
pub spec fn Slot.repeats_as(self, later: Slot, size: Pair, earlier: Int) -> Bool {
  later.scalar == @scalar
    and later.points_to == @points_to
    and later.offset.source == @offset.source + earlier * size.source
    and later.offset.target == @offset.target + earlier * size.target
}

// Whether these are the slots of `count` items of the shape, and no others.
pub spec fn Shape.repeats_as(self, group: [Slot], count: Int) -> Bool {
  (every item in 0..count {
    every slot in @slots {
      any later in group { slot.repeats_as(later, @size, item) }
    }
  })
    and (every later in group {
      any item in 0..count {
        any slot in @slots { slot.repeats_as(later, @size, item) }
      }
    })
}

// Returns the slots of `count` items.
pub fn Shape.repeated(self, count: Size) -> List<Slot> {
  claim @repeats_as(result, count)
  claim every from: Width {
    if @is_sound(from) { are_laid_out(result, from, @size.times(count)) }
  }

  var group = List<Slot>(), start = Pair {}
  for item in 0..count {
    invariant start.source == item * @size.source and start.target == item * @size.target
    invariant @repeats_as(group, item)
    invariant every from: Width {
      if @is_sound(from) { are_laid_out(group, from, start) }
    }

    spec before = group
    for j, slot in @slots {
      invariant group.size == before.size + j and group[..before.size] == before
      invariant every i in 0..j { @slots[i].repeats_as(group[before.size + i], @size, item) }
      invariant every i in before.size..group.size {
        @slots[i - before.size].repeats_as(group[i], @size, item)
      }

      group.push(slot.moved(start))
    }

    start = start.plus(@size)
  }

  group
}
