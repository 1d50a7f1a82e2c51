// Flattens each record type into shapes, which say where every scalar comes from and goes to.
//
// Most records have a single shape. One with a large array is cut into segments, and the array
// becomes a run of its items' shape. So a plan stays small however large the records are, and the
// rest of the program only has to deal with runs of small items.
import ./layout { Layout }
import ./schema { Field, Scalar, Schema, TypeId, Width }

// A size or an offset, in the file that's read and in the file that's written.
pub data Pair { source: Size = 0, target: Size = 0 }

pub fn Pair.plus(self, other: Pair) -> Pair {
  Pair { source: @source + other.source, target: @target + other.target }
}

pub fn Pair.minus(self, other: Pair) -> Pair {
  Pair { source: @source - other.source, target: @target - other.target }
}

pub fn Pair.times(self, count: Size) -> Pair {
  Pair { source: @source * count, target: @target * count }
}

pub fn Pair.is_within(self, limit: Pair) -> Bool {
  @source <= limit.source and @target <= limit.target
}

pub fn Pair.capped_at(self, limit: Pair) -> Pair {
  Pair { source: min(@source, limit.source), target: min(@target, limit.target) }
}

pub fn Pair.larger(self) -> Size { max(@source, @target) }

pub data Slot { scalar: Scalar, offset: Pair, points_to: TypeId? = none }

// The slots are in order, and the first is at the shape's start in both files. `starts` is the
// record type that begins with this shape, if there is one.
pub data Shape { size: Pair, slots: List<Slot>, starts: TypeId? = none }

// A position in `Plan.shapes`.
pub type ShapeId = Size

pub data Segment { shape: ShapeId, count: Size }

pub type Plan {
  pub readonly schema: Schema,
  pub readonly source: Layout,
  pub readonly target: Layout,
  pub readonly shapes: List<Shape> = [],
  pub readonly segments: List<List<Segment>> = [],  // By TypeId. A struct has none.
}

// A shape takes no more fields once it has `max_flat_size` bytes, and a field that's larger than
// that gets segments of its own.
pub fn Plan.new(schema: Schema, from: Width, max_flat_size: Size = 4096) -> Plan {
  var plan = Plan { schema, source: Layout(schema, from), target: Layout(schema, from.other()) }
  for id, declared in schema.types {
    segments = plan.flatten(id, declared.fields, max_flat_size)
    if declared.tag is not none { plan.shapes[segments[0].shape].starts = id }
    plan.segments.push(segments)
  }

  plan.drop_unused_shapes()
  plan
}

// Keeps only the shapes that records are made of, so that a ShapeId needs few bits.
fn Plan.drop_unused_shapes(edit self) {
  var new_ids = Map<ShapeId, ShapeId>()
  for id, edit segments in @segments {
    if @schema.types[id].tag is none { segments.clear() }
    for edit segment in segments {
      segment.shape = new_ids.get_or_insert(segment.shape, new_ids.size)
    }
  }

  @shapes = new_ids.keys().map(old_id => @shapes[old_id])
}

pub fn Plan.size_of(self, id: TypeId) -> Pair {
  Pair { source: @source.size_of(id), target: @target.size_of(id) }
}

fn Plan.flatten(edit self, id: TypeId, fields: [Field], max_flat_size: Size) -> List<Segment> {
  // `slots` is the unfinished shape, which begins at `start`.
  var segments = List<Segment>(), slots = List<Slot>(), start = Pair {}
  for at, field in fields {
    offset = Pair { source: @source.types[id].offsets[at], target: @target.types[id].offsets[at] }
    size = Pair { source: @source.field_size(field), target: @target.field_size(field) }
    is_large = size.larger() > max_flat_size
    if not slots.is_empty() and (is_large or offset.minus(start).larger() > max_flat_size) {
      segments.push(@add_shape(offset.minus(start), replace(edit slots, [])))
      start = offset
    }

    item = @item_segments(field)
    if not is_large {
      add_copies(edit slots, @shapes[item[0].shape], offset.minus(start), field.count())
      continue
    }

    if item is [only] {
      segments.push(Segment { shape: only.shape, count: only.count * field.count() })
    } else {
      for _ in 0..field.count() { segments.extend(item) }
    }

    // The field's last item begins the next shape, so that no shape is only padding.
    last = segments.pop() else panic("a field has at least one item")
    if last.count > 1 { segments.push(Segment { ..last, count: last.count - 1 }) }
    slots = @shapes[last.shape].slots
    start = offset.plus(size).minus(@shapes[last.shape].size)
  }

  segments.push(@add_shape(@size_of(id).minus(start), slots))
  segments
}

// Returns the segments of the field's type, or of one item if it's an array.
fn Plan.item_segments(edit self, field: Field) -> List<Segment> {
  match field.element {
    :nested(id) => @segments[id]
    :scalar(scalar) => {
      size = Pair { source: scalar.size(@source.width), target: scalar.size(@target.width) }
      points_to =
        field.points_to.map(name => @schema.ids.get(name) else panic("the parser checks each ref"))
      [@add_shape(size, [Slot { scalar, offset: Pair {}, points_to }])]
    }
  }
}

fn Plan.add_shape(edit self, size: Pair, take slots: List<Slot>) -> Segment {
  @shapes.push(Shape { size, slots })
  Segment { shape: @shapes.size - 1, count: 1 }
}

// Adds the slots of `count` items of a shape, which lie one after another from `start`.
pub fn add_copies(edit slots: List<Slot>, shape: Shape, start: Pair, count: Size) {
  for item in 0..count {
    item_start = start.plus(shape.size.times(item))
    for slot in shape.slots {
      slots.push(Slot { ..slot, offset: item_start.plus(slot.offset) })
    }
  }
}
