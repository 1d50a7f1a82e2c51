// Flattens each record type into shapes, which say where every scalar comes from and goes to.
//
// Most records have a single shape. One with a large array is cut into segments, and the array
// becomes a run of its items' shape. So a plan stays small however large the records are, and the
// rest of the program only has to deal with runs of small items.
//
// A record that ends in a counted array is flattened for each length that the file has. There are
// few of those, since it takes over 4 GB to hold arrays of 100,000 different lengths.
//
// Nothing here is proved. src/plan.stet checks what the proofs need of the result.
import ./layout { Layout }
import ./pairs { Pair }
import ./schema { Field, Schema, TypeId }
import ./segments { FlatRecord, Form, Segment, type_size }
import ./shapes { Shape, ShapeId, Slot, add_copies }

// The parts of a plan, which haven't been checked yet.
pub data Flattened {
  shapes: List<Shape>,
  segments: List<List<Segment>>,
  forms: Map<Form, FlatRecord>,
}

// A plan that's being made.
type Planner {
  schema: read Schema,
  source: read Layout,
  target: read Layout,
  max_flat_size: Size,
  shapes: List<Shape> = [],
  segments: List<List<Segment>> = [],
  forms: Map<Form, FlatRecord> = Map(),
  shared: Map<Span, List<Segment>> = Map(),  // What forms may have in common.
}

// The fields of a type from `first` on, with this many items in a counted array, and then padding
// up to the offset `end`.
data Span { id: TypeId, first: Size = 0, items: Size = 0, end: Pair }

// A form of up to this many bytes has a shape of its own, so that a short string takes only one
// run.
const max_short_size = 128

// The segments of a longer one start at multiples of this if they can, so that its runs pack well.
const segment_step = 8

pub fn flatten_all(
  schema: Schema,
  source: Layout,
  target: Layout,
  max_flat_size: Size,
  forms: [Form],
) -> Flattened {
  var planner = Planner { schema, source, target, max_flat_size }
  for id in 0..schema.types.size {
    segments = planner.flatten(Span { id, end: type_size(id, source, target) })
    planner.segments.push(segments)
  }

  for form in forms {
    size = form.size_in(schema, source, target) else panic("each form has a size")
    flat = FlatRecord { size, segments: planner.flatten_form(form, size) }
    planner.forms[form] = flat
  }

  planner.drop_unused_shapes()
  Flattened {
    shapes: take planner.shapes,
    segments: take planner.segments,
    forms: take planner.forms,
  }
}

// Keeps only the shapes that records are made of, so that a ShapeId needs few bits.
fn Planner.drop_unused_shapes(edit self) {
  var new_ids = Map<ShapeId, ShapeId>()
  for id, edit segments in @segments {
    if @schema.types[id].tag is none { segments.clear() }
    renumber(edit segments, edit new_ids)
  }

  for _, edit flat in @forms { renumber(edit flat.segments, edit new_ids) }
  @shapes = new_ids.keys().map(old_id => @shapes[old_id])
}

fn renumber(edit segments: [Segment], edit new_ids: Map<ShapeId, ShapeId>) {
  for edit segment in segments {
    segment.shape = new_ids.get_or_insert(segment.shape, new_ids.size)
  }
}

fn Planner.offset_of(self, id: TypeId, field: Size) -> Pair {
  Pair { source: @source.types[id].offsets[field], target: @target.types[id].offsets[field] }
}

fn Planner.item_size(self, field: Field) -> Pair {
  Pair { source: @source.element_size(field.element), target: @target.element_size(field.element) }
}

// A long form is cut into a head that ends with its first few items, a run of items, and a tail
// that has the last few and the padding. So the forms of a type share most of their shapes.
fn Planner.flatten_form(edit self, form: Form, size: Pair) -> List<Segment> {
  Form { id, items } = form
  array = @schema.types[id].fields.size - 1
  (start, item) = (@offset_of(id, array), @item_size(@schema.types[id].fields[array]))
  head = @items_to_align(start, item)
  if items <= head or size.larger() <= min(max_short_size, @max_flat_size) {
    return @flatten(Span { id, items, end: size })
  }

  step = segment_step / item.source.gcd(item.target).gcd(segment_step)
  middle = (items - head - 1) / step * step
  var segments = @flatten_once(Span { id, items: head, end: start.plus(item.times(head)) })
  one_item = @flatten_once(Span { id, first: array, items: 1, end: start.plus(item) })
  add_items(edit segments, one_item, middle)

  // The tail is flattened as if it were the whole array.
  end = size.minus(item.times(head + middle))
  segments + @flatten_once(Span { id, first: array, items: items - head - middle, end })
}

// Returns after how many items an array comes nearest to being aligned as records are.
fn Planner.items_to_align(self, start: Pair, item: Pair) -> Size {
  alignments = List.filled_by(segment_step, items => {
    (start.source + items * item.source).gcd(@source.record_alignment)
      * (start.target + items * item.target).gcd(@target.record_alignment)
  })

  alignments.find_max_by(alignment => alignment) else panic("there are several")
}

fn Planner.flatten_once(edit self, span: Span) -> List<Segment> {
  if @shared.get(span) is some(known) { return known }
  segments = @flatten(span)
  @shared[span] = segments
  segments
}

fn Planner.flatten(edit self, span: Span) -> List<Segment> {
  // `slots` is the unfinished shape, which begins at `start`.
  var segments = List<Segment>(), slots = List<Slot>(), start = @offset_of(span.id, span.first)
  declared = copy @schema.types[span.id]
  for at in span.first..declared.fields.size {
    (field, offset) = (declared.fields[at], @offset_of(span.id, at))
    count = field.items(span.items)
    if count == 0 { continue }

    size = @item_size(field).times(count)
    is_large = size.larger() > @max_flat_size
    if not slots.is_empty() and (is_large or offset.minus(start).larger() > @max_flat_size) {
      segments.push(@add_shape(offset.minus(start), replace(edit slots, [])))
      start = offset
    }

    item = @item_segments(field)
    if not is_large {
      add_copies(edit slots, @shapes[item[0].shape], offset.minus(start), count)
      continue
    }

    add_items(edit segments, item, count)

    // The field's last item begins the next shape, so that no shape is only padding.
    last = segments.pop() else panic("the field has an item")
    if last.count > 1 { segments.push(Segment { ..last, count: last.count - 1 }) }
    slots = @shapes[last.shape].slots
    start = offset.plus(size).minus(@shapes[last.shape].size)
  }

  segments.push(@add_shape(span.end.minus(start), slots))
  if declared.tag is not none and span.first == 0 { @shapes[segments[0].shape].starts = span.id }
  segments
}

fn add_items(edit segments: List<Segment>, item: [Segment], count: Size) {
  if item is [only] and count > 0 {
    segments.push(Segment { shape: only.shape, count: only.count * count })
  } else {
    for _ in 0..count { segments.extend(item) }
  }
}

// Returns the segments of the field's type, or of one item if it's an array.
fn Planner.item_segments(edit self, field: Field) -> List<Segment> {
  match field.element {
    :nested(id) => @segments[id]
    :scalar(scalar) => {
      points_to = @schema.record_wanted_by(field)
      [@add_shape(@item_size(field), [Slot { scalar, offset: Pair {}, points_to }])]
    }
  }
}

fn Planner.add_shape(edit self, size: Pair, take slots: List<Slot>) -> Segment {
  @shapes.push(Shape { size, slots })
  Segment { shape: @shapes.size - 1, count: 1 }
}
