// Flattens each record type into shapes, which say where every scalar comes from and goes to.
//
// Most records have a single shape. One with a large array is cut into segments, and the array
// becomes a run of its items' shape. So a plan stays small however large the records are, and the
// rest of the program only has to deal with runs of small items.
//
// A record that ends in a counted array is flattened for each length that the file has. There are
// few of those, since it takes over 4 GB to hold arrays of 100,000 different lengths.
import ./layout { Layout }
import ./pairs { Pair, Point }
import ./schema { Field, Scalar, Schema, TypeId, Width }

pub data Slot { scalar: Scalar, offset: Pair, points_to: TypeId? = none }

pub fn Slot.size(self, from: Width) -> Pair {
  Pair { source: @scalar.size(from), target: @scalar.size(from.other()) }
}

fn Slot.moved(self, distance: Pair) -> Slot { Slot { ..self, offset: @offset.plus(distance) } }

pub fn Slot.ends_by(self, from: Width, limit: Pair) -> Bool {
  @offset.source + @size(from).source <= limit.source
    and @offset.target + @size(from).target <= limit.target
}

pub spec fn Slot.covers(self, from: Width, target_at: Int) -> Bool {
  @offset.target <= target_at < @offset.target + @size(from).target
}

// In both files, each slot ends before the later ones start.
pub spec fn are_in_order(slots: [Slot], from: Width) -> Bool {
  every j in 0..slots.size {
    every i in 0..j { slots[i].ends_by(from, slots[j].offset) }
  }
}

pub spec fn are_laid_out(slots: [Slot], from: Width, size: Pair) -> Bool {
  are_in_order(slots, from) and every slot in slots { slot.ends_by(from, size) }
}

// `starts` is the record type that begins with this shape, if there is one.
pub data Shape { size: Pair, slots: List<Slot>, starts: TypeId? = none }

// The slots are in order, and the first is at the shape's start in both files.
pub spec fn Shape.is_sound(self, from: Width) -> Bool {
  @slots.size > 0
    and @slots[0].offset == Pair {}
    and are_laid_out(@slots, from, @size)
    and @size.source > 0
    and @size.target > 0
}

fn Shape.check(self, from: Width) -> Bool {
  claim if result { @is_sound(from) }

  for i, slot in @slots {
    invariant i == 0 or are_laid_out(@slots[..i], from, @slots.get(i)?.offset else @size)

    if not slot.ends_by(from, @slots.get(i + 1)?.offset else @size) { return false }
  }

  @slots.first() is some(first) and first.offset == Pair {}
}

// A position in `Plan.shapes`.
pub type ShapeId = Size

pub data Segment { shape: ShapeId, count: Size }

// A record type that ends in a counted array, and a length of that array.
pub data Form { id: TypeId, items: Size }

pub data FlatRecord { size: Pair, segments: List<Segment> }

// The segments of a record with a counted array are those for no items.
pub type Plan {
  pub readonly schema: Schema,
  pub readonly source: Layout,
  pub readonly target: Layout,
  pub readonly shapes: List<Shape>,
  pub readonly segments: List<List<Segment>>,  // By TypeId. A struct has none.
  pub readonly forms: Map<Form, FlatRecord>,
  max_flat_size: Size,
}
  claim @target.width == @source.width.other()
  claim every shape in @shapes { shape.is_sound(@source.width) }
  claim @segments.size == @schema.types.size
  claim every id, declared in @schema.types {
    declared.tag is none
      or (id < min(@source.types.size, @target.types.size)
        and make_record(@shapes, @segments[id], Pair {
          source: @source.types[id].extent.size,
          target: @target.types[id].extent.size,
        }))
  }
  claim every form, flat in @forms {
    flat.size.source == @source.counted_size(@schema, form.id, form.items)
      and flat.size.target == @target.counted_size(@schema, form.id, form.items)
      and make_record(@shapes, flat.segments, flat.size)
  }

// Returns the size of some segments, which lie one after another.
pub spec fn total_size(shapes: [Shape], segments: [Segment]) -> Point {
  last = segments.last() else return Point {}
  total_size(shapes, segments[..segments.size - 1])
    .after(last.count, shape_size(shapes, last.shape))
}

pub spec fn shape_size(shapes: [Shape], shape: Int) -> Pair { shapes.get(shape)?.size else Pair {} }

// Whether the segments begin with a single item, and add up to a record's size.
pub spec fn make_record(shapes: [Shape], segments: [Segment], size: Pair) -> Bool {
  segments.size > 0
    and segments[0].count == 1
    and size.source > 0
    and total_size(shapes, segments) == size.point()
    and every segment in segments { segment.shape < shapes.size }
}

fn check_record(shapes: [Shape], segments: [Segment], size: Pair) -> Bool {
  claim if result { make_record(shapes, segments, size) }

  var end = Pair {}
  for i, segment in segments {
    invariant end.point() == total_size(shapes, segments[..i])

    end = end.plus(shapes[segment.shape].size.times(segment.count))
  }

  segments.first()?.count == 1 and size.source > 0 and end == size
}

// A plan that's being made.
type Planner {
  schema: Schema,
  source: Layout,
  target: Layout,
  max_flat_size: Size,
  shapes: List<Shape> = [],
  segments: List<List<Segment>> = [],
  forms: Map<Form, FlatRecord> = Map(),
  shared: Map<Span, List<Segment>> = Map(),  // What forms may have in common.
}

// The fields of a type from `first` on, with this many items in a counted array, and then padding
// up to the offset `end`.
data Span { id: TypeId, first: Size = 0, items: Size = 0, end: Pair }

// A form of up to this many bytes has a shape of its own, so that a short string takes only one
// run.
const max_short_size = 128

// The segments of a longer one start at multiples of this if they can, so that its runs pack well.
const segment_step = 8

// A shape takes no more fields once it has `max_flat_size` bytes, and a field that's larger than
// that gets segments of its own.
pub fn Plan.new(schema: Schema, from: Width, max_flat_size: Size = 4096) -> Plan {
  (source, target) = (Layout(schema, from), Layout(schema, from.other()))
  make_plan(Planner { schema, source, target, max_flat_size }, [])
}

// Returns a plan for just these forms, each of which has to have a size.
pub fn Plan.with_forms(self, forms: [Form]) -> Plan {
  make_plan(
    Planner { schema: @schema, source: @source, target: @target, max_flat_size: @max_flat_size },
    forms,
  )
}

// Flattening isn't proved, so this checks what the proofs of the conversion need from it.
fn make_plan(take planner: Planner, wanted: [Form]) -> Plan {
  require planner.target.width == planner.source.width.other()

  planner.flatten_all(wanted)
  Planner { schema, source, target, max_flat_size, shapes, segments, forms, .. } = take planner
  if not shapes.all(shape => shape.check(source.width)) { panic("a shape's fields are in order") }
  if segments.size != schema.types.size { panic("each type has its segments") }
  for id, declared in schema.types {
    size = Pair { source: source.size_of(id), target: target.size_of(id) }
    if declared.tag is not none and not check_record(shapes, segments[id], size) {
      panic("a record's segments add up to its size")
    }
  }

  for form, flat in forms {
    if form.size_in(schema, source, target) != flat.size
        or not check_record(shapes, flat.segments, flat.size) {
      panic("a form's segments add up to its size")
    }
  }

  Plan { schema, source, target, shapes, segments, forms, max_flat_size }
}

fn Planner.flatten_all(edit self, forms: [Form]) {
  for id in 0..@schema.types.size {
    end = Pair { source: @source.size_of(id), target: @target.size_of(id) }
    added = @flatten(Span { id, end })
    @segments.push(added)
  }

  for form in forms {
    size = form.size_in(@schema, @source, @target) else panic("each form has a size")
    flat = FlatRecord { size, segments: @flatten_form(form, size) }
    @forms[form] = flat
  }

  @drop_unused_shapes()
}

// Keeps only the shapes that records are made of, so that a ShapeId needs few bits.
fn Planner.drop_unused_shapes(edit self) {
  var new_ids = Map<ShapeId, ShapeId>()
  for id, edit segments in @segments {
    if @schema.types[id].tag is none { segments.clear() }
    renumber(edit segments, edit new_ids)
  }

  for _, edit flat in @forms { renumber(edit flat.segments, edit new_ids) }
  @shapes = new_ids.keys().map(old_id => @shapes[old_id])
}

fn renumber(edit segments: [Segment], edit new_ids: Map<ShapeId, ShapeId>) {
  for edit segment in segments {
    segment.shape = new_ids.get_or_insert(segment.shape, new_ids.size)
  }
}

pub fn Plan.size_of(self, id: TypeId) -> Pair {
  Pair { source: @source.size_of(id), target: @target.size_of(id) }
}

// Returns none if it's larger than any file.
pub fn Form.size_in(self, schema: Schema, source: Layout, target: Layout) -> Pair? {
  Pair {
    source: try source.size_with(schema, @id, @items),
    target: try target.size_with(schema, @id, @items),
  }
}

fn Planner.offset_of(self, id: TypeId, field: Size) -> Pair {
  Pair { source: @source.types[id].offsets[field], target: @target.types[id].offsets[field] }
}

fn Planner.item_size(self, field: Field) -> Pair {
  Pair { source: @source.element_size(field.element), target: @target.element_size(field.element) }
}

// A long form is cut into a head that ends with its first few items, a run of items, and a tail
// that has the last few and the padding. So the forms of a type share most of their shapes.
fn Planner.flatten_form(edit self, form: Form, size: Pair) -> List<Segment> {
  Form { id, items } = form
  array = @schema.types[id].fields.size - 1
  (start, item) = (@offset_of(id, array), @item_size(@schema.types[id].fields[array]))
  head = @items_to_align(start, item)
  if items <= head or size.larger() <= min(max_short_size, @max_flat_size) {
    return @flatten(Span { id, items, end: size })
  }

  step = segment_step / item.source.gcd(item.target).gcd(segment_step)
  middle = (items - head - 1) / step * step
  var segments = @flatten_once(Span { id, items: head, end: start.plus(item.times(head)) })
  one_item = @flatten_once(Span { id, first: array, items: 1, end: start.plus(item) })
  add_items(edit segments, one_item, middle)

  // The tail is flattened as if it were the whole array.
  end = size.minus(item.times(head + middle))
  segments + @flatten_once(Span { id, first: array, items: items - head - middle, end })
}

// Returns after how many items an array comes nearest to being aligned as records are.
fn Planner.items_to_align(self, start: Pair, item: Pair) -> Size {
  alignments = List.filled_by(segment_step, items => {
    (start.source + items * item.source).gcd(@source.record_alignment)
      * (start.target + items * item.target).gcd(@target.record_alignment)
  })

  alignments.find_max_by(alignment => alignment) else panic("there are several")
}

fn Planner.flatten_once(edit self, span: Span) -> List<Segment> {
  if @shared.get(span) is some(known) { return known }
  segments = @flatten(span)
  @shared[span] = segments
  segments
}

fn Planner.flatten(edit self, span: Span) -> List<Segment> {
  // `slots` is the unfinished shape, which begins at `start`.
  var segments = List<Segment>(), slots = List<Slot>(), start = @offset_of(span.id, span.first)
  declared = copy @schema.types[span.id]
  for at in span.first..declared.fields.size {
    (field, offset) = (declared.fields[at], @offset_of(span.id, at))
    count = field.items(span.items)
    if count == 0 { continue }

    size = @item_size(field).times(count)
    is_large = size.larger() > @max_flat_size
    if not slots.is_empty() and (is_large or offset.minus(start).larger() > @max_flat_size) {
      segments.push(@add_shape(offset.minus(start), replace(edit slots, [])))
      start = offset
    }

    item = @item_segments(field)
    if not is_large {
      add_copies(edit slots, @shapes[item[0].shape], offset.minus(start), count)
      continue
    }

    add_items(edit segments, item, count)

    // The field's last item begins the next shape, so that no shape is only padding.
    last = segments.pop() else panic("the field has an item")
    if last.count > 1 { segments.push(Segment { ..last, count: last.count - 1 }) }
    slots = @shapes[last.shape].slots
    start = offset.plus(size).minus(@shapes[last.shape].size)
  }

  segments.push(@add_shape(span.end.minus(start), slots))
  if declared.tag is not none and span.first == 0 { @shapes[segments[0].shape].starts = span.id }
  segments
}

fn add_items(edit segments: List<Segment>, item: [Segment], count: Size) {
  if item is [only] and count > 0 {
    segments.push(Segment { shape: only.shape, count: only.count * count })
  } else {
    for _ in 0..count { segments.extend(item) }
  }
}

// Returns the segments of the field's type, or of one item if it's an array.
fn Planner.item_segments(edit self, field: Field) -> List<Segment> {
  match field.element {
    :nested(id) => @segments[id]
    :scalar(scalar) => {
      points_to = @schema.record_wanted_by(field)
      [@add_shape(@item_size(field), [Slot { scalar, offset: Pair {}, points_to }])]
    }
  }
}

fn Planner.add_shape(edit self, size: Pair, take slots: List<Slot>) -> Segment {
  @shapes.push(Shape { size, slots })
  Segment { shape: @shapes.size - 1, count: 1 }
}

// Adds the slots of `count` items of a shape, which lie one after another from `start`.
pub fn add_copies(edit slots: List<Slot>, shape: Shape, start: Pair, count: Size) {
  for slot in shape.repeated(count) { slots.push(slot.moved(start)) }
}

// Whether `later` is this slot in the item that has `earlier` items of this size before it.
pub spec fn Slot.repeats_as(self, later: Slot, size: Pair, earlier: Int) -> Bool {
  later.scalar == @scalar
    and later.points_to == @points_to
    and later.offset.source == @offset.source + earlier * size.source
    and later.offset.target == @offset.target + earlier * size.target
}

// Whether these are the slots of `count` items of the shape, and no others.
pub spec fn Shape.repeats_as(self, group: [Slot], count: Int) -> Bool {
  (every item in 0..count {
    every slot in @slots {
      any later in group { slot.repeats_as(later, @size, item) }
    }
  })
    and (every later in group {
      any item in 0..count {
        any slot in @slots { slot.repeats_as(later, @size, item) }
      }
    })
}

// Returns the slots of `count` items.
pub fn Shape.repeated(self, count: Size) -> List<Slot> {
  claim @repeats_as(result, count)
  claim every from: Width {
    if @is_sound(from) { are_laid_out(result, from, @size.times(count)) }
  }

  var group = List<Slot>(), start = Pair {}
  for item in 0..count {
    invariant start.source == item * @size.source and start.target == item * @size.target
    invariant @repeats_as(group, item)
    invariant every from: Width {
      if @is_sound(from) { are_laid_out(group, from, start) }
    }

    spec before = group
    for j, slot in @slots {
      invariant group.size == before.size + j and group[..before.size] == before
      invariant every i in 0..j { @slots[i].repeats_as(group[before.size + i], @size, item) }
      invariant every i in before.size..group.size {
        @slots[i - before.size].repeats_as(group[i], @size, item)
      }

      group.push(slot.moved(start))
    }

    start = start.plus(@size)
  }

  group
}
