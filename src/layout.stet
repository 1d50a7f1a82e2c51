// Works out where each field lies in one of the two layouts, by the rules that C compilers use.
import ./schema { Alignment, Element, Field, FixedLength, Rules, Schema, TypeId, Width }

part proofs/layout

// No 64-bit processor gives a program more than 2^56 bytes of addresses.
table address_space(width: Width) -> Size {
  :narrow => 1 << 32
  :wide   => 1 << 56
}

pub data Extent { size: Size, alignment: Alignment }

// The offsets of a type's fields, and the type's own size and alignment.
pub data Placement { offsets: List<Size>, extent: Extent }

pub type Layout {
  pub readonly width: Width,
  pub readonly base: u64,
  pub readonly record_alignment: Alignment,

  // This is indexed by TypeId. A record's size includes the padding before the next record, and is
  // that with no items in its counted array.
  pub readonly types: List<Placement>,
}

pub type Impossible = too_large(Text, Width) | misaligned_base(Alignment, Width)

pub Impossible is Shown {
  fn text(self) -> Text {
    match self {
      :too_large(name, width) => "{name} is too large for a {width.bits}-bit address space"
      :misaligned_base(alignment, width) =>
        "the {width.bits}-bit base isn't a multiple of the records' alignment, which is {alignment}"
    }
  }
}

// Puts each field at the first free offset that suits its alignment, and pads the end so that the
// whole can be repeated in an array. Returns none if that takes more than `max_size` bytes.
fn place(fields: [Extent], max_size: Size) -> Placement? {
  claim if result is some(placed) {
    placed.offsets.size == fields.size
      and placed.extent.size <= max_size
      and placed.extent.size % placed.extent.alignment == 0
  }

  // Each field is aligned.
  claim if result is some(placed) {
    every i in 0..fields.size { placed.offsets[i] % fields[i].alignment == 0 }
  }

  // Each field lies inside the whole, and is aligned no more strictly than the whole.
  claim if result is some(placed) {
    every i in 0..fields.size {
      placed.offsets[i] + fields[i].size <= placed.extent.size
        and fields[i].alignment <= placed.extent.alignment
    }
  }

  // No two fields overlap.
  claim if result is some(placed) {
    every j in 0..fields.size {
      every i in 0..j { placed.offsets[i] + fields[i].size <= placed.offsets[j] }
    }
  }

  // No field has more padding before it than its alignment needs.
  claim if result is some(placed) {
    every i in 0..fields.size {
      placed.offsets[i] < end_of(fields, placed.offsets, i) + fields[i].alignment
    }
  }

  // The whole is aligned just as its strictest field is, and has no more padding than that needs.
  claim if result is some(placed) {
    (placed.extent.alignment == 1
        or any field in fields { field.alignment == placed.extent.alignment })
      and placed.extent.size
        == next_multiple(end_of(fields, placed.offsets, fields.size), placed.extent.alignment)
  }

  var offsets = List<Size>(), end: Size = 0, alignment: Alignment = 1
  for at, field in fields {
    invariant offsets.size == at and end == end_of(fields, offsets, at)
    invariant every i in 0..at { offsets[i] + fields[i].size <= end }

    offset = end.round_up(field.alignment)
    if offset + field.size > max_size { return none }
    offsets.push(offset)
    end = offset + field.size
    if field.alignment > alignment { alignment = field.alignment }
  }

  size = end.round_up(alignment)
  if size > max_size { return none }
  Placement { offsets, extent: Extent { size, alignment } }
}

// Returns where the first `count` fields end.
spec fn end_of(fields: [Extent], offsets: [Size], count: Int) -> Int {
  if 0 < count <= min(fields.size, offsets.size) {
    offsets[count - 1] + fields[count - 1].size
  } else {
    0
  }
}

// The rules, as README.md gives them.
spec fn Layout.follows(self, schema: Schema) -> Bool {
  rules = if @width is :narrow { schema.narrow } else { schema.wide }
  @types.size == schema.types.size
    and @base == rules.base
    and @base % u64(@record_alignment) == 0
    and (if rules.record_alignment is some(given) {
      @record_alignment == given
    } else {
      is_strictest(@record_alignment, schema, @types)
    })
    and every id, declared in schema.types {
      is_laid_out(
        schema,
        @width,
        @types,
        id,
        if declared.tag is none { 1 } else { @record_alignment },
      )
    }
}

// Whether this is the strictest alignment of any record.
spec fn is_strictest(alignment: Int, schema: Schema, types: [Placement]) -> Bool {
  count = min(types.size, schema.types.size)
  (every id in 0..count {
    schema.types[id].tag is none or types[id].extent.alignment <= alignment
  })
    and (alignment == 1 or any id in 0..count {
      schema.types[id].tag is not none and types[id].extent.alignment == alignment
    })
}

spec fn is_laid_out(
  schema: Schema,
  width: Width,
  types: [Placement],
  id: Int,
  padded_to: Int,
) -> Bool {
  types.get(id) is some(placed) and is_placed(needs_of(schema, width, types, id), placed, padded_to)
}

// The size and the alignment of a field.
spec data Need { size: Int, alignment: Int }

spec fn needs_of(schema: Schema, width: Width, types: [Placement], id: Int) -> [Need] {
  declared = schema.types.get(id) else return []
  rules = if width is :narrow { schema.narrow } else { schema.wide }
  declared.fields.map(field => need_of(field, declared.is_packed, rules, width, types))
}

spec fn need_of(
  field: Field,
  is_packed: Bool,
  rules: Rules,
  width: Width,
  types: [Placement],
) -> Need {
  item = match field.element {
    :scalar(scalar) => Need {
      size: scalar.size(width),
      alignment: rules.alignments.get(scalar) else scalar.size(width),
    }
    :nested(id) => Need {
      size: types.get(id)?.extent.size else 0,
      alignment: types.get(id)?.extent.alignment else 1,
    }
  }

  Need {
    size: item.size * match field.length {
      none => 1
      some(:fixed(length)) => Int(length)
      some(:counted(_)) => 0
    },
    alignment: if is_packed { field.alignment } else { max(field.alignment, item.alignment) },
  }
}

// Each field is at the first offset after the one before it that suits its alignment. The whole is
// aligned as its strictest field is, and is padded to that and then to a multiple of `padded_to`.
spec fn is_placed(needs: [Need], placed: Placement, padded_to: Int) -> Bool {
  alignment = placed.extent.alignment
  placed.offsets.size == needs.size
    and (every i, need in needs {
      placed.offsets[i] == next_multiple(end_before(needs, placed, i), need.alignment)
    })
    and (every need in needs { need.alignment <= alignment })
    and (alignment == 1 or any need in needs { need.alignment == alignment })
    and placed.extent.size
      == next_multiple(next_multiple(end_before(needs, placed, needs.size), alignment), padded_to)
}

spec fn end_before(needs: [Need], placed: Placement, count: Int) -> Int {
  (placed.offsets.get(count - 1) else 0) + (needs.get(count - 1)?.size else 0)
}

spec fn next_multiple(offset: Int, step: Int) -> Int {
  if step <= 1 or offset % step == 0 { offset } else { offset + step - offset % step }
}

pub fn Layout.new(schema: Schema, width: Width) -> Layout {
  require schema.nests_only_structs()
  claim if succeeds { result.width == width and result.follows(schema) }

  rules = schema.rules(width)
  var layout = Layout { width, base: rules.base, record_alignment: 1, types: [] }
  for id, declared in schema.types {
    invariant layout.types.size == id and layout.width == width and layout.base == rules.base
    invariant every done in 0..id { is_laid_out(schema, width, layout.types, done, 1) }
    invariant is_strictest(layout.record_alignment, schema, layout.types)

    spec before = layout.types
    placed = layout.place_type(schema, id) else fail Impossible.too_large(declared.name, width)
    if declared.tag is not none and placed.extent.alignment > layout.record_alignment {
      layout.record_alignment = placed.extent.alignment
    }

    layout.types.push(placed)
    prove every done in 0..id + 1 { is_laid_out(schema, width, layout.types, done, 1) } by {
      same_needs(schema, width, before, layout.types, done)
    }
  }

  if rules.record_alignment is some(given) { layout.record_alignment = given }
  if layout.base % u64(layout.record_alignment) != 0 {
    fail Impossible.misaligned_base(layout.record_alignment, width)
  }

  spec unpadded = layout.types
  for id, declared in schema.types {
    invariant layout.types.size == unpadded.size
      and every i in id..unpadded.size { layout.types[i] == unpadded[i] }
    invariant every i in 0..id {
      is_padded(
        unpadded[i],
        layout.types[i],
        if schema.types[i].tag is none { 1 } else { layout.record_alignment },
      )
    }

    if declared.tag is none { continue }
    layout.types[id].extent.size = layout.size_of(id).round_up(layout.record_alignment)
  }

  prove every id, declared in schema.types {
    is_laid_out(
      schema,
      width,
      layout.types,
      id,
      if declared.tag is none { 1 } else { layout.record_alignment },
    )
  } by {
    same_needs(schema, width, unpadded, layout.types, id)
  }

  layout
}

fn Layout.place_type(self, schema: Schema, id: TypeId) -> Placement? {
  claim if result is some(placed) { is_placed(needs_of(schema, @width, @types, id), placed, 1) }

  declared = schema.types[id]
  rules = schema.rules(@width)
  spec needs = needs_of(schema, @width, @types, id)
  var extents = List<Extent>()
  for i, field in declared.fields {
    invariant extents.size == i and every j in 0..i {
      extents[j].size == needs[j].size and extents[j].alignment == needs[j].alignment
    }

    size = try Size.of(try Int(field.items(0)).checked_mul(@element_size(field.element)))
    usual = if declared.is_packed { Alignment(1) } else { @alignment_of(field.element, rules) }
    extents.push(Extent { size, alignment: max(usual, field.alignment) })
  }

  placed = try place(extents, address_space(@width))
  prove every i in 0..needs.size {
    placed.offsets[i] == next_multiple(end_before(needs, placed, i), needs[i].alignment)
  } by {
    only_one_multiple(end_before(needs, placed, i), needs[i].alignment, placed.offsets[i])
  }

  placed
}

fn Layout.alignment_of(self, element: Element, rules: Rules) -> Alignment {
  match element {
    :scalar(scalar) => rules.alignments.get(scalar) else Alignment(scalar.size(@width))
    :nested(id) => @types[id].extent.alignment
  }
}

pub fn Layout.size_of(self, id: TypeId) -> Size { @types[id].extent.size }

// Returns the size of a record whose counted array has this many items, unless that's more than any
// file's.
pub fn Layout.size_with(self, schema: Schema, id: TypeId, items: Size) -> Size? {
  claim if result is some(size) { size == @counted_size(schema, id, items) }

  (placed, fields) = (@types[id], schema.types[id].fields)
  size = try Size.of(try items.checked_mul(@element_size(fields[fields.size - 1].element)))
  end = placed.offsets[fields.size - 1] + size
  Size.of(end.round_up(placed.extent.alignment).round_up(@record_alignment))
}

pub spec fn Layout.counted_size(self, schema: Schema, id: Int, items: Int) -> Int {
  placed = @types.get(id) else return 0
  fields = schema.types.get(id)?.fields else return 0
  item_size: Int = match fields.last()?.element {
    some(:scalar(scalar)) => scalar.size(@width)
    some(:nested(inner)) => @types.get(inner)?.extent.size else 0
    none => 0
  }

  end = (placed.offsets.get(fields.size - 1) else 0) + items * item_size
  next_multiple(next_multiple(end, placed.extent.alignment), @record_alignment)
}

// A record with n items lies just as if its array had the fixed length n: with its fields where
// they are, and with the size that `size_with` gives, it follows the rules for such a record.
pub proof fn counted_lies_as_fixed(
  layout: Layout,
  schema: Schema,
  id: TypeId,
  items: FixedLength,
  size: Size,
) {
  require layout.follows(schema), id < schema.types.size

  spec declared = schema.types[id]

  require declared.tag is not none, declared.count() is not none
  require size == layout.counted_size(schema, id, items)

  spec last = declared.fields.size - 1
  spec fixed = Field { ..declared.fields[last], length: :fixed(items) }
  spec rules = if layout.width is :narrow { schema.narrow } else { schema.wide }
  spec placed = layout.types[id]
  claim is_placed(
    needs_of(schema, layout.width, layout.types, id)[..last]
      + [need_of(fixed, declared.is_packed, rules, layout.width, layout.types)],
    Placement { ..placed, extent: Extent { ..placed.extent, size } },
    layout.record_alignment,
  )
}

pub fn Layout.element_size(self, element: Element) -> Size {
  match element {
    :scalar(scalar) => scalar.size(@width)
    :nested(id) => @size_of(id)
  }
}

pub fn Layout.field_size(self, field: Field) -> Size {
  field.items(0) * @element_size(field.element)
}

// Returns the size of the largest file whose bytes all have addresses.
pub fn Layout.max_file_size(self) -> Size {
  above_base = (i128(1) << @width.bits) - i128(@base)
  Size(min(above_base, i128(address_space(@width))))
}

// Returns the path to the scalar at an offset in a type, such as Order.lines[1].cents, and the
// field that declares it.
pub fn Layout.path_to(self, schema: Schema, outer: TypeId, offset: Size) -> (Text, Field) {
  var path = copy schema.types[outer].name, id = outer, rest = offset
  loop {
    position = @types[id].offsets.partition_point(start => start <= rest) - 1
    field = schema.types[id].fields[position]
    item_size = @element_size(field.element)
    rest -= @types[id].offsets[position]
    path.add(".{field.name}")
    if field.length is not none { path.add("[{rest / item_size}]") }

    :nested(inner) = field.element else return (path, field)
    (id, rest) = (inner, rest % item_size)
  }
}
