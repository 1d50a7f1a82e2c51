// Works out where each field lies in one of the two layouts, by the rules that C compilers use.
import ./schema { Alignment, Element, Field, Rules, Schema, Type, TypeId, Width }

// No 64-bit processor gives a program more than 2^56 bytes of addresses.
table address_space(width: Width) -> Size {
  :narrow => 1 << 32
  :wide   => 1 << 56
}

pub data Extent { size: Size, alignment: Alignment }

// The offsets of a type's fields, and the type's own size and alignment.
pub data Placement { offsets: List<Size>, extent: Extent }

pub type Layout {
  pub readonly width: Width,
  pub readonly base: u64,
  pub readonly record_alignment: Alignment,

  // This is indexed by TypeId. A record's size includes the padding before the next record.
  pub readonly types: List<Placement>,
}

pub type Impossible = too_large(Text, Width) | misaligned_base(Alignment, Width)

pub Impossible is Shown {
  fn text(self) -> Text {
    match self {
      :too_large(name, width) => "{name} is too large for a {width.bits}-bit address space"
      :misaligned_base(alignment, width) =>
        "the {width.bits}-bit base isn't a multiple of the records' alignment, which is {alignment}"
    }
  }
}

// Puts each field at the first free offset that suits its alignment, and pads the end so that the
// whole can be repeated in an array. Returns none if that takes more than `max_size` bytes.
fn place(fields: [Extent], max_size: Size) -> Placement? {
  claim if result is some(placed) {
    placed.offsets.size == fields.size
      and placed.extent.size <= max_size
      and placed.extent.size % placed.extent.alignment == 0
  }

  // Each field is aligned.
  claim if result is some(placed) {
    every i in 0..fields.size { placed.offsets[i] % fields[i].alignment == 0 }
  }

  // Each field lies inside the whole, and is aligned no more strictly than the whole.
  claim if result is some(placed) {
    every i in 0..fields.size {
      placed.offsets[i] + fields[i].size <= placed.extent.size
        and fields[i].alignment <= placed.extent.alignment
    }
  }

  // No two fields overlap.
  claim if result is some(placed) {
    every j in 0..fields.size {
      every i in 0..j { placed.offsets[i] + fields[i].size <= placed.offsets[j] }
    }
  }

  // No field has more padding before it than its alignment needs.
  claim if result is some(placed) {
    every i in 0..fields.size {
      placed.offsets[i] < end_of(fields, placed.offsets, i) + fields[i].alignment
    }
  }

  var offsets = List<Size>(), end: Size = 0, alignment: Alignment = 1
  for at, field in fields {
    invariant offsets.size == at and end == end_of(fields, offsets, at)
    invariant every i in 0..at { offsets[i] + fields[i].size <= end }

    offset = end.round_up(field.alignment)
    if offset + field.size > max_size { return none }
    offsets.push(offset)
    end = offset + field.size
    if field.alignment > alignment { alignment = field.alignment }
  }

  size = end.round_up(alignment)
  if size > max_size { return none }
  Placement { offsets, extent: Extent { size, alignment } }
}

// Returns where the first `count` fields end.
spec fn end_of(fields: [Extent], offsets: [Size], count: Int) -> Int {
  if 0 < count <= min(fields.size, offsets.size) {
    offsets[count - 1] + fields[count - 1].size
  } else {
    0
  }
}

pub fn Layout.new(schema: Schema, width: Width) -> Layout {
  claim if succeeds { result.width == width }

  rules = schema.rules(width)
  var layout = Layout { width, base: rules.base, record_alignment: 1, types: [] }
  for declared in schema.types {
    placed = layout.place_type(declared, rules) else fail Impossible.too_large(declared.name, width)
    if declared.tag is not none and placed.extent.alignment > layout.record_alignment {
      layout.record_alignment = placed.extent.alignment
    }

    layout.types.push(placed)
  }

  if rules.record_alignment is some(given) { layout.record_alignment = given }
  if layout.base % u64(layout.record_alignment) != 0 {
    fail Impossible.misaligned_base(layout.record_alignment, width)
  }

  for id, declared in schema.types {
    if declared.tag is none { continue }
    layout.types[id].extent.size = layout.size_of(id).round_up(layout.record_alignment)
  }

  layout
}

fn Layout.place_type(self, declared: Type, rules: Rules) -> Placement? {
  var extents = List<Extent>()
  for field in declared.fields {
    size = try Size.of(try Int(field.count()).checked_mul(@element_size(field.element)))
    usual = if declared.is_packed { Alignment(1) } else { @alignment_of(field.element, rules) }
    extents.push(Extent { size, alignment: max(usual, field.alignment) })
  }

  place(extents, address_space(@width))
}

fn Layout.alignment_of(self, element: Element, rules: Rules) -> Alignment {
  match element {
    :scalar(scalar) => rules.alignments.get(scalar) else Alignment(scalar.size(@width))
    :nested(id) => @types[id].extent.alignment
  }
}

pub fn Layout.size_of(self, id: TypeId) -> Size { @types[id].extent.size }

pub fn Layout.element_size(self, element: Element) -> Size {
  match element {
    :scalar(scalar) => scalar.size(@width)
    :nested(id) => @size_of(id)
  }
}

pub fn Layout.field_size(self, field: Field) -> Size {
  field.count() * @element_size(field.element)
}

// Returns the size of the largest file whose bytes all have addresses.
pub fn Layout.max_file_size(self) -> Size {
  above_base = (i128(1) << @width.bits) - i128(@base)
  Size(min(above_base, i128(address_space(@width))))
}

// Returns the scalar field at an offset in a type, and its path, such as Order.lines[1].cents.
pub fn Layout.field_at(self, schema: Schema, outer: TypeId, offset: Size) -> (Text, Field) {
  var path = copy schema.types[outer].name, id = outer, rest = offset
  loop {
    position = @types[id].offsets.partition_point(start => start <= rest) - 1
    field = schema.types[id].fields[position]
    item_size = @element_size(field.element)
    rest -= @types[id].offsets[position]
    path.add(".{field.name}")
    if field.length is not none { path.add("[{rest / item_size}]") }

    :nested(inner) = field.element else return (path, field)
    (id, rest) = (inner, rest % item_size)
  }
}
