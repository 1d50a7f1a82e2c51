// What an engineer says about a snapshot: its record types, and the rules of its two layouts.

// `long_size` is the size in bytes of a long or a reference.
pub table Width | bits: Int | long_size: Int {
  narrow        | 32        | 4
  wide          | 64        | 8
}

pub fn Width.other(self) -> Width {
  claim result != self

  if self is :narrow { :wide } else { :narrow }
}

// A scalar with no fixed size takes the `long_size` of its layout.
pub table Scalar | fixed_size: Int? {
  i8             | 1
  u8             | 1
  i16            | 2
  u16            | 2
  i32            | 4
  u32            | 4
  f32            | 4
  i64            | 8
  u64            | 8
  f64            | 8
  long           | none
  ulong          | none
  ref            | none
}

pub fn Scalar.size(self, width: Width) -> Int {
  // These are the sizes in C.
  claim 8 * result == match self {
    :i8 | :u8 => 8
    :i16 | :u16 => 16
    :i32 | :u32 | :f32 => 32
    :i64 | :u64 | :f64 => 64
    :long | :ulong | :ref => if width is :narrow { 32 } else { 64 }
  }

  @fixed_size else width.long_size
}

pub fn Scalar.is_integer(self) -> Bool { self is not :f32 | :f64 | :ref }

pub fn Scalar.is_signed_integer(self) -> Bool { self is :i8 | :i16 | :i32 | :i64 | :long }

pub type Alignment = Int where 1 <= it <= 1 << 31 and it.is_power_of_two()
pub type FixedLength = Int where 1 <= it <= 1 << 32

// A counted array has as many items as an earlier field says, plus `added`. `field` is a position
// in `Type.fields`.
pub data Count { field: Size, added: Int where 0 <= it <= 1 << 32 = 0 }

pub type Length = fixed(FixedLength) | counted(Count)

// A position in `Schema.types`.
pub type TypeId = Size

pub type Element = scalar(Scalar) | nested(TypeId)

pub data Field {
  name: Text,
  element: Element,
  length: Length? = none,    // This is none unless the field is an array.
  points_to: Text? = none,   // The name of the record that a reference has to point at.
  alignment: Alignment = 1,  // The least alignment that the field asks for.
}

// Returns how many items the field has, in a record whose counted array has `counted` of them.
pub fn Field.items(self, counted: Size) -> Size {
  match @length {
    none => 1
    some(:fixed(length)) => length
    some(:counted(_)) => counted
  }
}

// A record has a tag, which is also its first field. A struct has none, and is only found inside
// other types.
pub data Type { name: Text, tag: u32?, is_packed: Bool, fields: List<Field> }

// Only a record's last field can be a counted array.
pub fn Type.count(self) -> Count? {
  if @fields.last()?.length is some(:counted(count)) { count } else { none }
}

pub data Rules {
  base: u64 = 0,                               // The address of the file's first byte.
  alignments: Map<Scalar, Alignment> = Map(),  // Any other scalar is aligned to its size.
  record_alignment: Alignment? = none,
}

// A value that a reference may hold in place of an address, as C's `(void *) -1` is.
pub type Marker = Int where -(1 << 31) <= it < 1 << 32 and it != 0

// Returns what a reference that holds the marker reads as, without a sign.
pub fn marker_bits(marker: Marker, width: Width) -> u64 {
  claim result == if marker < 0 { marker + (1 << width.bits) } else { marker }

  if width is :narrow { u32.wrap(marker) } else { u64.wrap(marker) }
}

// A nested struct always comes before the types that contain it.
pub data Schema {
  tag: Scalar = :u32,
  types: List<Type> = [],
  ids: Map<Text, TypeId> = Map(),
  narrow: Rules = Rules {},
  wide: Rules = Rules {},
  markers: List<Marker> = [],  // No two have the same 32 bits.
}

pub fn Schema.rules(self, width: Width) -> edit Rules {
  if width is :narrow { @narrow } else { @wide }
}

pub fn Schema.record_wanted_by(self, field: Field) -> TypeId? {
  field.points_to.map(name => @ids.get(name) else panic("the parser checks each ref"))
}

pub fn Schema.nests_only_structs(self) -> Bool {
  every id, declared in @types {
    every _, field in declared.fields {
      if field.element is :nested(inner) { inner < id and @types[inner].tag is none } else { true }
    }
  }
}
