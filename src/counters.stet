// Reads the count that gives the length of a record's counted array.
import ./plan { Plan }
import ./records { integer_in }
import ./schema { TypeId }

// Where a record's count is in the source, and how to read it.
pub data Counter { offset: Size, size: Size, is_signed: Bool, added: Size }

pub spec fn Counter.is_for(self, plan: Plan, id: Int) -> Bool {
  plan.schema.types.get(id) is some(declared)
    and declared.count() is some(count)
    and declared.fields.get(count.field)?.element is some(:scalar(scalar))
    and plan.source.types.get(id) is some(placed)
    and placed.offsets.get(count.field) == @offset
    and @size == scalar.size(plan.source.width)
    and @is_signed == (scalar is :i8 | :i16 | :i32 | :i64 | :long)
    and @added == count.added
}

// Returns none if the type has no counted array.
pub fn counter_for(plan: Plan, id: TypeId) -> Counter? {
  claim if result is some(counter) { counter.is_for(plan, id) }

  declared = plan.schema.types[id]
  count = try declared.count()
  :scalar(scalar) = declared.fields[count.field].element else panic("the parser checks each count")
  Counter {
    offset: plan.source.types[id].offsets[count.field],
    size: scalar.size(plan.source.width),
    is_signed: scalar.is_signed_integer(),
    added: count.added,
  }
}

// Returns the count's bytes, if they're all among those of a record's start.
pub inline fn Counter.bytes_in(self, record: [u8]) -> [u8]? {
  record.slice(@offset, @offset + @size)
}

pub inline fn Counter.value_of(self, bytes: [u8]) -> i128 {
  proved require bytes.size == @size and @size is 1 | 2 | 4 | 8
  claim result == integer_in(bytes, @is_signed)

  bits: u64 = match @size {
    1 => bytes[0]
    2 => bytes.load_le16(0)
    4 => bytes.load_le32(0)
    else => bytes.load_le64(0)
  }

  is_negative = @is_signed and bytes[@size - 1] >= 128
  if is_negative { i128(bits) - (i128(1) << (8 * @size)) } else { i128(bits) }
}

// Returns the length of the array, unless the count is negative or too large for any file.
pub inline fn Counter.items_for(self, count: i128) -> Size? {
  if count < 0 { none } else { Size.of(count + @added) }
}
