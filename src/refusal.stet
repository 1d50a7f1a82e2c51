// The reasons that a snapshot can't be converted.
import ./schema { Scalar, Width }

// `record` counts from 1, and `offset` is where that record starts in the input.
pub data Refusal { record: Int, offset: Size, problem: Problem }

// A `field` is a path such as Order.lines[1].cents.
pub type Problem =
  | cut_short
  | unknown_tag(u32)
  | negative_count(field: Text, value: i128)
  | no_address(Width)
  | misfit(field: Text, value: i128, scalar: Scalar)
  | stray_reference(field: Text, address: u64, width: Width, wanted: Text?)
  | marker_is_address(field: Text, marker: u64)
  | marker_becomes_address(field: Text, marker: u64)
  | address_becomes_marker(field: Text, address: u64, marker: u64)

pub Refusal is Shown {
  fn text(self) -> Text { "record {@record} at byte {@offset}: {describe(@problem)}" }
}

fn describe(problem: Problem) -> Text {
  match problem {
    :cut_short => "the file ends inside it"
    :unknown_tag(tag) => "no record type has the tag {tag}"
    :negative_count(field, value) => "{field} is {value}, which can't be a count"
    :no_address(width) => "it doesn't fit in the {width.bits}-bit address space"
    :misfit(field, value, scalar) =>
      "{field} is {value}, which doesn't fit in a 32-bit {scalar.name}"
    :stray_reference(field, address, width, wanted) => {
      target = if wanted is some(name) { "any {name}" } else { "a record or a field" }
      "{field} is 0x{address.hex(0)}, which isn't the address of {target}{hint(address, width)}"
    }
    :marker_is_address(field, marker) =>
      "{field} is 0x{marker.hex(0)}, which is both a marker and an address"
    :marker_becomes_address(field, marker) =>
      "{field} is 0x{marker.hex(0)}, a marker that would also be an address in the output"
    :address_becomes_marker(field, address, marker) =>
      "{field} is 0x{address.hex(0)}, an address that would become the marker 0x{marker.hex(0)}"
  }
}

// A small negative number is likely to be a marker. Its hex would name another one, which isn't
// sign-extended.
fn hint(address: u64, width: Width) -> Text {
  signed = if width is :narrow { Int(i32.wrap(address)) } else { Int.wrap(address) }
  if -4096 <= signed <= -1 { " (if the program means {signed}, write marker {signed})" } else { "" }
}
