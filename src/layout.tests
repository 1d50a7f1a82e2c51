import ./parser

// Returns the offsets and then the size of the schema's last type.
fn last_type(text: Str, width: Width) -> List<Int> {
  layout = Layout(parser.parse(text), width)
  placed = layout.types[layout.types.size - 1]
  placed.offsets.map(offset => Int(offset)) + [placed.extent.size]
}

test last_type {
  `record A = 1 { a: long, b: u8, c: ref }`, :narrow                   => [0, 4, 8, 12, 16]
  `record A = 1 { a: long, b: u8, c: ref }`, :wide                     => [0, 8, 16, 24, 32]
  `record A = 1 { a: f64 }`, :narrow                                   => [0, 8, 16]
  `layout 32 { align f64 4 } record A = 1 { a: f64 }`, :narrow         => [0, 4, 12]
  `layout 32 { align f64 4 } record A = 1 { a: f64 }`, :wide           => [0, 8, 16]
  `tag u8 packed record A = 1 { a: long, b: u16 }`, :wide              => [0, 1, 9, 11]
  `tag u8 packed record A = 1 { a: long @align 2 }`, :wide             => [0, 2, 10]
  `record A = 1 { a: u8 @align 16, b: long @align 2 }`, :wide          => [0, 16, 24, 32]
  `struct S { a: long, b: u8 } record A = 1 { s: S[2], c: u8 }`, :wide => [0, 8, 40, 48]
  `struct S { a: long, b: u8 } packed record A = 1 { s: S }`, :wide    => [0, 4, 20]
  `record A = 1 { n: u8, a: long[n + 9] }`, :wide                      => [0, 4, 8, 8]
  `record A = 1 { n: u8, a: u8[n] @align 16 }`, :narrow                => [0, 4, 16, 16]
  `packed record A = 1 { n: u8, a: long[n] }`, :wide                   => [0, 4, 5, 5]
}

test "records share the strictest alignment among them, unless the layout gives one" {
  types = `struct S { a: u8 @align 64 } record A = 1 { a: ref } record B = 2 {}`
  expect last_type(types, :wide) == [0, 8]
  expect last_type(`layout 64 { align records 16 }` + types, :wide) == [0, 16]
  expect last_type(`layout 64 { align records 1 }` + types, :wide) == [0, 4]
}

test "a type may fill the address space, but not exceed it" {
  expect last_type(`record A = 1 { a: u8[0xffff_fffc] }`, :narrow) == [0, 4, 1 << 32]
  expect last_type(`record A = 1 { a: u8[0xffff_fffd] }`, :narrow) fails :too_large("A", :narrow)

  square = `struct S { a: u8[0x1_0000_0000] } record A = 1 { a: S[0x1_0000_0000] }`
  expect last_type(square, each(Width.all)) fails :too_large("A", _)
}

test "a base has to be aligned, and leaves less room for the file" {
  text = `layout 32 { base 0xffff_fff4 } layout 64 { base 0xffff_ffff_ffff_fff4 }`
  expect last_type(text + `record A = 1 { a: ref }`, :wide) fails :misaligned_base(8, :wide)
  expect Layout(parser.parse(text + `record A = 1 {}`), each(Width.all)).max_file_size() == 12
}
