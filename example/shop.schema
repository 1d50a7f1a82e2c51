# A shop's customers and orders, saved on i386 and wanted on x86-64.
tag u32

layout 32 {
  base 0x0805_0000
  align f64 4
}

layout 64 {
  base 0x7f00_0000_0000
}

struct Link { next: ref, previous: ref }
struct Line { product: u16, cents: long }

record Customer = 1 {
  name: u8[10]
  balance: long
  orders: Link
}

record Order = 2 {
  priority: i8
  weight: f64
  serial: ulong
  customer: ref<Customer>
  link: Link
  lines: Line[2]
  largest: ref  # Points at the cents of one of the lines.
}
