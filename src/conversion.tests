import random
import ./finder
import ./fixtures { shop_32, shop_64, shop_schema, words_32 }
import ./parser
import ./plain { Outcome }
import ./samples
import ./schema { Scalar, Schema }

// Small sizes put the edges of segments, regions and pieces inside small files.
data TestSizes { flat: Size = 4096, piece: Size = 1 << 20, region: Size = 1 << 20, lead: Size = 0 }

fn convert(schema: Schema, from: Width, input: [u8], sizes: TestSizes = TestSizes {}) -> Outcome {
  finding = finder.SearchSizes { region: sizes.region, chunk: 64, lead: sizes.lead }
  var output = List<u8>(), space = Workspace()
  {
    plan = samples.fitted(Plan(schema, from, sizes.flat), input, finding)
    found = samples.runs_of(plan, input, finding)
    (conversion, read) = (Conversion(plan, found), samples.reader_of(input))
    for piece in found.cut(plan, found.whole(), sizes.piece) {
      conversion.add_piece(piece, edit space, read)

      // A workspace is used again, so some pieces are converted over what others have left.
      if space.output().size < 300 { continue }
      output.extend(space.output())
      space.clear()
    }
  } catch Refusal(e) {
    return :refused("{e}")
  }

  :converted(concat([output, space.output()]))
}

fn any_sizes(edit rng: random.Rng) -> TestSizes {
  TestSizes {
    flat: [0, 24, 100, 4096][rng.below(4)],
    piece: [1, 50, 700, 1 << 20][rng.below(4)],
    region: [7, 64, 500, 1 << 20][rng.below(4)],
    lead: [4, 30, 300][rng.below(3)],
  }
}

test "both directions give what a C compiler does" {
  shop = parser.parse(shop_schema)
  sizes = TestSizes { flat: each(0, 16, 4096), piece: each(1, 100, 1000) }
  expect convert(shop, :narrow, shop_32, sizes) == :converted(shop_64)
  expect convert(shop, :wide, shop_64, sizes) == :converted(shop_32)
  expect convert(shop, :narrow, [], sizes) == :converted([])
}

test "any snapshot matches the plain version, and converts back" (seed: u32, from: Width) {
  var rng = random.new(seed)
  schema = samples.any_schema(edit rng, has_counts: each(false, true))
  input = samples.any_snapshot(edit rng, schema, from)
  outcome = convert(schema, from, input, any_sizes(edit rng))
  expect outcome == plain.convert(schema, from, input)

  if outcome is :converted(output) {
    expect convert(schema, from.other(), output, any_sizes(edit rng))
      == :converted(plain.without_padding(schema, from, input))
  }
}

test "a damaged snapshot has the plain version's first problem" (seed: u32, from: Width) {
  var rng = random.new(seed)
  schema = samples.any_schema(edit rng, has_counts: each(false, true))
  var input = samples.any_snapshot(edit rng, schema, from)
  if input.is_empty() { return }
  for _ in 0..1 + rng.below(6) { input[rng.below(input.size)] ^= u8(1) << rng.below(8) }
  if rng.below(8) == 0 { input.truncate(rng.below(input.size)) }
  expect convert(schema, from, input, any_sizes(edit rng)) == plain.convert(schema, from, input)
}

test "a file in which any byte could be a tag has the plain version's outcome" (seed: u32) {
  var rng = random.new(seed)
  schema = parser.parse(
    `tag u8 record A = 0 { a: u8 } record B = 1 { b: u8[2] }`
      + `packed record C = 2 { c: long, d: u8[30] }`
  )
  var input = List<u8>()
  for _ in 0..rng.below(100) {
    tag = rng.below(3)
    input.push(u8(tag))
    for _ in 0..[1, 2, 34][tag] {
      input.push(u8(if rng.below(50) == 0 { 3 } else { rng.below(3) }))
    }
  }

  // The real trail may meet an unknown tag too, or run off the end.
  if rng.below(2) == 0 { input.insert(rng.below(input.size + 1), u8(rng.below(4))) }
  expect convert(schema, :narrow, input, any_sizes(edit rng))
    == plain.convert(schema, :narrow, input)
}

test "a workspace that a piece was refused in converts the next one" {
  plan = Plan(parser.parse(`record A = 1 { a: ref }`), :narrow)
  input: List<u8> = [1, 0, 0, 0, 99, 0, 0, 0, 1, 0, 0, 0, 8, 0, 0, 0]
  found = samples.runs_of(plan, input)
  conversion = Conversion(plan, found)
  var space = Workspace(), refused = List<Int>()
  for piece in found.cut(plan, found.whole(), 1) {
    conversion.add_piece(piece, edit space, samples.reader_of(input)) catch Refusal(e) {
      refused.push(e.record)
    }
  }

  expect refused == [1] and space.output() == concat([u64(1).le_bytes(), u64(16).le_bytes()])
}

// Narrows the shop after changing 8 of its bytes, and returns the reason that it's refused.
fn narrow_shop_with(at: Size, value: i128) -> Text? {
  var input = copy shop_64
  plain.write_number(edit input, at, 8, value)
  if convert(parser.parse(shop_schema), :wide, input) is :refused(reason) { reason } else { none }
}

test narrow_shop_with {
  16, 2147483647       => none
  16, -2147483648      => none
  16, 2147483648       => "record 1 at byte 0: Customer.balance is 2147483648, which doesn't fit in a 32-bit long"
  200, -2147483649     => "record 3 at byte 128: Order.lines[1].cents is -2147483649, which doesn't fit in a 32-bit long"
  56, 4294967295       => none
  56, 4294967296       => "record 2 at byte 40: Order.serial is 4294967296, which doesn't fit in a 32-bit ulong"
  56, -1               => "record 2 at byte 40: Order.serial is 18446744073709551615, which doesn't fit in a 32-bit ulong"
  64, 0x7f00_0000_0028 => "record 2 at byte 40: Order.customer is 0x7f0000000028, which isn't the address of any Customer"
  24, 0x7f01_0000_0000 => "record 1 at byte 0: Customer.orders.next is 0x7f0100000000, which isn't the address of a record or a field"
}

test "of a misfit and a stray reference, the earlier one is named" {
  schema = parser.parse(`record A = 1 { a: long, b: ref, c: long }`)
  var input = List.filled(32, u8(0))
  for at in [0, 16, 28] { input[at] = 1 }
  expect convert(schema, :wide, input) is :refused(first) and first.contains("A.b is 0x1,")

  input[12] = 1
  expect convert(schema, :wide, input) is :refused(then) and then.contains("A.a is 4294967296,")
}

test "a bad reference is found wherever it is in a batch" {
  schema = parser.parse(`layout 32 { base 16 } layout 64 { base 32 } record A = 1 { a: ref[600] }`)
  var input = List<u8>()
  input.put_le32(1)
  for i in 0..600 { input.put_le32(u32(20 + 4 * i)) }
  input.store_le32(4 + 4 * each(0, 7, 8, 511, 512, 599), each(15, 21, 2420))
  outcome = convert(schema, :narrow, input)
  expect outcome is :refused(_) and outcome == plain.convert(schema, :narrow, input)
}

test "a record with n items has the outcome of one with the fixed length n" (
  seed: u32,
  from: Width,
) {
  var rng = random.new(seed)
  (text, length) = (samples.any_schema_text(edit rng, has_counts: true), 2 + rng.below(20))
  counted = parser.parse(text)
  fixed = parser.parse(text.replace("[n]", "[{length}]").replace("[n + 2]", "[{length}]"))
  input = samples.any_snapshot(edit rng, counted, from, length)
  sizes = any_sizes(edit rng)
  expect convert(counted, from, input, sizes) == convert(fixed, from, input)

  if input.is_empty() { return }
  short = input[..rng.below(input.size)]
  expect convert(counted, from, short, sizes) == convert(fixed, from, short)
}

test "any count has the plain version's outcome" (from: Width) {
  scalar = each(Scalar.all.filter(scalar => scalar is not :f32 | :f64 | :ref))
  added = each("", "+ 1", "+ 0x1_0000_0000")
  schema = parser.parse("tag u8 packed record A = 0 \{ n: {scalar.name}, a: long[n {added}] }")
  var input = List.filled(40, u8(0))

  // Some of these wrap around to a small size when they're added to, or multiplied by 4 or 8.
  for bits in [0, 1, 7, 8, 15, 16, 30, 31, 32, 54, 56, 61, 62, 63, 64] {
    for near in [-(1 << 32), -1, 0, 1] {
      plain.write_number(edit input, 1, scalar.size(from), (i128(1) << bits) + near)
      expect convert(schema, from, input) == plain.convert(schema, from, input)
    }
  }
}

test "a count is found however far it is from the tag, and wherever the file ends" (from: Width) {
  schema = parser.parse(`tag u8 packed record A = 0 { a: u8[70], n: i16, b: u8[9], c: long[n] }`)
  var input = List.filled(82 + 82 + 2 * from.long_size, u8(0))
  plain.write_number(edit input, 82 + 71, 2, each(2, -2))
  sizes = TestSizes { region: each(7, 1 << 20), lead: 100 }
  for size in 0..=input.size {
    expect convert(schema, from, input[..size], sizes) == plain.convert(schema, from, input[..size])
  }
}

// Converts records whose fields all take one word, and returns the output's words or the refusal.
// The 32-bit file starts at `base`, and the 64-bit one at 1000.
fn convert_words(base: Str, declarations: Str, from: Width, words: [Int]) -> Text {
  schema = parser.parse("layout 32 \{ base {base} } layout 64 \{ base 1000 } {declarations}")
  var input = List.filled(words.size * from.long_size, u8(0))
  for i, word in words {
    plain.write_number(edit input, i * from.long_size, from.long_size, word)
  }

  outcome = convert(schema, from, input)
  expect outcome == plain.convert(schema, from, input)

  match outcome {
    :converted(bytes) => {
      size = from.other().long_size
      List.filled_by(bytes.size / size, i => "{load(bytes, size * i, from.other())}").join(" ")
    }
    :refused(reason) => reason
  }
}

fn widen_routes(base: Str, words: [Int]) -> Text {
  convert_words(base, `record Route = 3 { count: long, stops: ref[count] }`, :narrow, words)
}

test widen_routes {
  // The address of an empty array, or one beyond the items, is that of whatever starts there.
  "100", [3, 0, 3, 2, 108, 120]               => "3 0 3 2 1016 1040"
  "100", [3, 1, 112, 3, 0]                    => "3 1 1024 3 0"
  "100", [3, 1, 120, 3, 0]                    => "record 1 at byte 0: Route.stops[0] is 0x78, which isn't the address of a record or a field"

  // A bad count comes before any bad value, and before the record's other problems.
  "100", [3, 1, 1, 3, 0xffff_ffc3]            => "record 2 at byte 12: Route.count is -61, which can't be a count"
  "100", [3, 1, 1, 3, 1]                      => "record 2 at byte 12: the file ends inside it"
  "100", [3, 1, 1, 3]                         => "record 2 at byte 12: the file ends inside it"
  "100", [4, 0, 3, 0xffff_ffff]               => "record 1 at byte 0: no record type has the tag 4"
  "0xffff_fff4", [3, 1, 0]                    => "3 1 0"
  "0xffff_fff4", [3, 1, 0, 3, 0xffff_ffff]    => "record 2 at byte 12: Route.count is -1, which can't be a count"
  "0xffff_fff4", [3, 3, 0, 0]                 => "record 1 at byte 0: the file ends inside it"
  "0xffff_fff4", [3, 2, 0, 0, 3, 0xffff_ffff] => "record 1 at byte 0: it doesn't fit in the 32-bit address space"
}

// The files start at 100 and at 1000.
fn convert_marked(from: Width, markers: [Int], fields: Str, words: [Int]) -> Text {
  lines = markers.map(marker => "marker {marker}").join("\n")
  convert_words("100", "{lines} record A = 1 \{ {fields} }", from, words)
}

test convert_marked {
  :narrow, [-1], "a: ref", [1, -1]                            => "1 18446744073709551615"
  :narrow, [0xffff_ffff], "a: ref", [1, -1]                   => "1 4294967295"
  :narrow, [-0x8000_0000], "a: ref", [1, 0x8000_0000]         => "1 18446744071562067968"
  :narrow, [-1], "a: ulong", [1, -1]                          => "1 4294967295"
  :wide, [-1], "a: ref", [1, -1]                              => "1 4294967295"
  :wide, [-1], "a: ref", [1, 0xffff_ffff]                     => "record 1 at byte 0: A.a is 0xffffffff, which isn't the address of a record or a field"
  :wide, [1], "a: ref", [1, 0x1_0000_0001]                    => "record 1 at byte 0: A.a is 0x100000001, which isn't the address of a record or a field"
  :wide, [-1], "a: ulong", [1, -1]                            => "record 1 at byte 0: A.a is 18446744073709551615, which doesn't fit in a 32-bit ulong"

  // A marker is also an address, in the input or in the output.
  :narrow, [108], "a: ref", [1, 0, 1, 108]                    => "record 2 at byte 8: A.a is 0x6c, which is both a marker and an address"
  :narrow, [1016], "a: ref", [1, 1016, 1, 0]                  => "record 1 at byte 0: A.a is 0x3f8, a marker that would also be an address in the output"
  :narrow, [1016], "a: ref", [1, 108, 1, 0]                   => "record 1 at byte 0: A.a is 0x6c, an address that would become the marker 0x3f8"
  :wide, [1016], "a: ref", [1, 1016, 1, 0]                    => "record 1 at byte 0: A.a is 0x3f8, which is both a marker and an address"
  :wide, [108], "a: ref", [1, 108, 1, 0]                      => "record 1 at byte 0: A.a is 0x6c, a marker that would also be an address in the output"
  :wide, [108], "a: ref<A>", [1, 1016, 1, 0]                  => "record 1 at byte 0: A.a is 0x3f8, an address that would become the marker 0x6c"
  :narrow, [108, 1016], "a: ref", [1, 108, 1, 0]              => "record 1 at byte 0: A.a is 0x6c, which is both a marker and an address"

  // That doesn't matter if no reference holds either, or if none that does could lead there.
  :narrow, [108, 1016], "a: ref", [1, 100, 1, 112]            => "1 1000 1 1024"
  :narrow, [104, 1008], "a: ref<A>[2]", [1, 104, 1008]        => "1 104 1008"
  :narrow, [1008], "a: ref<A>", [1, 104]                      => "record 1 at byte 0: A.a is 0x68, which isn't the address of any A"

  // Padding, the middle of a field and the file's end aren't addresses.
  :narrow, [101, 1004, 116], "a: ref[3]", [1, 101, 1004, 116] => "1 101 1004 116"
}

// A 32-bit file holds only the low bits of `number`.
fn check_hint(from: Width, number: Int) {
  meant = if from is :narrow { Int(i32.wrap(number)) } else { number }
  field = each("a: ref", "a: ref<A>")
  hint = convert_marked(from, [], field, [1, number]).cut('(').1
  if not -4096 <= meant <= -1 {
    expect hint is none
    return
  }

  // Following the hint gives an output that holds the same signed number.
  expect hint == "if the program means {meant}, write marker {meant})"
  expect convert_marked(from, [meant], field, [1, number])
    == "1 {plain.unsigned(meant, from.other())}"
}

test "only a small negative reference gets a hint, and its marker keeps the meaning" (
  from: Width,
  high: i32,
  low: i16,
) {
  check_hint(from, (each(0, Int(high)) << 32) +% Int(low))
}

test "the hints stop at -4096 and at -1, and go by all of a reference's bits" {
  check_hint(
    each(Width.all),
    each(-4097, -4096, -1, 1, 0xffff_f000, 0xffff_ffff, -0x1_0000_0001, Int.max_value()),
  )
}

test "a marker may be the address of a field that doesn't move" {
  schema = parser.parse(`marker 4 record A = 1 { a: u32, b: ref }`)
  expect convert(schema, :narrow, words_32([1, 7, 4])) == :converted(words_32([1, 7, 4, 0]))
  expect convert(schema, :wide, words_32([1, 7, 4, 0])) == :converted(words_32([1, 7, 4]))
}

test "a snapshot with markers has the plain version's outcome" (seed: u32, from: Width) {
  var rng = random.new(seed)
  schema = samples.any_schema_with_markers(edit rng)
  var input = samples.any_snapshot(edit rng, schema, from)
  if input.is_empty() { return }
  for _ in 0..each(0, 3) { input[rng.below(input.size)] ^= u8(1) << rng.below(8) }
  expect convert(schema, from, input, any_sizes(edit rng)) == plain.convert(schema, from, input)
}

test "markers never spoil the round trip, or change where an address leads" (
  seed: u32,
  from: Width,
) {
  var rng = random.new(seed)
  schema = samples.any_schema_with_markers(edit rng)
  unmarked = Schema { ..schema, markers: [] }
  input = samples.any_snapshot(edit rng, each(schema, unmarked), from)
  :converted(output) = convert(schema, from, input, any_sizes(edit rng)) else return
  expect convert(schema, from.other(), output, any_sizes(edit rng))
    == :converted(plain.without_padding(schema, from, input))
  if convert(unmarked, from, input) is :converted(relocated) { expect output == relocated }
}
