import ./fixtures { shop_schema }

fn problem(text: Str) -> Text {
  _ = parse(text) catch e { return "{e.line}:{e.column} {e.message}" }
  "accepted"
}

test "every part of the language is read" {
  parsed = parse("""
    tag u16  # A comment.
    layout 32 \{ base 0x0804_0000 align f64 4 }
    layout 64 \{ base 0xffff_8000_0000_0000 align records 16 }
    packed struct Pair \{ a: u8, b: long }
    record Node = 7 \{
      pairs: Pair[3] @align 8
      next: ref<Node>[2]
    }
    """)

  expect parsed.narrow
    == Rules { base: 0x0804_0000, alignments: Map.of_pairs([(Scalar.f64, Alignment(4))]) }
  expect parsed.wide == Rules { base: 0xffff_8000_0000_0000, record_alignment: 16 }
  expect parsed.types[0].is_packed and parsed.types[0].tag is none
  expect parsed.types[1] == Type {
    name: "Node",
    tag: 7,
    is_packed: false,
    fields: [
      Field { name: "tag", element: :scalar(:u16) },
      Field { name: "pairs", element: :nested(0), length: :fixed(3), alignment: 8 },
      Field { name: "next", element: :scalar(:ref), length: :fixed(2), points_to: "Node" },
    ],
  }
}

test problem {
  `record A = 1 { b: ref<B> } record B = 2 {}` => "accepted"
  `record A = 4294967295 {}`              => "accepted"
  ""                                      => "1:1 the schema has no records"
  `tag long`                              => "1:5 expected u8, u16 or u32"
  `tag u8 record A = 256 {}`              => "1:19 this tag doesn't fit in a u8"
  `record A = 4294967296 {}`              => "1:12 this tag doesn't fit in a u32"
  `record A = -1 {}`                      => "1:12 expected a number that fits in 64 bits"
  `record A = 1 {} record B = 1 {}`       => "1:28 A already has this tag"
  `record A = 1 {} record A = 2 {}`       => "1:24 there's already a type named A"
  `record A = 1 {} tag u8`                => "1:17 expected record or struct"
  `struct long { a: u8 }`                 => "1:8 there's already a type named long"
  `struct A {}`                           => "1:8 A has no fields"
  `struct A { a: A }`                     => "1:15 A isn't a scalar type, or a struct that's declared above"
  `record A = 1 { tag: u8 }`              => "1:16 there's already a field named tag"
  `record A = 1 { a: u8`                  => "1:21 expected a field or }"
  `record A = 1 { a: u8[0] }`             => "1:22 an array has from 1 to 2^32 items"
  `record A = 1 { a: u8 @align 3 }`       => "1:29 an alignment is a power of two, from 1 to 2^31"
  `record A = 1 { a: ref<B> }`            => "1:23 there's no record named B"
  `struct S { a: u8 } record A = 1 { a: ref<S> }` => "1:42 there's no record named S"
  `record A = 1 {} struct S { a: A }`     => "1:31 a record can't be nested, but a field can be a ref<A>"
  `layout 16 {}`                          => "1:8 expected 32 or 64"
  `layout 32 {} layout 32 {}`             => "1:21 this layout is described twice"
  `layout 32 { pad 4 }`                   => "1:13 expected base, align or }"
  `layout 32 { align int 4 }`             => "1:19 expected records or a scalar type"
  `layout 32 { align f64 4 align f64 8 }` => "1:25 the alignment of f64 is given twice"
  `layout 32 { base 0x100000000 }`        => "1:18 this address doesn't fit in 32 bits"
  `layout 32 { base 8 } record A = 1 {}`  => "1:1 if one layout has a base other than 0, the other needs one too"
  `layout 64 { base 8 } record A = 1 {}`  => "1:1 if one layout has a base other than 0, the other needs one too"
}

test "a counted array names its count, and what's added to it" {
  parsed = parse(`record A = 1 { a: u8, n: long, b: ref<A>[n + 0x10] @align 8 }`)
  expect parsed.types[0].count() == Count { field: 2, added: 16 }
  expect parse(`record A = 1 { _n: u8, b: u8[_n], }`).types[0].count() == Count { field: 1 }
  expect parse(`record A = 1 { _10: u8, b: u8[_10] }`).types[0].fields[2].length == :fixed(10)
}

test "any integer can be a count, and no other scalar" {
  scalar = each(Scalar.all).name
  is_integer = scalar[0] is 'i' | 'u' or scalar == "long"
  expect problem("record A = 1 \{ n: {scalar}\na: u8[n] }")
    == if is_integer { "accepted" } else { "2:7 n isn't an integer, so it can't be a count" }
}

fn count_problem(fields: Str) -> Text { problem("struct S \{ m: u8 } record A = 1 \{\n{fields} }") }

test count_problem {
  `n: u8, a: S[n+4294967296]`    => "accepted"
  `n: u8, a: u8[n + 4294967297]` => "2:18 the number that's added to a count is from 1 to 2^32"
  `n: u8, a: u8[n + 0]`          => "2:18 the number that's added to a count is from 1 to 2^32"
  `n: u8, a: u8[n + n]`          => "2:18 expected a number that fits in 64 bits"
  `n: u8, a: u8[n], b: u8`       => "2:18 no field can follow a counted array"
  `n: u8, a: u8[n], b: u8[n]`    => "2:18 no field can follow a counted array"
  `a: u8[n], n: u8`              => "2:7 there's no earlier field named n"
  `a: u8[a]`                     => "2:7 there's no earlier field named a"
  `s: S, a: u8[m]`               => "2:13 there's no earlier field named m"
  `a: u8[tag]`                   => "2:7 the tag can't be a count"
  `n: u8[1], a: u8[n]`           => "2:17 n isn't an integer, so it can't be a count"
  `n: S, a: u8[n]`               => "2:13 n isn't an integer, so it can't be a count"
  `a: u8[]`                      => "2:7 expected a number that fits in 64 bits"
}

test "a count is only a field and a sum, and only in a record" {
  expect count_problem("n: u8, a: u8[{each("n - 1", "n * 2", "1 + n", "n + 1 + 1")}]") != "accepted"
  expect problem(`struct S { n: u8, a: u8[n] }`) == "1:25 only a record can have a counted array"
}

test "markers are read in order, and anything may still be named marker" {
  parsed = parse("""
    layout 32 \{}
    marker -1  # The end of a list.
    marker 0xdead_beef
    marker -0x8000_0000
    struct marker \{ marker: ref }
    record A = 1 \{ marker: u8, all: marker[marker] }
    """)

  expect parsed.markers == [-1, 0xdead_beef, -0x8000_0000]
}

fn marker_problem(lines: Str) -> Text { problem("{lines}\nrecord Z = 9 \{}") }

test marker_problem {
  "marker -2147483648 marker 4294967295"   => "accepted"
  "marker 1 marker -1"                     => "accepted"
  "marker 0"                               => "1:8 a marker is a number from -2^31 to 2^32 - 1, other than 0"
  "marker -0"                              => "1:8 a marker is a number from -2^31 to 2^32 - 1, other than 0"
  "marker -2147483649"                     => "1:8 a marker is a number from -2^31 to 2^32 - 1, other than 0"
  "marker 0x1_0000_0000"                   => "1:8 a marker is a number from -2^31 to 2^32 - 1, other than 0"
  "marker 0xffff_ffff_ffff_ffff"           => "1:8 a marker is a number from -2^31 to 2^32 - 1, other than 0"
  "marker -0xffff_ffff_ffff_ffff"          => "1:8 a marker is a number from -2^31 to 2^32 - 1, other than 0"
  "marker - 1"                             => "1:8 a minus sign goes just before its number"
  "marker -#\n1"                           => "1:8 a minus sign goes just before its number"
  "marker --1"                             => "1:9 expected a number that fits in 64 bits"
  "marker +1"                              => "1:8 expected a number that fits in 64 bits"
  "marker"                                 => "2:1 expected a number that fits in 64 bits"
  "marker -1\nmarker 0xffff_ffff"          => "2:8 the marker -1 already has these 32 bits"
  "marker 0x8000_0000\nmarker -2147483648" => "2:8 the marker 2147483648 already has these 32 bits"
  "marker 7\nmarker 0x7"                   => "2:8 the marker 7 already has these 32 bits"
  "layout 32 \{ marker 1 }"                => "1:13 expected base, align or }"
}

test "a marker anywhere else is a mistake at its own line" {
  (before, after) = each(
    ("", "tag u8"),
    ("", "layout 32 \{}"),
    ("layout 32 \{}", "layout 64 \{}"),
    ("struct S \{ a: u8 }", ""),
    ("marker 2 record A = 1 \{}", ""),
  )

  expect marker_problem("{before}\nmarker 1\n{after}")
    == "2:1 a marker goes after the layouts, and before the first struct or record"
}

test "a 17th marker is a mistake" {
  lines = List.filled_by(17, i => "marker {i + 1}")
  expect marker_problem(lines[..16].join("\n")) == "accepted"
  expect marker_problem(lines.join("\n")) == "17:8 a schema can't have more than 16 markers"
}

// The value that C gives to a number's digits, with the schema's underscores left out.
fn value_in_c(written: Str) -> u64? {
  digits = written.replace("_", "")
  if digits.strip_prefix("0x") is some(hex) { return hex.parse_digits_u64(16) }
  digits.parse_digits_u64(if digits.starts_with("0") { 8 } else { 10 })
}

test "a number that's accepted has the value that it has in C" {
  var written = ""
  for _ in 0..each(1..=4) { written.add(each("0", "1", "8", "_", "x")) }
  parsed = parse("record A = {written} \{}") catch _ { return }
  expect value_in_c(written) == u64(parsed.types[0].tag else panic("it's a record"))
}

const octal = "a decimal number can't begin with 0, which in C means octal"

test "wherever a number goes, a leading 0 is a mistake at that number" {
  (before, after) = each(
    ("layout ", " \{} record A = 1 \{}"),
    ("layout 32 \{ base ", " } layout 64 \{ base 64 } record A = 1 \{}"),
    ("layout 32 \{ align f64 ", " } record A = 1 \{}"),
    ("layout 64 \{ align records ", " } record A = 1 \{}"),
    ("marker ", " record A = 1 \{}"),
    ("marker -", " record A = 1 \{}"),
    ("record A = ", " \{}"),
    ("record A = 1 \{ a: u8[", "] }"),
    ("record A = 1 \{ n: u8, a: u8[n + ", "] }"),
    ("record A = 1 \{ a: u8 @align ", " }"),
  )

  written = each("032", "00", "0_10", "_010", "08", "0777777777777777777777777")
  expect problem("# 010\n{before}{written}{after}") == "2:{before.size + 1} {octal}"
  expect problem("{before}{each("32", "3_2", "0x020")}{after}") == "accepted"
}

const mark = "\u{feff}"

test "one byte-order mark is skipped at the start, and any other is a mistake outside a comment" {
  (code, comment) = ("tag u8\nrecord A = 10 \{ a: ref<A>[2] } #", " Windows")
  text = code + comment
  at = each(0..=text.size)
  marked = "{text[..at]}{mark}{text[at..]}"
  expect (problem(marked) == "accepted") == (at == 0 or at >= code.size)
  if at > 0 {
    expect problem(mark + marked) == problem(marked)
  } else {
    expect problem(mark + marked) == "1:1 expected record or struct"
  }
}

table LineEnd | text: Str {
  lf          | "\n"
  cr          | "\r"
  cr_lf       | "\r\n"
}

// Other programs end a line at some of these.
const odd_chars: List<Text> = [
  "\u{0}",
  "\t",
  "\u{b}",
  "\u{c}",
  "\u{1a}",
  "\u{1c}",
  "\u{1e}",
  "\u{85}",
  "\u{2028}",
  "\u{2029}",
]

// `comment` picks an odd character for the line's comment.
type Line { has_field: Bool, comment: u8?, end: LineEnd }

test "fields and mistakes are on the lines that an editor shows, however they end" (
  lines: List<Line>,
) {
  var text = "record A = 1 \{ ", names: List<Text> = ["tag"]
  for i, line in lines {
    if line.has_field {
      text.add("f{i}: u8")
      names.push("f{i}")
    }

    if line.comment is some(pick) { text.add("#{odd_chars[pick % odd_chars.size]}hidden: u8") }
    if text.ends_with("\r") and line.end is :lf { text.add(" ") }  // Those would make one CR LF.
    text.add(line.end.text)
  }

  expect parse("{text}}").types[0].fields.map(field => field.name) == names
  if not lines.is_empty() {
    expect problem("{text}  ?") == "{lines.size + 1}:3 expected a field or }"
  }
}

test "any schema means the same with each kind of line end" (at: u8, inserted: Text) {
  end = each(LineEnd.cr, LineEnd.cr_lf).text
  text = "{shop_schema[..at]}{inserted.replace("\r", "\n")}{shop_schema[at..]}"
  expect problem(text.replace("\n", end)) == problem(text)
  parsed = parse(text) catch _ { return }
  expect parse(text.replace("\n", end)) == parsed
}
