// Reads a schema from its text. README.md describes the language.
import scan
import ./schema {
  Alignment, Count, Field, FixedLength, Length, Marker, Rules, Scalar, Schema, Type, Width,
  marker_bits,
}

const word_bytes = ascii_set_where(c => c is 'a'..='z' | 'A'..='Z' | '0'..='9' | '_')
const byte_order_mark = "\u{feff}"
const max_markers = 16
const misplaced_marker = "a marker goes after the layouts, and before the first struct or record"

type Parser {
  input: scan.Scanner,
  schema: Schema = Schema {},

  // The record named by each `ref`, and its place in the text. It may be declared later.
  targets: List<(Text, Size)> = [],
}

pub fn parse(text: Str) -> Schema {
  // The scanner only ends a line at a line feed, both in a comment and as it counts lines.
  lines = text.trim_prefix(byte_order_mark).replace("\r\n", "\n").replace("\r", "\n")
  var parser = Parser { input: scan.new(lines, scan.Comments { line: "#" }) }
  if parser.eat("tag") { parser.tag_type() }

  var described = Set<Width>()
  while parser.eat("layout") { parser.layout(edit described) }
  parser.markers()
  while parser.input.skip_to_token() is not none { parser.declaration() }

  parser.check_whole()
  take parser.schema
}

fn Parser.eat(edit self, keyword: Str) -> Bool { @input.eat_keyword(keyword, word_bytes) }

// Returns where the next token starts.
fn Parser.next_offset(edit self) -> Size {
  _ = @input.skip_to_token()
  @input.offset()
}

fn Parser.name(edit self, what: Str) -> (Text, Size) {
  at = @next_offset()
  word = @input.eat_word(word_bytes)
  if word.is_empty() or word[0].is_digit() { fail @input.error_at(at, "expected {what}") }
  (word, at)
}

fn Parser.number(edit self) -> (u64, Size) {
  at = @next_offset()
  word = @input.eat_word(word_bytes).replace("_", "")
  if word.size > 1 and word[0] == '0' and word.bytes.all(c => c.is_digit()) {
    fail @input.error_at(at, "a decimal number can't begin with 0, which in C means octal")
  }

  (value_of(word) else fail @input.error_at(at, "expected a number that fits in 64 bits"), at)
}

fn value_of(digits: Str) -> u64? {
  if digits.strip_prefix("0x") is some(hex) { hex.parse_digits_u64(16) } else { digits.to_u64() }
}

// A number may begin with an underscore too, and isn't a name then.
fn Parser.is_at_name(edit self) -> Bool {
  _ = @input.skip_to_token()
  word = @input.rest[..@input.rest.skip(0, word_bytes)]
  not word.is_empty() and not word[0].is_digit() and value_of(word.replace("_", "")) is none
}

fn Parser.alignment(edit self) -> Alignment {
  (number, at) = @number()
  if Int.of(number) is some(bytes) and Alignment.of(bytes) is some(alignment) { return alignment }
  fail @input.error_at(at, "an alignment is a power of two, from 1 to 2^31")
}

fn Parser.tag_type(edit self) {
  (name, at) = @name("u8, u16 or u32")
  if name is not "u8" | "u16" | "u32" { fail @input.error_at(at, "expected u8, u16 or u32") }
  @schema.tag = Scalar.from_name(name) else panic("those are scalars")
}

fn Parser.layout(edit self, edit described: Set<Width>) {
  (bits, at) = @number()
  width = Width.all.first_where(each => each.bits == bits)
    else fail @input.error_at(at, "expected 32 or 64")
  if not described.add(width) { fail @input.error_at(at, "this layout is described twice") }

  var rules = Rules {}, given = Set<Text>()
  @input.expect_token("\{")
  while not @input.eat_token("}") {
    rule_at = @next_offset()
    subject = @rule(width, edit rules)
    if not given.add(subject) { fail @input.error_at(rule_at, "{subject} is given twice") }
  }

  @schema.rules(width) = rules
}

// Reads one rule of a layout, and returns what it was about.
fn Parser.rule(edit self, width: Width, edit rules: Rules) -> Text {
  if @eat("base") {
    (base, at) = @number()
    if width is :narrow and base >= 1 << 32 {
      fail @input.error_at(at, "this address doesn't fit in 32 bits")
    }

    rules.base = base
    return "the base"
  }

  if not @eat("align") { fail @input.error("expected base, align or }") }
  (name, at) = @name("records or a scalar type")
  if name == "records" {
    rules.record_alignment = @alignment()
  } else {
    scalar =
      Scalar.from_name(name) else fail @input.error_at(at, "expected records or a scalar type")
    rules.alignments[scalar] = @alignment()
  }

  "the alignment of {name}"
}

fn Parser.markers(edit self) {
  start = @next_offset()
  while @eat("marker") { @marker() }
  if not @schema.markers.is_empty() and (@eat("tag") or @eat("layout")) {
    fail @input.error_at(start, misplaced_marker)
  }
}

fn Parser.marker(edit self) {
  at = @next_offset()
  if @schema.markers.size == max_markers {
    fail @input.error_at(at, "a schema can't have more than {max_markers} markers")
  }

  is_negative = @input.eat("-")
  (digits, digits_at) = @number()
  if is_negative and digits_at != at + 1 {
    fail @input.error_at(at, "a minus sign goes just before its number")
  }

  marker = Marker.of(if is_negative { -i128(digits) } else { i128(digits) })
    else fail @input.error_at(at, "a marker is a number from -2^31 to 2^32 - 1, other than 0")
  bits = marker_bits(marker, :narrow)
  if @schema.markers.first_where(each => marker_bits(each, :narrow) == bits) is some(other) {
    fail @input.error_at(at, "the marker {other} already has these 32 bits")
  }

  @schema.markers.push(marker)
}

fn Parser.declaration(edit self) {
  start = @next_offset()
  if @eat("marker") { fail @input.error_at(start, misplaced_marker) }

  is_packed = @eat("packed")
  is_record = @eat("record")
  if not is_record and not @eat("struct") { fail @input.error("expected record or struct") }

  (name, at) = @name("a name")
  if @schema.ids.has(name) or Scalar.from_name(name) is not none {
    fail @input.error_at(at, "there's already a type named {name}")
  }

  var declared = Type { name, tag: none, is_packed, fields: [] }
  if is_record {
    declared.tag = @tag()
    declared.fields.push(Field { name: "tag", element: :scalar(@schema.tag) })
  }

  @fields(edit declared)
  if declared.fields.is_empty() { fail @input.error_at(at, "{name} has no fields") }
  @schema.ids[name] = @schema.types.size
  @schema.types.push(declared)
}

fn Parser.tag(edit self) -> u32 {
  @input.expect_token("=")
  (number, at) = @number()
  if number >> (8 * @schema.tag.size(:narrow)) != 0 {
    fail @input.error_at(at, "this tag doesn't fit in a {@schema.tag.name}")
  }

  tag = u32(number)
  if @schema.types.first_where(each => each.tag == tag) is some(other) {
    fail @input.error_at(at, "{other.name} already has this tag")
  }

  tag
}

fn Parser.fields(edit self, edit declared: Type) {
  var names = Set.of(declared.fields.map(field => field.name))
  @input.expect_token("\{")
  while not @input.eat_token("}") {
    (name, at) = @name("a field or }")
    if not names.add(name) {
      fail @input.error_at(at, "there's already a field named {name}")
    }

    if declared.count() is not none {
      fail @input.error_at(at, "no field can follow a counted array")
    }

    @input.expect_token(":")
    field = @field(name, declared)
    declared.fields.push(field)
    _ = @input.eat_token(",")
  }
}

// Reads what follows a field's name and colon. `owner` has the fields before it.
fn Parser.field(edit self, name: Str, owner: Type) -> Field {
  var field = Field { name, element: @element() }
  if field.element is :scalar(:ref) and @input.eat_token("<") {
    (target, at) = @name("a record's name")
    @targets.push((target, at))
    field.points_to = target
    @input.expect_token(">")
  }

  if @input.eat_token("[") {
    field.length = @length(owner)
    @input.expect_token("]")
  }

  if @input.eat_token("@align") { field.alignment = @alignment() }
  field
}

fn Parser.length(edit self, owner: Type) -> Length {
  if @is_at_name() { return :counted(@count(owner)) }

  (length, at) = @number()
  if not 1 <= length <= 1 << 32 {
    fail @input.error_at(at, "an array has from 1 to 2^32 items")
  }

  :fixed(FixedLength(length))
}

fn Parser.count(edit self, owner: Type) -> Count {
  (name, at) = @name("a count")
  if owner.tag is none {
    fail @input.error_at(at, "only a record can have a counted array")
  }

  if name == "tag" { fail @input.error_at(at, "the tag can't be a count") }

  field = owner.fields.find_where(each => each.name == name)
    else fail @input.error_at(at, "there's no earlier field named {name}")
  if owner.fields[field].length is not none
      or not (owner.fields[field].element is :scalar(scalar) and scalar.is_integer()) {
    fail @input.error_at(at, "{name} isn't an integer, so it can't be a count")
  }

  if not @input.eat_token("+") { return Count { field } }
  (added, added_at) = @number()
  if not 1 <= added <= 1 << 32 {
    fail @input.error_at(added_at, "the number that's added to a count is from 1 to 2^32")
  }

  Count { field, added: Int(added) }
}

fn Parser.element(edit self) -> schema.Element {
  (name, at) = @name("a type")
  if Scalar.from_name(name) is some(scalar) { return :scalar(scalar) }

  id = @schema.ids.get(name)
    else fail @input.error_at(at, "{name} isn't a scalar type, or a struct that's declared above")
  if @schema.types[id].tag is not none {
    fail @input.error_at(at, "a record can't be nested, but a field can be a ref<{name}>")
  }

  :nested(id)
}

fn Parser.check_whole(self) {
  for (name, at) in @targets {
    if not (@schema.ids.get(name) is some(id) and @schema.types[id].tag is not none) {
      fail @input.error_at(at, "there's no record named {name}")
    }
  }

  if @schema.types.all(each => each.tag is none) { fail @input.error("the schema has no records") }

  // With a base of 0 the first record's address is null, so a reference to it couldn't be kept.
  if (@schema.narrow.base == 0) != (@schema.wide.base == 0) {
    fail @input.error_at(0, "if one layout has a base other than 0, the other needs one too")
  }
}
