// Reads a schema from its text. README.md describes the language.
import scan
import ./schema { Alignment, Field, Length, Rules, Scalar, Schema, Type, Width }

const word_bytes = ascii_set_where(c => c is 'a'..='z' | 'A'..='Z' | '0'..='9' | '_')
const byte_order_mark = "\u{feff}"

type Parser {
  input: scan.Scanner,
  schema: Schema = Schema {},

  // The record named by each `ref`, and its place in the text. It may be declared later.
  targets: List<(Text, Size)> = [],
}

pub fn parse(text: Str) -> Schema {
  unmarked = text.trim_prefix(byte_order_mark)
  var parser = Parser { input: scan.new(unmarked, scan.Comments { line: "#" }) }
  if parser.eat("tag") { parser.tag_type() }

  var described = Set<Width>()
  while parser.eat("layout") { parser.layout(edit described) }
  while parser.input.skip_to_token() is not none { parser.declaration() }

  parser.check_whole()
  take parser.schema
}

fn Parser.eat(edit self, keyword: Str) -> Bool { @input.eat_keyword(keyword, word_bytes) }

// Returns where the next token starts.
fn Parser.next_offset(edit self) -> Size {
  _ = @input.skip_to_token()
  @input.offset()
}

fn Parser.name(edit self, what: Str) -> (Text, Size) {
  at = @next_offset()
  word = @input.eat_word(word_bytes)
  if word.is_empty() or word[0].is_digit() { fail @input.error_at(at, "expected {what}") }
  (word, at)
}

fn Parser.number(edit self) -> (u64, Size) {
  at = @next_offset()
  word = @input.eat_word(word_bytes).replace("_", "")
  if word.size > 1 and word[0] == '0' and word.bytes.all(c => c.is_digit()) {
    fail @input.error_at(at, "a decimal number can't begin with 0, which in C means octal")
  }

  number = if word.strip_prefix("0x") is some(hex) {
    hex.parse_digits_u64(16)
  } else {
    word.to_u64()
  }

  (number else fail @input.error_at(at, "expected a number that fits in 64 bits"), at)
}

fn Parser.alignment(edit self) -> Alignment {
  (number, at) = @number()
  if Int.of(number) is some(bytes) and Alignment.of(bytes) is some(alignment) { return alignment }
  fail @input.error_at(at, "an alignment is a power of two, from 1 to 2^31")
}

fn Parser.tag_type(edit self) {
  (name, at) = @name("u8, u16 or u32")
  if name is not "u8" | "u16" | "u32" { fail @input.error_at(at, "expected u8, u16 or u32") }
  @schema.tag = Scalar.from_name(name) else panic("those are scalars")
}

fn Parser.layout(edit self, edit described: Set<Width>) {
  (bits, at) = @number()
  width = Width.all.first_where(each => each.bits == bits)
    else fail @input.error_at(at, "expected 32 or 64")
  if not described.add(width) { fail @input.error_at(at, "this layout is described twice") }

  var rules = Rules {}, given = Set<Text>()
  @input.expect_token("\{")
  while not @input.eat_token("}") {
    rule_at = @next_offset()
    subject = @rule(width, edit rules)
    if not given.add(subject) { fail @input.error_at(rule_at, "{subject} is given twice") }
  }

  @schema.rules(width) = rules
}

// Reads one rule of a layout, and returns what it was about.
fn Parser.rule(edit self, width: Width, edit rules: Rules) -> Text {
  if @eat("base") {
    (base, at) = @number()
    if width is :narrow and base >= 1 << 32 {
      fail @input.error_at(at, "this address doesn't fit in 32 bits")
    }

    rules.base = base
    return "the base"
  }

  if not @eat("align") { fail @input.error("expected base, align or }") }
  (name, at) = @name("records or a scalar type")
  if name == "records" {
    rules.record_alignment = @alignment()
  } else {
    scalar =
      Scalar.from_name(name) else fail @input.error_at(at, "expected records or a scalar type")
    rules.alignments[scalar] = @alignment()
  }

  "the alignment of {name}"
}

fn Parser.declaration(edit self) {
  is_packed = @eat("packed")
  is_record = @eat("record")
  if not is_record and not @eat("struct") { fail @input.error("expected record or struct") }

  (name, at) = @name("a name")
  if @schema.ids.has(name) or Scalar.from_name(name) is not none {
    fail @input.error_at(at, "there's already a type named {name}")
  }

  var declared = Type { name, tag: none, is_packed, fields: [] }
  if is_record {
    declared.tag = @tag()
    declared.fields.push(Field { name: "tag", element: :scalar(@schema.tag) })
  }

  @fields(edit declared.fields)
  if declared.fields.is_empty() { fail @input.error_at(at, "{name} has no fields") }
  @schema.ids[name] = @schema.types.size
  @schema.types.push(declared)
}

fn Parser.tag(edit self) -> u32 {
  @input.expect_token("=")
  (number, at) = @number()
  if number >> (8 * @schema.tag.size(:narrow)) != 0 {
    fail @input.error_at(at, "this tag doesn't fit in a {@schema.tag.name}")
  }

  tag = u32(number)
  if @schema.types.first_where(each => each.tag == tag) is some(other) {
    fail @input.error_at(at, "{other.name} already has this tag")
  }

  tag
}

fn Parser.fields(edit self, edit fields: List<Field>) {
  var names = Set.of(fields.map(field => field.name))
  @input.expect_token("\{")
  while not @input.eat_token("}") {
    (name, at) = @name("a field or }")
    if not names.add(name) {
      fail @input.error_at(at, "there's already a field named {name}")
    }

    @input.expect_token(":")
    fields.push(@field(name))
    _ = @input.eat_token(",")
  }
}

// Reads what follows a field's name and colon.
fn Parser.field(edit self, name: Str) -> Field {
  var field = Field { name, element: @element() }
  if field.element is :scalar(:ref) and @input.eat_token("<") {
    (target, at) = @name("a record's name")
    @targets.push((target, at))
    field.points_to = target
    @input.expect_token(">")
  }

  if @input.eat_token("[") {
    (length, at) = @number()
    if not 1 <= length <= 1 << 32 {
      fail @input.error_at(at, "an array has from 1 to 2^32 items")
    }

    field.length = Length(length)
    @input.expect_token("]")
  }

  if @input.eat_token("@align") { field.alignment = @alignment() }
  field
}

fn Parser.element(edit self) -> schema.Element {
  (name, at) = @name("a type")
  if Scalar.from_name(name) is some(scalar) { return :scalar(scalar) }

  id = @schema.ids.get(name)
    else fail @input.error_at(at, "{name} isn't a scalar type, or a struct that's declared above")
  if @schema.types[id].tag is not none {
    fail @input.error_at(at, "a record can't be nested, but a field can be a ref<{name}>")
  }

  :nested(id)
}

fn Parser.check_whole(self) {
  for (name, at) in @targets {
    if not (@schema.ids.get(name) is some(id) and @schema.types[id].tag is not none) {
      fail @input.error_at(at, "there's no record named {name}")
    }
  }

  if @schema.types.all(each => each.tag is none) { fail @input.error("the schema has no records") }

  // With a base of 0 the first record's address is null, so a reference to it couldn't be kept.
  if (@schema.narrow.base == 0) != (@schema.wide.base == 0) {
    fail @input.error_at(0, "if one layout has a base other than 0, the other needs one too")
  }
}
