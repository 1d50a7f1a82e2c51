// Lists both layouts side by side, so that an engineer can compare them with their compiler's.
import unicode
import ./layout { Layout }
import ./schema { Field, Schema, Type }

pub fn text(schema: Schema, narrow: Layout, wide: Layout) -> Text {
  var rows: List<List<Text>> = [["", "32-bit", "64-bit"]]
  for id, declared in schema.types {
    title = if declared.tag is some(tag) {
      "record {declared.name} = {tag}"
    } else {
      "struct {declared.name}"
    }

    more = if declared.count() is none { "" } else { "+" }
    rows.push([title, "size {narrow.size_of(id)}{more}", "size {wide.size_of(id)}{more}"])
    for at, field in declared.fields {
      rows.push([
        "  {field.name}: {type_text(schema, declared, field)}",
        byte_range(narrow, narrow.types[id].offsets[at], field),
        byte_range(wide, wide.types[id].offsets[at], field),
      ])
    }
  }

  unicode.format_table(rows, [])
}

fn byte_range(layout: Layout, offset: Size, field: Field) -> Text {
  if field.length is some(:counted(_)) {
    return "{offset}.. by {layout.element_size(field.element)}"
  }

  "{offset}..{offset + layout.field_size(field)}"
}

fn type_text(schema: Schema, owner: Type, field: Field) -> Text {
  var written: Text = match field.element {
    :scalar(scalar) => scalar.name
    :nested(id) => schema.types[id].name
  }

  if field.points_to is some(record) { written.add("<{record}>") }
  match field.length {
    none => {}
    some(:fixed(length)) => written.add("[{length}]")
    some(:counted(count)) => {
      added: Text = if count.added == 0 { "" } else { " + {count.added}" }
      written.add("[{owner.fields[count.field].name}{added}]")
    }
  }

  written
}
