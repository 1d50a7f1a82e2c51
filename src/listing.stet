// Lists both layouts side by side, so that an engineer can compare them with their compiler's.
import unicode
import ./layout { Layout }
import ./schema { Field, Schema }

pub fn text(schema: Schema, narrow: Layout, wide: Layout) -> Text {
  var rows: List<List<Text>> = [["", "32-bit", "64-bit"]]
  for id, declared in schema.types {
    title = if declared.tag is some(tag) {
      "record {declared.name} = {tag}"
    } else {
      "struct {declared.name}"
    }

    rows.push([title, "size {narrow.size_of(id)}", "size {wide.size_of(id)}"])
    for at, field in declared.fields {
      rows.push([
        "  {field.name}: {type_text(schema, field)}",
        byte_range(narrow, narrow.types[id].offsets[at], field),
        byte_range(wide, wide.types[id].offsets[at], field),
      ])
    }
  }

  unicode.format_table(rows, [])
}

fn byte_range(layout: Layout, offset: Size, field: Field) -> Text {
  "{offset}..{offset + layout.field_size(field)}"
}

fn type_text(schema: Schema, field: Field) -> Text {
  var written: Text = match field.element {
    :scalar(scalar) => scalar.name
    :nested(id) => schema.types[id].name
  }

  if field.points_to is some(record) { written.add("<{record}>") }
  if field.length is some(length) { written.add("[{length}]") }
  written
}
