// A plan gives each record type as segments of shapes, and both passes work from it.
//
// The proved part of the program starts here. The planner isn't proved, so what it proposes only
// becomes a plan once it's been checked against the claims below.
import ./layout { Layout }
import ./pairs { Pair }
import ./planner { Flattened }
import ./schema { Schema, TypeId, Width }
import ./segments { FlatRecord, Form, Segment, check_record, make_record, type_size }
import ./shapes { Shape }

// The segments of a record with a counted array are those for no items.
pub type Plan {
  pub readonly schema: Schema,
  pub readonly source: Layout,
  pub readonly target: Layout,
  pub readonly shapes: List<Shape>,
  pub readonly segments: List<List<Segment>>,  // By TypeId. A struct has none.
  pub readonly forms: Map<Form, FlatRecord>,
  max_flat_size: Size,
}
  claim @target.width == @source.width.other()
  claim every shape in @shapes { shape.is_sound(@source.width) }
  claim @segments.size == @schema.types.size
  claim every id, declared in @schema.types {
    declared.tag is none
      or (id < min(@source.types.size, @target.types.size)
        and make_record(@shapes, @segments[id], Pair {
          source: @source.types[id].extent.size,
          target: @target.types[id].extent.size,
        }))
  }
  claim every form, flat in @forms {
    flat.size.source == @source.counted_size(@schema, form.id, form.items)
      and flat.size.target == @target.counted_size(@schema, form.id, form.items)
      and make_record(@shapes, flat.segments, flat.size)
  }

// A shape takes no more fields once it has `max_flat_size` bytes, and a field that's larger than
// that gets segments of its own.
pub fn Plan.new(schema: Schema, from: Width, max_flat_size: Size = 4096) -> Plan {
  make_plan(schema, Layout(schema, from), Layout(schema, from.other()), max_flat_size, [])
}

// Returns a plan for just these forms, each of which has to have a size.
pub fn Plan.with_forms(self, forms: [Form]) -> Plan {
  make_plan(@schema, @source, @target, @max_flat_size, forms)
}

pub fn Plan.size_of(self, id: TypeId) -> Pair { type_size(id, @source, @target) }

fn make_plan(
  take schema: Schema,
  take source: Layout,
  take target: Layout,
  max_flat_size: Size,
  wanted: [Form],
) -> Plan {
  require target.width == source.width.other()

  Flattened { shapes, segments, forms } =
    planner.flatten_all(schema, source, target, max_flat_size, wanted)
  if not shapes.all(shape => shape.check(source.width)) { panic("a shape's fields are in order") }
  if segments.size != schema.types.size { panic("each type has its segments") }
  for id, declared in schema.types {
    size = type_size(id, source, target)
    if declared.tag is not none and not check_record(shapes, segments[id], size) {
      panic("a record's segments add up to its size")
    }
  }

  for form, flat in forms {
    if form.size_in(schema, source, target) != flat.size
        or not check_record(shapes, flat.segments, flat.size) {
      panic("a form's segments add up to its size")
    }
  }

  Plan { schema, source, target, shapes, segments, forms, max_flat_size }
}
