// Why a type's placement stays right as later types are added, and as the records are padded.
part of layout

spec fn is_padded(before: Placement, after: Placement, step: Int) -> Bool {
  after.offsets == before.offsets
    and after.extent.alignment == before.extent.alignment
    and after.extent.size == next_multiple(before.extent.size, step)
}

proof fn only_one_multiple(offset: Int, step: Int, multiple: Int) {
  require 0 <= offset <= multiple < offset + step, multiple % step == 0
  claim multiple == next_multiple(offset, step)
}

// A type's fields depend only on the structs before it.
proof fn same_needs(schema: Schema, width: Width, a: [Placement], b: [Placement], id: Int) {
  require schema.nests_only_structs(), 0 <= id <= min(a.size, b.size), id < schema.types.size
  require every i in 0..id {
    schema.types[i].tag is not none or a[i].extent == b[i].extent
  }

  claim needs_of(schema, width, a, id) == needs_of(schema, width, b, id)
}
