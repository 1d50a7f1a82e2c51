// Why looking up each marker in both files finds all of the references that are ambiguous.
part of markers

spec fn Values.are_for(self, marker: Int, model: Model) -> Bool {
  @source == unsigned(marker, model.from) and @target == unsigned(marker, model.from.other())
}

spec fn has_clash(clashes: [Clash], value: Int, record: TypeId?) -> Bool {
  any clash in clashes {
    clash.value == value and (record is none or record == clash.starts)
  }
}

spec fn are_clashes_for(clashes: [Clash], markers: [Int], model: Model) -> Bool {
  every value: u64 {
    every record: TypeId? {
      has_clash(clashes, value, record)
        == any marker in markers { model.confuses(marker, value, record) }
    }
  }
}

// No other field has that address, and a reference to this one is relocated as it says.
spec fn is_pointee_at(found: Pointee?, address: Int, side: Side, model: Model) -> Bool {
  (every before: u64 {
    every record: TypeId? {
      if model.new_address(before, record) is some(after)
          and address == if side is :source { Int(before) } else { after } {
        found is some(field) and field.address.source == before
      }
    }
  })
    and if found is some(field) {
      address == (if side is :source { field.address.source } else { field.address.target })
        and every record: TypeId? {
          model.new_address(field.address.source, record)
            == if record is none or record == field.starts {
              some(Int(field.address.target))
            } else {
              none
            }
        }
    }
}

// The model relocates the addresses of the fields that `Runs.place_at` finds, and no others.
proof fn addresses_are_places(model: Model) {
  require model.tiling.is_sound(), model.tiling.start_of(0) == Point {}
  require model.tiling.end.source <= 1 << 56, model.tiling.end.target <= 1 << 56
  require every shape in model.tiling.shapes { shape.is_sound(model.from) }

  claim every place: Place {
    every record: TypeId? {
      if is_field(model.tiling, place) and model.source_base + place.offset.source != 0 {
        model.new_address(model.source_base + place.offset.source, record)
          == if record is none or record == place.starts {
            some(model.target_base + place.offset.target)
          } else {
            none
          }
      }
    }
  }

  claim every address: u64 {
    every record: TypeId? {
      if address != 0 and model.new_address(address, record) is some(moved) {
        any place: Place {
          is_field(model.tiling, place)
            and address == model.source_base + place.offset.source
            and moved == model.target_base + place.offset.target
        }
      }
    }
  } by {
    address_is_a_place(model, address, record)
  }
}

proof fn address_is_a_place(model: Model, address: u64, record: TypeId?) {
  require model.tiling.is_sound(), model.tiling.start_of(0) == Point {}
  require model.tiling.end.source <= 1 << 56, model.tiling.end.target <= 1 << 56
  require every shape in model.tiling.shapes { shape.is_sound(model.from) }
  require address != 0
  claim if model.new_address(address, record) is some(moved) {
    any place: Place {
      is_field(model.tiling, place)
        and address == model.source_base + place.offset.source
        and moved == model.target_base + place.offset.target
    }
  }

  spec tiling = model.tiling
  spec offset = address - model.source_base
  item = tiling.item_at(offset) else return
  shape = tiling.shapes.get(item.shape) else return
  moved = new_offset(shape, offset - item.start.source, record) else return
  spec position = tiling.run_at(offset)
  item_is_inside(tiling, position, item)
  runs_are_sorted(tiling, 0, position)
  runs_are_sorted(tiling, position + 1, tiling.runs.size)
  spec starts = if offset == item.start.source { shape.starts } else { none }
  prove is_field(tiling, Place {
    offset: Pair { source: offset, target: item.start.target + moved },
    starts,
  })
}
