// Tells a marker from an address, and finds the references that could be taken for either.
import ./addresses { Wanted }
import ./model { Model, model_of, new_offset, unsigned }
import ./pairs { Pair, Point, Side }
import ./plan { Plan }
import ./runs { Place, Runs, is_field }
import ./schema { TypeId, marker_bits }
import ./tiling { counted_is_multiple, item_is_inside, runs_are_sorted }

part proofs/markers

// What a reference holds in each file.
data Values { source: u64, target: u64 }

// A field that a reference could lead to. If it's a record's tag, `starts` is that record's type.
data Pointee { address: Values, starts: TypeId? }

// A reference that holds `value` is ambiguous if it's allowed to lead to a field like this one.
data Clash { value: u64, starts: TypeId? }

// There are no clashes unless a marker lies inside one of the files.
pub type Markers { bits: List<Values>, clashes: List<Clash>, pub readonly model: ProofOnly<Model> }
  claim @bits.size == @model.markers.size
  claim every i, marker in @model.markers { @bits[i].are_for(marker, @model) }
  claim are_clashes_for(@clashes, @model.markers, @model)

pub fn Markers.new(plan: Plan, runs: Runs) -> Markers {
  proved require runs.tiling.shapes == plan.shapes
  claim result.model == model_of(plan, runs.tiling)

  spec model = model_of(plan, runs.tiling)
  bits = plan.schema.markers.map(marker => Values {
    source: marker_bits(marker, plan.source.width),
    target: marker_bits(marker, plan.target.width),
  })

  var clashes = List<Clash>()
  for i, marker in bits {
    invariant are_clashes_for(clashes, model.markers[..i], model)

    clashes.append(clashes_with(marker, plan, runs))
  }

  Markers { bits, clashes, model: proof_only(model) }
}

// A field that has the marker's address in both files is no trouble, since both convert alike.
fn clashes_with(marker: Values, plan: Plan, runs: Runs) -> List<Clash> {
  proved require runs.tiling.shapes == plan.shapes and marker.source != 0 and marker.target != 0

  spec model = model_of(plan, runs.tiling)
  claim every number: Int {
    if marker.are_for(number, model) { are_clashes_for(result, [number], model) }
  }

  var clashes = List<Clash>()
  if pointee_at(marker.source, :source, plan, runs) is some(field) and field.address != marker {
    clashes.push(Clash { value: marker.source, starts: field.starts })
  }

  // In the output, the marker couldn't be told from a reference to this field.
  if pointee_at(marker.target, :target, plan, runs) is some(field) and field.address != marker {
    clashes.push(Clash { value: marker.source, starts: field.starts })
    clashes.push(Clash { value: field.address.source, starts: field.starts })
  }

  clashes
}

// Returns the field that has an address in one of the files.
fn pointee_at(address: u64, side: Side, plan: Plan, runs: Runs) -> Pointee? {
  proved require runs.tiling.shapes == plan.shapes

  spec model = model_of(plan, runs.tiling)
  claim if address != 0 { is_pointee_at(result, address, side, model) }

  proof addresses_are_places(model)
  base = if side is :source { plan.source.base } else { plan.target.base }
  place = try runs.place_at(plan, side, try Size.of(i128(address) - i128(base)))
  if plan.source.base == 0 and place.offset.source == 0 { return none }  // That address is null.

  Pointee {
    address: Values {
      source: plan.source.base + u64(place.offset.source),
      target: plan.target.base + u64(place.offset.target),
    },
    starts: place.starts,
  }
}

// A `marker` has its bits in the target. An `address` may be null, or may lead nowhere.
pub type Reading = address | marker(u64) | ambiguous

pub inline fn Markers.read(self, value: u64, wanted: Wanted) -> Reading {
  claim @model.new_value(value, wanted.record) == match result {
    :address => @model.new_address(value, wanted.record)
    :marker(bits) => some(Int(bits))
    :ambiguous => none
  }

  if @clashes.any(clash => clash.value == value and wanted.allows(clash.starts)) {
    return :ambiguous
  }

  marker = @bits.first_where(each => each.source == value) else return :address
  :marker(marker.target)
}

pub fn Markers.is_empty(self) -> Bool {
  claim result == @model.markers.is_empty()

  @bits.is_empty()
}

pub fn Markers.has(self, value: u64) -> Bool { @bits.any(marker => marker.source == value) }
