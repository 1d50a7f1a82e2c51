// Tells a marker from an address, and finds the references that could be taken for either.
import ./addresses { Wanted }
import ./plan { Plan, Side }
import ./runs { Runs }
import ./schema { TypeId, marker_bits }

// What a reference holds in each file.
data Values { source: u64, target: u64 }

// `starts` is the record type whose tag the field is, if there is one.
data Field { address: Values, starts: TypeId? }

// A reference that holds `value` is ambiguous if it's allowed to lead to a field like this one.
data Clash { value: u64, starts: TypeId? }

// There are no clashes unless a marker lies inside one of the files.
pub type Markers { bits: List<Values>, clashes: List<Clash> }

pub fn Markers.new(plan: Plan, runs: Runs) -> Markers {
  bits = plan.schema.markers.map(marker => Values {
    source: marker_bits(marker, plan.source.width),
    target: marker_bits(marker, plan.target.width),
  })

  var clashes = List<Clash>()
  for marker in bits { clashes.append(clashes_with(marker, plan, runs)) }
  Markers { bits, clashes }
}

// A field that has the marker's address in both files is no trouble, since both convert alike.
fn clashes_with(marker: Values, plan: Plan, runs: Runs) -> List<Clash> {
  var clashes = List<Clash>()
  if field_with(marker.source, :source, plan, runs) is some(field) and field.address != marker {
    clashes.push(Clash { value: marker.source, starts: field.starts })
  }

  // In the output, the marker couldn't be told from a reference to this field.
  if field_with(marker.target, :target, plan, runs) is some(field) and field.address != marker {
    clashes.push(Clash { value: marker.source, starts: field.starts })
    clashes.push(Clash { value: field.address.source, starts: field.starts })
  }

  clashes
}

// Returns the field that has an address in one of the files.
fn field_with(address: u64, side: Side, plan: Plan, runs: Runs) -> Field? {
  base = if side is :source { plan.source.base } else { plan.target.base }
  place = try runs.field_at(plan, side, try Size.of(i128(address) - i128(base)))
  Field {
    address: Values {
      source: plan.source.base + u64(place.offset.source),
      target: plan.target.base + u64(place.offset.target),
    },
    starts: place.starts,
  }
}

// A `marker` has its bits in the target. An `address` may be null, or may lead nowhere.
pub type Reading = address | marker(u64) | ambiguous

pub inline fn Markers.read(self, value: u64, wanted: Wanted) -> Reading {
  if @clashes.any(clash => clash.value == value and wanted.allows(clash.starts)) {
    return :ambiguous
  }

  marker = @bits.first_where(each => each.source == value) else return :address
  :marker(marker.target)
}

pub fn Markers.is_empty(self) -> Bool { @bits.is_empty() }
pub fn Markers.has(self, value: u64) -> Bool { @bits.any(marker => marker.source == value) }
