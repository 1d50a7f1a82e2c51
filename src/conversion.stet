// The second pass over a snapshot, which converts it a piece at a time. The pieces don't depend on
// each other, so they can be converted on all cores.
import ./addresses { AddressMap }
import ./plan { Pair, Plan, Shape, Slot }
import ./refusal { Problem, Refusal }
import ./runs { Piece, Runs }
import ./schema { Scalar, TypeId, Width }
import ./shuffle { Shuffle, vector_size }

const prefetch_distance = 16  // This counts references.

// What has to be done to each item of a shape. `narrowed` has the longs that have to fit in 32
// bits.
data Recipe { size: Pair, shuffle: Shuffle, references: List<Slot>, narrowed: List<Slot> }

pub type Conversion {
  plan: read Plan,
  runs: read Runs,
  addresses: AddressMap,
  recipes: List<Recipe>,  // This is indexed by ShapeId.
}

// A reference that's waiting to be relocated. Its offsets are from the start of the piece.
data Reference { at: Pair, address: u64, wanted: TypeId? }

pub fn Conversion.new(plan: Plan, runs: Runs) -> Conversion {
  recipes = plan.shapes.map(shape => Recipe(shape, plan.source.width))
  Conversion { plan, runs, addresses: AddressMap(plan, runs), recipes }
}

fn Recipe.new(shape: Shape, from: Width) -> Recipe {
  Recipe {
    size: shape.size,
    shuffle: Shuffle(shape, from),
    references: shape.slots.filter(slot => slot.scalar is :ref),
    narrowed: shape.slots.filter(slot => from is :wide and slot.scalar is :long | :ulong),
  }
}

// Returns a piece of the target, or fails with the first field in it that can't be converted.
// `read` has to fill its buffer with the source's bytes from an offset.
pub fn Conversion.piece<E>(self, piece: Piece, read: fn(Size, edit [u8]) fails E) -> List<u8> {
  size = piece.end.minus(piece.start)
  var source = List.filled(size.source + vector_size, u8(0))
  var target = List.filled(size.target + vector_size, u8(0))
  read(piece.start.source, edit source[..size.source])

  var references = List<Reference>()
  misfit = @move_fields(piece, source, edit target, edit references)
  stray = @relocate(references, edit target)
  if [misfit, stray].filter_map(found => found).min() is some(at) {
    fail @refusal(piece.start.source + at, source[at..])
  }

  target.truncate(size.target)
  target
}

// Shuffles each run, and collects its references. Stops at a value that doesn't fit, and returns
// its offset in the piece.
simd fn Conversion.move_fields(
  self,
  piece: Piece,
  source: [u8],
  edit target: [u8],
  edit references: List<Reference>,
) -> Size? {
  (runs, width) = (@runs.list[..], @plan.source.width)
  size = piece.end.minus(piece.start)
  var run = piece.first_run, item = Pair {}
  while item.target < size.target {
    recipe = @recipes[runs[run].shape]
    run += 1
    end = min(runs[run].start.target - piece.start.target, size.target)
    recipe.shuffle.run(source, edit target, item, end)
    while item.target < end {
      for slot in recipe.references {
        at = item.plus(slot.offset)
        references.push(Reference {
          at,
          address: load(source, at.source, width),
          wanted: slot.points_to,
        })
      }

      for slot in recipe.narrowed {
        at = item.source + slot.offset.source
        if not fits(slot.scalar, source.load_le64(at)) { return at }
      }

      item = item.plus(recipe.size)
    }
  }

  none
}

// Whether a 64-bit long or ulong with these bits has the same value in 32 bits.
inline fn fits(scalar: Scalar, bits: u64) -> Bool {
  claim if scalar is :long { result == (-(1 << 31) <= Int.wrap(bits) < 1 << 31) }
  claim if scalar is :ulong { result == (bits < 1 << 32) }

  // Nothing that's accepted is changed by dropping its upper half, and nothing else is refused.
  claim if scalar is :long { result == (Int(i32.wrap(bits)) == Int.wrap(bits)) }
  claim if scalar is :ulong { result == (u64(u32.wrap(bits)) == bits) }

  bias: u64 = if scalar is :long { 1 << 31 } else { 0 }
  (bits +% bias) >> 32 == 0
}

// Stops at a reference that leads nowhere, and returns its offset in the piece.
fn Conversion.relocate(self, references: [Reference], edit target: [u8]) -> Size? {
  (runs, width) = (@runs.list[..], @plan.target.width)
  for i, reference in references {
    if i + 2 * prefetch_distance < references.size {
      @addresses.prefetch_bucket(references[i + 2 * prefetch_distance].address)
      @addresses.prefetch_runs(runs, references[i + prefetch_distance].address)
    }

    address =
      @addresses.relocate(runs, reference.address, reference.wanted) else return reference.at.source
    match width {
      // Finding the runs has refused any file with an address that's too large.
      :narrow => target.store_le32(reference.at.target, u32(address))
      :wide => target.store_le64(reference.at.target, address)
    }
  }

  none
}

inline fn load(bytes: [u8], at: Size, width: Width) -> u64 {
  if width is :narrow { bytes.load_le32(at) } else { bytes.load_le64(at) }
}

// Explains what's wrong with the field at an offset in the source. `value` starts with its bytes.
fn Conversion.refusal(self, offset: Size, value: [u8]) -> Refusal {
  record = @runs.record_at(@plan, offset)
  (path, field) = @plan.source.field_at(@plan.schema, record.id, offset - record.offset)
  bits = load(value, 0, @plan.source.width)
  problem: Problem = match field.element {
    :scalar(:ref) => :stray_reference(path, bits, field.points_to)
    :scalar(:long) => :misfit(path, Int.wrap(bits), :long)
    :scalar(:ulong) => :misfit(path, bits, :ulong)
    else => panic("no other field changes its size")
  }

  Refusal { record: record.number, offset: record.offset, problem }
}
