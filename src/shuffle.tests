import random
import ./parser
import ./plan { Plan }
import ./samples
import ./shapes { Shape }

fn shuffle_of(shape: Shape, from: Width, count: Size) -> Shuffle {
  proved require shape.is_sound(from)

  Shuffle(shape.repeated(count), from, shape.size.target * count)
}

// Converts `count` items, with a shuffle that was made for a larger group.
fn shuffled(shape: Shape, from: Width, count: Size, source: [u8]) -> List<u8> {
  proved require shape.is_sound(from)

  size = shape.size.target * count
  var target = List.filled(size + vector_size, u8(0xdd))
  shuffle_of(shape, from, count + 3).run(concat([source, [0xee; vector_size]]), edit target, size)
  copy target[..size]
}

fn first_record(text: Str, from: Width) -> Shape {
  plan = Plan(parser.parse(text), from)
  plan.shapes[plan.segments[0][0].shape]
}

test "a long keeps its sign, a ulong doesn't get one, and padding is cleared" {
  shape = first_record(`tag u8 record A = 9 { a: long, b: ulong }`, :narrow)
  source = concat([[9, 7, 7, 7], [1, 2, 3, 0x80], [4, 5, 6, 0x80]])
  expect shuffled(shape, :narrow, 1, source) == concat([
    [9, 0, 0, 0, 0, 0, 0, 0],
    [1, 2, 3, 0x80, 255, 255, 255, 255],
    [4, 5, 6, 0x80, 0, 0, 0, 0],
  ])
}

test "small records share a vector" {
  shape = first_record(`record A = 1 { a: long }`, :narrow)
  expect shuffle_of(shape, :narrow, 32).steps.size == 8
}

test "a run matches a copy of each field" (seed: u32, from: Width, count: u8) {
  var rng = random.new(seed)
  for shape in Plan(
    samples.any_schema(edit rng, has_counts: false),
    from,
    max_flat_size: each(0, 4096),
  ).shapes {
    items = 1 + count % (1 + 1500 / shape.size.larger())
    source = List.filled_by(shape.size.source * items, _ => u8(rng.below(256)))
    var expected = List.filled(shape.size.target * items, u8(0))
    for item in 0..items {
      for slot in shape.slots {
        field = source[item * shape.size.source + slot.offset.source..][..slot.scalar.size(from)]
        fill: u8 = if slot.scalar is :long and field[field.size - 1] >= 128 { 255 } else { 0 }
        for byte in 0..slot.scalar.size(from.other()) {
          expected[item * shape.size.target + slot.offset.target + byte] = field.get(byte) else fill
        }
      }
    }

    expect shuffled(shape, from, items, source) == expected
  }
}

test "padding that's longer than a vector is cleared" (from: Width) {
  shape = first_record(`record A = 1 { a: u8 @align 256 }`, from)
  var expected = List.filled(1024, u8(0))
  for at in [0, 1, 2, 3, 256, 512, 513, 514, 515, 768] { expected[at] = 7 }
  expect shuffled(shape, from, 2, [7; 1024]) == expected
}
