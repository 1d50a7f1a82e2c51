import random
import ./parser

// A plan with a shape for each of `count` records, whose sizes are multiples of the alignments.
fn plan_with(count: Int, narrow_alignment: Int, wide_alignment: Int) -> Plan {
  var text = "tag u16 layout 32 \{ align records {narrow_alignment} }"
  text.add(" layout 64 \{ align records {wide_alignment} }")
  for tag in 0..count { text.add(" record R{tag} = {tag} \{ a: u8 }") }
  Plan(parser.parse(text), :narrow)
}

test "short runs of a dozen types fill their blocks" {
  var packer = Packer(plan_with(12, 4, 8))
  for i in 0..160 {
    packer.add(Pair { source: 200, target: 400 }.times(i), i % 12)
  }

  expect packer.finish().size == 10
}

test "any runs can be read back, and found by their offsets" (seed: u32) {
  var rng = random.new(seed)
  unit = Pair { source: 1 << (3 * rng.below(4)), target: 1 << (10 * rng.below(4)) }
  plan = plan_with([2, 3, 16, 17, 300][rng.below(5)], unit.source, unit.target)

  var packer = Packer(plan), runs = List<Run>(), start = Pair {}, shape = 0
  for _ in 0..100 {
    packer.add(start, shape)
    runs.push(Run { start, shape })
    shape = (shape + 1 + rng.below(plan.shapes.size - 1)) % plan.shapes.size
    scale = [3, 3, 3, 30, 30, 300, 3000, 1 << 18][rng.below(8)]
    step = Pair { source: 1 + rng.below(scale), target: 1 + rng.below(scale) }
    aligned = Pair { source: step.source * unit.source, target: step.target * unit.target }
    start = start.plus(if rng.below(20) == 0 { step } else { aligned })
  }

  packing = packer.packing
  blocks = packer.finish()
  var unpacked = blocks.flat_map(block => List.filled_by(block_size, k => block.run(k, packing)))
  unpacked.dedup()
  expect unpacked == runs

  for i, run in runs {
    block = blocks[blocks.partition_point(each => each.start.source <= run.start.source) - 1]
    end = runs.get(i + 1)?.start.source else (1 << 56)
    for offset in [run.start.source, (run.start.source + end) / 2, end - 1] {
      code = block.code_at(offset - block.start.source, packing)
      expect block.start.plus(packing.offset_in(code)) == run.start
      expect packing.shape_in(code) == run.shape
    }
  }
}
