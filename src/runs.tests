import random
import ./finder
import ./parser
import ./plain
import ./refusal { Refusal }
import ./samples { runs_of }
import ./schema { Width }

test "the pieces cover both files with whole items" (seed: u32, from: Width, drawn: u8) {
  max_size: Size = each(Int(drawn), (1 << 56) - Int(drawn))
  var rng = random.new(seed)
  schema = samples.any_schema(edit rng, has_counts: each(false, true))
  input = samples.any_snapshot(edit rng, schema, from)
  unfitted = Plan(schema, from, max_flat_size: 24)
  :converted(output) = plain.convert(schema, from, input) else {
    expect runs_of(unfitted, input) fails Refusal { problem: :no_address(:narrow), .. }
    return
  }

  plan = samples.fitted(unfitted, input)
  runs = runs_of(plan, input)
  var end = Pair {}
  for piece in runs.cut(plan, runs.whole(), each(300, 1 << 20))
      .flat_map(part => runs.cut(plan, part, max_size)) {
    run = runs.at(piece.first_run)
    size = plan.shapes[run.shape].size
    expect piece.start == end and end.source < runs.at(piece.first_run + 1).start.source
    expect end == run.start.plus(size.times((end.source - run.start.source) / size.source))
    expect 0 < piece.end.minus(end).larger() <= max(max_size, size.larger())
    end = piece.end
  }

  expect end == Pair { source: input.size, target: output.size }
}

test "an output that fills the 64-bit address space is cut into pieces" {
  text =
    `layout 64 { align long 0x8000_0000 } struct S { a: long } record A = 0 { a: S[0x1ff_ffff] }`
  plan = Plan(parser.parse(text), :narrow)
  runs =
    finder.find(plan, 1 << 27, finder.SearchSizes { region: 1 << 27 }, (_, edit all) => all.fill(0))
  expect runs.cut(plan, runs.whole(), 3 << 54).map(piece => Int(piece.end.target))
    == [3 << 54, 1 << 56]
}
