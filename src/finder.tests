import ./parser
import ./samples { runs_of }
import ./schema { Width }

const two_types = `tag u8 record A = 1 { a: ref } record B = 2 {}`

test "like records make one run, however the file is read" {
  plan = Plan(parser.parse(two_types), :narrow)
  a: List<u8> = [1, 0, 0, 0, 0, 0, 0, 0]
  runs = runs_of(plan, concat([a, a, a, [2, 0, 0, 0], a]), each(4..40))
  expect runs.records == 5
  expect samples.listed(runs).map(run => (Int(run.start.source), Int(run.start.target)))
    == [(0, 0), (24, 48), (28, 56), (36, 72)]
}

test "an unknown tag or a file that's cut short is refused" {
  plan = Plan(parser.parse(two_types), :narrow)
  expect runs_of(plan, [2, 0, 0, 0, 3]) fails Refusal {
    record: 2,
    offset: 4,
    problem: :unknown_tag(3),
  }

  expect runs_of(plan, [2, 0, 0, 0, 2]) fails Refusal { record: 2, offset: 4, problem: :cut_short }

  long_tags = Plan(parser.parse(`record A = 1 {}`), :narrow)
  expect runs_of(long_tags, [1, 0, 0]) fails Refusal { record: 1, offset: 0, problem: :cut_short }
}

test "records may reach the last address, and no further" (from: Width) {
  text = `tag u8 layout 32 { base 0xffff_fffe } layout 64 { base 8 } record A = 1 {}`
  plan = Plan(parser.parse(text), from)
  expect runs_of(plan, [1, 1]).records == 2
  expect runs_of(plan, [1, 1, 1]) fails Refusal {
    record: 3,
    offset: 2,
    problem: :no_address(:narrow),
  }
}
