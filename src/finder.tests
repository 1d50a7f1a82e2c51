import ./fixtures { words_32 }
import ./parser
import ./samples { runs_of }
import ./schema { Width }

const two_types = `tag u8 record A = 1 { a: ref } record B = 2 {}`

test "like records make one run, however the file is read" {
  plan = Plan(parser.parse(two_types), :narrow)
  a: List<u8> = [1, 0, 0, 0, 0, 0, 0, 0]
  runs = runs_of(plan, concat([a, a, a, [2, 0, 0, 0], a]), SearchSizes { chunk: each(4..40) })
  expect runs.records == 5
  expect samples.listed(runs).map(run => (Int(run.start.source), Int(run.start.target)))
    == [(0, 0), (24, 48), (28, 56), (36, 72)]
}

test "an unknown tag or a file that's cut short is refused" {
  plan = Plan(parser.parse(two_types), :narrow)
  expect runs_of(plan, [2, 0, 0, 0, 3]) fails Refusal {
    record: 2,
    offset: 4,
    problem: :unknown_tag(3),
  }

  expect runs_of(plan, [2, 0, 0, 0, 2]) fails Refusal { record: 2, offset: 4, problem: :cut_short }

  long_tags = Plan(parser.parse(`record A = 1 {}`), :narrow)
  expect runs_of(long_tags, [1, 0, 0]) fails Refusal { record: 1, offset: 0, problem: :cut_short }
}

test "records may reach the last address, and no further" (from: Width) {
  text = `tag u8 layout 32 { base 0xffff_fffe } layout 64 { base 8 } record A = 1 {}`
  plan = Plan(parser.parse(text), from)
  sizes = SearchSizes { region: each(1, 2, 100) }
  expect runs_of(plan, [1, 1], sizes).records == 2
  expect runs_of(plan, [u8(1), 1, 1, 1, 1, 0][..each(3, 6)], sizes) fails Refusal {
    record: 3,
    offset: 2,
    problem: :no_address(:narrow),
  }
}

test "a guess passes over a field that looks like a tag" {
  plan = Plan(parser.parse(`record A = 1 { a: u32[3] } record B = 2 { b: u32 }`), :narrow)
  var input = List<u8>()
  for _ in 0..10 {
    for word in [u32(1), 9, 2, 9] { input.put_le32(word) }
  }

  finder = Finder(plan, input.size, SearchSizes { lead: 40 })
  region = each(1..=144)
  expect finder.likely_start(region, samples.reader_of(input)) == region.round_up(16)
}

test "a file that misleads every guess has the same runs" {
  plan = Plan(parser.parse(`record A = 1 { a: long[2] }`), :narrow)
  var input = List<u8>()
  for _ in 0..300 { input.put_le32(1) }
  runs = runs_of(plan, input, SearchSizes { region: each(4, 40, 100), lead: each(0, 8, 16) })
  expect runs.records == 100 and runs.size() == Pair { source: 1200, target: 2400 }
  expect samples.listed(runs).all(run => run.start.source % 12 == 0)
}

test "a tag is found even if others share its hash" {
  tags = List.filled_by(5000, i => u32(i)).filter(tag => tag_hash(tag) == tag_hash(0))
  plan = Plan(parser.parse(tags[1..].map(tag => "record R{tag} = {tag} \{}").join(" ")), :narrow)
  input = tags[1..].flat_map(tag => copy tag.le_bytes()[..])
  expect tags.size > 3 and runs_of(plan, input).records == tags.size - 1
  expect runs_of(plan, [0, 0, 0, 0]) fails Refusal { problem: :unknown_tag(0), .. }
}

test "each length that the plan lacks is reported once, and none that only a guess met" {
  plan = Plan(parser.parse(`tag u8 record A = 1 { n: u8, a: u8[n] }`), :narrow)
  input: List<u8> = [1, 3, 1, 1, 1, 1, 0, 1, 3, 1, 1, 1, 1, 2, 1, 4]
  sizes = SearchSizes { region: each(1..=16), lead: each(0, 3), chunk: each(4, 64) }
  forms = [3, 0, 2].map(items => Form { id: 0, items })
  expect runs_of(plan, input, sizes) fails Unplanned(e) and e.forms == forms
  expect runs_of(plan.with_forms(forms[..2]), input, sizes) fails Unplanned(e)
    and e.forms == forms[2..]
  expect runs_of(plan.with_forms(forms), input, sizes).records == 4
}

test "a guess follows the counts, and passes over one that can't be right" {
  plan = Plan(parser.parse(`record A = 1 { n: i32, a: u32[n] }`), :narrow)
  input = List.filled(10, words_32([1, 4, 1, 0xffff_ffff, 1, 9999])).join([])
  finder = Finder(plan, input.size, SearchSizes { lead: 48 })
  region = each(1..=216)
  expect finder.likely_start(region, samples.reader_of(input)) == region.round_up(24)
}

test "a count may make a record too large for any 64-bit file" {
  text = `layout 64 { align u8 0x8000_0000 } struct S { a: u8 } record A = 0 { n: u32, a: S[n] }`
  count: u32 = each(1 << 25, (1 << 32) - 8)
  head = words_32([0, count])
  expect find(
    Plan(parser.parse(text), :narrow),
    8 + Int(count),
    SearchSizes { region: 1 << 32 },
    (_, edit buffer) => buffer[..8].copy_from(head),
  ) fails Refusal { record: 1, problem: :no_address(:wide), .. }
}

test "the first pass doesn't read far into a long array" {
  plan = Plan(parser.parse(`record A = 0 { n: u32, a: u8[n] }`), :narrow)
  (count, region) = (1 << 20, 256)
  runs = find(
    plan.with_forms([Form { id: 0, items: count }]),
    8 + count,
    SearchSizes { region, lead: 16 },
    (at, edit buffer) => {
      expect at < count / 2 or at > count - region
      buffer.fill(0)
      if at == 0 { buffer.store_le32(4, u32(count)) }
    },
  )

  expect runs.records == 1
}
