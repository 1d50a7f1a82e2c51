import file_details
import random
import sim
import system { FakeDisk }
import tasks
import ./parser
import ./plain
import ./refusal { Refusal }
import ./samples
import ./schema { Width }

with Fs, Disk, FileInfo, FileControl = FakeDisk.new()

// This many nodes make several parts, of several pieces each.
const nodes = 30_000

const small = WriteSizes {
  part: 100_000,
  piece: 10_000,
  write: 8_000,
  max_write: 16_000,
  sync: 100_000,
}

fn list_plan(from: Width) -> Plan {
  Plan(parser.parse(`record Node = 1 { value: long, opposite: ref<Node> }`), from)
}

// Each node refers to the one that's as far from the other end of the file.
fn wide_list(count: Int = nodes) -> List<u8> {
  var bytes = List<u8>()
  for i in 0..count {
    for word in [1, -i, (count - 1 - i) * 24] { bytes.put_le64(u64.wrap(word)) }
  }

  bytes
}

// These plans have no schema's file, so the input stands in for it.
fn originals_of(input: io.File) -> Originals { Originals { input, schema: input } }

fn convert_file(plan: Plan, input: Path, output: Path, sizes: WriteSizes = WriteSizes {}) -> Runs {
  file = io.open(input)
  convert(plan, originals_of(file), output, sizes)
}

test "references cross between pieces" {
  Fs.files["wide"] = wide_list()
  expect convert_file(list_plan(:wide), "wide", "narrow", small).records == nodes
  narrow = io.read("narrow")
  expect narrow.size == nodes * 12
  for i in 0..nodes {
    expect i32.wrap(narrow.load_le32(i * 12 + 4)) == -i
    expect narrow.load_le32(i * 12 + 8) == (nodes - 1 - i) * 12
  }
}

test "a refusal in a late piece names the first bad value, and leaves no file" {
  var input = wide_list()
  for i in [15_000, 29_000] { input.store_le64(i * 24 + 8, 1 << 40) }
  Fs.files["wide"] = input
  expect convert_file(list_plan(:wide), "wide", "narrow", small) fails Refusal {
    record: 15_001,
    ..,
  }

  expect Fs.files.keys() == ["wide"]
}

// Returns the path of the output, which is either a plain file or a link to one.
fn any_output() -> Path {
  io.save("out", "old")
  file_details.make_symlink("out", "link")
  each("out", "link")
}

test "in any order of the cores, a file has the plain version's outcome" (seed: u32, from: Width) {
  var rng = random.new(seed)
  schema = samples.any_schema(edit rng, has_counts: each(false, true))
  var input = samples.any_snapshot(edit rng, schema, from)
  for _ in 0..min(rng.below(2) * 8, input.size) { input[rng.below(input.size)] ^= 0x40 }
  io.save("in", input)
  output = any_output()
  sizes = WriteSizes { part: 500, piece: 100, write: 150, max_write: 300, sync: 700 }

  var outcome: plain.Outcome? = none
  simulate(only: [], () => {
    _ = convert_file(Plan(schema, from), "in", output, sizes) catch Refusal(e) {
      outcome = :refused("{e}")
      return
    }

    outcome = :converted(io.read("out"))
  })

  expect outcome == plain.convert(schema, from, input)
  expect io.read("in") == input and io.list_names(".") == ["in", "link", "out"]
  expect outcome is some(:converted(_)) or io.read("out") == "old".bytes
}

test "in any order of the cores, the first bad value is the one that's named" {
  var input = wide_list(20)
  for i in [3, 4, 9, 19] { input.store_le64(i * 24 + 8, 1 << 40) }
  io.save("in", input)
  output = any_output()
  simulate(only: [], () => {
    expect convert_file(list_plan(:wide), "in", output, WriteSizes {
      part: 96,
      piece: 24,
      write: 96,
    }) fails Refusal { record: 4, .. }
  })
}

test "a core that always finds another one writing still writes all of its part" {
  plan = list_plan(:wide)
  input = wide_list(each(1..12))
  io.save("in", input)
  found = samples.runs_of(plan, input)
  file = io.open("in")
  started = draft.start("out", originals_of(file))
  sizes = WriteSizes { piece: 24, write: 20, max_write: 50 }
  with Writers = WriterCount { count: 1 } {
    started.save(() => {
      pieces = found.cut(plan, found.whole(), sizes.piece)
      write_part(Conversion(plan, found), pieces, file, started, sizes)
    })
  }

  expect plain.convert(plan.schema, :wide, input) == :converted(io.read("out"))
}

test "an input that's written to between the passes is an error" {
  io.save("in", wide_list(20))
  expect with_runs(list_plan(:wide), io.open("in"), _ => {
    _ = tasks.sleep(2s)
    io.open_to_write("in").write_at(8, [7])
  }) fails io.Error { reason: :changed, .. }
}

test "an input that's saved again between the passes isn't blamed for a bad reference" {
  io.save("in", wide_list(20))
  input = io.open("in")
  started = draft.start("out", originals_of(input))

  // Both versions are sound, but the longer one has references beyond the end of the shorter.
  expect with_runs(list_plan(:wide), input, conversion => {
    io.open_to_write("in").write_at(0, wide_list(30))
    write_all_parts(conversion, input, started, small)
  }) fails io.Error { reason: :changed, .. }
}

test "a count that changes between the two times that it's read is an error" {
  plan = Plan(parser.parse(`tag u8 record A = 1 { n: u8, a: u8[n] }`), :narrow)
  var changes = 0
  for delay in 0..40 {
    io.save("in", [1, 2, 1, 0])
    _ = tasks.cancel_when(
      () => make_passes(plan, io.open("in"), _ => {}),
      () => {
        _ = tasks.sleep(100us * delay)
        io.open_to_write("in").write_at(1, [0]) catch _ {}
        _ = tasks.sleep(1h)
      },
    ) catch io.Error { reason: :changed, .. } {
      changes += 1
      continue
    }
  }

  expect changes > 0
}

test "an input that has shrunk is an error" {
  Fs.files["short"] = [1, 2, 3]
  var buffer = [u8(0); 4]
  expect fill(io.open("short"), 0, edit buffer) fails io.Error { reason: :changed, .. }
}

test "with syncs along the way, a save that succeeds is whole after a power loss" {
  input = wide_list(20)
  io.save("wide", input)
  _ = convert_file(list_plan(:wide), "wide", "expected")
  expected = io.read("expected")
  io.save("narrow", "old")

  var is_saved = false
  simulate(() => {
    _ = convert_file(list_plan(:wide), "wide", "narrow", WriteSizes {
      piece: 48,
      sync: 50,
    }) catch io.Error(_) {
      return
    }

    is_saved = true
  })

  Disk.restart(Sim.below(9))
  expect Fs.files.get("narrow") == expected or not is_saved and Fs.files.get("narrow") == "old"
}

test "an output that's a link stays one, and its file is replaced" {
  Fs.files["wide"] = wide_list(2000)
  Fs.files["real"] = "old"
  file_details.make_symlink("real", "link")
  _ = convert_file(list_plan(:wide), "wide", "link", small)
  _ = convert_file(list_plan(:wide), "wide", "plain", small)
  expect file_details.link_target("link") == "real".bytes and io.read("real") == io.read("plain")
}

type Permissions = Int where 0 <= it <= 0o777

fn mode_of(name: Str) -> Int {
  (file_details.metadata("./{name}", false) else panic("it exists")).mode
}

// Converts "in", and checks that its draft is never seen with a permission that "out" ends up
// without. Returns the mode of "out".
fn converted_mode(output: Path) -> Int {
  var seen = 0
  _ = tasks.cancel_when_with(
    edit seen,
    () => convert_file(list_plan(:wide), "in", output),
    modes => {
      while tasks.sleep(100us) is :woke {
        for name in Fs.files.keys() {
          if name != "in" and name != "out" { modes |= mode_of(name) }
        }
      }
    },
  )

  expect seen != 0 and seen & ~mode_of("out") == 0
  mode_of("out")
}

test "at no time is a new output or its draft more open than the input allows" (
  permissions: Permissions,
  umask: Permissions,
) {
  Fs.files["in"] = wide_list(2)
  file_details.chmod("in", permissions | 0o400)
  file_details.make_symlink("out", "link")
  Fs.default_umask = umask & 0o077
  expect converted_mode(each("out", "link")) == 0o600 | (permissions & 0o066 & ~umask)
}

test "a new output lets in nobody whom the input keeps out, whatever their groups are" (
  permissions: Permissions,
  is_set_group_id: Bool,
) {
  Fs.files["in"] = wide_list(2)
  (input_group, folder_group) = (each(0, 55), each(0, 55))
  file_details.chown("in", none, input_group)
  file_details.chmod("in", permissions | 0o400)
  file_details.chown(".", none, folder_group)
  file_details.chmod(".", if is_set_group_id { 0o2755 } else { 0o755 })
  Fs.default_umask = 0
  mode = converted_mode("out")
  output_group = (file_details.metadata("out", false) else panic("it exists")).group

  // A user may be in either group, in both or in neither.
  for groups in [[0, 0], [55, 55], [0, 55], [7, 7]] {
    before = if groups.has(input_group) { permissions >> 3 } else { permissions }
    after = if groups.has(output_group) { mode >> 3 } else { mode }
    expect after & ~before & 0o7 == 0
  }

  // Nothing is withheld if the group makes no difference.
  if output_group == input_group or (permissions >> 3) & 0o6 == permissions & 0o6 {
    expect mode == 0o600 | (permissions & 0o066)
  }
}

test "an output that's replaced keeps its mode, and its draft is never more open" (
  input: Permissions,
  replaced: Permissions,
) {
  Fs.files["in"] = wide_list(2)
  output = any_output()
  file_details.chmod("in", input | 0o400)
  file_details.chmod("out", replaced | 0o600)
  expect converted_mode(output) == replaced | 0o600
}

test "a full disk leaves the old output, and no draft" {
  Fs.files["wide"] = wide_list(2000)
  Fs.files["narrow"] = "old"
  Fs.free_bytes = each(0, 10_000)
  expect convert_file(list_plan(:wide), "wide", "narrow", small) fails io.Error {
    reason: :full,
    ..,
  }

  expect Fs.files.keys() == ["wide", "narrow"] and io.read("narrow") == "old".bytes
}

test "a cancel at any wait leaves the old output or the new one, and no draft" {
  Fs.files["wide"] = wide_list(20)
  file_details.chmod("wide", each(0o644, 0o640))
  _ = convert_file(list_plan(:wide), "wide", "expected")
  file_details.make_symlink("narrow", "link")
  output: Path = each("narrow", "link")

  var stopped = 0
  for delay in 0..100 {
    io.save("narrow", "old")
    _ = tasks.cancel_when(
      () => convert_file(list_plan(:wide), "wide", output, WriteSizes {
        part: 96,
        piece: 48,
        sync: 50,
      }),
      () => { _ = tasks.sleep(1ms * delay) },
    ) catch io.Error { reason: :canceled, .. } {
      stopped += 1
      expect [io.read("expected"), copy "old".bytes].has(io.read("narrow"))
    }

    expect io.list_names(".") == ["expected", "link", "narrow", "wide"]
  }

  expect stopped > 1 and io.read("narrow") == io.read("expected")
}

test "a core waits for a turn to write only when it has to" {
  var writers = WriterCount {}
  expect writers.enter(false) and not writers.enter(false) and writers.enter(true)
  writers.leave()
  writers.leave()
  expect writers.enter(false)
}
