import file_details
import sim
import system { FakeDisk }
import tasks
import ./parser
import ./refusal { Refusal }
import ./schema { Width }

with Fs, Disk, FileInfo, FileControl = FakeDisk.new()

// This many nodes make several parts, of several pieces each.
const nodes = 30_000
const small = Sizes { part: 100_000, piece: 10_000, write: 8_000, max_write: 16_000, sync: 100_000 }

fn list_plan(from: Width) -> Plan {
  Plan(parser.parse(`record Node = 1 { value: long, opposite: ref<Node> }`), from)
}

// Each node refers to the one that's as far from the other end of the file.
fn wide_list(count: Int = nodes) -> List<u8> {
  var bytes = List<u8>()
  for i in 0..count {
    for word in [1, -i, (count - 1 - i) * 24] { bytes.put_le64(u64.wrap(word)) }
  }

  bytes
}

test "references cross between pieces" {
  Fs.files["wide"] = wide_list()
  expect convert(list_plan(:wide), "wide", "narrow", small).records == nodes
  narrow = io.read("narrow")
  expect narrow.size == nodes * 12
  for i in 0..nodes {
    expect i32.wrap(narrow.load_le32(i * 12 + 4)) == -i
    expect narrow.load_le32(i * 12 + 8) == (nodes - 1 - i) * 12
  }
}

test "a refusal in a late piece names the first bad value, and leaves no file" {
  var input = wide_list()
  for i in [15_000, 29_000] { input.store_le64(i * 24 + 8, 1 << 40) }
  Fs.files["wide"] = input
  expect convert(list_plan(:wide), "wide", "narrow", small) fails Refusal { record: 15_001, .. }
  expect Fs.files.keys() == ["wide"]
}

test "an input that has shrunk is an error" {
  Fs.files["short"] = [1, 2, 3]
  var buffer = [u8(0); 4]
  expect fill(io.open("short"), 0, edit buffer) fails io.Error { reason: :changed, .. }
}

test "with syncs along the way, a save that succeeds is whole after a power loss" {
  input = wide_list(20)
  io.save("wide", input)
  _ = convert(list_plan(:wide), "wide", "expected")
  expected = io.read("expected")
  io.save("narrow", "old")

  var is_saved = false
  simulate(() => {
    _ = convert(list_plan(:wide), "wide", "narrow", Sizes {
      piece: 48,
      sync: 50,
    }) catch io.Error(_) {
      return
    }

    is_saved = true
  })

  Disk.restart(Sim.below(9))
  expect Fs.files.get("narrow") == expected or not is_saved and Fs.files.get("narrow") == "old"
}

test "an output that's a link stays one, and its file is replaced" {
  Fs.files["wide"] = wide_list(2000)
  Fs.files["real"] = "old"
  file_details.make_symlink("real", "link")
  _ = convert(list_plan(:wide), "wide", "link", small)
  _ = convert(list_plan(:wide), "wide", "plain", small)
  expect file_details.link_target("link") == "real".bytes and io.read("real") == io.read("plain")
}

test "a full disk leaves the old output, and no draft" {
  Fs.files["wide"] = wide_list(2000)
  Fs.files["narrow"] = "old"
  Fs.free_bytes = each(0, 10_000)
  expect convert(list_plan(:wide), "wide", "narrow", small) fails io.Error { reason: :full, .. }
  expect Fs.files.keys() == ["wide", "narrow"] and io.read("narrow") == "old".bytes
}

test "a cancel at any wait leaves the old output or the new one, and no draft" {
  Fs.files["wide"] = wide_list(20)
  _ = convert(list_plan(:wide), "wide", "expected")
  file_details.make_symlink("narrow", "link")
  output: Path = each("narrow", "link")

  var stopped = 0
  for delay in 0..100 {
    io.save("narrow", "old")
    _ = tasks.cancel_when(
      () => convert(list_plan(:wide), "wide", output, Sizes { part: 96, piece: 48, sync: 50 }),
      () => { _ = tasks.sleep(1ms * delay) },
    ) catch io.Error { reason: :canceled, .. } {
      stopped += 1
      expect [io.read("expected"), copy "old".bytes].has(io.read("narrow"))
    }

    expect io.list_names(".") == ["expected", "link", "narrow", "wide"]
  }

  expect stopped > 1 and io.read("narrow") == io.read("expected")
}

test "a core waits for a turn to write only when it has to" {
  var writers = WriterCount {}
  expect writers.enter(false) and not writers.enter(false) and writers.enter(true)
  writers.leave()
  writers.leave()
  expect writers.enter(false)
}
