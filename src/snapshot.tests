import sim
import system { FakeDisk }
import ./parser
import ./refusal { Refusal }
import ./schema { Width }

with Fs, Disk, FileInfo, FileControl = FakeDisk.new()

// This many nodes make several pieces.
const nodes = 30_000

fn list_plan(from: Width) -> Plan {
  Plan(parser.parse(`record Node = 1 { value: long, opposite: ref<Node> }`), from)
}

// Each node refers to the one that's as far from the other end of the file.
fn wide_list(count: Int = nodes) -> List<u8> {
  var bytes = List<u8>()
  for i in 0..count {
    for word in [1, -i, (count - 1 - i) * 24] { bytes.put_le64(u64.wrap(word)) }
  }

  bytes
}

test "references cross between pieces" {
  Fs.files["wide"] = wide_list()
  expect convert(list_plan(:wide), "wide", "narrow").records == nodes
  narrow = io.read("narrow")
  expect narrow.size == nodes * 12
  for i in 0..nodes {
    expect i32.wrap(narrow.load_le32(i * 12 + 4)) == -i
    expect narrow.load_le32(i * 12 + 8) == (nodes - 1 - i) * 12
  }
}

test "a refusal in a late piece names the first bad value, and leaves no file" {
  var input = wide_list()
  for i in [15_000, 29_000] { input.store_le64(i * 24 + 8, 1 << 40) }
  Fs.files["wide"] = input
  expect convert(list_plan(:wide), "wide", "narrow") fails Refusal { record: 15_001, .. }
  expect Fs.files.keys() == ["wide"]
}

test "an input that has shrunk is an error" {
  Fs.files["short"] = [1, 2, 3]
  var buffer = [u8(0); 4]
  expect fill(io.open("short"), 0, edit buffer) fails io.Error { reason: :changed, .. }
}

test "with syncs along the way, a save that succeeds is whole after a power loss" {
  input = wide_list(20)
  io.save("wide", input)
  _ = convert(list_plan(:wide), "wide", "expected")
  expected = io.read("expected")
  io.save("narrow", "old")

  var is_saved = false
  simulate(() => {
    _ = convert(list_plan(:wide), "wide", "narrow", Sizes {
      piece: 48,
      sync: 50,
    }) catch io.Error(_) {
      return
    }

    is_saved = true
  })

  Disk.restart(Sim.below(9))
  expect Fs.files.get("narrow") == expected or not is_saved and Fs.files.get("narrow") == "old"
}
