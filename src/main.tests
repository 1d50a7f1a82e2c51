// These tests run the real main on a simulated machine, for its conversions and its exit codes.
// So do listing.tests, syntax.tests, originals.tests and draft.tests, each for its own subject.
import io
import server/scenarios {
  CommandResult, main_host, read_file, read_file_bytes, run_command, write_file,
}
import ./fixtures {
  counted_32, counted_64, counted_schema, long_32, long_schema, marked_32, marked_64, marked_schema,
  shop_32, shop_64, shop_schema, words_32, words_64,
}

pub const list_schema = `record Node = 1 { value: long, next: ref<Node> }`

// The machine starts with the schemas "list" and "shop", and the snapshots shop.32 and shop.64.
pub fn with_tool(scene: fn()) {
  scenarios.run(
    main,
    autostart: false,
    files: [("list", list_schema), ("shop", shop_schema)],
    () => {
      write_file("shop.32", shop_32)
      write_file("shop.64", shop_64)
      scene()
    },
  )
}

pub fn failure(exit_code: u8, message: Str) -> CommandResult {
  CommandResult { exit_code, stderr: "widener: {message}\n" }
}

pub fn file_names() -> List<Text> { main_host().run_function(() => io.list_names(".")) }

test "a mistake in the schema or command exits with 2, and a missing file with 3" with scenarios {
  with_tool(() => {
    write_file("bad", "record Node = 1 \{\n  value: int\n}")
    expect run_command("layout bad") == failure(
      2,
      "the schema, line 2, column 10: int isn't a scalar type, or a struct that's declared above",
    )
    write_file("huge", `record Node = 1 { values: u32[0x4000_0000] }`)
    expect run_command("layout huge")
      == failure(2, "the schema: Node is too large for a 32-bit address space")
    write_file("odd", `layout 32 { base 2 } layout 64 { base 8 } record Node = 1 {}`)
    expect run_command("layout odd") == failure(
      2,
      "the schema: the 32-bit base isn't a multiple of the records' alignment, which is 4",
    )
    expect run_command("widen list").exit_code == 2
    expect run_command("layout absent") == failure(3, "\"absent\": no such file or folder")
  })
}

test "widen and narrow convert the example" with scenarios {
  with_tool(() => {
    expect run_command("widen shop shop.32 wide")
      == CommandResult { stdout: "converted 5 records, from 212 bytes to 344\n" }
    expect run_command("narrow shop wide back")
      == CommandResult { stdout: "converted 5 records, from 344 bytes to 212\n" }
    expect read_file_bytes("wide") == shop_64 and read_file_bytes("back") == shop_32
  })
}

test "widen and narrow convert records that end in counted arrays" with scenarios {
  with_tool(() => {
    write_file("s", counted_schema)
    write_file("in", counted_32('?'))
    expect run_command("widen s in wide")
      == CommandResult { stdout: "converted 5 records, from 76 bytes to 136\n" }
    expect run_command("narrow s wide back")
      == CommandResult { stdout: "converted 5 records, from 136 bytes to 76\n" }
    expect read_file_bytes("wide") == counted_64() and read_file_bytes("back") == counted_32(0)
  })
}

test "a bad item or a bad count is named, and nothing is written" with scenarios {
  with_tool(() => {
    write_file("s", counted_schema)
    write_file("in", words_32([2, 0, 0, 0, 2, 0, 7, 0, 100, 0, 8, 0, 0, 1]))
    expect run_command("narrow s in out") == failure(
      1,
      "record 1 at byte 0: Bill.lines[1].cents is 4294967296, which doesn't fit in a 32-bit long",
    )

    write_file("in", concat([counted_32('?')[..12], words_32([3, 2, 0x1008, 0x1009])]))
    expect run_command("widen s in out") == failure(
      1,
      "record 2 at byte 12: Route.stops[1] is 0x1009, which isn't the address of a record or a field",
    )

    write_file(
      "s",
      `record Link = 1 { next: ref } record Note = 2 { length: i8, text: u8[length + 64] }`,
    )
    write_file("in", concat([words_32([1, 5, 2]), "éab"]))
    expect run_command("widen s in out")
      == failure(1, "record 2 at byte 8: Note.length is -61, which can't be a count")

    write_file("s", `record List = 1 { count: u64, items: long[count] }`)
    write_file("in", words_32([1, 0, 1, 0x4000_0000, 5, 0]))
    expect run_command("widen s in out")
      == failure(1, "record 1 at byte 0: the file ends inside it")
    expect read_file("out") is none
  })
}

test "widen and narrow keep markers, and refuse any other stray reference" with scenarios {
  with_tool(() => {
    write_file("s", marked_schema)
    write_file("in", marked_32())
    expect run_command("widen s in wide")
      == CommandResult { stdout: "converted 3 records, from 68 bytes to 136\n" }
    expect run_command("narrow s wide back")
      == CommandResult { stdout: "converted 3 records, from 136 bytes to 68\n" }
    expect read_file_bytes("wide") == marked_64() and read_file_bytes("back") == marked_32()

    write_file("in", words_32([2, 1, 2, 0, 3, 5, 1, 6, 2, 7, 3]))
    expect run_command("widen s in out") == failure(
      1,
      "record 1 at byte 0: Table.slots[2].entry is 0x3, which isn't the address of any Node",
    )
    expect read_file("out") is none
  })
}

fn nodes_with(markers: Str) -> Text {
  "layout 32 \{ base 0x1000 }\nlayout 64 \{ base 0x7f00_0000_0000 }\n{markers}\n"
    + `record Node = 1 { next: ref }`
}

test "only a negative marker is sign-extended, and all 64 bits have to match" with scenarios {
  with_tool(() => {
    write_file("negative", nodes_with("marker -0x563d_0000"))
    write_file("positive", nodes_with("marker 0xa9c3_0000"))
    write_file("in", words_32([1, 0xa9c3_0000]))
    expect run_command("widen negative in wide")
      == CommandResult { stdout: "converted 1 record, from 8 bytes to 16\n" }
    expect run_command("narrow positive wide back") == failure(
      1,
      "record 1 at byte 0: Node.next is 0xffffffffa9c30000, "
        + "which isn't the address of a record or a field",
    )

    write_file("s", nodes_with("marker -1\nmarker 1\nmarker 0xa9c3_0000\nmarker -2147483648"))
    write_file("in", words_64([1, 0xa9c3_0000, 1, 0x7f00_0000_0000, 1, 1]))
    expect run_command("narrow s in out")
      == CommandResult { stdout: "converted 3 records, from 48 bytes to 24\n" }
    expect read_file_bytes("out") == words_32([1, 0xa9c3_0000, 1, 0x1000, 1, 1])
  })
}

test "a refusal of a small negative reference names the marker that would keep it" with scenarios {
  with_tool(() => {
    write_file("long", long_schema)
    write_file("plain", `record A = 1 { x: u32, y: u32, next: ref }`)
    write_file("marked", `marker -1 record A = 1 { x: u32, y: u32, next: ref }`)
    write_file("odd", `packed record A = 1 { skip: u8[7], next: ref<A>, last: u8 }`)
    write_file("in", words_32([1, 0xa9c3_0000]))
    expect run_command("widen long in ones")
      == CommandResult { stdout: "converted 1 record, from 8 bytes to 16\n" }

    stray = "which isn't the address of a record or a field"
    hint = "(if the program means -1, write marker -1)"
    expect run_command("widen plain ones wide")
      == failure(1, "record 1 at byte 0: A.next is 0xffffffff, {stray} {hint}")
    expect run_command("widen marked ones wide")
      == CommandResult { stdout: "converted 1 record, from 16 bytes to 24\n" }
    expect run_command("narrow plain wide back")
      == failure(1, "record 1 at byte 0: A.next is 0xffffffffffffffff, {stray} {hint}")
    expect run_command("widen odd ones out") == failure(
      1,
      "record 1 at byte 0: A.next is 0xffffffa9, which isn't the address of any A "
        + "(if the program means -87, write marker -87)",
    )
  })
}

test "a copy that stopped between two records is converted, and its size is shown" with scenarios {
  with_tool(() => {
    write_file("s", `record A = 1 { prev: ref, a: long, b: long }`)
    whole = List.filled_by(1000, i => words_32([1, u32(16 * max(i - 1, 0)), 5, 6])).join([])
    write_file("in", whole[..4096])
    expect run_command("widen s in out")
      == CommandResult { stdout: "converted 256 records, from 4096 bytes to 8192\n" }
  })
}

test "an empty snapshot stays empty" with scenarios {
  with_tool(() => {
    write_file("empty", "")
    write_file("long", long_schema)
    expect run_command("widen {each("list", "long")} empty out")
      == CommandResult { stdout: "converted 0 records, from 0 bytes to 0\n" }
    expect read_file("out") == ""
  })
}

test "a value that won't fit is named, and the output is left alone" with scenarios {
  with_tool(() => {
    var input = copy shop_64
    input.store_le64(16, 5_000_000_000)
    write_file("in", input)
    write_file("old", "untouched")
    message =
      "record 1 at byte 0: Customer.balance is 5000000000, which doesn't fit in a 32-bit long"
    expect run_command("narrow shop in old") == failure(1, message)
    expect run_command("narrow shop in new") == failure(1, message)
    expect read_file("old") == "untouched" and read_file("new") is none
  })
}

// Runs a command on the schema "s" and the snapshot "in", and expects it to leave every file alone.
fn run_in_vain(command: Str, schema: Str, input: [u8]) -> CommandResult {
  write_file("s", schema)
  write_file("in", input)
  names = file_names()
  ended = run_command(command)
  expect file_names() == names and read_file("s") == schema and read_file_bytes("in") == input
  ended
}

test "each kind of refusal names its record, and writes and changes nothing" with scenarios {
  with_tool(() => {
    expect run_in_vain("widen s in out", `tag u8 record A = 1 { a: u8 }`, [1, 5, 9, 5])
      == failure(1, "record 2 at byte 2: no record type has the tag 9")

    sizes = `record A = 1 { size: ulong }`
    expect run_in_vain("narrow s in out", sizes, words_64([1, 5, 1, 1 << 32])) == failure(
      1,
      "record 2 at byte 16: A.size is 4294967296, which doesn't fit in a 32-bit ulong",
    )

    high = `layout 32 { base 0xffff_fff8 } layout 64 { base 0x1000 } record A = 1 { a: long }`
    expect run_in_vain("narrow s in out", high, words_64([1, 5, 1, 6]))
      == failure(1, "record 2 at byte 16: it doesn't fit in the 32-bit address space")

    marked = `layout 32 { base 0x1000 } layout 64 { base 0x2000 } marker 0x2010 `
      + `record A = 1 { next: ref }`
    expect run_in_vain("widen s in out", marked, words_32([1, 0x1008, 1, 0])) == failure(
      1,
      "record 1 at byte 0: A.next is 0x1008, an address that would become the marker 0x2010",
    )
  })
}

test "a run whose input is its output, or is missing, writes and changes nothing" with scenarios {
  with_tool(() => {
    expect run_in_vain("widen s in ./in", long_schema, long_32)
      == failure(2, "the output can't be the same file as the input or the schema")
    expect run_in_vain("widen s absent out", long_schema, long_32)
      == failure(3, "\"absent\": no such file or folder")
  })
}
