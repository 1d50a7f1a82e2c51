// These tests run the real main on a simulated machine.
import file_details
import io
import sim
import server/scenarios {
  CommandResult, check_all_or_nothing, check_concurrent, main_host, read_file, read_file_bytes,
  run_command, write_file,
}
import ./fixtures {
  counted_32, counted_64, counted_schema, marked_32, marked_64, marked_schema, shop_32, shop_64,
  shop_schema, words_32, words_64,
}

const list_schema = `record Node = 1 { value: long, next: ref<Node> }`

fn with_tool(scene: fn()) {
  scenarios.run(
    main,
    autostart: false,
    files: [("list", list_schema), ("shop", shop_schema)],
    () => {
      write_file("shop.32", shop_32)
      write_file("shop.64", shop_64)
      scene()
    },
  )
}

fn failure(exit_code: u8, message: Str) -> CommandResult {
  CommandResult { exit_code, stderr: "widener: {message}\n" }
}

test "layout shows both layouts" with scenarios {
  with_tool(() => {
    expected = """
                         32-bit   64-bit
      record Node = 1    size 12  size 24
        tag: u32         0..4     0..4
        value: long      4..8     8..16
        next: ref<Node>  8..12    16..24

      """
    expect run_command("layout list") == CommandResult { stdout: expected }

    rows = run_command("layout shop").stdout.lines().map(line => line.words().list().join(" "))
    expect rows.has("struct Line size 8 size 16") and rows.has("lines: Line[2] 32..48 48..80")
  })
}

test "layout shows where a counted array starts, and the size of an item" with scenarios {
  with_tool(() => {
    write_file("s", counted_schema)
    expected = """
                              32-bit     64-bit
      struct Line             size 8     size 16
        product: u16          0..2       0..2
        cents: long           4..8       8..16
      record Name = 1         size 8+    size 8+
        tag: u32              0..4       0..4
        length: u16           4..6       4..6
        text: u8[length + 1]  6.. by 1   6.. by 1
      record Bill = 2         size 12+   size 24+
        tag: u32              0..4       0..4
        name: ref<Name>       4..8       8..16
        count: u8             8..9       16..17
        lines: Line[count]    12.. by 8  24.. by 16
      record Route = 3        size 8+    size 16+
        tag: u32              0..4       0..4
        count: long           4..8       8..16
        stops: ref[count]     8.. by 4   16.. by 8

      """
    expect run_command("layout s") == CommandResult { stdout: expected }

    write_file("s", "record Name = 1 \{\n  length: u16\n  text: u8[length]\n  next: ref\n}\n")
    expect run_command("layout s")
      == failure(2, "the schema, line 4, column 3: no field can follow a counted array")
  })
}

test "markers aren't listed, and two can't have the same 32 bits" with scenarios {
  with_tool(() => {
    write_file(
      "s",
      "marker -0x8000_0000\nmarker 0xffff_ffff\nrecord marker = 1 \{ marker: ref<marker> }\n",
    )
    expected = """
                             32-bit  64-bit
      record marker = 1      size 8  size 16
        tag: u32             0..4    0..4
        marker: ref<marker>  4..8    8..16

      """
    expect run_command("layout s") == CommandResult { stdout: expected }

    write_file("s", "marker -1\nmarker 0xffff_ffff\nrecord Node = 1 \{ next: ref }\n")
    expect run_command("layout s")
      == failure(2, "the schema, line 2, column 8: the marker -1 already has these 32 bits")
  })
}

test "a mistake in the schema or command exits with 2, and a missing file with 3" with scenarios {
  with_tool(() => {
    write_file("bad", "record Node = 1 \{\n  value: int\n}")
    expect run_command("layout bad") == failure(
      2,
      "the schema, line 2, column 10: int isn't a scalar type, or a struct that's declared above",
    )
    write_file("huge", `record Node = 1 { values: u32[0x4000_0000] }`)
    expect run_command("layout huge")
      == failure(2, "the schema: Node is too large for a 32-bit address space")
    write_file("odd", `layout 32 { base 2 } layout 64 { base 8 } record Node = 1 {}`)
    expect run_command("layout odd") == failure(
      2,
      "the schema: the 32-bit base isn't a multiple of the records' alignment, which is 4",
    )
    expect run_command("widen list").exit_code == 2
    expect run_command("layout absent") == failure(3, "\"absent\": no such file or folder")
  })
}

test "a schema that isn't UTF-8 is a mistake in the schema" with scenarios {
  with_tool(() => {
    write_file("latin-1", concat(["# Caf", [0xe9], "\n", list_schema]))
    expect run_command(each("layout latin-1", "widen shop.32 shop out"))
      == failure(2, "the schema isn't UTF-8 text")
  })
}

test "an array's length with a leading 0 is a mistake, unless it's in hex" with scenarios {
  with_tool(() => {
    write_file("s", "record A = 1 \{ a: u8[010], b: long }\n")
    expect run_command("layout s") == failure(
      2,
      "the schema, line 1, column 22: a decimal number can't begin with 0, which in C means octal",
    )

    write_file("s", "record A = 0 \{ a: u8[0x010], b: long }\n")
    expected = """
                    32-bit   64-bit
      record A = 0  size 24  size 32
        tag: u32    0..4     0..4
        a: u8[16]   4..20    4..20
        b: long     20..24   24..32

      """
    expect run_command("layout s") == CommandResult { stdout: expected }
  })
}

test "a schema may begin with a byte-order mark, which takes no column" with scenarios {
  with_tool(() => {
    write_file("s", "\u{feff}record A = 1 \{\r\n  a: long\r\n}\r\n")
    expect run_command("layout s") == CommandResult { stdout: long_layout }

    write_file("s", "\u{feff}record A = 0_1 \{ a: long }\n")
    expect run_command("layout s") == failure(
      2,
      "the schema, line 1, column 12: a decimal number can't begin with 0, which in C means octal",
    )
  })
}

test "a field after a comment that ends with a carriage return is kept" with scenarios {
  with_tool(() => {
    write_file("s", "record A = 1 \{ a: u16 # first\rb: u16\n}\n")
    write_file("in", words_32([1, 0x0007_0005]))
    expect run_command("widen s in out").exit_code == 0
    expect read_file_bytes("out") == words_32([1, 0x0007_0005])

    expected = """
                    32-bit  64-bit
      record A = 1  size 8  size 8
        tag: u32    0..4    0..4
        a: u16      4..6    4..6
        b: u16      6..8    6..8

      """
    expect run_command("layout s") == CommandResult { stdout: expected }
  })
}

test "a schema's lines may all end with carriage returns" with scenarios {
  with_tool(() => {
    write_file(
      "s",
      "# Orders\rrecord A = 1 \{ a: long }\r"
        + "# Added later\rrecord B = 2 \{\r  a: long # cents\r  b: long\r}\r",
    )
    write_file("in", words_32([1, 5, 2, 6, 7]))
    expect run_command("widen s in out")
      == CommandResult { stdout: "converted 2 records, from 20 bytes to 40\n" }
    expect read_file_bytes("out") == words_64([1, 5, 2, 6, 7])
  })
}

test "a mistake's line counts each kind of line end once" with scenarios {
  with_tool(() => {
    comments = "# a\r\n".repeat(4) + "# b\r".repeat(4) + "# c\n".repeat(4)
    write_file("s", "{comments}\rrecord A = 1 \{ a: word }\n")
    expect run_command("layout s") == failure(
      2,
      "the schema, line 14, column 19: word isn't a scalar type, or a struct that's declared above",
    )
  })
}

test "a schema that can be read is either listed or blamed" (at: u8, bytes: [u8]) with scenarios {
  with_tool(() => {
    write_file("edited", concat([shop_schema.bytes[..at], bytes, shop_schema.bytes[at..]]))
    ended = run_command("layout edited")
    if ended.stdout.is_empty() {
      expect ended.exit_code == 2 and ended.stderr.starts_with("widener: the schema")
    } else {
      expect ended.exit_code == 0 and ended.stderr.is_empty()
    }
  })
}

test "widen and narrow convert the example" with scenarios {
  with_tool(() => {
    expect run_command("widen shop shop.32 wide")
      == CommandResult { stdout: "converted 5 records, from 212 bytes to 344\n" }
    expect run_command("narrow shop wide back")
      == CommandResult { stdout: "converted 5 records, from 344 bytes to 212\n" }
    expect read_file_bytes("wide") == shop_64 and read_file_bytes("back") == shop_32
  })
}

test "widen and narrow convert records that end in counted arrays" with scenarios {
  with_tool(() => {
    write_file("s", counted_schema)
    write_file("in", counted_32('?'))
    expect run_command("widen s in wide")
      == CommandResult { stdout: "converted 5 records, from 76 bytes to 136\n" }
    expect run_command("narrow s wide back")
      == CommandResult { stdout: "converted 5 records, from 136 bytes to 76\n" }
    expect read_file_bytes("wide") == counted_64() and read_file_bytes("back") == counted_32(0)
  })
}

test "a bad item or a bad count is named, and nothing is written" with scenarios {
  with_tool(() => {
    write_file("s", counted_schema)
    write_file("in", words_32([2, 0, 0, 0, 2, 0, 7, 0, 100, 0, 8, 0, 0, 1]))
    expect run_command("narrow s in out") == failure(
      1,
      "record 1 at byte 0: Bill.lines[1].cents is 4294967296, which doesn't fit in a 32-bit long",
    )

    write_file("in", concat([counted_32('?')[..12], words_32([3, 2, 0x1008, 0x1009])]))
    expect run_command("widen s in out") == failure(
      1,
      "record 2 at byte 12: Route.stops[1] is 0x1009, which isn't the address of a record or a field",
    )

    write_file(
      "s",
      `record Link = 1 { next: ref } record Note = 2 { length: i8, text: u8[length + 64] }`,
    )
    write_file("in", concat([words_32([1, 5, 2]), "éab"]))
    expect run_command("widen s in out")
      == failure(1, "record 2 at byte 8: Note.length is -61, which can't be a count")

    write_file("s", `record List = 1 { count: u64, items: long[count] }`)
    write_file("in", words_32([1, 0, 1, 0x4000_0000, 5, 0]))
    expect run_command("widen s in out")
      == failure(1, "record 1 at byte 0: the file ends inside it")
    expect read_file("out") is none
  })
}

test "widen and narrow keep markers, and refuse any other stray reference" with scenarios {
  with_tool(() => {
    write_file("s", marked_schema)
    write_file("in", marked_32())
    expect run_command("widen s in wide")
      == CommandResult { stdout: "converted 3 records, from 68 bytes to 136\n" }
    expect run_command("narrow s wide back")
      == CommandResult { stdout: "converted 3 records, from 136 bytes to 68\n" }
    expect read_file_bytes("wide") == marked_64() and read_file_bytes("back") == marked_32()

    write_file("in", words_32([2, 1, 2, 0, 3, 5, 1, 6, 2, 7, 3]))
    expect run_command("widen s in out") == failure(
      1,
      "record 1 at byte 0: Table.slots[2].entry is 0x3, which isn't the address of any Node",
    )
    expect read_file("out") is none
  })
}

fn nodes_with(markers: Str) -> Text {
  "layout 32 \{ base 0x1000 }\nlayout 64 \{ base 0x7f00_0000_0000 }\n{markers}\n"
    + `record Node = 1 { next: ref }`
}

test "only a negative marker is sign-extended, and all 64 bits have to match" with scenarios {
  with_tool(() => {
    write_file("negative", nodes_with("marker -0x563d_0000"))
    write_file("positive", nodes_with("marker 0xa9c3_0000"))
    write_file("in", words_32([1, 0xa9c3_0000]))
    expect run_command("widen negative in wide")
      == CommandResult { stdout: "converted 1 record, from 8 bytes to 16\n" }
    expect run_command("narrow positive wide back") == failure(
      1,
      "record 1 at byte 0: Node.next is 0xffffffffa9c30000, "
        + "which isn't the address of a record or a field",
    )

    write_file("s", nodes_with("marker -1\nmarker 1\nmarker 0xa9c3_0000\nmarker -2147483648"))
    write_file("in", words_64([1, 0xa9c3_0000, 1, 0x7f00_0000_0000, 1, 1]))
    expect run_command("narrow s in out")
      == CommandResult { stdout: "converted 3 records, from 48 bytes to 24\n" }
    expect read_file_bytes("out") == words_32([1, 0xa9c3_0000, 1, 0x1000, 1, 1])
  })
}

test "a refusal of a small negative reference names the marker that would keep it" with scenarios {
  with_tool(() => {
    write_file("long", long_schema)
    write_file("plain", `record A = 1 { x: u32, y: u32, next: ref }`)
    write_file("marked", `marker -1 record A = 1 { x: u32, y: u32, next: ref }`)
    write_file("odd", `packed record A = 1 { skip: u8[7], next: ref<A>, last: u8 }`)
    write_file("in", words_32([1, 0xa9c3_0000]))
    expect run_command("widen long in ones")
      == CommandResult { stdout: "converted 1 record, from 8 bytes to 16\n" }

    stray = "which isn't the address of a record or a field"
    hint = "(if the program means -1, write marker -1)"
    expect run_command("widen plain ones wide")
      == failure(1, "record 1 at byte 0: A.next is 0xffffffff, {stray} {hint}")
    expect run_command("widen marked ones wide")
      == CommandResult { stdout: "converted 1 record, from 16 bytes to 24\n" }
    expect run_command("narrow plain wide back")
      == failure(1, "record 1 at byte 0: A.next is 0xffffffffffffffff, {stray} {hint}")
    expect run_command("widen odd ones out") == failure(
      1,
      "record 1 at byte 0: A.next is 0xffffffa9, which isn't the address of any A "
        + "(if the program means -87, write marker -87)",
    )
  })
}

test "a copy that stopped between two records is converted, and its size is shown" with scenarios {
  with_tool(() => {
    write_file("s", `record A = 1 { prev: ref, a: long, b: long }`)
    whole = List.filled_by(1000, i => words_32([1, u32(16 * max(i - 1, 0)), 5, 6])).join([])
    write_file("in", whole[..4096])
    expect run_command("widen s in out")
      == CommandResult { stdout: "converted 256 records, from 4096 bytes to 8192\n" }
  })
}

test "an empty snapshot stays empty" with scenarios {
  with_tool(() => {
    write_file("empty", "")
    expect run_command("widen list empty out").exit_code == 0 and read_file("out") == ""
  })
}

test "a value that won't fit is named, and the output is left alone" with scenarios {
  with_tool(() => {
    var input = copy shop_64
    input.store_le64(16, 5_000_000_000)
    write_file("in", input)
    write_file("old", "untouched")
    message =
      "record 1 at byte 0: Customer.balance is 5000000000, which doesn't fit in a 32-bit long"
    expect run_command("narrow shop in old") == failure(1, message)
    expect run_command("narrow shop in new") == failure(1, message)
    expect read_file("old") == "untouched" and read_file("new") is none
  })
}

test "the output can't replace the input or the schema" with scenarios {
  with_tool(() => {
    expect run_command("widen shop shop.32 {each("shop.32", "./shop.32", "shop")}")
      == failure(2, "the output can't be the same file as the input or the schema")
    expect read_file_bytes("shop.32") == shop_32 and read_file("shop") == shop_schema
  })
}

const long_schema = "record A = 1 \{ a: long }\n"
const long_32: List<u8> = [1, 0, 0, 0, 7, 0, 0, 0]
const long_64: List<u8> = [1, 0, 0, 0, 0, 0, 0, 0, 7, 0, 0, 0, 0, 0, 0, 0]
const draft_of_out = ".out.19f79b1921bbcfff.saving~"

fn make_link(target: Str, at: Path) {
  main_host().run_function(() => file_details.make_symlink(system.any_path(target), at))
}

fn file_names() -> List<Text> { main_host().run_function(() => io.list_names(".")) }

fn refused_draft(role: Str) -> CommandResult {
  failure(2, "the {role} has a draft's name, .*.saving~, and may be partial")
}

test "an input that's a draft is refused, and kept" with scenarios {
  with_tool(() => {
    write_file("s", long_schema)
    write_file(draft_of_out, long_32)
    make_link(draft_of_out, "link")
    input = each(draft_of_out, "link")
    names = file_names()
    ended = run_command("widen s {input} {each("out", "other", input)}")
    expect read_file_bytes(draft_of_out) == long_32 and file_names() == names
    expect ended == refused_draft("input")
  })
}

test "the draft of the file that an output links to is refused, and kept" with scenarios {
  with_tool(() => {
    input = name_of_draft("target")
    write_file(input, shop_32)
    make_link(input, "in")
    make_link("target", "out")
    expect run_command("widen shop in out") == refused_draft("input")
    expect read_file_bytes(input) == shop_32
  })
}

test "on a disk that ignores case, a draft whose name is in capitals is refused, and kept"
    with scenarios {
  with_tool(() => {
    main_host().edit_disk(disk => { disk.ignores_case = true })
    input = draft_of_out.upper_ascii()
    write_file(input, shop_32)
    ended = run_command("widen shop {input} out")
    expect read_file_bytes(input) == shop_32 and ended == refused_draft("input")
  })
}

test "a schema that's a draft is refused, and kept, even if it's cut short" with scenarios {
  with_tool(() => {
    text = each(long_schema, "record A =")
    write_file(draft_of_out, text)
    write_file("in", long_64)
    make_link(draft_of_out, "link")
    names = file_names()
    ended = run_command("narrow {each(draft_of_out, "link")} in out")
    expect read_file(draft_of_out) == text and file_names() == names
    expect ended == refused_draft("schema")
  })
}

// Asks the library, so that the names below follow its rule, whatever that is.
fn name_of_draft(name: Str) -> Text {
  before = file_names()
  main_host().run_function(() => {
    :ok(folder) = Disk.open_to_change(:path("./{name}")) else panic("the disk works")
    :ok(file) = Disk.draft(folder, name.bytes, :writable, none) else panic("the disk works")
    added = io.list_names(".").filter(each => not before.has(each))
    _ = Disk.unlink(file)
    added[0]
  })
}

type Name = unrelated | output | outputs_draft | capital_draft | target | targets_draft
type Route = direct | link | two_links | hard_link
type Operand { name: Name, route: Route }

// Writes a file, and returns the argument that leads to it.
fn Operand.make(self, output: Str, contents: [u8]) -> Text {
  name: Text = match @name {
    :unrelated => "given"
    :output => output
    :outputs_draft => name_of_draft(output)
    :capital_draft => name_of_draft(output).upper_ascii()
    :target => "target"
    :targets_draft => name_of_draft("target")
  }

  write_file(name, contents)
  if @route is :hard_link {
    main_host().run_function(() => file_details.make_hard_link("./{name}", "via.hard_link"))
  }

  make_link(name, "via.link")
  make_link("via.link", "via.two_links")
  if @route is :direct { name } else { "via.{@route.name}" }
}

test "no run changes or removes its input or its schema, whatever they're called" (
  operand: Operand,
  is_schema: Bool,
  is_linked: Bool,
  ignores_case: Bool,
  stem: u8,
) with scenarios {
  with_tool(() => {
    main_host().edit_disk(disk => { disk.ignores_case = ignores_case })
    output = "o".repeat(max(stem, 1))
    contents = if is_schema { copy shop_schema.bytes } else { copy shop_32 }
    given = operand.make(output, contents)
    if is_linked and operand.name is not :output { make_link("target", "./{output}") }
    _ = run_command(
      if is_schema { "widen {given} shop.32 {output}" } else { "widen shop {given} {output}" }
    )

    expect main_host().run_function(() => io.read(system.any_path(given))) == contents
  })
}

// Where a file is moved during a run whose output is d/out, or a link to that. No check can see a
// move that comes just before the very operation that replaces or removes the file. A draft's name
// is looked for in one file and then the other, so that leaves one more such point.
table Move                  | blind_spots: Int {
  to_output                 | 1
  to_output_in_moved_folder | 1
  to_draft                  | 2
  away                      | 0
  away_with_link_at_output  | 0
}

// Moves a file, and returns its new path.
fn Move.make(self, from: Path) -> Text {
  to: Text = match self {
    :to_output => "d/out"
    :to_output_in_moved_folder => "moved/out"
    :to_draft => "d/{draft_of_out}"
    :away | :away_with_link_at_output => "d/away"
  }

  if self is :to_output_in_moved_folder { io.rename("d", "moved") }
  io.rename(from, system.any_path(to))
  if self is :away_with_link_at_output {
    io.remove("d/out")
    file_details.make_symlink("away", "d/out")
  }

  to
}

// A trial draft, which is private, doesn't count.
fn has_draft() -> Bool {
  file_details.metadata("d/{draft_of_out}", false) is some(draft) and draft.mode != 0o600
}

test "an input or a schema that's moved at any point in a run is kept" with scenarios {
  (name, contents) = each(("shop.32", copy shop_32), ("shop", copy shop_schema.bytes))
  (move, output) = (each(Move.all), each("d/out", "link"))
  (mode, drafts_made) = each((0o644, 1), (0o640, 2))
  var operation = 0, is_past_the_end = false, losses = 0, drafts_seen = 0
  while not is_past_the_end {
    operation += 1
    with_tool(() => {
      write_file("d/out", "old")
      make_link("d/out", "link")
      main_host().run_function(() => file_details.chmod("shop.32", mode))
      (ended, moved) = sim.pause_at_file_operation(
        operation,
        1m,
        () => run_command("widen shop shop.32 {output}"),
        _ => main_host().run_function(() => (has_draft(), move.make("./{name}"))),
      )

      (had_draft, path) = moved else {
        is_past_the_end = true
        return
      }

      if read_file_bytes(path) != contents {
        losses += 1
        return
      }

      if not had_draft { return }
      drafts_seen += 1
      match move {
        :to_output | :to_output_in_moved_folder => {
          expect ended
            == failure(3, "the output has become the same file as the input or the schema")
          expect read_file_bytes(path.replace("out", draft_of_out)) is none
        }
        :to_draft => expect ended.exit_code == 3 and read_file("d/out") == "old"
        :away | :away_with_link_at_output =>
          expect ended.exit_code == 0 and read_file_bytes("d/out") == shop_64
      }
    })
  }

  expect losses <= move.blind_spots * (if move is :to_draft { drafts_made } else { 1 })
    and drafts_seen > 0
}

const long_layout = """
                32-bit  64-bit
  record A = 1  size 8  size 16
    tag: u32    0..4    0..4
    a: long     4..8    8..16

  """

test "layout reads a schema that's a draft" with scenarios {
  with_tool(() => {
    write_file(draft_of_out, long_schema)
    expect run_command("layout {draft_of_out}") == CommandResult { stdout: long_layout }
  })
}

test "a name that's only partly like a draft's is converted" with scenarios {
  with_tool(() => {
    input = each(
      ".old/in.saving~",
      ".in.saving~/in",
      "./in.saving~",
      ".in.saving",
      ".in.SAVING~",
      ".in.saving~1",
    )
    write_file("s", long_schema)
    write_file(input.trim_prefix("./"), long_32)
    make_link(input, "link")
    expect run_command("widen s {each(input, "link")} out")
      == CommandResult { stdout: "converted 1 record, from 8 bytes to 16\n" }
    expect read_file_bytes("out") == long_64
  })
}

// Only an input that gives its group more than others needs a trial draft.
fn give_any_mode(input: Path) {
  mode = each(0o644, 0o640)
  main_host().run_function(() => file_details.chmod(input, mode))
}

test "whatever fails, the output is the old one or the whole new one" with scenarios {
  with_tool(() => {
    give_any_mode("shop.32")
    write_file("out", "old")
    check_all_or_nothing("widen shop shop.32 out")
  })
}

test "two runs with one output act as if one ran after the other" with scenarios {
  with_tool(() => {
    give_any_mode("shop.32")
    give_any_mode("shop.64")
    check_concurrent("widen shop shop.32 out", "narrow shop shop.64 out")
  })
}
