// What the command `layout` prints.
import server/scenarios { CommandResult, run_command, write_file }
import ./fixtures { counted_schema }
import ./main { failure, with_tool }

test "layout shows both layouts" with scenarios {
  with_tool(() => {
    expected = """
                         32-bit   64-bit
      record Node = 1    size 12  size 24
        tag: u32         0..4     0..4
        value: long      4..8     8..16
        next: ref<Node>  8..12    16..24

      """
    expect run_command("layout list") == CommandResult { stdout: expected }

    rows = run_command("layout shop").stdout.lines().map(line => line.words().list().join(" "))
    expect rows.has("struct Line size 8 size 16") and rows.has("lines: Line[2] 32..48 48..80")
  })
}

test "layout shows packing, a nested array and each kind of alignment" with scenarios {
  with_tool(() => {
    write_file(
      "s",
      """
        tag u16
        layout 32 \{ align f64 4 }
        packed struct Line \{ product: u8, cents: long }
        record Order = 2 \{ price: f64, lines: Line[2], key: u8[3] @align 16, next: ref<Order> }
        """,
    )
    expected = """
                          32-bit   64-bit
      struct Line         size 5   size 9
        product: u8       0..1     0..1
        cents: long       1..5     1..9
      record Order = 2    size 48  size 64
        tag: u16          0..2     0..2
        price: f64        4..12    8..16
        lines: Line[2]    12..22   16..34
        key: u8[3]        32..35   48..51
        next: ref<Order>  36..40   56..64

      """
    expect run_command("layout s") == CommandResult { stdout: expected }
  })
}

test "layout shows where a counted array starts, and the size of an item" with scenarios {
  with_tool(() => {
    write_file("s", counted_schema)
    expected = """
                              32-bit     64-bit
      struct Line             size 8     size 16
        product: u16          0..2       0..2
        cents: long           4..8       8..16
      record Name = 1         size 8+    size 8+
        tag: u32              0..4       0..4
        length: u16           4..6       4..6
        text: u8[length + 1]  6.. by 1   6.. by 1
      record Bill = 2         size 12+   size 24+
        tag: u32              0..4       0..4
        name: ref<Name>       4..8       8..16
        count: u8             8..9       16..17
        lines: Line[count]    12.. by 8  24.. by 16
      record Route = 3        size 8+    size 16+
        tag: u32              0..4       0..4
        count: long           4..8       8..16
        stops: ref[count]     8.. by 4   16.. by 8

      """
    expect run_command("layout s") == CommandResult { stdout: expected }

    write_file("s", "record Name = 1 \{\n  length: u16\n  text: u8[length]\n  next: ref\n}\n")
    expect run_command("layout s")
      == failure(2, "the schema, line 4, column 3: no field can follow a counted array")
  })
}

test "markers aren't listed, and two can't have the same 32 bits" with scenarios {
  with_tool(() => {
    write_file(
      "s",
      "marker -0x8000_0000\nmarker 0xffff_ffff\nrecord marker = 1 \{ marker: ref<marker> }\n",
    )
    expected = """
                             32-bit  64-bit
      record marker = 1      size 8  size 16
        tag: u32             0..4    0..4
        marker: ref<marker>  4..8    8..16

      """
    expect run_command("layout s") == CommandResult { stdout: expected }

    write_file("s", "marker -1\nmarker 0xffff_ffff\nrecord Node = 1 \{ next: ref }\n")
    expect run_command("layout s")
      == failure(2, "the schema, line 2, column 8: the marker -1 already has these 32 bits")
  })
}
