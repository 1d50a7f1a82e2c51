// How the commands take a schema's encoding, numbers and line ends. The rest of its syntax is in
// parser.tests.
import server/scenarios { CommandResult, read_file_bytes, run_command, write_file }
import ./fixtures { long_layout, shop_schema, words_32, words_64 }
import ./main { failure, list_schema, with_tool }

test "a schema that isn't UTF-8 is a mistake in the schema" with scenarios {
  with_tool(() => {
    write_file("latin-1", concat(["# Caf", [0xe9], "\n", list_schema]))
    expect run_command(each("layout latin-1", "widen shop.32 shop out"))
      == failure(2, "the schema isn't UTF-8 text")
  })
}

test "an array's length with a leading 0 is a mistake, unless it's in hex" with scenarios {
  with_tool(() => {
    write_file("s", "record A = 1 \{ a: u8[010], b: long }\n")
    expect run_command("layout s") == failure(
      2,
      "the schema, line 1, column 22: a decimal number can't begin with 0, which in C means octal",
    )

    write_file("s", "record A = 0 \{ a: u8[0x010], b: long }\n")
    expected = """
                    32-bit   64-bit
      record A = 0  size 24  size 32
        tag: u32    0..4     0..4
        a: u8[16]   4..20    4..20
        b: long     20..24   24..32

      """
    expect run_command("layout s") == CommandResult { stdout: expected }
  })
}

test "a schema may begin with a byte-order mark, which takes no column" with scenarios {
  with_tool(() => {
    write_file("s", "\u{feff}record A = 1 \{\r\n  a: long\r\n}\r\n")
    expect run_command("layout s") == CommandResult { stdout: long_layout }

    write_file("s", "\u{feff}record A = 0_1 \{ a: long }\n")
    expect run_command("layout s") == failure(
      2,
      "the schema, line 1, column 12: a decimal number can't begin with 0, which in C means octal",
    )
  })
}

test "a field after a comment that ends with a carriage return is kept" with scenarios {
  with_tool(() => {
    write_file("s", "record A = 1 \{ a: u16 # first\rb: u16\n}\n")
    write_file("in", words_32([1, 0x0007_0005]))
    expect run_command("widen s in out").exit_code == 0
    expect read_file_bytes("out") == words_32([1, 0x0007_0005])

    expected = """
                    32-bit  64-bit
      record A = 1  size 8  size 8
        tag: u32    0..4    0..4
        a: u16      4..6    4..6
        b: u16      6..8    6..8

      """
    expect run_command("layout s") == CommandResult { stdout: expected }
  })
}

test "a schema's lines may all end with carriage returns" with scenarios {
  with_tool(() => {
    write_file(
      "s",
      "# Orders\rrecord A = 1 \{ a: long }\r"
        + "# Added later\rrecord B = 2 \{\r  a: long # cents\r  b: long\r}\r",
    )
    write_file("in", words_32([1, 5, 2, 6, 7]))
    expect run_command("widen s in out")
      == CommandResult { stdout: "converted 2 records, from 20 bytes to 40\n" }
    expect read_file_bytes("out") == words_64([1, 5, 2, 6, 7])
  })
}

test "a mistake's line counts each kind of line end once" with scenarios {
  with_tool(() => {
    comments = "# a\r\n".repeat(4) + "# b\r".repeat(4) + "# c\n".repeat(4)
    write_file("s", "{comments}\rrecord A = 1 \{ a: word }\n")
    expect run_command("layout s") == failure(
      2,
      "the schema, line 14, column 19: word isn't a scalar type, or a struct that's declared above",
    )
  })
}

test "a schema that can be read is either listed or blamed" (at: u8, bytes: [u8]) with scenarios {
  with_tool(() => {
    write_file("edited", concat([shop_schema.bytes[..at], bytes, shop_schema.bytes[at..]]))
    ended = run_command("layout edited")
    if ended.stdout.is_empty() {
      expect ended.exit_code == 2 and ended.stderr.starts_with("widener: the schema")
    } else {
      expect ended.exit_code == 0 and ended.stderr.is_empty()
    }
  })
}
