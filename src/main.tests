// These tests run the real main on a simulated machine.
import server/scenarios { CommandResult, run_command, write_file }

const list_schema = `record Node = 1 { value: long, next: ref<Node> }`

fn with_tool(scene: fn()) {
  scenarios.run(main, autostart: false, files: [("list", list_schema)], scene)
}

fn failure(exit_code: u8, message: Str) -> CommandResult {
  CommandResult { exit_code, stderr: "widener: {message}\n" }
}

test "layout shows both layouts" with scenarios {
  with_tool(() => {
    expected = """
                         32-bit   64-bit
      record Node = 1    size 12  size 24
        tag: u32         0..4     0..4
        value: long      4..8     8..16
        next: ref<Node>  8..12    16..24

      """
    expect run_command("layout list") == CommandResult { stdout: expected }
  })
}

test "a mistake in the schema exits with 2, and a missing file with 3" with scenarios {
  with_tool(() => {
    write_file("bad", "record Node = 1 \{\n  value: int\n}")
    expect run_command("layout bad") == failure(
      2,
      "the schema, line 2, column 10: int isn't a scalar type, or a struct that's declared above",
    )
    write_file("huge", `record Node = 1 { values: u32[0x4000_0000] }`)
    expect run_command("layout huge")
      == failure(2, "the schema: Node is too large for a 32-bit address space")
    expect run_command("layout absent") == failure(3, "\"absent\": no such file or folder")
  })
}
