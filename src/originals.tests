// No command loses its input or its schema, whatever they're called and wherever they're moved.
import file_details
import io
import sim
import system
import server/scenarios {
  CommandResult, main_host, read_file, read_file_bytes, run_command, write_file,
}
import ./fixtures { long_32, long_64, long_layout, long_schema, shop_32, shop_64, shop_schema }
import ./main { failure, file_names, with_tool }

const draft_of_out = ".out.19f79b1921bbcfff.saving~"

test "the output can't replace the input or the schema" with scenarios {
  with_tool(() => {
    expect run_command("widen shop shop.32 {each("shop.32", "./shop.32", "shop")}")
      == failure(2, "the output can't be the same file as the input or the schema")
    expect read_file_bytes("shop.32") == shop_32 and read_file("shop") == shop_schema
  })
}

fn make_link(target: Str, at: Path) {
  main_host().run_function(() => file_details.make_symlink(system.any_path(target), at))
}

fn refused_draft(role: Str) -> CommandResult {
  failure(2, "the {role} has a draft's name, .*.saving~, and may be partial")
}

test "an input that's a draft is refused, and kept" with scenarios {
  with_tool(() => {
    write_file("s", long_schema)
    write_file(draft_of_out, long_32)
    make_link(draft_of_out, "link")
    input = each(draft_of_out, "link")
    names = file_names()
    ended = run_command("widen s {input} {each("out", "other", input)}")
    expect read_file_bytes(draft_of_out) == long_32 and file_names() == names
    expect ended == refused_draft("input")
  })
}

test "the draft of the file that an output links to is refused, and kept" with scenarios {
  with_tool(() => {
    input = name_of_draft("target")
    write_file(input, shop_32)
    make_link(input, "in")
    make_link("target", "out")
    expect run_command("widen shop in out") == refused_draft("input")
    expect read_file_bytes(input) == shop_32
  })
}

test "on a disk that ignores case, a draft whose name is in capitals is refused, and kept"
    with scenarios {
  with_tool(() => {
    main_host().edit_disk(disk => { disk.ignores_case = true })
    input = draft_of_out.upper_ascii()
    write_file(input, shop_32)
    ended = run_command("widen shop {input} out")
    expect read_file_bytes(input) == shop_32 and ended == refused_draft("input")
  })
}

test "a schema that's a draft is refused, and kept, even if it's cut short" with scenarios {
  with_tool(() => {
    text = each(long_schema, "record A =")
    write_file(draft_of_out, text)
    write_file("in", long_64)
    make_link(draft_of_out, "link")
    names = file_names()
    ended = run_command("narrow {each(draft_of_out, "link")} in out")
    expect read_file(draft_of_out) == text and file_names() == names
    expect ended == refused_draft("schema")
  })
}

// Asks the library, so that the names below follow its rule, whatever that is.
fn name_of_draft(name: Str) -> Text {
  before = file_names()
  main_host().run_function(() => {
    :ok(folder) = Disk.open_to_change(:path("./{name}")) else panic("the disk works")
    :ok(file) = Disk.draft(folder, name.bytes, :writable, none) else panic("the disk works")
    added = io.list_names(".").filter(each => not before.has(each))
    _ = Disk.unlink(file)
    added[0]
  })
}

type Name = unrelated | output | outputs_draft | capital_draft | target | targets_draft
type Route = direct | link | two_links | hard_link
type Operand { name: Name, route: Route }

// Writes a file, and returns the argument that leads to it.
fn Operand.make(self, output: Str, contents: [u8]) -> Text {
  name: Text = match @name {
    :unrelated => "given"
    :output => output
    :outputs_draft => name_of_draft(output)
    :capital_draft => name_of_draft(output).upper_ascii()
    :target => "target"
    :targets_draft => name_of_draft("target")
  }

  write_file(name, contents)
  if @route is :hard_link {
    main_host().run_function(() => file_details.make_hard_link("./{name}", "via.hard_link"))
  }

  make_link(name, "via.link")
  make_link("via.link", "via.two_links")
  if @route is :direct { name } else { "via.{@route.name}" }
}

test "no run changes or removes its input or its schema, whatever they're called" (
  operand: Operand,
  is_schema: Bool,
  is_linked: Bool,
  ignores_case: Bool,
  stem: u8,
) with scenarios {
  with_tool(() => {
    main_host().edit_disk(disk => { disk.ignores_case = ignores_case })
    output = "o".repeat(max(stem, 1))
    contents = if is_schema { copy shop_schema.bytes } else { copy shop_32 }
    given = operand.make(output, contents)
    if is_linked and operand.name is not :output { make_link("target", "./{output}") }
    _ = run_command(
      if is_schema { "widen {given} shop.32 {output}" } else { "widen shop {given} {output}" }
    )

    expect main_host().run_function(() => io.read(system.any_path(given))) == contents
  })
}

// Where a file is moved during a run whose output is d/out, or a link to that. No check can see a
// move that comes just before the very operation that replaces or removes the file. A draft's name
// is looked for in one file and then the other, so that leaves one more such point.
table Move                  | blind_spots: Int {
  to_output                 | 1
  to_output_in_moved_folder | 1
  to_draft                  | 2
  away                      | 0
  away_with_link_at_output  | 0
}

// Moves a file, and returns its new path.
fn Move.make(self, from: Path) -> Text {
  to: Text = match self {
    :to_output => "d/out"
    :to_output_in_moved_folder => "moved/out"
    :to_draft => "d/{draft_of_out}"
    :away | :away_with_link_at_output => "d/away"
  }

  if self is :to_output_in_moved_folder { io.rename("d", "moved") }
  io.rename(from, system.any_path(to))
  if self is :away_with_link_at_output {
    io.remove("d/out")
    file_details.make_symlink("away", "d/out")
  }

  to
}

// A trial draft, which is private, doesn't count.
fn has_draft() -> Bool {
  file_details.metadata("d/{draft_of_out}", false) is some(draft) and draft.mode != 0o600
}

test "an input or a schema that's moved at any point in a run is kept" with scenarios {
  (name, contents) = each(("shop.32", copy shop_32), ("shop", copy shop_schema.bytes))
  (move, output) = (each(Move.all), each("d/out", "link"))
  (mode, drafts_made) = each((0o644, 1), (0o640, 2))
  var operation = 0, is_past_the_end = false, losses = 0, drafts_seen = 0
  while not is_past_the_end {
    operation += 1
    with_tool(() => {
      write_file("d/out", "old")
      make_link("d/out", "link")
      main_host().run_function(() => file_details.chmod("shop.32", mode))
      (ended, moved) = sim.pause_at_file_operation(
        operation,
        1m,
        () => run_command("widen shop shop.32 {output}"),
        _ => main_host().run_function(() => (has_draft(), move.make("./{name}"))),
      )

      (had_draft, path) = moved else {
        is_past_the_end = true
        return
      }

      if read_file_bytes(path) != contents {
        losses += 1
        return
      }

      if not had_draft { return }
      drafts_seen += 1
      match move {
        :to_output | :to_output_in_moved_folder => {
          expect ended
            == failure(3, "the output has become the same file as the input or the schema")
          expect read_file_bytes(path.replace("out", draft_of_out)) is none
        }
        :to_draft => expect ended.exit_code == 3 and read_file("d/out") == "old"
        :away | :away_with_link_at_output =>
          expect ended.exit_code == 0 and read_file_bytes("d/out") == shop_64
      }
    })
  }

  expect losses <= move.blind_spots * (if move is :to_draft { drafts_made } else { 1 })
    and drafts_seen > 0
}

test "layout reads a schema that's a draft" with scenarios {
  with_tool(() => {
    write_file(draft_of_out, long_schema)
    expect run_command("layout {draft_of_out}") == CommandResult { stdout: long_layout }
  })
}

test "a name that's only partly like a draft's is converted" with scenarios {
  with_tool(() => {
    input = each(
      ".old/in.saving~",
      ".in.saving~/in",
      "./in.saving~",
      ".in.saving",
      ".in.SAVING~",
      ".in.saving~1",
    )
    write_file("s", long_schema)
    write_file(input.trim_prefix("./"), long_32)
    make_link(input, "link")
    expect run_command("widen s {each(input, "link")} out")
      == CommandResult { stdout: "converted 1 record, from 8 bytes to 16\n" }
    expect read_file_bytes("out") == long_64
  })
}
