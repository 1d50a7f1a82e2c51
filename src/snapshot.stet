// Converts one file into another, without holding either of them in memory.
import cores
import file_changes { Writer }
import io
import tasks
import ./conversion { Conversion, Workspace }
import ./finder
import ./plan { Plan }
import ./runs { Runs }

// How the work is divided, in bytes.
pub data Sizes {
  // This is small enough for a piece's source and target to stay in a core's cache.
  piece: Size = 272 * 1024,

  // The disk is set to work each time that this much has been written.
  sync: Size = 16 * 1024 * 1024,
}

// Replaces the output only once the whole input has been converted.
pub fn convert(plan: Plan, input: Path, output: Path, sizes: Sizes = Sizes {}) -> Runs {
  file = io.open(input)
  var converted: Runs? = none
  file_changes.save_by_writer(output, (edit writer) => {
    // The input is read twice, and both passes have to see the same bytes.
    converted = file.fail_if_changed(() => {
      found = finder.find(
        plan,
        file.size(),
        finder.Sizes {},
        (at, edit buffer) => fill(file, at, edit buffer),
      )
      conversion = Conversion(plan, found)
      writer = cores.fold(
        found.pieces(plan, sizes.piece),
        :in_order,
        writer.take(),
        piece => {
          var space = Workspace()
          conversion.add_piece(piece, edit space, (at, edit buffer) => fill(file, at, edit buffer))
          copy space.output()
        },
        (edit out, take bytes) => write(edit out, bytes, sizes.sync),
      )

      found
    })
  })

  converted else panic("the save succeeded")
}

// Adds to the output, and now and then starts a sync without waiting for its end. So the disk works
// while the cores do, and little is left for the save's own sync. If one of these fails, so does
// each later write or sync.
fn write(edit writer: Writer, bytes: [u8], sync_size: Size) {
  writer.add(bytes)
  if writer.position() % sync_size >= bytes.size { return }

  writer.flush()
  tasks.limit_waits(20us, () => writer.sync()) catch io.Error { reason: :busy | :canceled, .. } {}
}

fn fill(file: io.File, at: Size, edit buffer: [u8]) {
  if file.read_at(at, edit buffer) < buffer.size { fail file.error(:changed) }
}
