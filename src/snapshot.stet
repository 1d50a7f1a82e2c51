// Converts one file into another, without holding either of them in memory.
import cores
import file_changes
import io
import ./conversion { Conversion }
import ./plan { Plan }
import ./runs { Runs }

// This is small enough for a piece's source and target to stay in a core's cache.
const piece_size = 256 * 1024

// Replaces the output only once the whole input has been converted.
pub fn convert(plan: Plan, input: Path, output: Path) -> Runs {
  file = io.open(input)
  var converted: Runs? = none
  file_changes.save_by_writer(output, (edit writer) => {
    // The input is read twice, and both passes have to see the same bytes.
    converted = file.fail_if_changed(() => {
      found =
        runs.find(plan, file.size(), piece_size, (at, edit buffer) => fill(file, at, edit buffer))
      conversion = Conversion(plan, found)
      writer = cores.fold(
        found.pieces(plan, piece_size),
        :in_order,
        writer.take(),
        piece => conversion.piece(piece, (at, edit buffer) => fill(file, at, edit buffer)),
        (edit out, take bytes) => out.add(bytes),
      )

      found
    })
  })

  converted else panic("the save succeeded")
}

fn fill(file: io.File, at: Size, edit buffer: [u8]) {
  if file.read_at(at, edit buffer) < buffer.size { fail file.error(:changed) }
}
