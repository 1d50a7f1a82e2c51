// Converts one file into another, without holding either of them in memory.
import cores
import io
import ./conversion { Conversion, Workspace }
import ./draft { Draft }
import ./finder { Unplanned }
import ./originals { Originals }
import ./pairs { Pair }
import ./plan { Plan }
import ./refusal { Refusal }
import ./runs { Piece, Runs }

// How the second pass is divided, in bytes.
pub data WriteSizes {
  part: Size = 4 * 1024 * 1024,   // A core takes this much at a time.
  piece: Size = 96 * 1024,        // It reads and converts this much, which stays in its cache.
  write: Size = 160 * 1024,       // It writes once it has this much, if no other core is writing.
  max_write: Size = 352 * 1024,   // With this much, it waits for its turn.
  sync: Size = 16 * 1024 * 1024,  // The disk is set to work each time that this much is written.
}

// The system lets one core at a time write to a file, and the others spin. So a core that finds
// another one writing converts a little more first.
locked port Writers = WriterCount { enter, leave }

type WriterCount { count: Int = 0 }

fn WriterCount.enter(edit self, will_wait: Bool) -> Bool {
  if @count > 0 and not will_wait { return false }
  @count += 1
  true
}

fn WriterCount.leave(edit self) { @count -= 1 }

// Replaces the output only once the whole input has been converted, and not if it has become one of
// the originals.
pub fn convert(
  plan: Plan,
  originals: Originals,
  output: Path,
  sizes: WriteSizes = WriteSizes {},
) -> Runs {
  input = originals.input
  started = draft.start(output, originals)
  started.save(
    () => with_runs(plan, input, conversion => write_all_parts(conversion, input, started, sizes))
  )
}

type Verdict = converted(Runs) | refused(Refusal)

// Makes the first pass, and calls `write` to make the second. Both have to see the same bytes.
fn with_runs<E>(
  plan: Plan,
  file: io.File,
  write: fn(Conversion) fails E | io.Error | Refusal,
) -> Runs {
  // A snapshot is only converted or refused if it stayed the same throughout.
  claim if succeeds or fails Refusal(_) { io.File.fail_if_changed returned _ }

  // A file that changes can look damaged, so a refusal is held back until that's been ruled out.
  verdict = file.fail_if_changed(() => {
    Verdict.converted(make_passes(plan, file, write)) catch Refusal(e) { :refused(e) }
  })

  match take verdict {
    :converted(found) => found
    :refused(refusal) => fail refusal
  }
}

fn make_passes<E>(
  plan: Plan,
  file: io.File,
  write: fn(Conversion) fails E | io.Error | Refusal,
) -> Runs {
  // No bytes are left out: the file was found to end just after the last record.
  claim if succeeds {
    any check_end(_, at) returned _ { at == result.size().source }
  }

  size = file.size()
  check_end(file, size)

  var fitted = plan
  found = find_runs(plan, file, size) catch Unplanned(lacking) {
    fitted = plan.with_forms(lacking.forms)
    find_runs(fitted, file, size) catch Unplanned(_) { fail file.error(:changed) }
  }

  write(Conversion(fitted, found))
  found
}

// Some files have more bytes than their size says, as those of procfs do.
fn check_end(file: io.File, size: Size) {
  claim if succeeds {
    any io.File.read_at(_, at, buffer) returned count { at == size and count == 0 < buffer.size }
  }

  var beyond = [u8(0)]
  if file.read_at(size, edit beyond) > 0 { fail file.error(:changed) }
}

fn find_runs(plan: Plan, file: io.File, size: Size) -> Runs {
  finder.find(plan, size, finder.SearchSizes {}, (at, edit buffer) => fill(file, at, edit buffer))
}

// The second pass. Each core takes a part at a time, and writes it at its own offset in the draft.
fn write_all_parts(conversion: Conversion, input: io.File, output: Draft, sizes: WriteSizes) {
  plan = conversion.plan
  found = conversion.runs
  with Writers = WriterCount {} {
    // In order, so that the refusal is for the first bad field in the file.
    _ = cores.fold(
      found.cut(plan, found.whole(), sizes.part),
      :in_order,
      0,
      part => {
        write_part(conversion, found.cut(plan, part, sizes.piece), input, output, sizes)
        part.end.target
      },
      (edit synced, take written) => {
        if written - synced >= sizes.sync {
          output.start_sync()
          synced = written
        }
      },
    )
  }
}

fn write_part(
  conversion: Conversion,
  pieces: [Piece],
  input: io.File,
  output: Draft,
  sizes: WriteSizes,
) {
  var space = Workspace(Pair { source: sizes.piece, target: sizes.max_write + sizes.piece })
  for i, piece in pieces {
    conversion.add_piece(piece, edit space, (at, edit buffer) => fill(input, at, edit buffer))
    size = space.output().size
    is_due = size >= sizes.max_write or i + 1 == pieces.size
    if (is_due or size >= sizes.write) and Writers.enter(is_due) {
      output.write_at(piece.end.target - size, space.output())
      Writers.leave()
      space.clear()
    }
  }
}

fn fill(file: io.File, at: Size, edit buffer: [u8]) {
  if file.read_at(at, edit buffer) < buffer.size { fail file.error(:changed) }
}
