// Saves a file that several cores write at once, each at its own offsets.
//
// It takes the same steps as `io.save`, whose writers only go in order: write a hidden draft beside
// the file, sync it, rename it, and sync the folder. So the file is always the old one or the whole
// new one.
import file_details
import io
import system { OpenFile, Overwrite }
import tasks
import ./originals { Originals }
import ./privacy

// A draft only works while its folder is open.
pub type Draft { path: Path, folder: OpenFile, file: io.File, originals: Originals }

pub type WouldReplaceOriginal {}

// Starts a draft of the regular file that the path names or leads to, which needn't exist. A new
// file is as private as the input, and one that's replaced keeps its own mode.
pub fn start(given: Path, originals: Originals) -> Draft {
  path = file_details.resolve_link(given) catch io.Error { reason: :denied, .. } {
    fail io.Error { path: "{given} (it's a link that this program can't follow)", reason: :denied }
  }

  text = path.display()
  if text.starts_with("/dev/") and not text.starts_with("/dev/shm/") {
    fail io.Error { path: "{text} (it's a pipe or a device)", reason: :invalid }
  }

  if path.name() is none or text.ends_with("/") { fail io.error(path, :invalid) }

  folder = match Disk.open_to_change(:path(path)) {
    :ok(opened) => opened
    :failed(reason) => fail io.error(path, reason)
  }

  // The program's limits don't let it read the folder's default ACL, and the user may not be
  // allowed to either. So an empty, private draft shows which group and ACL a new file gets there.
  // With :any_file, it takes neither from an old output.
  mode = privacy.output_mode(originals.input, () => {
    trial = create(path, folder, originals, :any_file, 0o600)
    has_same_group = privacy.shares_group(trial, originals.input) catch failure {
      discard(trial)
      fail failure
    }

    discard(trial)
    has_same_group
  })

  file = create(path, folder, originals, :writable, mode)
  Draft { path, folder, file, originals }
}

fn create(
  path: Path,
  folder: OpenFile,
  originals: Originals,
  overwrite: Overwrite,
  mode: Int,
) -> io.File {
  name = path.name() else fail io.error(path, :invalid)
  originals.check_not_drafts()
  match Disk.draft(folder, name.bytes, overwrite, mode) {
    :ok(file) => io.File.of(file, path.display())
    :failed(reason) => fail io.error(path, reason)
  }
}

// Calls `fill` to write the draft, and then puts it in the file's place. After a failure or a
// cancel, the draft is removed.
pub fn Draft.save<T: Owned, E>(self, fill: fn() -> T fails E | io.Error) -> T {
  // The file is only replaced if it's found not to be an original, once the slow work is over.
  claim before Disk.publish(_, _, _) { last Draft.would_replace_original returned false }
  claim before Draft.would_replace_original(_) { io.File.sync returned _ }

  filled = {
    value = fill()
    @file.sync()
    if @would_replace_original() { fail WouldReplaceOriginal {} }
    value
  } catch failure {
    discard(@file)
    fail failure
  }

  // This removes the draft itself if it fails.
  match Disk.publish(@file.handle, false, false) {
    :done => io.sync_parent(@path)
    :failed(reason) => fail @file.error(reason)
    :canceled => {
      discard(@file)
      fail @file.error(:canceled)
    }
    :timed_out | :malformed => fail @file.error(:other)
  }

  filled
}

// This looks where the rename will: in the open folder, which may have moved, and not through a
// link.
fn Draft.would_replace_original(self) -> Bool {
  originals = @originals.metadata()
  match FileInfo.stat(:in_parent(@folder.id(), @path), false) {
    :ok(replaced) => originals.any(original => original.is_same_file(replaced))
    :failed(:missing) => false
    :failed(reason) => fail io.error(@path, reason)
  }
}

fn discard(file: io.File) {
  tasks.uncanceled(60s, () => {
    _ = Disk.unlink(file.handle)
    _ = Disk.close(file.handle)
  })
}

pub fn Draft.write_at(self, at: Size, bytes: [u8]) { @file.write_at(at, bytes) }

// Starts a sync without waiting for its end, so that the disk works while the cores do. If it
// fails, so does each later write or sync.
pub fn Draft.start_sync(self) {
  _ = tasks.limit_waits(20us, () => Disk.sync_yielding(@file.handle, false))
}
