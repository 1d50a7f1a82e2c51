// Saves a file that several cores write at once, each at its own offsets.
//
// It takes the same steps as `io.save`, whose writers only go in order: write a hidden draft beside
// the file, sync it, rename it, and sync the folder. So the file is always the old one or the whole
// new one.
import file_details
import io
import system { OpenFile, Overwrite }
import tasks
import ./originals { Originals }
import ./privacy { Mode, Modes }

// The file that a draft will replace, which needn't exist. A draft only works while `folder` is
// open.
type Output { path: Path, folder: OpenFile, originals: Originals }

pub type Draft { output: Output, file: io.File }

pub type WouldReplaceOriginal {}

// Starts a draft of the regular file that the path names or leads to. A new file is as private as
// the input, and one that's replaced keeps its own mode.
pub fn start(given: Path, originals: Originals) -> Draft {
  path = file_to_replace(given)
  folder = match Disk.open_to_change(:path(path)) {
    :ok(opened) => opened
    :failed(reason) => fail io.error(path, reason)
  }

  output = Output { path, folder, originals }
  file = output.create_draft(:writable, output.mode_if_new())
  Draft { output, file }
}

// Follows any links, since a rename would replace the link itself.
fn file_to_replace(given: Path) -> Path {
  path = file_details.resolve_link(given) catch io.Error { reason: :denied, .. } {
    fail io.Error { path: "{given} (it's a link that this program can't follow)", reason: :denied }
  }

  // `resolve_link` leaves a link in /dev as it is, so a draft would take the place of /dev/stdout
  // itself. Only /dev/shm is for regular files.
  text = path.display()
  if text.starts_with("/dev/") and not text.starts_with("/dev/shm/") {
    fail io.Error { path: "{text} (it's a pipe or a device)", reason: :invalid }
  }

  if path.name() is none or text.ends_with("/") { fail io.error(path, :invalid) }
  path
}

// A trial is only made if its answer matters.
fn Output.mode_if_new(self) -> Mode {
  Modes { in_same_group, in_other_group } = privacy.output_modes(@originals.input)
  if in_same_group == in_other_group or @would_share_group() {
    in_same_group
  } else {
    in_other_group
  }
}

// The program's limits don't let it read the folder's default ACL, and the user may not be allowed
// to either. So an empty, private draft shows which group and ACL a new file gets there. With
// :any_file, it takes neither from an old output.
fn Output.would_share_group(self) -> Bool {
  trial = @create_draft(:any_file, 0o600)
  shares_group = privacy.shares_group(trial, @originals.input) catch failure {
    discard(trial)
    fail failure
  }

  discard(trial)
  shares_group
}

fn Output.create_draft(self, overwrite: Overwrite, mode: Mode) -> io.File {
  name = @path.name() else fail io.error(@path, :invalid)
  @originals.check_not_drafts()  // `Disk.draft` would remove such a file, as a leftover.
  match Disk.draft(@folder, name.bytes, overwrite, mode) {
    :ok(file) => io.File.of(file, @path.display())
    :failed(reason) => fail io.error(@path, reason)
  }
}

// This looks where the rename will: in the open folder, which may have moved, and not through a
// link.
fn Output.is_original(self) -> Bool {
  originals = @originals.metadata()
  match FileInfo.stat(:in_parent(@folder.id(), @path), follow: false) {
    :ok(replaced) => originals.any(original => original.is_same_file(replaced))
    :failed(:missing) => false
    :failed(reason) => fail io.error(@path, reason)
  }
}

// Calls `fill` to write the draft, and then puts it in the file's place. After a failure or a
// cancel, the draft is removed.
pub fn Draft.save<T: Owned, E>(self, fill: fn() -> T fails E | io.Error) -> T {
  // The file is only replaced if it's found not to be an original, once the slow work is over.
  claim before Disk.publish(_, _, _) { last Output.is_original returned false }
  claim before Output.is_original(_) { io.File.sync returned _ }

  filled = {
    value = fill()
    @file.sync()
    if @output.is_original() { fail WouldReplaceOriginal {} }
    value
  } catch failure {
    discard(@file)
    fail failure
  }

  // A run that's been stopped keeps the old output. Nothing more is written, so this may close the
  // draft, and it then removes the draft itself if it fails.
  match Disk.publish(@file.handle, even_if_canceled: false, stays_open: false) {
    :done => io.sync_parent(@output.path)
    :failed(reason) => fail @file.error(reason)
    :canceled => {
      discard(@file)
      fail @file.error(:canceled)
    }
    :timed_out | :malformed => fail @file.error(:other)
  }

  filled
}

fn discard(file: io.File) {
  tasks.uncanceled(60s, () => {
    _ = Disk.unlink(file.handle)
    _ = Disk.close(file.handle)
  })
}

pub fn Draft.write_at(self, at: Size, bytes: [u8]) { @file.write_at(at, bytes) }

// Starts a sync without waiting for its end, so that the disk works while the cores do. If it
// fails, so does each later write or sync.
pub fn Draft.start_sync(self) {
  _ = tasks.limit_waits(20us, () => Disk.sync_yielding(@file.handle, whole: false))
}
