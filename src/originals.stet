// The input and the schema, which no run may remove or replace.
//
// A run could lose one in two ways. Making a draft removes a file with a draft's name, if it's
// taken for one that a killed run left. Publishing the draft replaces whatever has the output's
// name. So main rules out both before a conversion starts. A file can be renamed after that, so
// src/draft.stet asks again just before each of those steps.
import file_details
import io
import unix

// They stay open, so that they're known under any name, and so that no new file gets their inodes.
pub data Originals { input: read io.File, schema: read io.File }

pub fn Originals.metadata(self) -> List<unix.Metadata> {
  [file_details.metadata_of(@input), file_details.metadata_of(@schema)]
}

// Fails if either has been given a draft's name since `is_draft` was asked.
pub fn Originals.check_not_drafts(self) {
  check_not_draft(@input)
  check_not_draft(@schema)
}

fn check_not_draft(file: io.File) {
  // A pipe has no name, and a system without /proc can't tell.
  :ok(real) = FileInfo.real_path_of(file.handle) else return
  if ends_in_draft_name(real) { fail file.error(:changed) }
}

// Whether the path has a draft's name, or leads by links to a file that has one.
pub fn is_draft(path: Path) -> Bool {
  if path.name() is some(name) and is_draft_name(name.bytes) { return true }
  if not (io.stat_no_follow(path) is some(stat) and stat.kind is :link) { return false }

  match Disk.real_path(path) {
    :ok(real) => ends_in_draft_name(real)
    :failed(:missing) => false  // It leads to nothing, or to something with no name, as a pipe is.
    :failed(reason) => fail io.error(path, reason)
  }
}

fn ends_in_draft_name(real_path: Str) -> Bool {
  is_draft_name(real_path.cut_last('/').1 else real_path)
}

fn is_draft_name(name: [u8]) -> Bool {
  if not name.starts_with(".") { return false }
  if name.ends_with(".saving~") { return true }

  // A disk may ignore case, so a whole draft's name, with its 16 digits, counts in capitals too.
  lower = name.lower_ascii()
  stem = lower.strip_suffix(".saving~") else return false
  stem.cut_last('.').1 is some(digits)
    and digits.size == 16
    and digits.parse_digits_u64(16) is not none
}
