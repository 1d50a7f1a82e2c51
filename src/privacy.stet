// Decides who may read and write a new output, which holds the same data as its input.
import file_details
import io
import system { OpenFile }
import unix

type Mode = Int where 0 <= it <= 0o777

const set_group_id = 0o2000

// Returns the mode that a new output is created with in this folder. The system takes the umask
// off.
pub fn output_mode(input: io.File, folder: OpenFile) -> Mode {
  details = file_details.metadata_of(input)
  place = file_details.metadata_of(folder)
  group = if place.mode & set_group_id != 0 { place.group } else { unix.Process.group() }
  mode_for(u16(details.mode), group == details.group, acl_limit(input))
}

// `limit` has the permissions, from 0 to 7, that the group and others may have at most.
fn mode_for(input: u16, has_same_group: Bool, limit: u16) -> Mode {
  // The owner can read and write it. Nobody else gets a permission that the input's mode withholds.
  claim result & 0o711 == 0o600 and result & 0o077 & ~Int(input) == 0

  // With another group, a permission is only given if the input's group and others both have it.
  claim if not has_same_group {
    ((result >> 3) | result) & 0o7 & ~Int((input >> 3) & input) == 0
  }

  // With the input's group and no ACL, every read and write permission is passed on.
  claim if has_same_group and limit == 0o7 { result & 0o066 == Int(input) & 0o066 }

  (group, others) = ((input >> 3) & 0o6 & limit, input & 0o6 & limit)
  if has_same_group { return 0o600 | (group << 3) | others }

  // A member of one file's group may be among the other file's others.
  both = group & others
  0o600 | (both << 3) | both
}

// Returns the permissions that every user and group in the file's ACL has, apart from its owner.
// The output won't have the ACL, so any of them may be among its group or its others.
fn acl_limit(file: io.File) -> u16 {
  acl = match FileInfo.get_attribute(file.handle, "system.posix_acl_access") {
    :ok(bytes) => bytes
    :failed(:missing | :unsupported) => return 0o7
    :failed(reason) => fail file.error(reason)
  }

  // After a version, each entry has a tag, permissions and an id.
  (owner_tag, others_tag) = (0x01, 0x20)
  var limit = u16(0o7)
  for entry in acl[4..].chunks(8) {
    tag = entry.load_le16(0)
    if tag != owner_tag and tag != others_tag { limit &= entry.load_le16(2) }
  }

  limit
}
