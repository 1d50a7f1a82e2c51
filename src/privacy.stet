// Decides who may read and write a new output, which holds the same data as its input.
import file_details
import io
import unix

pub type Mode = Int where 0 <= it <= 0o777
type AclEntry { tag: u16, permissions: u16 }

// Linux's tags for an ACL's entries.
const owner_tag = 0x01
const named_user_tag = 0x02
const named_group_tag = 0x08
const others_tag = 0x20

// What a new output is created with, by whether it `shares_group` with the input. The system takes
// the umask off.
pub data Modes { in_same_group: Mode, in_other_group: Mode }

pub fn output_modes(input: io.File) -> Modes {
  (mode, limit) = (u16(file_details.metadata_of(input).mode), acl_limit(input))
  Modes { in_same_group: mode_for(mode, true, limit), in_other_group: mode_for(mode, false, limit) }
}

// Whether the file's group permissions go to the input's group, and to nobody else. They also go to
// each user and group that its ACL names.
pub fn shares_group(file: io.File, input: io.File) -> Bool {
  file_details.metadata_of(file).group == file_details.metadata_of(input).group
    and not read_acl(file).any(entry => entry.tag == named_user_tag or entry.tag == named_group_tag)
}

// `limit` has the permissions, from 0 to 7, that the group and others may have at most.
fn mode_for(input: u16, has_same_group: Bool, limit: u16) -> Mode {
  // The owner can read and write it. Nobody else gets a permission that the input's mode withholds.
  claim result & 0o711 == 0o600 and result & 0o077 & ~Int(input) == 0

  // With another group, a permission is only given if the input's group and others both have it.
  claim if not has_same_group {
    ((result >> 3) | result) & 0o7 & ~Int((input >> 3) & input) == 0
  }

  // With the input's group and no ACL, every read and write permission is passed on.
  claim if has_same_group and limit == 0o7 { result & 0o066 == Int(input) & 0o066 }

  (group, others) = ((input >> 3) & 0o6 & limit, input & 0o6 & limit)
  if has_same_group { return 0o600 | (group << 3) | others }

  // A member of one file's group may be among the other file's others.
  both = group & others
  0o600 | (both << 3) | both
}

// Returns the permissions that every user and group in the file's ACL has, apart from its owner.
// The output won't have the ACL, so any of them may be among its group or its others.
fn acl_limit(file: io.File) -> u16 {
  var limit = u16(0o7)
  for entry in read_acl(file) {
    if entry.tag != owner_tag and entry.tag != others_tag { limit &= entry.permissions }
  }

  limit
}

fn read_acl(file: io.File) -> List<AclEntry> {
  acl = match FileInfo.get_attribute(file.handle, "system.posix_acl_access") {
    :ok(bytes) => bytes
    :failed(:missing | :unsupported) => return []
    :failed(reason) => fail file.error(reason)
  }

  // After a version, each entry has a tag, permissions and an id.
  acl[4..].chunks(8)
    .map(entry => AclEntry { tag: entry.load_le16(0), permissions: entry.load_le16(2) })
}
