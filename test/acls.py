# Writes POSIX ACLs, for access.py and modes.sh. An ACL is a list of tags, permissions and ids.
import os
import struct
import sys

OWNER, USER, OWNING_GROUP, GROUP, MASK, OTHERS = 1, 2, 4, 8, 16, 32
ACCESS, DEFAULT = "system.posix_acl_access", "system.posix_acl_default"


def set_acl(path, kind, acl):
    os.setxattr(path, kind, struct.pack("<I", 2) + b"".join(struct.pack("<HHi", *e) for e in acl))


# As a command, this takes a file, access or default, and the permissions for user 55, the file's
# group, the mask and others.
if __name__ == "__main__":
    path, kind = sys.argv[1], {"access": ACCESS, "default": DEFAULT}[sys.argv[2]]
    user, group, mask, others = map(int, sys.argv[3:])
    set_acl(path, kind, [
        (OWNER, 6, -1), (USER, user, 55), (OWNING_GROUP, group, -1), (MASK, mask, -1),
        (OTHERS, others, -1),
    ])
