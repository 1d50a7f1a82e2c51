#!/usr/bin/env python3
# A new output lets in nobody whom its input keeps out, whatever the ACLs, modes and groups are.
# The system decides what the output inherits, so this can't be tested on a fake disk.
import errno
import itertools
import os
import random
import shutil
import struct
import subprocess

from acls import ACCESS, DEFAULT, GROUP, MASK, OTHERS, OWNER, OWNING_GROUP, USER, set_acl

USERS, GROUPS = [55, 56], [os.getegid(), 65, 66]
rng = random.Random(1)


# An ACL may name nobody, with a mask or without.
def any_acl():
    named = [(USER, id) for id in USERS] + [(GROUP, id) for id in GROUPS]
    entries = rng.sample(named, rng.choice([0, 1, 1, 3])) + [(OWNING_GROUP, -1), (OTHERS, -1)]
    if len(entries) > 2 or rng.random() < 0.5:
        entries.append((MASK, -1))
    choices = [0, 2, 4, 4, 5, 6, 6, 7]
    return [(OWNER, 6, -1)] + [(tag, rng.choice(choices), id) for tag, id in sorted(entries)]


def acl_of(path):
    if ACCESS in os.listxattr(path):
        return list(struct.iter_unpack("<HHi", os.getxattr(path, ACCESS)[4:]))
    mode = os.stat(path).st_mode
    return [(OWNING_GROUP, mode >> 3 & 7, -1), (OTHERS, mode & 7, -1)]


# Returns what someone other than the owner may do, by the rules in acl(5).
def permissions(path, user, groups):
    acl = {(tag, id): bits for tag, bits, id in acl_of(path)}
    mask = acl.get((MASK, -1), 7)
    if (USER, user) in acl:
        return acl[USER, user] & mask

    matches = [acl[GROUP, id] for id in groups if (GROUP, id) in acl]
    if os.stat(path).st_gid in groups:
        matches.append(acl[OWNING_GROUP, -1])
    if not matches:
        return acl[OTHERS, -1]
    return mask & sum(bit for bit in (1, 2, 4) if any(bits & bit for bits in matches))


def set_any_group(path):
    if os.geteuid() == 0 and rng.random() < 0.3:
        os.chown(path, -1, rng.choice(GROUPS))


def check(case):
    os.mkdir("folder")
    set_any_group("folder")
    os.chmod("folder", rng.choice([0o755, 0o2755]))
    inherited = any_acl() if rng.random() < 0.8 else []
    if inherited:
        set_acl("folder", DEFAULT, inherited)

    open("input", "w").close()
    set_any_group("input")
    os.chmod("input", 0o600 | rng.randrange(0o100))
    if rng.random() < 0.3:
        set_acl("input", ACCESS, any_acl())

    os.umask(rng.choice([0, 0o002, 0o022, 0o077]))
    command = [os.environ["PROGRAM"], "widen", "schema", "input", rng.choice(["folder/out", "link"])]
    subprocess.run(command, check=True, stdout=subprocess.DEVNULL)
    facts = case, inherited, acl_of("input"), acl_of("folder/out")
    for user, size in itertools.product(USERS, range(len(GROUPS) + 1)):
        for groups in itertools.combinations(GROUPS, size):
            gained = permissions("folder/out", user, groups) & ~permissions("input", user, groups)
            assert not gained, (user, groups, facts)

    # It's also as open as any new file would be with the mode that README.md gives.
    if ACCESS not in os.listxattr("input"):
        input = os.stat("input")
        mode = input.st_mode & 0o066
        names_anyone = any(tag in (USER, GROUP) for tag, _, _ in inherited)
        if names_anyone or input.st_gid != os.stat("folder/out").st_gid:
            mode = (mode >> 3 & mode) * 0o011
        os.close(os.open("folder/expected", os.O_CREAT, 0o600 | mode))
        assert acl_of("folder/out") == acl_of("folder/expected"), facts

    shutil.rmtree("folder")
    os.remove("input")


with open("schema", "w") as schema:
    schema.write("record A = 1 { a: long }")
os.symlink("folder/out", "link")
try:
    for case in range(600):
        check(case)
except OSError as e:
    if e.errno != errno.EOPNOTSUPP:
        raise
    with open(os.environ["SKIP_FILE"], "w") as reason:
        reason.write("this disk has no ACLs")
