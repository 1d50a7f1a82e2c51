#!/usr/bin/env python3
# An input or a schema that takes the output's name in the middle of a large conversion is kept.
import os
import subprocess

from sparse import widen_until_draft, write_originals

for renamed in "input", "schema":
    write_originals(800_000_000)
    files = set(os.listdir())
    before = os.stat(renamed)

    run = widen_until_draft("out", stdout=subprocess.PIPE, stderr=subprocess.PIPE)
    os.rename(renamed, "out")
    summary, message = run.communicate(timeout=120)
    case = (renamed, run.returncode, summary, message, os.listdir())
    after = os.stat("out")
    assert os.path.samestat(before, after) and before.st_size == after.st_size, case
    assert run.returncode == 3 and summary == b"" and b"same file" in message, case
    assert set(os.listdir()) == files - {renamed} | {"out"}, case
    os.remove("out")
