#!/usr/bin/env python3
# An input or a schema that takes the output's name in the middle of a large conversion is kept.
import os
import subprocess
import sys
import time

for renamed in "in", "schema":
    with open("schema", "w") as schema:
        schema.write("record Blank = 0 { value: long, next: ref, count: u32 }")
    with open("in", "wb") as blank:
        blank.truncate(800_000_000)  # This is sparse, so it takes no room.
    files = set(os.listdir())
    before = os.stat(renamed)

    command = [os.environ["PROGRAM"], "widen", "schema", "in", "out"]
    run = subprocess.Popen(command, stdout=subprocess.PIPE, stderr=subprocess.PIPE)
    while set(os.listdir()) == files:
        if run.poll() is not None:
            sys.exit("the conversion ended before its draft was seen")
        time.sleep(0.001)

    os.rename(renamed, "out")
    summary, message = run.communicate(timeout=120)
    case = (renamed, run.returncode, summary, message, os.listdir())
    after = os.stat("out")
    assert os.path.samestat(before, after) and before.st_size == after.st_size, case
    assert run.returncode == 3 and summary == b"" and b"same file" in message, case
    assert set(os.listdir()) == files - {renamed} | {"out"}, case
    os.remove("out")
