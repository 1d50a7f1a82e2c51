# Catches a large conversion in the middle, for interrupt.py and rename.py.
import os
import subprocess
import sys
import time


# Writes "schema", and an "input" of this many bytes. That's sparse, so it takes no room.
def write_originals(size):
    with open("schema", "w") as schema:
        schema.write("record Blank = 0 { value: long, next: ref, count: u32 }")
    with open("input", "wb") as blank:
        blank.truncate(size)


# Starts to widen the input, and returns the run once its draft has this many bytes. It has none
# during the first pass. The options are Popen's.
def widen_until_draft(output, written=0, **options):
    files = set(os.listdir())
    run = subprocess.Popen([os.environ["PROGRAM"], "widen", "schema", "input", output], **options)
    while not any(os.path.getsize(name) >= written for name in set(os.listdir()) - files):
        if run.poll() is not None:
            sys.exit("the conversion ended before its draft was seen")
        time.sleep(0.001)
    return run
