#!/usr/bin/env python3
# A signal in the middle of a large conversion ends it, and leaves only the old output.
import contextlib
import os
import resource
import signal
import subprocess
import time

from sparse import widen_until_draft, write_originals

STOP_SIGNALS = signal.SIGINT, signal.SIGTERM, signal.SIGHUP, signal.SIGQUIT, signal.SIGXCPU
resource.setrlimit(resource.RLIMIT_CORE, (0, 0))  # The last two would dump core.

write_originals(1 << 31)
open("out", "w").close()
os.symlink("out", "link")
files = set(os.listdir())


def drafts():
    return set(os.listdir()) - files


# A script that's run in the background may start with some signals ignored.
def restore_signals():
    for kind in STOP_SIGNALS:
        signal.signal(kind, signal.SIG_DFL)


# Sends a signal once the draft has this many bytes.
def interrupt(output, kind, written):
    with open("out", "w") as old:
        old.write("old")

    run = widen_until_draft(output, written, preexec_fn=restore_signals, stderr=subprocess.PIPE)
    run.send_signal(kind)
    message = run.communicate(timeout=60)[1]
    case = (output, kind, written, run.returncode, message, drafts())

    # The runtime may catch the SIGXCPU that it sends itself, and then exits as a shell reports it.
    endings = [-kind, 128 + kind] if kind == signal.SIGXCPU else [-kind]
    assert run.returncode in endings and message == b"", case
    assert os.path.getsize("out") == 3 and not drafts(), case


for output in "out", "link":
    for kind in STOP_SIGNALS:
        for written in 0, 50_000_000:
            interrupt(output, kind, written)


# Returns a pipe that nobody reads, and that has no room left.
def full_pipe():
    _, pipe = os.pipe()
    os.set_blocking(pipe, False)
    with contextlib.suppress(BlockingIOError):
        while True:
            os.write(pipe, bytes(4096))
    os.set_blocking(pipe, True)
    return pipe


# A signal also ends a run that's waiting to print its summary, without a grace period.
def interrupt_summary():
    open("empty", "w").close()
    command = [os.environ["PROGRAM"], "widen", "schema", "empty", "out"]
    run = subprocess.Popen(command, preexec_fn=restore_signals, stdout=full_pipe())
    try:
        time.sleep(0.5)
        run.terminate()
        assert run.wait(timeout=20) == -signal.SIGTERM, run.returncode
    finally:
        run.kill()


interrupt_summary()
