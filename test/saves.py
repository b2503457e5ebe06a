#!/usr/bin/env python3
# Stops the built program, $PROGRAM, in the middle of its saves, on a real disk and under its real
# limits. It runs in an empty folder.
import atexit
import errno
import os
import signal
import struct
import subprocess
import time

SIZE = 128 << 20
PACK = ["pack", "snapshot", "trace"]
RESTORE = ["restore", "image", "trace"]
ACL = "system.posix_acl_access"


def start(command, out):
    arguments = [os.environ["PROGRAM"], *command, "--out", out]
    process = subprocess.Popen(arguments, stdout=subprocess.DEVNULL, stderr=subprocess.PIPE)
    atexit.register(process.kill)  # A failed check could leave it stopped.
    return process


def finish(process):
    """Returns the exit code and the messages."""
    process.send_signal(signal.SIGCONT)
    _, messages = process.communicate()
    return process.returncode, messages.decode()


def hidden_in(folder):
    return {name for name in os.listdir(folder) if name.startswith(".")}


def stop_while_writing(command, out):
    """Returns a command that's been stopped with part of its output written."""
    folder = os.path.dirname(os.path.realpath(out))
    others = hidden_in(folder)
    for _ in range(20):  # It may be too quick for us.
        process = start(command, out)
        while process.poll() is None:
            os.kill(process.pid, signal.SIGSTOP)
            os.waitid(os.P_PID, process.pid, os.WSTOPPED | os.WEXITED | os.WNOWAIT)
            sizes = [os.path.getsize(f"{folder}/{name}") for name in hidden_in(folder) - others]
            if any(0 < size < SIZE for size in sizes):
                return process
            os.kill(process.pid, signal.SIGCONT)
            time.sleep(0.001)

    raise AssertionError(f"{command} was never seen writing")


def shut_out_a_user(path):
    """Sets an ACL that leaves the mode at 644."""
    entries = [(1, 6, -1), (2, 0, 7), (4, 4, -1), (0x10, 4, -1), (0x20, 4, -1)]
    os.setxattr(path, ACL, struct.pack("<I", 2) + b"".join(struct.pack("<HHi", *e) for e in entries))


def has_acls():
    try:
        shut_out_a_user("trace")
    except OSError as error:
        assert error.errno in (errno.EOPNOTSUPP, errno.EINVAL)
        print("this disk can't store the ACL, so that case is left out")
        return False
    return True


with open("snapshot", "wb") as snapshot:
    snapshot.truncate(SIZE)
with open("trace", "w") as trace:
    trace.write("0 read 0 1\n")
assert finish(start(PACK, "image")) == (0, "")

for command in PACK, RESTORE:
    assert finish(start(command, "/dev/null")) == (0, "")
    for change in [lambda path: os.chmod(path, 0o600)] + [shut_out_a_user] * has_acls():
        open("out", "w").close()
        os.chmod("out", 0o644)
        process = stop_while_writing(command, "out")
        change("out")
        changed = os.stat("out")
        assert finish(process) == (2, "lazy-restore: out: its permissions changed during the save\n")
        assert os.stat("out").st_ctime_ns == changed.st_ctime_ns and not hidden_in(".")

        # The next save keeps them.
        attributes = {name: os.getxattr("out", name) for name in os.listxattr("out")}
        assert finish(start(command, "out")) == (0, "")
        assert os.stat("out").st_mode == changed.st_mode
        assert all(os.getxattr("out", name) == value for name, value in attributes.items())
        os.remove("out")


def kill(process):
    process.kill()
    process.communicate()


# Commands are killed while another is saving to the same name, and a third goes on saving. The
# longest names are cut short in a hidden file's.
os.mkdir("far")
os.symlink("far/linked", "link")
for command, out in [
    (PACK, "out"),
    (RESTORE, "out"),
    (PACK, os.path.abspath("far/out")),
    (PACK, "link"),
    (PACK, "é" * 127),
    (PACK, os.fsdecode(b"not-utf8-\xff")),
]:
    folder = os.path.dirname(os.path.realpath(out))
    first, *doomed = [stop_while_writing(command, out) for _ in range(3)]
    others = hidden_in(folder)
    running = stop_while_writing(command, out)
    its_file = hidden_in(folder) - others
    assert finish(first) == (0, "")
    for process in doomed:
        kill(process)

    assert finish(start(command, out)) == (0, "")
    assert hidden_in(folder) == its_file, hidden_in(folder)
    assert finish(running) == (0, "") and not hidden_in(folder)
    os.remove(os.path.realpath(out))

# A command that's slow to die still has its file when the next save begins.
dying, running = [stop_while_writing(PACK, "out") for _ in range(2)]
kill(dying)
assert finish(running) == (0, "") and not hidden_in(".")

# A user's file with the wrong key stays, though the runtime complains that we tried it.
wrong_key = ".out.0123456789abcdef.saving~"
open(wrong_key, "w").close()
exit_code, messages = finish(start(PACK, "out"))
assert exit_code == 0 and messages.startswith("A name was denied") and messages.count("\n") == 1
assert hidden_in(".") == {wrong_key}
