#!/usr/bin/env python3
"""Has the real kernel deny one of the reaper's signals.

That needs no second user. A Landlock domain can forbid signals to any process outside it, and the
kernel then answers as it does for another user's process, with EPERM.

Every process that this starts ends by itself within two minutes, or when its terminal closes.
"""
import ctypes
import os
import secrets
import signal
import sys
import time

from harness import Screen, has_ended, start

# This asks landlock_create_ruleset for Landlock's version.
if ctypes.CDLL(None).syscall(444, None, 0, 1) < 6:
    with open(os.environ["SKIP_FILE"], "w") as file:
        file.write("Landlock can't limit signals here. That takes Linux 6.12.")
    sys.exit(0)

# The top process forks one child before it enters a domain, and another after. The reaper has to be
# started in there too, so it's orphaned in a session of its own to keep it out of the job.
JOB = """
import subprocess
def child():
    pid = os.fork()
    if pid == 0: rest()
    return pid
outside = child()

libc = ctypes.CDLL(None)
create_ruleset, restrict_self, scope_signal, no_new_privs = 444, 446, 2, 38
ruleset = libc.syscall(create_ruleset, (ctypes.c_uint64 * 3)(0, 0, scope_signal), 24, 0)
assert libc.prctl(no_new_privs, 1, 0, 0, 0) == 0 and libc.syscall(restrict_self, ruleset, 0) == 0
inside = child()

reaper = ["setsid", "--fork", os.environ["PROGRAM"], "--grace", "60s"]
subprocess.run(reaper, stdin={terminal}, stdout={terminal}, stderr={terminal}, check=True)
ready()
print(outside, inside, flush=True)
rest()
"""


def is_running(pid):
    with open(f"/proc/{pid}/stat") as stat:
        return stat.read().rpartition(")")[2].split()[0] != "Z"


name, screen = secrets.token_hex(16), Screen()
job = start(JOB.format(terminal=screen.terminal), name, pass_fds=[screen.terminal])
os.close(screen.terminal)
try:
    outside, inside = map(int, job.stdout.readline().split())
    screen.press("", then="Pick the top process")
    screen.press(name + "\r", then=f"Process {job.pid} .*3 processes are running")

    # The sibling is reaped. The parent could be signaled, but isn't, however long the walk goes on.
    screen.press("x", then=f"{inside} exited")
    time.sleep(1)
    held_up = f"Held up by a process .* {job.pid} held up .* {outside} not permitted"
    screen.press("\x0c", then=held_up)
    assert is_running(job.pid) and is_running(outside) and not is_running(inside)

    # Once the walk is stopped, the parent is spared even with nothing in the way, until x.
    screen.press("\x1b", then="x reap")
    os.kill(outside, signal.SIGKILL)
    screen.press("\x0c", then="1 process is running")
    time.sleep(1)
    assert is_running(job.pid)
    screen.press("x", then="The whole tree has exited: 2 asked to stop")
    assert job.wait() == -signal.SIGTERM
finally:
    os.close(screen.keyboard)
    if not has_ended(job):
        os.killpg(job.pid, signal.SIGKILL)
