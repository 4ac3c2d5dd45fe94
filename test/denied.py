#!/usr/bin/env python3
"""Has the real kernel deny one of the reaper's signals.

That needs no second user. A Landlock domain can forbid signals to any process outside it, and the
kernel then answers as it does for another user's process, with EPERM.

Every process that this starts ends by itself within two minutes, or when its terminal closes.
"""
import ctypes
import os
import signal
import sys
import time

from harness import Screen, run_tests, running_python, state

# This asks landlock_create_ruleset for Landlock's version.
if ctypes.CDLL(None).syscall(444, None, 0, 1) < 6:
    with open(os.environ["SKIP_FILE"], "w") as file:
        file.write("Landlock can't limit signals here. That takes Linux 6.12.")
    sys.exit(0)

# The top process forks one child before it enters a domain, and another after. The reaper has to be
# started in there too, so it's orphaned in a session of its own to keep it out of the job.
JOB = """
import subprocess
def child():
    pid = os.fork()
    if pid == 0: rest()
    return pid
outside = child()

libc = ctypes.CDLL(None)
create_ruleset, restrict_self, scope_signal, no_new_privs = 444, 446, 2, 38
ruleset = libc.syscall(create_ruleset, (ctypes.c_uint64 * 3)(0, 0, scope_signal), 24, 0)
assert libc.prctl(no_new_privs, 1, 0, 0, 0) == 0 and libc.syscall(restrict_self, ruleset, 0) == 0
inside = child()

reaper = ["setsid", "--fork", os.environ["PROGRAM"], "--grace", "60s"]
subprocess.run(reaper, stdin={terminal}, stdout={terminal}, stderr={terminal}, check=True)
ready()
print(outside, inside, flush=True)
rest()
"""


def test_denied_child_holds_up_its_parent():
    screen = Screen()
    with running_python(JOB.format(terminal=screen.terminal), pass_fds=[screen.terminal]) as job:
        os.close(screen.terminal)
        outside, inside = map(int, job.child.stdout.readline().split())
        screen.press("", then="Pick the top process")
        screen.press(job.name + "\r", then=f"Process {job.pid} .*3 processes are running")

        # The sibling is reaped. The parent could be signaled, but isn't, however long this takes.
        screen.press("x", then=f"{inside} exited")
        time.sleep(1)
        held_up = f"Held up by a process .* {job.pid} held up .* {outside} not permitted"
        screen.press("\x0c", then=held_up)
        assert {job.pid, outside} <= job.processes().keys() and state(inside) == "Z"

        # Once the walk is stopped, the parent is spared even with nothing in the way, until x.
        screen.press("\x1b", then="x reap")
        os.kill(outside, signal.SIGKILL)
        screen.press("\x0c", then="1 process is running")
        time.sleep(1)
        assert job.pid in job.processes()
        screen.press("x", then="The whole tree has exited: 2 asked to stop")
        assert job.child.wait() == -signal.SIGTERM


run_tests(globals())
