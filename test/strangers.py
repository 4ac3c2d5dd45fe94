#!/usr/bin/env python3
"""Reaps real jobs that share a process group, with the built program, $PROGRAM.

Whatever is left of each group is killed afterward.
"""
import contextlib
import os
import shlex
import signal
import sys
import time

from harness import TALLY, crowd, reap, run_tests, running, wait_until, watching

# It hands over to a new copy of itself every millisecond, and notes that in a file.
HOPPER = """
import os, time
end, notes = time.monotonic() + 60, os.open("hops", os.O_WRONLY | os.O_CREAT | os.O_APPEND)
while time.monotonic() < end:
    time.sleep(0.001)
    if os.fork(): os._exit(0)
    os.write(notes, b".")
"""


def pick_orphan(job, command):
    """Makes that process the top, once the script that started it has exited."""
    job.child.wait()
    job.pid = job.pid_of(command)


def test_sibling_that_hands_over():
    script = f"(trap '' TERM; exec sleep 60) &\n{sys.executable} -S -c {shlex.quote(HOPPER)} &"
    with crowd(1000), running(script, sleepers=1) as job:
        try:
            pick_orphan(job, "sleep 60")
            with watching(job, grace=2, search=job.pid) as reaper:
                for _ in range(10):
                    assert "│1 process is running" in reaper.tree_screen()
                    time.sleep(0.2)
                tally = reaper.press("x", then=TALLY)
                assert tally == "1 asked to stop, 1 forced", tally
                hops = os.path.getsize("hops")
                wait_until(lambda: os.path.getsize("hops") > hops + 10)
        finally:
            with contextlib.suppress(ProcessLookupError):
                os.killpg(job.child.pid, signal.SIGKILL)


def test_relay_that_does_not_lead_its_group():
    with open("relay.sh", "w") as file:
        file.write("trap 'bash relay.sh & exit' TERM\nsleep 300 & wait\nsleep 300 & wait\n")
    with running("bash relay.sh &", sleepers=1) as job:
        pick_orphan(job, "bash relay.sh")
        with watching(job, grace=1, search=job.pid) as reaper:
            _, seconds = reap(job, reaper)
            assert seconds < 6, seconds


run_tests(globals())
