#!/usr/bin/env python3
"""Reaps real jobs that were started from an interactive bash, with the built program, $PROGRAM.

The shell, and whatever is left of the job, is killed afterward.
"""
import os

from harness import SUPERVISOR, WAIT, python, run_tests, wait_until
from shell import SCRIPT, reaped, write_script


def test_under_script():
    for cleanup in ["seq 100000", "sleep 0.5"]:
        lines = f"trap '{cleanup}; rm lock; exit' TERM\ntouch lock\nsleep 60 & wait"
        with reaped(lines, SCRIPT) as tally:
            assert tally == "2 asked to stop, 0 forced" and not os.path.exists("lock"), tally
            wait_until(lambda: os.path.exists("after"))


def test_cleanup_that_resets_the_terminal():
    lines = "trap 'stty echo; rm lock; exit' TERM\ntouch lock; stty -echo\nsleep 60 & wait"
    with reaped(lines) as tally:
        assert tally == "2 asked to stop, 0 forced" and not os.path.exists("lock"), tally


def test_script_stops_before_its_next_line():
    for _ in range(20):
        with reaped("trap 'stty sane; rm lock' EXIT\ntouch lock\nsleep 60\ntouch published") as tally:
            assert tally == "2 asked to stop, 0 forced", tally
            assert not os.path.exists("lock") and not os.path.exists("published")


def test_job_control():
    """These scripts are left running, so they would see that their command was suspended."""
    # A helper in a group of its own is only traced in a session that the job leads.
    for launcher, helper, asked in [("{}", "", 2), (SCRIPT, "(sleep 61 &);", 3)]:
        trap = f"{helper} stty echo; sleep 0.5 && rm lock; exit"
        with reaped(f"set -m\ntrap '{trap}' TERM\ntouch lock\nsleep 60 & {WAIT}", launcher) as tally:
            assert tally == f"{asked} asked to stop, 0 forced" and not os.path.exists("lock"), tally


EDITOR = """
import os, signal, termios, time, tty
usual = termios.tcgetattr(0)
def save(*_):
    termios.tcsetattr(0, termios.TCSANOW, usual)
    open("saved", "w").close()
    os._exit(0)
signal.signal(signal.SIGTERM, save)
tty.setraw(0)
os.posix_spawnp("sleep", ["sleep", "60"], os.environ)
time.sleep(60)
"""


def test_editor_with_a_child():
    with reaped(python(EDITOR)) as tally:
        assert tally == "2 asked to stop, 0 forced" and os.path.exists("saved"), tally


def test_supervisor():
    """One that handles SIGTERM is left running, as is any under `script`."""
    handler = "import os, signal; signal.signal(signal.SIGTERM, lambda *_: os._exit(0))"
    for lines, launcher, walks in [("", "{}", 10), (handler, "{}", 3), ("", SCRIPT, 3)]:
        for _ in range(walks):
            with reaped(python(lines + SUPERVISOR), launcher, sleepers=200) as tally:
                assert tally == "201 asked to stop, 0 forced", tally


def test_supervisor_that_is_forced_with_its_workers():
    with reaped("trap '' TERM\n" + python(SUPERVISOR), sleepers=200, grace=1) as tally:
        assert tally.endswith("201 forced"), tally


def test_cleanup_under_a_script_that_just_dies():
    write_script("inner.sh", "trap 'sleep 0.2; rm lock; exit' TERM\ntouch lock\nsleep 60 & wait")
    with reaped("./inner.sh\ntouch published") as tally:
        assert tally == "3 asked to stop, 0 forced", tally
        assert not os.path.exists("lock") and not os.path.exists("published")


run_tests(globals())
