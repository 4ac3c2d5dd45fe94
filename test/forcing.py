#!/usr/bin/env python3
"""Forces real jobs whose top is left running, with the built program, $PROGRAM.

These are races, so slow/alone.sh tries each more often, and also with every core busy.
"""
import os
import time

from harness import SUPERVISOR, python, reap, run_tests, running, wait_until, watching
from shell import EXEC, SCRIPT, started, write_script

WALKS = int(os.environ.get("WALKS", 2))
SPINNERS = int(os.environ.get("SPINNERS", 0))

STUBBORN = "trap '' TERM\n"


def start_walk(job, reaper, stubborn):
    """Checks that those processes last out their grace period, unless the look comes too late."""
    pressed = time.monotonic()
    os.write(reaper.keyboard, b"x")
    time.sleep(0.85)
    assert stubborn <= job.processes().keys() or time.monotonic() - pressed >= 1


def tallies(lines, launcher, sleepers):
    """Checks that no walk is early, leaves a process, publishes or leaves `script` suspended."""
    found = set()
    for _ in range(WALKS):
        with started(lines, launcher, sleepers) as job:
            stubborn = set(job.processes()) if STUBBORN in lines else {job.pid}
            with watching(job, grace=1, search=job.pid) as reaper:
                start_walk(job, reaper, stubborn)
                tally, _ = reap(job, reaper)
            assert not os.path.exists("published"), tally
            wait_until(lambda: launcher != SCRIPT or os.path.exists("after"))
            found.add(tally)
    return found


def test_supervisor_under_script():
    assert tallies(STUBBORN + python(SUPERVISOR), SCRIPT, 200) == {"201 asked to stop, 201 forced"}


def test_small_supervisor_under_script():
    lines = STUBBORN + python(SUPERVISOR.replace("200", "8"))
    assert tallies(lines, SCRIPT, 8) == {"9 asked to stop, 9 forced"}


def test_supervisor_that_leads_its_terminal():
    assert tallies(STUBBORN + python(SUPERVISOR), EXEC, 200) == {"201 asked to stop, 201 forced"}


def test_script_stops_before_its_next_line():
    lines = STUBBORN + "sleep 60\necho > published"
    assert tallies(lines, SCRIPT, 1) == {"2 asked to stop, 2 forced"}


def test_script_with_job_control():
    tallies("set -m\n" + STUBBORN + "sleep 60\necho > published", SCRIPT, 1)


def test_interactive_shell():
    write_script("inner.sh", STUBBORN + "sleep 60\necho > published")
    tallies("exec bash --norc -ic \"trap '' TERM; ./inner.sh; echo > published\"", EXEC, 1)


def test_supervisor_under_a_wrapper():
    write_script("supervisor.sh", python(SUPERVISOR))
    tallies(STUBBORN + "./supervisor.sh\ntouch published", SCRIPT, 200)


def test_supervisor_that_carries_on():
    handler = "import signal; signal.signal(signal.SIGTERM, lambda *_: None)"
    tallies(python(handler + SUPERVISOR), SCRIPT, 200)


SPIN = "setsid bash -c 'while ((SECONDS < 900)); do :; done' &\n"

with running(SPIN * SPINNERS + "wait", sleepers=0):
    run_tests(globals())
