#!/usr/bin/env python3
"""Reaps real scripts that clean up when they're asked to stop, with the built program, $PROGRAM.

Each script leads its own session. Whatever is left of it is killed afterward.
"""
import contextlib
import os
import signal
import time

from harness import WAIT, reap, run_tests, running, wait_until, watching


@contextlib.contextmanager
def script(trap, then="sleep 60 & wait", grace=5):
    """Starts a script that runs `trap` at SIGTERM, and opens its tree."""
    with contextlib.suppress(FileNotFoundError):
        os.remove("done")
    with running(f"trap '{trap}' TERM\n{then}", sleepers=then.count("sleep")) as job:
        with watching(job, grace) as reaper:
            yield job, reaper


def begin(reaper):
    """Presses x, and returns the time as files are stamped with it."""
    started = time.time()
    os.write(reaper.keyboard, b"x")
    return started


def finish(job, reaper, tally):
    shown, _ = reap(job, reaper, keys="\x0c")
    assert shown == tally, shown


def done_after(started):
    return os.path.getmtime("done") - started


def test_one_command():
    with script("sleep 0.5 && touch done; exit") as (job, reaper):
        tally, _ = reap(job, reaper)
        assert tally == "2 asked to stop, 0 forced" and os.path.exists("done"), tally


def test_what_the_command_starts():
    with script('sh -c "sleep 1 && sleep 1 && touch done"; exit') as (job, reaper):
        started = begin(reaper)
        rows = rf"{job.pid} asked, \ds left .* cleaning up .* sh -c .* cleaning up .* sleep 1 "
        reaper.press("\x0c", then=f"3 processes are running.* {rows}")
        finish(job, reaper, "2 asked to stop, 0 forced")
        assert 1.9 < done_after(started) < 5


def test_what_is_left_is_asked_afterward():
    with script("sleep 61 & sleep 1 && touch done; exit") as (job, reaper):
        begin(reaper)
        left, command = job.pid_of("sleep 61"), job.pid_of("sleep 1")
        reaper.press("\x0c", then=f"(?=.* {left} cleaning up).* {command} cleaning up")
        wait_until(lambda: left not in job.processes())
        assert os.path.exists("done")
        finish(job, reaper, "3 asked to stop, 0 forced")


def test_what_was_asked_is_not_cleaning_up():
    stubborn = "(trap '' TERM; exec sleep 60) & wait"
    with script("sleep 1 && touch done; exit", stubborn, grace=2) as (job, reaper):
        asked = job.pid_of("sleep 60")
        started = begin(reaper)
        reaper.press("\x0c", then=rf"(?=.* cleaning up).* {asked} asked, \ds left")
        finish(job, reaper, "2 asked to stop, 1 forced")
        assert 0.9 < done_after(started) < 2 <= time.time() - started


def test_deadline_is_not_put_off():
    with script("sleep 1 && touch done", "while :; do :; done", grace=2) as (job, reaper):
        started = begin(reaper)
        assert job.child.wait(30) == -signal.SIGKILL
        seconds = time.time() - started
        assert 0.9 < done_after(started) < 2 <= seconds < 3, seconds
        finish(job, reaper, "1 asked to stop, 1 forced")


def test_escape_and_second_x():
    with script("sleep 2 && touch done; exit") as (job, reaper):
        begin(reaper)
        row = f"{job.pid_of('sleep 2')} cleaning up"
        reaper.press("\x0c", then=row)
        reaper.press("\x1b", then="x reap")
        time.sleep(0.5)
        assert row in reaper.tree_screen()
        tally, _ = reap(job, reaper)
        assert tally == "2 asked to stop, 0 forced" and os.path.exists("done"), tally


def test_cleanup_that_runs_out_of_time():
    with script("sleep 61 && touch done; exit", grace=1) as (job, reaper):
        tally, seconds = reap(job, reaper)
        assert tally == "3 asked to stop, 1 forced" and seconds >= 1, (tally, seconds)
        assert not os.path.exists("done")


def test_job_control():
    for _ in range(20):
        trap = "(sleep 61 &); sleep 0.5 && touch done; exit"
        with script(trap, f"set -m\nsleep 60 & {WAIT}") as (job, reaper):
            tally, _ = reap(job, reaper)
            assert tally == "3 asked to stop, 0 forced" and os.path.exists("done"), tally


def test_large_cleanup():
    trap = "for _ in {1..2000}; do sleep 61 & done; sleep 1 && touch done; exit"
    with script(trap, grace=60) as (job, reaper):
        tally, _ = reap(job, reaper)
        assert tally == "2002 asked to stop, 0 forced" and os.path.exists("done"), tally


run_tests(globals())
