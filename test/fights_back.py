#!/usr/bin/env python3
"""Reaps real jobs that fight back, with the built program, $PROGRAM.

Each job leads its own session. Whatever is left of it is killed afterward.
"""
import contextlib
import os
import signal
import termios
import time

from harness import SUPERVISOR, python, reap, run_tests, running, wait_until, watching

RELAY = "trap 'bash $JOB & exit' TERM\nsleep 120 & wait\nsleep 120 & wait"

# It ignores SIGTERM, and each link forks the next and exits.
CHAIN = """
import os, signal, time
signal.signal(signal.SIGTERM, signal.SIG_IGN)
os.posix_spawnp("sleep", ["sleep", "120"], os.environ, setsigdef=[signal.SIGTERM])
os.wait()
for _ in range(400):
    if os.fork(): os._exit(0)
    time.sleep(0.3)
"""


def test_supervisor():
    for _ in range(10):
        with running(python(SUPERVISOR), sleepers=200) as job, watching(job) as reaper:
            tally, _ = reap(job, reaper)
            assert tally == "201 asked to stop, 0 forced", tally


def test_supervisor_that_carries_on():
    lines = "import signal; signal.signal(signal.SIGTERM, lambda *_: None)" + SUPERVISOR
    with running(python(lines), sleepers=200) as job, watching(job) as reaper:
        _, seconds = reap(job, reaper)
        assert 1 <= seconds < 6 and job.child.wait() == -signal.SIGKILL, seconds


def test_script_stops_before_its_next_line():
    for _ in range(20):
        script = "seq 50 | xargs -P 50 -I@ sleep 60\necho x > deleted"
        with running(script, sleepers=50) as job, watching(job) as reaper:
            reap(job, reaper)
        assert not os.path.exists("deleted")


def test_handing_over():
    for script, grace in [(RELAY, 1), (RELAY, 0), (python(CHAIN), 1), (python(CHAIN), 0)]:
        with running(script, sleepers=1) as job, watching(job, grace) as reaper:
            _, seconds = reap(job, reaper)
            assert grace <= seconds < 6, seconds


@contextlib.contextmanager
def late_relay():
    with running(RELAY, sleepers=1) as job, watching(job, grace=2) as reaper:
        started = time.monotonic()
        reaper.press("x", then=r"\d+ suspended")
        assert time.monotonic() - started >= 2 and job.suspended()
        yield job, reaper


def test_escape_wakes():
    with late_relay() as (job, reaper):
        late = job.suspended()
        reaper.press("\x1b", then="x reap")
        assert not job.suspended()

        # The script acts on its SIGTERM, so a new copy runs on.
        wait_until(lambda: not late & job.processes().keys())
        wait_until(job.processes)
        assert not job.suspended()


def test_quitting_wakes():
    for quit, code in [
        (lambda reaper: os.write(reaper.keyboard, b"\x03"), 130),
        (lambda reaper: reaper.process.terminate(), -signal.SIGTERM),
        (lambda reaper: reaper.process.send_signal(signal.SIGHUP), -signal.SIGHUP),
    ]:
        with late_relay() as (job, reaper):
            quit(reaper)
            assert reaper.process.wait(30) == code and not job.suspended()


def test_quitting_wakes_though_the_terminal_is_stuck():
    with late_relay() as (job, reaper):
        late = job.suspended()
        terminal = os.open(f"/proc/{reaper.process.pid}/fd/1", os.O_WRONLY | os.O_NOCTTY)
        termios.tcflow(terminal, termios.TCOOFF)
        os.close(terminal)
        os.write(reaper.keyboard, b"\x0c")  # It now has a whole screen to draw.
        time.sleep(0.1)
        reaper.process.terminate()

        # Nothing is forced any more, so they only go by acting on their SIGTERM.
        wait_until(lambda: not late & job.processes().keys())
        wait_until(job.processes)
        assert not job.suspended()


def test_suspended_by_hand():
    with running("trap 'echo > saved; exit' TERM\nsleep 60 & wait", sleepers=1) as job:
        os.killpg(job.pid, signal.SIGSTOP)
        with watching(job) as reaper:
            time.sleep(1)
            assert len(job.suspended()) == 2
            tally, _ = reap(job, reaper)
            assert tally == "2 asked to stop, 0 forced" and os.path.exists("saved"), tally


def test_lone_process():
    with running("exec -a 'sleep '$0 sleep 60", sleepers=1) as job, watching(job) as reaper:
        os.write(reaper.keyboard, b"x")
        change = os.waitid(os.P_PID, job.pid, os.WEXITED | os.WSTOPPED | os.WNOWAIT)
        assert (change.si_code, change.si_status) == (os.CLD_KILLED, signal.SIGTERM), change


def test_long_grace_period():
    with running("trap '' TERM\nsleep 60 & wait", sleepers=1) as job:
        with watching(job, grace=120) as reaper:
            reaper.press("x", then=r"asked, 11\ds left")
            assert len(job.processes()) == 2 and not job.suspended()


run_tests(globals())
