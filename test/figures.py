#!/usr/bin/env python3
"""Finds real runaways by what they use, with the built program, $PROGRAM.

Other tests run beside this one, so a process that spins may get much less than a core. Every process
that this starts ends by itself within two minutes.
"""
import contextlib
import os
import pwd
import re
import signal
import time

from harness import listing, run_tests, running_python

LEFT, RIGHT = "\x1b[D", "\x1b[C"

# Four workers with one command line. The third spins, and any takes 200 MiB at SIGUSR1.
WORKERS = """
held = []
signal.signal(signal.SIGUSR1, lambda *_: held.append(b"x" * (200 << 20)))
pids = []
for index in range(4):
    if pid := os.fork():
        pids.append(pid)
        continue
    signal.alarm(120)
    while index == 2: pass
    rest()
ready()
print(*pids, flush=True)
rest()
"""

# Two shells, each waiting for a process that spins.
BUILD = """
shell = ["sh", "-c", "yes $0 > /dev/null; true", "spinning-" + os.urandom(8).hex()]
pids = [os.posix_spawnp("sh", shell, os.environ) for _ in range(2)]
signal.signal(signal.SIGALRM, lambda *_: os.killpg(0, signal.SIGKILL))
signal.alarm(110)
ready()
print(shell[-1], *pids, flush=True)
rest()
"""


@contextlib.contextmanager
def listed(lines):
    """Starts a job, and then a reaper. Gives those, and the words that the job printed."""
    with running_python(lines) as job:
        printed = job.child.stdout.readline().decode().split()
        time.sleep(0.5)
        with listing(grace=60) as reaper:
            yield job, reaper, printed


def rows(reaper, keys, parent, order):
    """Returns the user, CPU, memory and age of each of the parent's children, from the top."""
    reaper.press(keys, then=f"by {order}")
    screen = reaper.press("\x0c", then=f"Command .*? by {order}")
    found = re.findall(rf"(\d+) {parent} (\S+) (\d+) (\d+[KM]) (\d+[sm]) ", screen)
    return {pid: (user, int(cpu), memory, age) for pid, user, cpu, memory, age in found}


def test_workers():
    with listed(WORKERS) as (job, reaper, pids):
        by_cpu = rows(reaper, job.name + "\t", job.pid, "CPU")
        assert list(by_cpu) == [pids[2], *sorted({*pids} - {pids[2]}, key=int)], by_cpu
        busy, *idle = [cpu for _, cpu, _, _ in by_cpu.values()]
        assert 0 < busy <= 120 and idle == [0, 0, 0], by_cpu
        assert {user for user, *_ in by_cpu.values()} == {pwd.getpwuid(os.geteuid()).pw_name[:10]}

        os.kill(int(pids[2]), signal.SIGSTOP)
        os.kill(int(pids[1]), signal.SIGUSR1)
        reaper.press("\x0c", then=rf"{pids[2]} {job.pid} \S+ 0 .* {pids[1]} {job.pid} \S+ 0 2\d\dM")
        assert list(rows(reaper, "\x0c", job.pid, "CPU")) == list(by_cpu)
        assert list(rows(reaper, "\t", job.pid, "memory"))[0] == pids[1]

        # Its parent doesn't wait for it, so it stays a zombie.
        os.kill(int(pids[1]), signal.SIGKILL)
        reaper.press("\x0c", then=f"Command {pids[1]} {job.pid} gone ")
        reaper.press("\r", then=f"Pick the top .* Process {pids[1]} has exited")
        reaper.press(f"\x15{pids[3]}\r", then=f"Process {pids[3]} .*Parent {job.pid}: ")


def test_moving_up():
    with listed(BUILD) as (job, reaper, (word, *shells)):
        tree = reaper.press(f"yes {word}\r", then=r"Parent \d+: sh .*?1 process is running")
        shell = tree.split()[1].rstrip(":")
        assert shell in shells
        reaper.press(LEFT, then=f"Process {shell} .*2 processes are running")
        reaper.press(LEFT, then=rf"Process {job.pid} ─ Total CPU [1-9].*5 processes are running")
        reaper.press(RIGHT, then=f"Process {shell} .*2 processes are running")
        reaper.press("x", then="2 asked to stop, 0 forced")
        reaper.press(LEFT, then=f"Process {job.pid} .*3 processes are running")


run_tests(globals())
