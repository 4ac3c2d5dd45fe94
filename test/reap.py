#!/usr/bin/env python3
"""Reaps real processes with the built program, $PROGRAM, on a pseudo-terminal.

Every process that this starts ends by itself within two minutes.
"""
import os
import re
import secrets
import signal
import subprocess
import time

from harness import Reaper, has_ended, kill_marked, marked, start

# A child that ignores SIGTERM, and is re-parented when the top process exits.
STUBBORN = """
def stubborn():
    signal.signal(signal.SIGTERM, signal.SIG_IGN)
    ready()
    rest()
fork(rest)
fork(stubborn)
rest()
"""

# It forks as it exits, so that its child is never seen under it.
ESCAPING = """
def escape(*_):
    signal.signal(signal.SIGTERM, signal.SIG_DFL)
    fork(rest)
    os._exit(0)
signal.signal(signal.SIGTERM, escape)
ready()
rest()
"""

# It ignores SIGTERM, and replaces each worker that exits.
RESPAWNING = """
signal.signal(signal.SIGTERM, lambda *_: None)
signal.alarm(120)
def worker():
    signal.signal(signal.SIGTERM, signal.SIG_DFL)
    rest()
for _ in range(8): fork(worker)
ready()
while os.wait(): fork(worker)
"""

# A child whose first thread has exited, so that it looks like a zombie.
THREADED = """
def threaded():
    threading.Thread(target=rest).start()
    ready()
    ctypes.CDLL(None).pthread_exit(None)
fork(threaded)
rest()
"""

LARGE = """
for _ in range(2000): os.posix_spawnp("sleep", ["sleep", "120"], os.environ)
ready()
rest()
"""

# As many, but they were all orphaned before it's picked.
ORPHANED = """
def leave():
    for _ in range(2000): os.posix_spawnp("sleep", ["sleep", "120"], os.environ)
    os._exit(0)
fork(leave)
os.wait()
ready()
rest()
"""

# It replaces its one worker, so it sees each pass. At the third it presses Esc, and counts the rest.
# Each worker is an orphan, so that it isn't taken for a cleanup.
PRESSING = """
signal.signal(signal.SIGTERM, lambda *_: None)
signal.alarm(120)
def replace_worker():
    os.popen("sleep 120 &").read()
ready()
for _ in range(3): replace_worker()
os.write({keyboard}, b"\\x1b")
while True:
    replace_worker()
    print("pass", flush=True)
"""


def reap(lines, grace):
    """Reaps a job beside a similar one. Returns the seconds that it took."""
    name = secrets.token_hex(16)
    job, bystander, reaper = start(lines, name), start(STUBBORN, "bystander"), Reaper(grace)
    try:
        reaper.press("", then="Pick the top process")

        # This makes sure that the job was picked, before anything is signaled.
        reaper.press(name + "\r", then=f"Process {job.pid} ")
        started = time.monotonic()
        reaper.press("x", then="The whole tree has exited")
        seconds = time.monotonic() - started
        assert has_ended(job)
        assert bystander.poll() is None
        return seconds
    finally:
        reaper.process.kill()
        for each in [job, bystander]:
            if not has_ended(each):
                os.killpg(each.pid, signal.SIGKILL)


def passes_after_escape():
    """Stops a walk on a machine that has so many processes that scans are slow."""
    name = secrets.token_hex(16)
    jobs, reaper = [start(LARGE, "crowd") for _ in range(3)], Reaper(grace=60)
    try:
        reaper.press("", then="Pick the top process")
        job = start(PRESSING.format(keyboard=reaper.keyboard), name, pass_fds=[reaper.keyboard])
        jobs.append(job)
        reaper.press("\x12" + name + "\r", then=f"Process {job.pid} ")

        # No other key may follow the Esc, or that would be recognized without a wait.
        os.write(reaper.keyboard, b"x")
        reaper.press("", then="stop the walk.*reap")
    finally:
        reaper.process.kill()
        for each in jobs:
            os.killpg(each.pid, signal.SIGKILL)
    return job.stdout.read().count(b"pass")


def reap_script(first_line, launch="exec bash $SCRIPT", reaped=(), named=(), ignored=()):
    """Reaps a script that a shell starts by `launch`, in a new session.

    The lists have the command line of each process besides the script and its `sleep 60`.
    """
    script = secrets.token_hex(16) + ".sh"
    with open(script, "w") as file:
        file.write(f"{first_line}\nsleep 60\n")
    shell = subprocess.Popen(
        ["bash", "-c", launch], env={**os.environ, "SCRIPT": script}, start_new_session=True
    )
    reaped, spared, reaper = [f"bash {script}", "sleep 60", *reaped], [*named, *ignored], None
    try:
        deadline = time.monotonic() + 30
        while sorted((started := marked(script)).values()) != sorted(reaped + spared):
            assert time.monotonic() < deadline, f"it didn't start: {started}"
            time.sleep(0.05)
        pids = {command: pid for pid, command in started.items()}

        reaper = Reaper(grace=60)
        reaper.press("", then="Pick the top process")
        reaper.press(script + "\r", then=f"Process {pids[reaped[0]]} ")
        before = reaper.tree_screen()
        assert f"│{len(reaped)} processes are running" in before, before
        assert all(f" {pids[command]} running" in before for command in reaped), before

        reaper.press("x", then="The whole tree has exited")
        after = reaper.tree_screen()
        assert ", 0 forced." in after, after
        for screen in [before, after]:
            strays = re.findall(r"(\d+) \(", screen.partition("Left alone, but may be the job's")[2])
            assert strays == [str(pids[command]) for command in named], screen
        assert started.keys() & marked(script).keys() == {pids[command] for command in spared}
    finally:
        if reaper:
            reaper.process.kill()
        kill_marked(script)
        shell.wait()


# With a grace period that's longer than the wait, these have to end without being forced.
for title, lines in [
    ("escaping", ESCAPING),
    ("threaded", THREADED),
    ("large", LARGE),
    ("orphaned", ORPHANED),
]:
    print(title, reap(lines, grace=60))

for title, lines in [("stubborn", STUBBORN), ("respawning", RESPAWNING)]:
    seconds = reap(lines, grace=1)
    print(title, seconds)
    assert seconds >= 1

passes = passes_after_escape()
assert passes <= 1, f"{passes} passes were made after Esc"

# A script that leads its session has left a helper behind before it's picked.
reap_script("(sleep 61 &)", reaped=["sleep 61"])
reap_script("(set -m; sleep 61 &)", reaped=["sleep 61"])
reap_script(
    "(bash -c 'setsid -w sleep 62; true' &)",
    reaped=["bash -c setsid -w sleep 62; true", "sleep 62"],
)
reap_script("(setsid sleep 61 &)", ignored=["sleep 61"])

# It shares its session. With `set -m`, a shell gives each job a group, as an interactive one does.
SHELL = "set -m; (sleep 63 &); bash $SCRIPT; sleep 64"
reap_script("(sleep 61 &)", SHELL, named=["sleep 61"], ignored=["sleep 63", f"bash -c {SHELL}"])
reap_script("", "set -m; bash $SCRIPT | sleep 63 &", named=["sleep 63"])
SHELL = "(sleep 63 &); sleep 1; bash $SCRIPT; sleep 64"
reap_script("", SHELL, ignored=["sleep 63", f"bash -c {SHELL}"])
SHELL = "bash $SCRIPT; sleep 64"
reap_script("", SHELL, ignored=[f"bash -c {SHELL}"])
