#!/usr/bin/env python3
"""Reaps real processes with the built program, $PROGRAM, on a pseudo-terminal.

Every process that this starts ends by itself within two minutes.
"""
import os
import re
import select

from harness import (
    TALLY, crowd, listing, reap, run_tests, running, running_python, wait_until, watching
)

# A child that ignores SIGTERM, and is re-parented when the top process exits.
STUBBORN = """
def stubborn():
    signal.signal(signal.SIGTERM, signal.SIG_IGN)
    ready()
    rest()
fork(rest)
fork(stubborn)
rest()
"""

# It forks as it exits, so that its child is never seen under it.
ESCAPING = """
def escape(*_):
    signal.signal(signal.SIGTERM, signal.SIG_DFL)
    fork(rest)
    os._exit(0)
signal.signal(signal.SIGTERM, escape)
ready()
rest()
"""

# It ignores SIGTERM, and replaces each worker that exits.
RESPAWNING = """
signal.signal(signal.SIGTERM, lambda *_: None)
signal.alarm(120)
def worker():
    signal.signal(signal.SIGTERM, signal.SIG_DFL)
    rest()
for _ in range(8): fork(worker)
ready()
while os.wait(): fork(worker)
"""

# A child whose first thread has exited, so that it looks like a zombie.
THREADED = """
def threaded():
    threading.Thread(target=rest).start()
    ready()
    ctypes.CDLL(None).pthread_exit(None)
fork(threaded)
rest()
"""

LARGE = """
for _ in range(2000): os.posix_spawnp("sleep", ["sleep", "120"], os.environ)
ready()
rest()
"""

# As many, but they were all orphaned before it's picked.
ORPHANED = """
def leave():
    for _ in range(2000): os.posix_spawnp("sleep", ["sleep", "120"], os.environ)
    os._exit(0)
fork(leave)
os.wait()
ready()
rest()
"""

# It replaces its one worker, so it sees each pass. At the third it presses Esc, and counts the rest.
# Each worker is an orphan, so that it isn't taken for a cleanup.
PRESSING = """
signal.signal(signal.SIGTERM, lambda *_: None)
signal.alarm(120)
def replace_worker():
    os.popen("sleep 120 &").read()
ready()
for _ in range(3): replace_worker()
os.write({keyboard}, b"\\x1b")
while True:
    replace_worker()
    print("pass", flush=True)
"""


def seconds_to_reap(lines, grace=60):
    """Reaps a job beside a similar one.

    The default grace period is longer than the wait, so the job has to end without being forced.
    """
    with running_python(lines) as job, running_python(STUBBORN) as bystander:
        with watching(job, grace, columns=100) as reaper:
            _, seconds = reap(job, reaper)

            # Each of the job's processes held its pipe open, even one whose first thread had exited.
            assert select.select([job.child.stdout], [], [], 0)[0]
            assert bystander.child.poll() is None
    return seconds


def check_script(first_line, reaped=(), named=(), ignored=(), **options):
    """Reaps a script, and checks what became of each process that was started along with it.

    The lists have the command line of each process besides the script and its `sleep 60`.
    """
    reaped, spared = ["sleep 60", *reaped], [*named, *ignored]
    sleepers = sum(command.startswith("sleep ") for command in reaped + spared)
    with running(f"{first_line}\nsleep 60", sleepers, **options) as job:
        reaped.append(f"bash {job.name}")
        wait_until(lambda: sorted(job.processes().values()) == sorted(reaped + spared))
        pids = {command: pid for pid, command in job.processes().items()}
        job.pid = pids[f"bash {job.name}"]

        with watching(job, grace=60, columns=100) as reaper:
            before = reaper.tree_screen()
            assert f"│{len(reaped)} processes are running" in before, before
            assert all(f" {pids[command]} running" in before for command in reaped), before

            tally = reaper.press("x", then=TALLY)
            assert tally.endswith(", 0 forced"), tally
            for screen in [before, reaper.tree_screen()]:
                names = screen.partition("Left alone, but may be the job's")[2]
                assert re.findall(r"(\d+) \(", names) == [str(pids[c]) for c in named], screen
            assert job.processes().keys() & pids.values() == {pids[command] for command in spared}


def test_child_that_is_forked_on_the_way_out():
    seconds_to_reap(ESCAPING)


def test_child_whose_first_thread_has_exited():
    seconds_to_reap(THREADED)


def test_large_job():
    print(seconds_to_reap(LARGE))


def test_large_job_of_orphans():
    print(seconds_to_reap(ORPHANED))


def test_stubborn_child_gets_its_grace_period():
    assert seconds_to_reap(STUBBORN, grace=1) >= 1


def test_respawning_job_gets_its_grace_period():
    assert seconds_to_reap(RESPAWNING, grace=1) >= 1


def test_escape_stops_a_walk_though_scans_are_slow():
    with crowd(6000), listing(grace=60, columns=100) as reaper:
        lines = PRESSING.format(keyboard=reaper.keyboard)
        with running_python(lines, pass_fds=[reaper.keyboard]) as job:
            reaper.press("\x12" + job.name + "\r", then=f"Process {job.pid} ")

            # No other key may follow the Esc, or that would be recognized without a wait.
            os.write(reaper.keyboard, b"x")
            reaper.press("", then="stop the walk.*reap")
    passes = job.child.stdout.read().count(b"pass")
    assert passes <= 1, f"{passes} passes were made after Esc"


def test_helper_in_the_session_that_the_script_leads_is_reaped():
    check_script("(sleep 61 &)", reaped=["sleep 61"])
    check_script("(set -m; sleep 61 &)", reaped=["sleep 61"])
    check_script(
        "(bash -c 'setsid -w sleep 62; true' &)",
        reaped=["bash -c setsid -w sleep 62; true", "sleep 62"],
    )


def test_helper_in_a_session_of_its_own_is_not_traced():
    check_script("(setsid sleep 61 &)", ignored=["sleep 61"])


def test_orphan_in_the_scripts_group_is_named():
    # With `set -m`, a shell gives each job a group, as an interactive one does.
    shell = "set -m; (sleep 63 &); bash $JOB; sleep 64"
    ignored = ["sleep 63", f"bash -c {shell}"]
    check_script("(sleep 61 &)", launch=shell, named=["sleep 61"], ignored=ignored)
    check_script("", launch="set -m; bash $JOB | sleep 63 &", named=["sleep 63"])


def test_neither_an_older_orphan_nor_an_ancestor_is_named():
    shell = "(sleep 63 &); sleep 1; bash $JOB; sleep 64"
    check_script("", launch=shell, ignored=["sleep 63", f"bash -c {shell}"])
    shell = "bash $JOB; sleep 64"
    check_script("", launch=shell, ignored=[f"bash -c {shell}"])


run_tests(globals())
