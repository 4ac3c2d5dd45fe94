"""Starts real jobs, and types into the built program, $PROGRAM, on a pseudo-terminal."""
import contextlib
import fcntl
import os
import pty
import re
import secrets
import select
import signal
import struct
import subprocess
import sys
import termios
import time

# Each job is this, and then its own lines. It prints a line when it's ready to be reaped.
PRELUDE = """
import ctypes, os, signal, threading, time
def rest():
    time.sleep(120)
    os._exit(0)
def fork(work):
    if os.fork() == 0: work()
def ready(): print(flush=True)
"""

# It has 200 workers, each in a session of its own, and replaces any that exits.
SUPERVISOR = """
import os, signal
signal.alarm(120)
def hire(): os.posix_spawnp("sleep", ["sleep", "120"], os.environ, setsid=True)
for _ in range(200): hire()
while os.wait(): hire()
"""

# On a busy machine, a script with `set -m` can see its first command suspended before the reaper
# gets to it, as README.md says. This `wait` doesn't end at that. slow/alone.sh uses a plain one.
WAIT = os.environ.get("WAIT", "wait -f $!")


def words(output):
    return " ".join(re.sub(r"\x1b\[[^a-zA-Z]*.", " ", output.decode(errors="replace")).split())


class Screen:
    """A terminal. Whoever starts a program on `terminal` closes that afterward."""

    def __init__(self, columns=100):
        self.keyboard, self.terminal = pty.openpty()
        fcntl.ioctl(self.terminal, termios.TIOCSWINSZ, struct.pack("4H", 24, columns, 0, 0))

    def press(self, keys, then):
        """Types the keys, waits for the screen to match the pattern `then`, and returns that."""
        os.write(self.keyboard, keys.encode())
        output, deadline = b"", time.monotonic() + 30
        while not (shown := re.search(then, words(output))):
            assert time.monotonic() < deadline, f"it didn't show {then}: {words(output)[-2000:]}"
            if select.select([self.keyboard], [], [], 0.1)[0]:
                output += os.read(self.keyboard, 1 << 16)
            if keys:
                os.write(self.keyboard, b"\x0c")  # Ctrl-L, since only changes are drawn otherwise.
        return shown[0]

    def tree_screen(self):
        return self.press("\x0c", then=r"Process \d+ .*? quit")


class Reaper(Screen):
    def __init__(self, grace, **options):
        super().__init__(**options)
        command = [os.environ["PROGRAM"], "--grace", f"{grace}s"]
        self.process = subprocess.Popen(command, stdin=self.terminal, stdout=self.terminal)
        os.close(self.terminal)


def start(lines, name, **options):
    command = [sys.executable, "-c", PRELUDE + lines, name]
    job = subprocess.Popen(command, stdout=subprocess.PIPE, start_new_session=True, **options)
    job.stdout.readline()
    return job


@contextlib.contextmanager
def crowd(size):
    """Starts that many sleeping processes, which make scans slow."""
    spawn = 'os.posix_spawnp("sleep", ["sleep", "120"], os.environ)'
    job = start(f"for _ in range({size}): {spawn}\nready()\nrest()", "crowd")
    try:
        yield
    finally:
        os.killpg(job.pid, signal.SIGKILL)
        job.wait()


def has_ended(job):
    """Each of a job's processes holds its pipe open."""
    return select.select([job.stdout], [], [], 0)[0] != []


def marked(mark):
    """Returns the command line of each living process that inherited `mark`, by its ID."""
    commands = {}
    for pid in filter(str.isdigit, os.listdir("/proc")):
        with contextlib.suppress(OSError), open(f"/proc/{pid}/environ", "rb") as environment:
            if mark.encode() in environment.read():
                with open(f"/proc/{pid}/cmdline", errors="replace") as arguments:
                    commands[int(pid)] = arguments.read().replace("\0", " ").strip()
    return commands


def kill_marked(mark):
    while left := marked(mark):
        for pid in left:
            with contextlib.suppress(ProcessLookupError):
                os.kill(pid, signal.SIGKILL)


def state(pid):
    with contextlib.suppress(OSError), open(f"/proc/{pid}/stat") as stat:
        return stat.read().rpartition(")")[2].split()[0]


def wait_until(is_done):
    deadline = time.monotonic() + 30
    while not is_done():
        assert time.monotonic() < deadline
        time.sleep(0.02)


class Job:
    """A bash script. Its name is in the environment of all that it starts, wherever that goes."""

    def __init__(self, script):
        self.name = secrets.token_hex(16) + ".sh"
        with open(self.name, "w") as file:
            file.write(script + "\n")
        self.top = subprocess.Popen(
            ["bash", self.name], env={**os.environ, "SCRIPT": self.name}, start_new_session=True
        )

    def processes(self):
        return marked(self.name)

    def suspended(self):
        return {pid for pid in self.processes() if state(pid) == "T"}


@contextlib.contextmanager
def running(script, sleepers):
    """Starts a job, and waits until that many of its processes are `sleep`."""
    job = Job(script)
    try:
        wait_until(lambda: sum(c.startswith("sleep ") for c in job.processes().values()) == sleepers)
        yield job
    finally:
        kill_marked(job.name)
        job.top.wait()


@contextlib.contextmanager
def watching(job, grace=1, search=None):
    """Starts a reaper, and opens the job's tree."""
    reaper = Reaper(grace, columns=80)
    try:
        reaper.press("", then="Pick the top process")
        reaper.press(f"{search or job.name}\r", then=f"Process {job.top.pid} ")
        yield reaper
    finally:
        reaper.process.kill()
        reaper.process.wait()


def reap(job, reaper):
    """Checks that a walk leaves nothing. Returns its tally, and the seconds that it took."""
    started = time.monotonic()
    tally = reaper.press("x", then=r"(?<=The whole tree has exited: )\d+ asked to stop, \d+ forced")
    seconds = time.monotonic() - started
    assert not (left := job.processes()), f"{len(left)} left after {tally}"
    return tally, seconds


def run_tests(names):
    """Runs a script's tests, or just those that its command line names."""
    for name in sys.argv[1:] or [name for name in names if name.startswith("test_")]:
        print(name, flush=True)
        names[name]()
