"""Starts real jobs, and types into the built program, $PROGRAM, on a pseudo-terminal."""
import contextlib
import fcntl
import os
import pty
import re
import secrets
import select
import shlex
import signal
import struct
import subprocess
import sys
import termios
import time

# Each Python job is this, and then its own lines. It prints a line when it's ready to be reaped.
PRELUDE = """
import ctypes, os, signal, threading, time
def rest():
    time.sleep(120)
    os._exit(0)
def fork(work):
    if os.fork() == 0: work()
def ready(): print(flush=True)
"""

# It has 200 workers, each in a session of its own, and replaces any that exits.
SUPERVISOR = """
import os, signal
signal.alarm(120)
def hire(): os.posix_spawnp("sleep", ["sleep", "120"], os.environ, setsid=True)
for _ in range(200): hire()
while os.wait(): hire()
"""

# On a busy machine, a script with `set -m` can see its first command suspended before the reaper
# gets to it, as README.md says. This `wait` doesn't end at that. slow/alone.sh uses a plain one.
WAIT = os.environ.get("WAIT", "wait -f $!")

TALLY = r"(?<=The whole tree has exited: )\d+ asked to stop, \d+ forced"


def words(output):
    return " ".join(re.sub(r"\x1b\[[^a-zA-Z]*.", " ", output.decode(errors="replace")).split())


class Screen:
    """A terminal. Whoever starts a program on `terminal` closes that afterward."""

    def __init__(self, columns=100):
        self.keyboard, self.terminal = pty.openpty()
        fcntl.ioctl(self.terminal, termios.TIOCSWINSZ, struct.pack("4H", 24, columns, 0, 0))

    def press(self, keys, then):
        """Types the keys, waits for the screen to match the pattern `then`, and returns that."""
        os.write(self.keyboard, keys.encode())
        output, deadline = b"", time.monotonic() + 30
        while not (shown := re.search(then, words(output))):
            assert time.monotonic() < deadline, f"it didn't show {then}: {words(output)[-2000:]}"
            if select.select([self.keyboard], [], [], 0.1)[0]:
                output += os.read(self.keyboard, 1 << 16)
            if keys:
                os.write(self.keyboard, b"\x0c")  # Ctrl-L, since only changes are drawn otherwise.
        return shown[0]

    def tree_screen(self):
        return self.press("\x0c", then=r"Process \d+ .*? quit")


class Reaper(Screen):
    def __init__(self, grace, **options):
        super().__init__(**options)
        command = [os.environ["PROGRAM"], "--grace", f"{grace}s"]
        self.process = subprocess.Popen(command, stdin=self.terminal, stdout=self.terminal)
        os.close(self.terminal)


def marked(mark):
    """Returns the command line of each living process that inherited `mark`, by its ID."""
    commands = {}
    for pid in filter(str.isdigit, os.listdir("/proc")):
        with contextlib.suppress(OSError), open(f"/proc/{pid}/environ", "rb") as environment:
            if mark.encode() in environment.read():
                with open(f"/proc/{pid}/cmdline", errors="replace") as arguments:
                    commands[int(pid)] = arguments.read().replace("\0", " ").strip()
    return commands


def kill_marked(mark):
    while left := marked(mark):
        for pid in left:
            with contextlib.suppress(ProcessLookupError):
                os.kill(pid, signal.SIGKILL)


def state(pid):
    with contextlib.suppress(OSError), open(f"/proc/{pid}/stat") as stat:
        return stat.read().rpartition(")")[2].split()[0]


def wait_until(is_done):
    """Returns the first true value that `is_done` gives."""
    deadline = time.monotonic() + 30
    while not (answer := is_done()):
        assert time.monotonic() < deadline
        time.sleep(0.02)
    return answer


class Job:
    """Every process that has inherited a name in its environment, wherever that process goes."""

    def __init__(self):
        self.name = secrets.token_hex(16)
        self.pid = None  # Of the process to pick.
        self.child = None  # The Popen, if this program started the job itself.

    @contextlib.contextmanager
    def started(self, command, **options):
        """Runs the command in a new session, and kills whatever is left of the job afterward."""
        environment = {**os.environ, "JOB": self.name}
        self.child = subprocess.Popen(command, env=environment, start_new_session=True, **options)
        self.pid = self.child.pid
        try:
            yield
        finally:
            kill_marked(self.name)
            self.child.wait()

    def processes(self):
        return marked(self.name)

    def suspended(self):
        return {pid for pid in self.processes() if state(pid) == "T"}

    def wait_for_sleepers(self, count):
        """Waits until that many of its processes are `sleep`."""
        wait_until(lambda: sum(c.startswith("sleep ") for c in self.processes().values()) == count)

    def pid_of(self, command):
        """Waits for just one of its processes to run that command."""
        [pid] = wait_until(lambda: [pid for pid, c in self.processes().items() if c == command])
        return pid


@contextlib.contextmanager
def running(script, sleepers, launch="exec bash $JOB"):
    """Has a shell launch a bash script, and waits until that many processes are `sleep`."""
    job = Job()
    with open(job.name, "w") as file:
        file.write(script + "\n")
    with job.started(["bash", "-c", launch]):
        job.wait_for_sleepers(sleepers)
        yield job


@contextlib.contextmanager
def running_python(lines, **options):
    """Starts PRELUDE and these lines, and waits until they're ready."""
    job = Job()
    command = [sys.executable, "-c", PRELUDE + lines, job.name]
    with job.started(command, stdout=subprocess.PIPE, **options):
        try:
            job.child.stdout.readline()
            yield job
        finally:
            # /proc doesn't show the environment of a process whose first thread has exited.
            with contextlib.suppress(ProcessLookupError):
                os.killpg(job.child.pid, signal.SIGKILL)


def python(lines):
    """Returns a script that turns into this program, and keeps its name."""
    return f"exec {sys.executable} -c {shlex.quote(lines)} $0"


def crowd(size):
    """Starts that many sleeping processes, which make scans slow."""
    spawn = 'os.posix_spawnp("sleep", ["sleep", "120"], os.environ)'
    return running_python(f"for _ in range({size}): {spawn}\nready()\nrest()")


@contextlib.contextmanager
def listing(grace, columns=80):
    """Starts a reaper, and waits for its list."""
    reaper = Reaper(grace, columns=columns)
    try:
        reaper.press("", then="Pick the top process")
        yield reaper
    finally:
        reaper.process.kill()
        reaper.process.wait()


@contextlib.contextmanager
def watching(job, grace=1, search=None, **options):
    """Starts a reaper, and opens the job's tree."""
    with listing(grace, **options) as reaper:
        reaper.press(f"{search or job.name}\r", then=f"Process {job.pid} ")
        yield reaper


def reap(job, reaper, keys="x"):
    """Checks that a walk leaves nothing. Returns its tally, and the seconds that it took."""
    started = time.monotonic()
    tally = reaper.press(keys, then=TALLY)
    seconds = time.monotonic() - started
    assert not (left := job.processes()), f"{len(left)} left after {tally}"
    return tally, seconds


def run_tests(names):
    """Runs a script's tests, or just those that its command line names."""
    for name in sys.argv[1:] or [name for name in names if name.startswith("test_")]:
        print(name, flush=True)
        names[name]()
