"""Starts real jobs from an interactive bash, and kills whatever is left of both afterward."""
import contextlib
import os
import secrets
import subprocess
import threading

from harness import Job, Screen, kill_marked, reap, watching

# Ways to launch a job, besides just typing its command.
SCRIPT = "script -qec '{}' log; touch after"
EXEC = "exec env {}"


def write_script(name, lines):
    with open(name, "w") as file:
        file.write(f"#!/bin/bash\n{lines}\n")
    os.chmod(name, 0o755)


def discard_output(screen):
    with contextlib.suppress(OSError):
        while os.read(screen.keyboard, 1 << 16):
            pass


@contextlib.contextmanager
def shell_running(command):
    """Types the command into a new shell, which has a terminal of its own."""
    screen, mark = Screen(), secrets.token_hex(16)
    shell = subprocess.Popen(
        ["setsid", "--ctty", "bash", "--norc", "-i"],
        env={**os.environ, "MARK": mark, "SHELL": "/bin/bash", "HISTFILE": ""},
        **dict.fromkeys(["stdin", "stdout", "stderr"], screen.terminal),
    )
    os.close(screen.terminal)
    reader = threading.Thread(target=discard_output, args=[screen])
    reader.start()
    try:
        os.write(screen.keyboard, f"{command}\n".encode())
        yield
    finally:
        kill_marked(mark)
        shell.wait()
        reader.join()
        os.close(screen.keyboard)


@contextlib.contextmanager
def started(lines, launcher, sleepers):
    """Runs a script, from outer.sh unless the shell itself launches it."""
    for name in ["lock", "after", "saved", "published"]:
        with contextlib.suppress(FileNotFoundError):
            os.remove(name)
    job = Job()
    write_script("job.sh", f"echo $$ > top\n{lines}")
    command = launcher.format(f"JOB={job.name} ./job.sh")
    write_script("outer.sh", command)
    with shell_running(command if launcher in ["{}", EXEC] else "./outer.sh"):
        job.wait_for_sleepers(sleepers)
        with open("top") as file:
            job.pid = int(file.read())
        yield job


@contextlib.contextmanager
def reaped(lines, launcher="{}", sleepers=1, grace=5):
    """Runs a script and reaps it. Yields the tally."""
    with started(lines, launcher, sleepers) as job:
        with watching(job, grace, search=job.pid) as reaper:
            tally, _ = reap(job, reaper)
        yield tally
