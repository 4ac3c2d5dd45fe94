#!/usr/bin/env python3
"""Leaves a tree and types the next search straight away, in the built program, $PROGRAM.

CROWD is a number of other processes to start. It's 0 in the gate, since a crowd would also slow the
scripts that run beside this one.
"""
import os
import time

from harness import crowd, run_tests, running, watching


def leave(word, pause):
    with running("exec -a 'sleep '$0 sleep 60", sleepers=1) as job, watching(job) as reaper:
        for keys in ["\x1b", *word] if pause else ["\x1b" + word]:
            os.write(reaper.keyboard, keys.encode())
            time.sleep(pause)
        reaper.press("\x0c", then=f"Pick the top process.*│ {job.name}{word} ")
        assert job.child.poll() is None and not job.suspended()


def test_typing_ahead():
    with crowd(int(os.environ.get("CROWD", 0))):
        for word, pause in [("nginx", 0), ("nginx", 0.04), ("nginx", 0.15), ("xterm", 0), ("Ox", 0)]:
            leave(word, pause)


run_tests(globals())
