#!/usr/bin/env python3
"""Asks the built program, $PROGRAM, for its help."""
import os
import subprocess

from harness import run_tests


def test_help_needs_no_terminal():
    command = [os.environ["PROGRAM"], "--help"]
    text = subprocess.check_output(
        command, stdin=subprocess.DEVNULL, start_new_session=True, text=True
    )
    assert text.startswith("usage: reaper [options]"), text
    assert "-g, --grace TIME" in text and "(5s by default)" in text, text


run_tests(globals())
