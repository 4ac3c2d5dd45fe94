#!/bin/sh
# The cases that need the machine to themselves. Run this in an empty folder, with the built
# program's path in PROGRAM.
set -e
tests=$(dirname "$0")/../test
CROWD=10000 "$tests/leaving.py"
WAIT=wait "$tests/cleanup.py" test_job_control
WAIT=wait "$tests/terminal.py" test_job_control
WALKS=10 "$tests/forcing.py"
WALKS=10 SPINNERS=$(nproc) "$tests/forcing.py"
