#!/bin/sh
# Runs test/damage.py with all of its cases and its full waits.
. "$(dirname "$0")/setup"
build_earlier 43a44b3  # This is the last version that exited when it met damage.
run damage.py
