#!/bin/sh
# Runs test/renaming.py at full size.
. "$(dirname "$0")/setup"
build_earlier 4b02ce4  # This is the last version that had no RENAME.
run renaming.py
