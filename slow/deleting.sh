#!/bin/sh
# Runs test/deleting.py at full size, which needs 11 GiB of disk.
. "$(dirname "$0")/setup"
build_earlier 695cea3  # This is the last version that had no DELETE.
run deleting.py
