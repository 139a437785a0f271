#!/bin/sh
# Runs test/large_store.py on 13 GiB with the longest name, and on 39 GiB with a likelier one. That
# takes an hour and 46 GiB of disk.
. "$(dirname "$0")/setup"
run large_store.py "$(python3 -c 'print("n" * 200)')" 13312
run large_store.py 2027-01-08_plate-12_well-B4_compound-X17 39936
