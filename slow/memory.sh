#!/bin/sh
# Runs test/short_of_memory.py with too little for some pieces. Then runs test/memory.py on a store
# of 10 GiB, with the most awkward upload on all 64 connections.
. "$(dirname "$0")/setup"
run short_of_memory.py 48
run memory.py
