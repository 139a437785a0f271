#!/bin/sh
# Runs test/waiting.py against the server's real limit of ten minutes, which takes 25 in all.
. "$(dirname "$0")/setup"
run waiting.py
