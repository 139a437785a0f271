#!/bin/sh
# Runs test/waiting.py against the server's real limit of ten minutes. It takes 25 minutes, so the
# gate leaves it out. Run `stet build` first.
set -e
project=$(cd "$(dirname "$0")/.." && pwd)
folder=$(mktemp -d)
trap 'rm -rf "$folder"' EXIT
cd "$folder"
PROGRAM=${PROGRAM:-$project/tmp/main} PORT=${PORT:-7400} python3 -u "$project/test/waiting.py" real
