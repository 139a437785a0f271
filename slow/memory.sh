#!/bin/sh
# Runs test/short_of_memory.py with too little for some pieces. Then runs test/memory.py on a store
# of 10 GiB, with the most awkward upload on all 64 connections. It takes many minutes, so the gate
# leaves it out. Run `stet build` first.
set -e
project=$(cd "$(dirname "$0")/.." && pwd)
folder=$(mktemp -d)
trap 'rm -rf "$folder"' EXIT
cd "$folder"
export PROGRAM="${PROGRAM:-$project/tmp/main}" PORT="${PORT:-7400}"
python3 "$project/test/short_of_memory.py" 48
python3 "$project/test/memory.py" 10240 64
