#!/bin/sh
# Runs test/large_store.py on 13 GiB with the longest name, and on 39 GiB with a likelier one. That
# takes an hour and 46 GiB of disk, so the gate leaves it out. Run `stet build` first.
set -e
project=$(cd "$(dirname "$0")/.." && pwd)
folder=$(mktemp -d)
trap 'rm -rf "$folder"' EXIT
cd "$folder"
export PROGRAM="${PROGRAM:-$project/tmp/main}" PORT="${PORT:-7400}"
python3 -u "$project/test/large_store.py" "$(python3 -c 'print("n" * 200)')" 13312
rm -r data
python3 -u "$project/test/large_store.py" 2027-01-08_plate-12_well-B4_compound-X17 39936
