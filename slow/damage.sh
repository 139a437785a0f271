#!/bin/sh
# Runs test/damage.py with its full waits. It also builds the last version that exited when it met
# damage, so the gate leaves it out. Run `stet build` first.
set -e
project=$(cd "$(dirname "$0")/.." && pwd)
folder=$(mktemp -d)
trap 'rm -rf "$folder"' EXIT
cd "$folder"
git -C "$project" archive --prefix=earlier/ 43a44b3 | tar x
(cd earlier && stet build)
PROGRAM=${PROGRAM:-$project/tmp/main} PORT=${PORT:-7400} \
  python3 -u "$project/test/damage.py" "$folder/earlier/tmp/main"
