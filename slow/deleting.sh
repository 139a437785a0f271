#!/bin/sh
# Runs test/deleting.py at full size, which needs 11 GiB of disk. It also builds the last version
# that had no DELETE. It takes many minutes, so the gate leaves it out. Run `stet build` first.
set -e
project=$(cd "$(dirname "$0")/.." && pwd)
folder=$(mktemp -d)
trap 'rm -rf "$folder"' EXIT
cd "$folder"
git -C "$project" archive --prefix=earlier/ 695cea3 | tar x
(cd earlier && stet build)
PROGRAM=${PROGRAM:-$project/tmp/main} PORT=${PORT:-7400} \
  python3 -u "$project/test/deleting.py" "$folder/earlier/tmp/main"
