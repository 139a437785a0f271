#!/bin/sh
# Runs test/renaming.py at full size. It also builds the last version that had no RENAME, so the
# gate leaves it out. Run `stet build` first.
set -e
project=$(cd "$(dirname "$0")/.." && pwd)
folder=$(mktemp -d)
trap 'rm -rf "$folder"' EXIT
cd "$folder"
git -C "$project" archive --prefix=earlier/ 4b02ce4 | tar x
(cd earlier && stet build)
PROGRAM=${PROGRAM:-$project/tmp/main} PORT=${PORT:-7400} \
  python3 -u "$project/test/renaming.py" "$folder/earlier/tmp/main"
