# The scripts here read this first. They take too long for the gate, and need `stet build` to have
# been run. Each measures time or memory, so run them one at a time.
set -e
project=$(cd "$(dirname "$0")/.." && pwd)
folder=$(mktemp -d)
trap 'rm -rf "$folder"' EXIT
cd "$folder"
export PROGRAM="${PROGRAM:-$project/tmp/main}" PORT="${PORT:-7400}" FULL_SIZE=1

# Builds that commit, as the earlier program.
build_earlier() {
  git -C "$project" archive --prefix=earlier/ "$1" | tar x
  (cd earlier && stet build)
  export EARLIER_PROGRAM="$folder/earlier/tmp/main"
}

# Runs a script from test/ with any arguments, and then removes its data.
run() {
  script=$1
  shift
  python3 -u "$project/test/$script" "$@"
  rm -rf data
}
