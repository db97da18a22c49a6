#!/bin/sh
# Runs test/run.stet with the longest sessions that a lane may send, on an optimized build.
set -e
cd "$(dirname "$0")/.."
stet build
stet build test/run.stet --dev -o tmp/run
built=$PWD/tmp
folder=$(mktemp -d)
trap 'rm -rf "$folder"' EXIT
cd "$folder"
export PORT="${PORT:-18080}"
EVENTS=2000 PROGRAM="$built/main" URL="http://127.0.0.1:$PORT" "$built/run"
echo "The largest sessions passed."
