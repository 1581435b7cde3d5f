#!/bin/sh
# Runs test/run.stet with the most runs that a replay may have, which is too slow for the gate.
# `stet test` wouldn't pass REPLAY_RUNS on, so this starts the script itself, in an empty folder.
set -e
cd "$(dirname "$0")/.."
stet build
stet build test/run.stet --dev -o tmp/run

top=$PWD folder=$(mktemp -d)
trap 'rm -rf "$folder"' EXIT
cd "$folder"
export PORT="${PORT:-8097}"
REPLAY_RUNS=30 PROGRAM="$top/tmp/main" URL="http://127.0.0.1:$PORT" "$top/tmp/run"
echo passed
