#!/bin/sh
# Runs test/run.stet with 50 events in each of its 100,000 timers. Start it from the project's top.
# It takes about a quarter of an hour, and 2 GB of disk.
set -e
folder=$(mktemp -d)
trap 'rm -rf "$folder"' EXIT
stet build -o "$folder/main"
stet build test/run.stet -o "$folder/run"

cd "$folder"
export PORT="${PORT:-18080}"
PROGRAM="$folder/main" URL="http://127.0.0.1:$PORT" FULL_TIMERS=100000 ./run
