#!/bin/sh
# Runs test/run.stet with 50 events in each of its 100,000 timers. Start it from the project's top.
set -e
FULL_TIMERS=100000 stet test --scripts --only run.stet --script-env FULL_TIMERS --script-limit 3600 -v
