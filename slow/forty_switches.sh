#!/bin/sh
# Run this from the project's top. It's too slow for the gate.
set -e
stet build bench/memory.stet -o tmp/memory
report=$(STET_CORES=4 tmp/memory forty_switches) || { echo "$report"; exit 1; }
echo "$report" | grep 'a score of 204.456'
