#!/bin/sh
# Only an optimized build shows whether a large guarded study is planned within 10 seconds.
set -e
stet build bench/twenty_switches.stet -o tmp/twenty_switches
tmp/twenty_switches
