#!/bin/sh
# Run this from the project's top. It's too slow for the gate.
set -e
stet build bench/split_plot.stet -o tmp/split_plot
tmp/split_plot
