#!/bin/sh
# Only an optimized build shows how much time and memory a large study takes. These share one script,
# since separate ones would run side by side and slow each other down.
set -e
for name in twenty_switches blends memory; do
  stet build bench/$name.stet -o tmp/$name
done

tmp/twenty_switches
tmp/blends

# The peak is read from /proc, which only Linux has. On several cores, it would vary with how far the
# starts happen to overlap.
[ -r /proc/self/status ] || exit 0
for study in wide_model long_sheet many_starts; do
  STET_CORES=1 tmp/memory $study
done
