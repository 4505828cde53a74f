#!/bin/sh
# Only an optimized build shows whether a large study is planned within 10 seconds. These share one
# script, since separate ones would run side by side and slow each other down.
set -e
for name in twenty_switches blends; do
  stet build bench/$name.stet -o tmp/$name
  tmp/$name
done
