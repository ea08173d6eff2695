#!/bin/sh
# Thins long paths against the clock. It builds the program first, since a .stet script in test/ runs
# without optimizing, which takes ten times as long.
set -eu

work=$(mktemp -d)
trap 'rm -rf "$work"' EXIT
stet build bench/long_thinning.stet -o "$work/long_thinning"
"$work/long_thinning"
