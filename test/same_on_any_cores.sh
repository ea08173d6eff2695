#!/bin/sh
# Compares the answers that real threads give with those of one core. `stet test` runs parallel loops
# in order, and the proofs assume that the order doesn't matter.
set -eu

# A program starts no more threads than it has processors, whatever STET_CORES says.
if [ "$(nproc 2> /dev/null || echo unknown)" = 1 ]; then
  echo "there's only one processor" > "$SKIP_FILE"
  exit 0
fi

work=$(mktemp -d)
trap 'rm -rf "$work"' EXIT
stet build test/answers.stet -o "$work/answers"

STET_CORES=1 "$work/answers" > "$work/one"
test "$(grep -c '^path through' "$work/one")" -eq 8
test "$(grep -c '^no path' "$work/one")" -eq 2
test "$(grep -c ' legs: ' "$work/one")" -eq 3

for cores in 2 3 4 256; do
  echo "comparing up to $cores cores with 1"
  STET_CORES=$cores "$work/answers" > "$work/several"
  diff "$work/one" "$work/several"
done
