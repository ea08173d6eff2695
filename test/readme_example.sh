#!/bin/sh
# Runs README.md's first example in a new project, as the README says to, and compares what it prints.
set -eu

package=$PWD
first_block() { awk -v fence="\`\`\`$1" 'inside && /^```/ { exit } inside; $0 == fence { inside = 1 }' "$package/README.md"; }

work=$(mktemp -d)
trap 'rm -rf "$work"' EXIT
cd "$work"
stet new walk tool empty
cd walk
stet add "$package" wildlife/collar
first_block stet > src/main.stet
stet run > "$work/printed"
first_block text | diff - "$work/printed"
