#!/bin/sh
# Runs each program in README.md, and compares what it prints with the text block that follows it.
set -eu

# Prints the nth block of one kind.
block() {
  awk -v fence="\`\`\`$1" -v n="$2" '/^```/ { inside = ($0 == fence && ++seen == n); next } inside' README.md
}

mkdir -p tmp/readme
trap 'rm -r tmp/readme' EXIT
count=$(grep -c '^```stet$' README.md)
for n in $(seq "$count"); do
  # Inside its own folder, the package has no scope.
  block stet "$n" | sed 's|^import boxes/snug|import snug|' > "tmp/readme/example_$n.stet"
  stet run "tmp/readme/example_$n.stet" > tmp/readme/printed.txt
  block text "$n" | diff - tmp/readme/printed.txt
done
