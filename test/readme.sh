#!/bin/sh
# Runs the commands in README.md's `console` blocks, in order. Each has to print just what's shown.
set -u

project=$(cd "$(dirname "$0")/.." && pwd)
mkdir examples tmp
cp "$project/examples/insurer.schedule" examples/
ln -s "$PROGRAM" tmp/main

sed -n '/^```console$/,/^```$/p' "$project/README.md" | grep -v '^```' > shown || exit 1
sed -n 's/^\$ //p' shown | while IFS= read -r command; do
  printf '$ %s\n' "$command"
  eval "$command" 2>&1 < /dev/null
done > printed

diff shown printed
