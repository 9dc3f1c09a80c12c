#!/bin/sh
# Runs the commands in README.md's console blocks, and checks that they print what it shows.
set -eu
project=$(dirname "$0")/..
cp -R "$project/example" example
mkdir tmp
ln -s "$PROGRAM" tmp/main

sed -n '/^```console$/,/^```$/p' "$project/README.md" | grep -v '^```' > shown
grep '^\$ ' shown > commands
while IFS= read -r line; do
  printf '%s\n' "$line"
  sh -c "${line#??}" 2>&1
done < commands > printed

# The CSV files have a byte-order mark and CR LF, which a terminal doesn't show.
mark=$(printf '\357\273\277')
tr -d '\r' < printed | sed "s/^$mark//" | diff shown -
