#!/bin/sh
# Runs the built benchmark at the size that README.md quotes, with a step for each column of numbers.
set -eu

folder=$(mktemp -d)
trap 'rm -rf "$folder"' EXIT
stet build bench/main.stet -o "$folder/bench"

"$folder/bench" 100000 20 1000000 rounded > "$folder/rounded"
cat "$folder/rounded"
grep -q "^0 numbers aren't written as multiples" "$folder/rounded"
grep -q "^the worst pair's distance is 0\.0[0-4]" "$folder/rounded"
