#!/bin/sh
# Runs each program in README.md as a user would, and checks that it prints the lines shown after it.
set -eu

package=$PWD
folder=$(mktemp -d)
trap 'rm -rf "$folder"' EXIT
cd "$folder"

awk '
  /^```stet$/ { file = "program_" ++count; next }
  /^```text$/ { file = "shown_" count; next }
  /^```$/ { file = "" }
  file != "" { print > file }
' "$package/README.md"

stet new project tool empty
cd project
stet add "$package" local/lookalike
cp "$package/demo/bookings.csv" src/

for program in ../program_*; do
  cp "$program" src/main.stet
  stet run > printed
  while IFS= read -r line; do
    grep -qxF -- "$line" printed || { echo "it never printed: $line"; exit 1; }
  done < "../shown_${program##*_}"
done
