#!/bin/sh
# Runs the built benchmark, which fails on a shortfall, at the size that README.md quotes, with and
# without declared columns. Then it checks that the number of cores doesn't change the rows.
set -eu

folder=$(mktemp -d)
trap 'rm -rf "$folder"' EXIT
stet build bench/main.stet -o "$folder/bench"

"$folder/bench" 100000 20 1000000 > "$folder/large"
cat "$folder/large"
grep -q "^the worst pair's distance is 0\.0[0-4]" "$folder/large"

# A seed's rows should only change on purpose.
grep -q "fingerprint is 7b0de9296c00e905" "$folder/large"

"$folder/bench" 100000 20 1000000 declared > "$folder/declared"
cat "$folder/declared"
grep -q "^the worst gap's distance is 0\.0[0-4]" "$folder/declared"
grep -q "fingerprint is 4a5e74cfde32bb24" "$folder/declared"

for cores in 1 4; do
  STET_CORES=$cores "$folder/bench" 5000 9 30000 | grep fingerprint > "$folder/on_$cores"
  STET_CORES=$cores "$folder/bench" 5000 9 30000 declared | grep fingerprint >> "$folder/on_$cores"
  STET_CORES=$cores "$folder/bench" 5000 9 30000 declared rounded |
    grep fingerprint >> "$folder/on_$cores"
done

cmp "$folder/on_1" "$folder/on_4"
