#!/bin/sh
# Sums up a million rows of several probes through the optimized package, on one core and on four.
# The program fails if a loop is much slower than taking its rows one at a time. The answers below
# were worked out separately, with Python's fractions.
set -e
folder=$(mktemp -d)
trap 'rm -rf "$folder"' EXIT
stet build bench/probes.stet -o "$folder/probes"
cat > "$folder/expected" <<'END'
eight probes, highest: 5
eight probes, lowest: -5
eight probes, last: 483/100
eight probes, count: 500174
no counts, highest: 5
no counts, lowest: -5
no counts, last: 483/100
no counts, count: 0
compared with the last, highest: 5
compared with the last, lowest: -5
compared with the last, last: 483/100
compared with the last, count: 525128
a unit for each row, highest: 5
a unit for each row, lowest: -5
a unit for each row, last: 483/100
a unit for each row, count: 500174
four probes, highest: 5
four probes, lowest: -5
four probes, last: 473/100
four probes, count: 499897
END
for cores in 1 4; do
  STET_CORES=$cores "$folder/probes" > "$folder/answers"
  diff "$folder/expected" "$folder/answers"
done
