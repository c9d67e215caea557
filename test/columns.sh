#!/bin/sh
# Totals and averages a million lengths through the optimized package, as a list and packed, on one
# core and on four. The answers below were worked out separately, with Python's fractions.
set -e
folder=$(mktemp -d)
trap 'rm -rf "$folder"' EXIT
stet build bench/columns.stet -o "$folder/columns"
cat > "$folder/expected" <<'END'
steady total in mm: 1000000021/10
steady mean in mm: 1000000021/10000000
steady total in inches: 1000000021/254
steady mean in inches: 1000000021/254000000
noisy total in mm: 125000002776253/1250000
noisy mean in mm: 125000002776253/1250000000000
noisy total in inches: 125000002776253/31750000
noisy mean in inches: 125000002776253/31750000000000
END
for form in list packed; do
  for cores in 1 4; do
    STET_CORES=$cores "$folder/columns" 1000000 $form > "$folder/answers"
    diff "$folder/expected" "$folder/answers"
  done
done
