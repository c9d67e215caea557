#!/bin/sh
# Corrects, rounds and sums a million rows through the optimized package. The answers below were
# worked out separately, with Python's fractions.
set -e
folder=$(mktemp -d)
trap 'rm -rf "$folder"' EXIT
stet build bench/certificate.stet -o "$folder/certificate"
"$folder/certificate" 1000000 > "$folder/answers"
diff - "$folder/answers" <<'END'
total, as a list: 100000001664218.069 nm
total, packed: 100000001664218.069 nm
last length: 99988666.885 nm
last uncertainty: 11333.200 nm
END
