#!/bin/sh
# Runs a million rows through the optimized package. The lengths below were worked out separately,
# with Python's fractions. While the units stay the same, each factor is computed only once. When
# they alternate, it's once for each group of rows, on any number of cores.
set -e
folder=$(mktemp -d)
trap 'rm -rf "$folder"' EXIT
stet build bench/main.stet -o "$folder/bench"
"$folder/bench" 1000000 > "$folder/answers"
diff - "$folder/answers" <<'END'
metric, last: 507975804882787/5000000000
metric, total: 19353396807/625000000
metric, factors: 5
inch, last: 1984153496692563/19531250000
inch, total: 357453284711/4882812500
inch, factors: 7
alternating, last: 1984153496692563/19531250000
alternating, total: 153338962737367/2500000000000
alternating, factors: 3013
END
