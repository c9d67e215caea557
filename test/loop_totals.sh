#!/bin/sh
# Runs loops with a great many totals through the optimized package, on four cores. The program
# fails if it peaks at 200 MB. The answers below were worked out separately, with Python.
set -e
folder=$(mktemp -d)
trap 'rm -rf "$folder"' EXIT
stet build bench/loop_totals.stet -o "$folder/loop_totals"

# The first argument is the answer, and the rest are the program's.
check() {
  expected=$1
  shift
  STET_CORES=4 "$folder/loop_totals" "$@" > "$folder/answer"
  echo "$expected" | diff - "$folder/answer"
}

check 46.00 histogram 2000 100000 0
check 49.00 histogram 2000 100000 1999
check 81.00 histogram 2000 200000 0
check 4996590.83 sums 2000 500000 0
check 4996590.83 sums 2000 500000 1999

# Nor does the memory grow with the totals or the rows, however many stretches they make.
for kind in sums broken; do
  check 39975034.72 $kind 20 4000000 0
  check 9991587.25 $kind 200 1000000 0
  check 1996649.06 $kind 2000 200000 0
  check 499101.36 $kind 9000 50000 0
done
