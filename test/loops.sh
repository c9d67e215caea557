#!/bin/sh
# Runs loops and batches of many shapes through the optimized package. The program fails if one is
# much slower than taking its rows one at a time, or has another answer. It gets one core, so that
# no other can make up for work that's wasted.
set -e
folder=$(mktemp -d)
trap 'rm -rf "$folder"' EXIT
stet build bench/loops.stet -o "$folder/loops"
STET_CORES=1 "$folder/loops" 0 100
