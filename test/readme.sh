#!/bin/sh
# Runs each of README.md's examples in a new project, as a reader would. It has to print the block
# of text that follows it.
set -e
package=$(pwd)
folder=$(mktemp -d)
trap 'rm -rf "$folder"' EXIT
cd "$folder"
awk '
  /^```stet/ { file = "example" (++count) ".code"; next }
  /^```text/ { file = "example" count ".expected"; next }
  /^```/ { file = "" }
  file { print > file }
' "$package/README.md"

stet new caller tool empty
cd caller
stet add "$package" lab/gauge
for example in ../example*.code; do
  cp "$example" src/main.stet
  stet run > ../printed
  diff "${example%.code}.expected" ../printed
done
