#!/bin/sh
# Works through the two million rows of bench/archive.stet as a list and packed. The answers below
# are those of the package as it was before it was tuned.
set -e
folder=$(mktemp -d)
trap 'rm -rf "$folder"' EXIT
stet build bench/archive.stet -o "$folder/archive"
cat > "$folder/expected" <<'END'
quantities: 6000000
at 20 by product: -897731455300445043
at 20 by quotient: 1575116821430059573
total error: 131217219273258611/225000000000000
worst error: 315244407721/156250000000
out of tolerance: 600883
one at a time: 4465180068159199470
END
for form in list packed; do
  "$folder/archive" 2000000 1 $form > "$folder/answers"
  diff "$folder/expected" "$folder/answers"
done
