#!/bin/sh
# Works through the two million rows of bench/archive.stet once. The answers below are those of the
# package as it was before it was tuned.
set -e
folder=$(mktemp -d)
trap 'rm -rf "$folder"' EXIT
stet build bench/archive.stet -o "$folder/archive"
"$folder/archive" 2000000 1 > "$folder/answers"
diff - "$folder/answers" <<'END'
quantities: 6000000
at 20 by product: -897731455300445043
at 20 by quotient: 1575116821430059573
total error: 131217219273258611/225000000000000
worst error: 315244407721/156250000000
out of tolerance: 600883
one at a time: 4465180068159199470
END
