#!/bin/sh
# Settles README.md's first example with the built program, and expects the statement that it shows.
set -eu

readme="$(dirname "$0")/../README.md"
block() { sed -n '/^```'"$1"'$/,/^```$/p' "$readme" | grep -v '^```'; }

block json > contract.json
block csv > tickets.csv
block text > expected
"$PROGRAM" contract.json tickets.csv > statement
diff expected statement
