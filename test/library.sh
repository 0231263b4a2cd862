#!/bin/sh
# Adds the library to a new project, as a caller would, and runs README.md's example there.
set -eu

library=$(cd "$(dirname "$0")/.." && pwd)
stet new caller tool empty
cd caller
stet add "$library" pampas/cattle_sale
sed -n '/^```stet$/,/^```$/p' "$library/README.md" | grep -v '^```' > src/main.stet
[ "$(stet run src/main.stet)" = '2027-02-06 25569200.00' ]
