#!/bin/sh
# Adds the library to a new project, as a user would, and runs the example there.
set -eu

library=$(cd "$(dirname "$0")/.." && pwd)
scratch=$(mktemp -d)
trap 'rm -rf "$scratch"' EXIT

stet new "$scratch/founder" tool empty > /dev/null
cd "$scratch/founder"
stet add "$library" acme/waterfall
sed 's|^import waterfall|import acme/waterfall|' "$library/examples/offers.stet" > src/main.stet
stet run src/main.stet > printed

diff - printed <<'END'
At 900000.00: Ada gets 0.00, Harbor gets 900000.00
At 3000000.00: Ada gets 2000000.00, Harbor gets 1000000.00
At 8000000.00: Ada gets 5850000.00, Harbor gets 1950000.00
END
