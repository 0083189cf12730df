#!/bin/sh
# Uses the library as a city's own program would: adds it to a new project, and runs the README's
# example there.
set -eu

library=$(cd "$(dirname "$0")/.." && pwd)
scratch=$(mktemp -d)
trap 'rm -rf "$scratch"' EXIT
cd "$scratch"

stet new . tool empty > /dev/null
stet add "$library" city/mural

# The example is the indented block of the README that begins with an import.
awk '/^    import /{ inside = 1 } inside && /^[^ ]/{ exit } inside { print substr($0, 5) }' \
  "$library/README.md" > src/main.stet
cp "$library/examples/rates.json" .
stet needs --fix > /dev/null

# 560 sq ft of brick, from the scissor lift for 7 days.
expected='5 cans of paint, $10948.85 in all'
actual=$(stet run src/main.stet)
[ "$actual" = "$expected" ] || { echo "expected '$expected', but got '$actual'"; exit 1; }
grep -qxF "    $actual" "$library/README.md" || { echo "the README doesn't show '$actual'"; exit 1; }
