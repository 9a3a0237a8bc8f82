#!/bin/sh
# Adds the package to a new project, and runs and proves the README's examples there. An importer
# proves some of the package's claims again, and that can fail even though they pass here.
# It takes minutes, so the gate doesn't run it. Run it from the project's top.
set -eu

package=$PWD
work=$(mktemp -d)
trap 'rm -rf "$work"' EXIT

# Prints one of the README's blocks, given its kind and its number among those.
block() {
  awk -v kind="$1" -v number="$2" '
    /^```/ { inside = $0 == "```" kind && ++seen == number; next }
    inside' "$package/README.md"
}

stet new "$work/helpline" tool empty
cd "$work/helpline"
stet add "$package" acme/pausable
rm -f src/main.tests

for example in 1 2 3; do
  block stet $example > src/main.stet
  block text $example > "$work/expected"

  stet run src/main.stet > "$work/printed"
  diff "$work/expected" "$work/printed"
  stet prove --thorough
done
