#!/bin/sh
# Runs each of the README's examples, and compares what it prints with what's shown below it.
set -eu

mkdir -p tmp
work=$(mktemp -d tmp/readme_XXXXXX)
trap 'rm -rf "$work"' EXIT

# Prints one of the README's blocks, given its kind and its number among those.
block() {
  awk -v kind="$1" -v number="$2" '
    /^```/ { inside = $0 == "```" kind && ++seen == number; next }
    inside' README.md
}

for example in 1 2 3; do
  block stet $example | sed 's|^import acme/pausable$|import pausable|' > "$work/main.stet"
  block text $example > "$work/expected"
  stet run "$work/main.stet" > "$work/printed"
  diff "$work/expected" "$work/printed"
done
