#!/bin/sh
# Adds the package to a new project, and runs and proves the README's example there. An importer
# proves some of the package's claims again, and that can fail even though they pass here.
set -eu

package=$PWD
work=$(mktemp -d)
trap 'rm -rf "$work"' EXIT

# Prints the README's block of this kind.
block() { sed -n "/^\`\`\`$1\$/,/^\`\`\`\$/p" "$package/README.md" | grep -v '^```'; }

stet new "$work/helpline" tool empty
cd "$work/helpline"
stet add "$package" acme/pausable
rm -f src/main.tests
block stet > src/main.stet
block text > "$work/expected"

stet run src/main.stet > "$work/printed"
diff "$work/expected" "$work/printed"
stet prove --thorough
