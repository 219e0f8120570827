#!/bin/sh
# Does what README.md tells a newcomer to. `stet add` proves the store's generic functions for any
# closure, and `stet prove` only for the package's own, so this can fail although the gate passes.
set -eu

package=$(cd "$(dirname "$0")/.." && pwd)
project=$(mktemp -d)
trap 'rm -rf "$project"' EXIT

cd "$project"
stet new . tool empty >/dev/null
stet add "$package" dance/onerun

# Prints README.md's one block of code in a language.
block() { sed -n "/^\`\`\`$1\$/,/^\`\`\`\$/p" "$package/README.md" | sed '1d;$d'; }

block stet >src/main.stet
stet run >printed.txt
block text | diff - printed.txt
