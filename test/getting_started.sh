#!/bin/sh
# Follows README.md's first example from an empty folder, and expects exactly the output it shows.
set -eu

package=$PWD
scratch=$(mktemp -d)
trap 'rm -rf "$scratch"' EXIT

# Prints one of README.md's code blocks. They're counted from 1.
block() {
  awk -v wanted="$1" '/^```/ { fences++; next } fences == 2 * wanted - 1' "$package/README.md"
}

mkdir "$scratch/report"
cd "$scratch/report"
eval "$(block 1 | sed 's|PATH/TO/formulas|"$package"|')"
block 2 > src/main.stet
eval "$(block 3)" > ../printed
test -s ../printed
block 4 | diff - ../printed
