#!/bin/sh
# A program that imports the package has to prove the `proved require`s that it reaches, and with
# them some of the lemmas. It proves those for numbers of any size, so it can fail where the
# package's own `stet prove` passes. This proves the README's example of tiles in such a program.
set -e

package=$PWD
folder=$(mktemp -d)
trap 'rm -rf "$folder"' EXIT

stet new "$folder/editor" tool empty
cd "$folder/editor"
stet add "$package" leaflet/linesteps
sed -n '/^import .*TileSplit/,/^```/p' "$package/README.md" | sed '$d' > src/main.stet
grep -q 'TileSplit.best' src/main.stet
stet prove --thorough
