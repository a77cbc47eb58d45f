#!/bin/sh
# A program that imports the package has to prove the `proved require`s that it reaches, and with
# them some of the lemmas. It proves those for numbers of any size, so it can fail where the
# package's own `stet prove` passes. This proves two of the README's examples in such a program.
set -e

package=$PWD
folder=$(mktemp -d)
trap 'rm -rf "$folder"' EXIT

stet new "$folder/editor" tool empty
cd "$folder/editor"
stet add "$package" leaflet/linesteps
sed -n '/^import .*Frame/,/^```/p' "$package/README.md" | sed '$d' > src/main.stet
grep -q 'TileSplit.best' src/main.stet
stet prove --thorough

# An importer can claim that its calls never panic.
sed -n '/^must only panic explicitly/,/^```/p' "$package/README.md" | sed '$d' > src/main.stet
grep -q 'claim never panics' src/main.stet
stet release
[ "$(out/main)" = "$(sed -n 's|.*  // ||p' src/main.stet)" ]

# The README says that it can't have `must not panic` too.
sed 's/^must only panic explicitly/must not panic/' src/main.stet > "$folder/strict.stet"
mv "$folder/strict.stet" src/main.stet
if stet release > "$folder/log" 2>&1; then exit 1; fi
grep -q '`best` may panic' "$folder/log"
