#!/bin/sh
# Follows the README's steps from an empty folder, and checks that each of its examples prints what
# it says. The commands, the examples and their output all come from the README itself.
set -e

export LINESTEPS="$PWD"
readme=$PWD/README.md
folder=$(mktemp -d)
trap 'rm -rf "$folder"' EXIT
cd "$folder"

# Prints the README's block number $2 of those in the language $1.
block() {
  awk -v fence="\`\`\`$1" -v wanted="$2" '
    $0 == "```" { inside = 0 }
    inside { print }
    $0 == fence { inside = ++count == wanted }
  ' "$readme"
}

eval "$(block sh 1)"

count=$(grep -c '^```stet$' "$readme")
for number in $(seq "$count"); do
  block stet "$number" > src/main.stet
  sed -n 's|.*Console\.print.*  // ||p' src/main.stet > "$folder/said"
  [ -s "$folder/said" ]
  eval "$(block sh 2)" > "$folder/printed"
  diff "$folder/said" "$folder/printed"
  if [ "$number" = 1 ]; then block text 1 | diff - "$folder/printed"; fi
done
