#!/bin/sh
# A program has to be released however little of the package it uses. Each of these makes one call.
set -e

package=$PWD
folder=$(mktemp -d)
trap 'rm -rf "$folder"' EXIT

stet new "$folder/tool" tool empty
cd "$folder/tool"
stet add "$package" leaflet/linesteps

failures=0

# Releases a program that has the lines in $given and then prints $1. It has to print $2.
releases() {
  cat > src/main.stet <<END
import leaflet/linesteps

fn main() {
  $given
  answer = $1
  Console.print("{answer}")
}
END

  if ! stet release > "$folder/log" 2>&1; then
    cat "$folder/log"
    echo "FAILED: $1 isn't released"
    failures=$((failures + 1))
  elif [ "$(out/main)" != "$2" ]; then
    echo "FAILED: $1 is $(out/main), and not $2"
    failures=$((failures + 1))
  fi
}

text='text = linesteps.Steps.of([u32(90), 40].map(width => linesteps.Word { width, after: :space(3) }))'

given=$text
releases 'text.bytes.map(byte => Int(byte))' '[1, 1, 133, 1, 84]'
releases 'text.list().map(step => (step.lines, step.width))' '[(1, 133), (2, 90)]'
releases 'text.narrowest_for(1) else -1' 133

given="$text
  product = linesteps.Product { german: text, french: text, italian: text }"
releases 'product.narrowest_box(2).size' 90
releases 'product.least_width().size' 90
releases 'product.least_height().size' 1

[ $failures = 0 ]
