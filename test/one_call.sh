#!/bin/sh
# A program has to be released however little of the package it uses. What its release has to prove
# depends on the code that it reaches, so the package's own `stet prove` doesn't show that. This
# releases a program for each call, with only what that call needs, and one that makes no call.
set -e

package=$PWD
folder=$(mktemp -d)
trap 'rm -rf "$folder"' EXIT

stet new "$folder/tool" tool empty
cd "$folder/tool"
stet add "$package" leaflet/linesteps

failures=0
tried=

# Releases a program that has the lines in $given and then prints $1. It has to print $2.
releases() {
  tried="$tried $given $1"
  cat > src/main.stet <<END
import leaflet/linesteps

fn main() {
  $given
  answer = $1
  Console.print("{answer}")
}
END

  if ! stet release > "$folder/log" 2>&1; then
    cat "$folder/log"
    echo "FAILED: $1 isn't released"
    failures=$((failures + 1))
  elif [ "$(out/main)" != "$2" ]; then
    echo "FAILED: $1 is $(out/main), and not $2"
    failures=$((failures + 1))
  fi
}

given=
releases linesteps.max_words 536870912

made='linesteps.Steps.of([u32(90), 40].map(width => linesteps.Word { width, after: :space(3) }))'
loaded='linesteps.Steps.from_bytes([1, 1, 133, 1, 84])'

for text in "$made" "$loaded"; do
  given="steps = $text"
  releases 'steps.bytes.map(byte => Int(byte))' '[1, 1, 133, 1, 84]'
  releases 'steps.list().map(step => (step.lines, step.width))' '[(1, 133), (2, 90)]'
  releases 'steps.narrowest_for(1) else -1' 133
  releases 'steps.lines_at(132) else -1' 2

  given="$given
  product = linesteps.Product { german: steps, french: steps, italian: steps }"
  releases 'product.narrowest_box(2).size' 90
  releases 'product.least_width().size' 90
  releases 'product.least_height().size' 1
  releases 'product.lowest_box(132).size' 2
  releases 'product.fit(133, 1) is :fits(_)' true
  releases 'product.steps(:french).bytes.size' 5
done

# These need no text.
given='split = linesteps.Split.best([], 100) catch e { return Console.print("{e}") }'
releases split.height 'the row has no products'
given='split = linesteps.TileSplit.best([], 100) catch e { return Console.print("{e}") }'
releases split.height 'the row has no tiles'

given='tile = linesteps.Tile.new([], linesteps.Frame { fixed_height: 90, min_width: 50 })'
releases tile.blocks.size 0
releases 'tile.narrowest_box(90).size' 50
releases 'tile.least_width().size' 50
releases 'tile.least_height().size' 90
releases 'tile.lowest_box(50).size' 90
releases 'tile.fit(50, 90) is :fits(_)' true

# A call that's added to the package needs a program here too.
types=$(sed -n 's/^pub type \([A-Za-z]*\) =.*/\1/p' "$package/linesteps.stet" | paste -s -d '|' -)
calls=$(sed -n -E "s/^pub (inline |simd )?fn (($types)\.[a-z_]+).*/\2/p" "$package"/*.stet)
[ -n "$calls" ]
for call in $calls; do
  if ! echo "$tried" | grep -q -i -F "$call("; then
    echo "FAILED: no program calls $call"
    failures=$((failures + 1))
  fi
done

[ $failures = 0 ]
