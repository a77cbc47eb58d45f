# linesteps
This is a Stet package for a leaflet editor that has to fit German, French and Italian into one layout. You give it each text's word widths and permitted breaks once. It finds the few widths at which the text loses a line, which are its *steps*, and packs them into a byte or two each.

From the steps it gives line counts, the narrowest box for a height and the best split of a row between products, without wrapping the text again. That's fast enough to follow a divider as it's dragged. It does the same for whole tiles, which have several blocks of text, a picture and padding.

Its line counts, fits and splits are [proved right](#whats-proved-and-whats-tested) for every text and size. Read the [limits and warnings](#limits-and-warnings) before you rely on it.

## Getting started
You need `stet` on your PATH. Set the shell variable `LINESTEPS` to the full path of the folder that this README is in. Then go to an empty folder, and run these commands to make a program and add the package to it.

```sh
stet new editor tool empty
cd editor
stet add "$LINESTEPS" leaflet/linesteps
```

Replace the contents of src/main.stet with this example. It asks how a cheese's three texts fit a box, and then splits a row between the cheese and a milk.

```stet
import leaflet/linesteps { Product, Split, Steps, Word }

// Words of these widths, with a space of 3 between them.
fn text(widths: [u32]) -> Steps { Steps.of(widths.map(width => Word { width, after: :space(3) })) }

fn main() {
  cheese = Product {
    german: text([90, 40]),
    french: text([60, 20, 80]),
    italian: text([50, 50, 50]),
    line_height: 12,
  }

  box = cheese.narrowest_box(24)
  Console.print("{box.size} wide, set by {box.language.title}")  // 103 wide, set by Italian

  if cheese.fit(100, 24) is :too_low(limit) {
    Console.print("{limit.language.title} needs {limit.size}")  // Italian needs 36
  }

  milk = Product { german: text([45]), french: text([30]), italian: text([40]), line_height: 12 }
  split = Split.best([cheese, milk], 160)
  Console.print("{split.height} high, {split.shares.map(share => share.width)}")  // 24 high, [109, 51]
}
```

Run it.

```sh
stet run
```

It prints these lines.

```text
103 wide, set by Italian
Italian needs 36
24 high, [109, 51]
```

The other examples below run in the same way, and print what their comments show. demo/main.stet starts from real sentences, with hyphens and prices. In the package's folder, build and run it with `stet build demo/main.stet -o tmp/demo && tmp/demo`.

## Texts
A `Word` is a word, or a part of one, with its width in any integer unit and the break that comes after it.

| Break | May the line end here? | Its width counts |
|-|-|-|
| `:space(width)` | Yes. Use `:space(0)` after a dash that's always printed | if the line goes on |
| `:hyphen(width)` | Yes | if the line ends here |
| `:no_break(width)` | No | always |
| `:newline` | It has to | |

Each line ends at the last permitted break that fits. The package doesn't measure, hyphenate or draw. A product's box is that of its text alone, so use a tile for padding, gutters and pictures.

## Tiles
A `Tile` is a stack of blocks in a `Frame`, and each block is a `Product`. In one language, its height is the frame's fixed height plus that language's blocks, each filled at the tile's width less the padding on both sides. The tile is as high as its tallest language.

```stet
import leaflet/linesteps { Frame, Product, Steps, Tile, TileSplit, Word }

fn text(widths: [u32]) -> Steps { Steps.of(widths.map(width => Word { width, after: :space(3) })) }

fn block(line_height: u32, german: [u32], french: [u32], italian: [u32]) -> Product {
  Product { german: text(german), french: text(french), italian: text(italian), line_height }
}

fn main() {
  title = block(14, [50, 40], [60], [30, 20])
  description = block(10, [30, 30], [40, 30, 40, 30], [35, 35, 35])
  cheese = Tile([title, description], Frame { fixed_height: 40, padding: 5 })

  if cheese.fit(69, 500) is :too_narrow(limit) {
    Console.print("{limit.cause} needs {limit.size}")  // the French text of block 0 needs 70
  }

  frame = Frame { fixed_height: 40, padding: 5, min_width: 60, max_width: 70 }
  milk = Tile([block(10, [45], [30], [20, 20])], frame)

  split = TileSplit.best([cheese, milk], 210, gutter: 8)
  Console.print("{split.shares.map(share => share.width)}")  // [132, 70]
  Console.print("{split.height} high, set by {split.cause}")  // 74 high, set by the French text

  // On a grid of 16, the milk begins at 144.
  on_grid = TileSplit.best([cheese, milk], 210, gutter: 8, grid_step: 16)
  Console.print("{on_grid.shares.map(share => share.width)}")  // [136, 66]
}
```

A frame's minimum and maximum include the padding. Unless they're given, there's no maximum and its other sizes are 0. Each of a tile's limits has a size and a `Cause`:

| Cause | What sets the size |
|-|-|
| `:frame` | The tile would need that size without any text |
| `:text(language)` | That language's blocks together |
| `:word(language, block)` | A word that needs that width at any height. `block` is the index of the language's first block that needs so much |

## Grids
Give a row of tiles a `grid_step`, and its dividers move to grid lines where they can, to line up with those of other rows. Grid lines are at the multiples of the step, counted from the row's left edge. A step of 0, or none, means no grid. A divider's position is the left edge of the tile after it, so its gutter lies just before it.

The row is split or refused as it is without a grid. Then each divider moves to its nearest line, or to the left one if it's halfway. Gutters keep their width, and the row's two ends stay where they are.

**A grid never makes a row higher, or gives a tile a width that it can't have.** If the nearest lines would, a divider may take the line on its other side, or stay where it is. Of the placings in which every tile fits, one with the most dividers on the grid is taken. Among those, the dividers choose from left to right: the nearest line, then the other line, then staying. None moves by a whole step, so one that's on a line already stays there.

Each share has its tile's new width, and its height there. The split names the same tile and cause as without a grid. If that's a text which is now lower than the row, it names the text that lacks the most width from its new share.

## Calls
| Call | What it gives |
|-|-|
| `Steps.of(words)` | A text's steps. Make them again when the text or its font changes |
| `steps.lines_at(width)` | The line count, or none if a word would stick out |
| `steps.narrowest_for(lines)` | The least width for at most that many lines, or none if there isn't one |
| `steps.list()` | Each critical width and its line count, to snap a divider to |
| `steps.bytes`, `Steps.from_bytes(bytes)` | The packed form, to save and load. format.stet describes it. There's no checksum |
| `product.fit(width, height)` | `:fits`, `:too_low` or `:too_narrow`, each with the language that sets the limit and the size that it needs |
| `product.narrowest_box(height)` | The least width for all three languages, and which one sets it. Fails with `TooLow` |
| `product.lowest_box(width)` | The same for the height. Fails with `TooNarrow` |
| `product.least_width()`, `product.least_height()` | The sizes below which no box will do |
| `Split.best(products, width)` | The widths that make a row lowest, and the text that sets its height: the product at `limiting`, in `language`. Fails with `NoSplit` |
| `Tile(blocks, frame)` | A tile. Make it again when a block or the frame changes. Fails with `NoTile` if its least width is above its maximum, or its height could overflow |
| `tile.fit(width, height)` | `:fits`, `:too_low` or `:too_narrow`, each with its limit, or `:too_wide` with the maximum |
| `tile.narrowest_box(height)`, `tile.lowest_box(width)` | As for a product. They fail with `TileTooLow` and `WrongWidth` |
| `tile.least_width()`, `tile.least_height()` | As for a product. The least height is that at the maximum width |
| `TileSplit.best(tiles, width, gutter, grid_step)` | The widths that make a row lowest, and what sets its height: the tile at `limiting`, by `cause`. The gutter and the grid step are 0 unless they're given. Fails with `NoTileSplit` if the row is empty, too narrow or too wide |

## Speed
bench/day/main.stet times a day's work on 2,000 products in hundredths of a point: 36,000 texts are packed, 6,000 are saved and loaded, and a divider is dragged through 400,000 positions. On one x86-64 core that takes 66 ms, of which 34 are packing, and the whole program needs 2.4 MB.

bench/main.stet times single calls, on texts of 10 to 60 syllables in tenths of a point. A text there averages 30 steps in 42 bytes.

| Packing a text | A line count | A box's fit | The narrowest box | A split of four |
|-|-|-|-|-|
| 0.6 µs | 4 ns | 9 ns | 5 ns | 140 ns |

Its tiles have three blocks: such a text, a title and a line of small print.

| Making a tile | A tile's fit | Its narrowest box | A split of four tiles |
|-|-|-|-|
| 4 µs | 55 ns | 95 ns | 2 µs |

A grid adds about a fifth to a split's time. A row of 100,000 such tiles is split in under a second, with or without one.

A tile keeps its blocks, and a table with 16 bytes for each of their steps. So a fit or a split stays fast however many blocks there are, though `narrowest_box` looks through them for one to name.

In memory, a text takes 96 bytes and its packed ones. If it can run to 32 lines or more, or its unit is very fine, it also takes up to 4 bytes for each line or 16 for each step.

## What's proved, and what's tested
These six promises are proved of the code that ships, for every text, width and height.

1. **Every line count is right.** It's what filling lines word by word gives, at every integer width. There's no count exactly when that leaves something sticking out of the box.
2. **A box is said to fit exactly when all three languages fit.** For a tile, the frame has to allow the width, and each language's blocks have to fit together with the padding and the fixed height.
3. **The narrowest box is exact.** It fits, and a box that's one unit narrower doesn't.
4. **A split is as low as it can be.** Its shares and any gutters add up to the row's width, each product or tile fits its share, and no other split is lower. A grid doesn't change that.
5. **Saved steps always load,** and then give the same answers.
6. **No call in the table of calls can crash or hang,** whatever bytes were loaded. The three exceptions are under [Limits and warnings](#limits-and-warnings).

Filling word by word is defined in filling.stet, and the rule for grids in placing.stet. Both are short and worth reading, since the proofs show only that the package agrees with them. The rules that relate several calls are in proved.stet.

### What's only tested
- Tests check which fault a `Damaged` names and at which byte, the words of each message, and the languages' names.
- They check that the format is the same as in earlier versions, that numbers are saved as short as they can be, and that loading takes memory only in proportion to the bytes.
- test/one_call.sh checks that a program can be released whichever calls it uses, by releasing one for each call.
- test/readme.sh checks that the steps and examples on this page run as shown.

The tests also compare the package with the plain versions in plain.tests, which fill lines word by word, try every split of small rows, deal spare width a unit at a time and try every placing of the dividers. Speed is neither proved nor tested, and is measured by the programs in bench/.

### The finer points that are proved
**Texts.** A text fits a number of lines at the width that `narrowest_for` gives, and at no narrower one. That gives none only if no width will do. A wider box never takes more lines, and `list` has exactly the widths at which the count changes.

If a text has a count, no word is wider than the box, the lines together have room for all the words, and each newline has a line. A box that's as wide as all the words and spaces is never refused.

**Saved bytes.** Bytes load exactly when they're in the format that packed.stet defines, so saved steps that are cut short or have more after them are refused. A text's table of lines has at most four entries for each byte, even if a few bytes stand for millions of lines.

**A product's boxes.** The language that a narrowest box names doesn't fit one that's a unit narrower. The lowest box's height is enough for all three languages, and just enough for the one that's named. Either box is refused exactly when none will do. A refusal, `least_width` and `least_height` name the language that needs the most, or the first in a tie, and the size that it needs.

**Rows of products.** A row that has products is refused only if no split fits. Each product gets its narrowest box and an even part of what's left, and its share names its tallest language.

The text that's named for the row is as high as the row, and lacks the most width to fit a lower one. It's never one that the row's spare width could make lower, if there's another that it couldn't.

**Tiles.** A box fits exactly when it's at least as wide as the narrowest box for its height, and no wider than the maximum. No block then runs into the padding or the fixed height. The narrowest and the lowest box are refused exactly when no box will do, and the refusal gives the least height, the least width or the maximum.

Each limit is just enough. It names the frame exactly when the tile would need that size without any text, and otherwise the first language that needs it. Where a word of that language needs the width, it names the first block that has one.

Making a tile is refused if its least width is above its maximum, with that limit. Otherwise it's refused only if a language's height would overflow at the least width that its words allow.

**Rows of tiles.** A row that has tiles is refused only if no split fits, and the refusal has each tile's least width, or the widest row that they can fill. Each share has its tile's height and what sets it. A text that's named is as high as the row. It's never one that the row's spare width could make lower, within its tile's maximum, if there's another that it couldn't.

Without a grid, each tile gets its narrowest box and an even part of what's left, up to its maximum. Odd units go to the first tiles that can take them. The split then names the first frame whose fixed height alone is the row's height. If there's none, it names the text that lacks the most width to fit a lower row.

Any product can be made a tile with an empty frame, which fits the same boxes. With no gutter and no grid, a row of those gets the same widths and heights as its products.

**Grids.** A grid doesn't change a row's height, or whether and how it's refused, and a step of 1 gives the same split as no grid. The same tile and cause are named, unless that's a text which is now lower than the row. Then it's the text that lacks the most width from its new share.

Each divider stays where it was or moves to a grid line, by less than a step. No other such placing in which every tile fits at the row's height has more dividers on the grid. If one has as many, the first divider that differs has an earlier choice in the one that's taken: its nearest line, then the other line, then staying. If every tile fits between the nearest lines at the row's height, every divider goes to its nearest line, or to the left one if it's halfway.

## Limits and warnings
**A divider often stays off the grid,** since the lowest split leaves little spare width. With the tiles of bench/main.stet and a step of 12 points, three rows in four have one that does.

**Saved steps have no checksum.** Damage such as a flipped bit often loads as other steps, and the answers are then wrong for the text.

**Choose a unit in which boxes are less than 65,535 wide,** such as hundredths of a point. Wider ones give the right answers too, but packing is ten times slower or more, and lookups up to five times. bench/odd/main.stet times those, and other unusual input.

**A very long paragraph is slow to pack.** A lookup stays fast however long the text is, but packing can take time in the square of a paragraph's length, and more so in fine units. With ordinary syllables in tenths of a point, 10,000 take 12 ms, 100,000 take a second and a million take half a minute. Other words can be far slower. One paragraph of 100,000 words, whose widths rise by 1 from 70, with spaces of 27, takes 30 to 45 seconds. As many random words in 65,536ths of a point take about a minute, which is the worst that's been measured at that length.

**If you take text from strangers, limit a paragraph's length yourself,** by counting the `Word`s between newlines before you call `Steps.of`. The package only requires that a text has at most 2^29 words, so that sums fit in 64 bits. In paragraphs of 1,000, both of those texts take about half a second or less.

**Three things can still crash a call.** Any call that allocates can run out of memory. `Steps.of` checks on every call that the text has at most 2^29 words, and panics if it has more. It also needs room on the stack for a recursion that's at most 30 calls deep.

**A release is refused if your code says `must not panic` and splits a row of tiles.** The same goes for other calls, such as making or loading steps, or splitting products. That line counts the package's own guards and calls of `panic`, and doesn't use the claims that rule them out. Instead, write `claim never panics` in your function that calls the package. Your release proves that, of your code and the package's together. You can also write `must only panic explicitly`, which covers only your own code.

```stet
must only panic explicitly

import leaflet/linesteps { Steps, Tile, TileSplit, Word }

fn pack(words: [Word]) -> Steps? {
  claim never panics except ["deep recursion"]

  if words.size > 1000 { none } else { Steps.of(words) }
}

fn widths(tiles: [Tile], width: Int) -> List<Int> {
  claim never panics

  TileSplit.best(tiles, width, gutter: 8, grid_step: 10).shares.map(share => share.width)
}

fn main() {
  if pack([]) is some(text) { Console.print("{text.bytes.size} bytes") }  // 3 bytes
  Console.print("{widths([Tile([]), Tile([])], 100)}")  // [42, 50]
}
```
