// What the tests share, other than the plain versions in plain.tests.

import random
import ./plain { PlainProduct, PlainTile }
import ./product { Product }
import ./steps { Steps }
import ./tile { Cause, Frame, Tile, TileLimit }
import ./tile_row { TileSplit }
import ./words { Break, Word }

// ---- Worked examples

// A product whose texts have words of these widths, with a space of 1 between them.
pub fn of_widths(german: [u32], french: [u32], italian: [u32]) -> Product {
  Product {
    german: Steps.of(plain.spaced(german)),
    french: Steps.of(plain.spaced(french)),
    italian: Steps.of(plain.spaced(italian)),
  }
}

// A block whose texts have words of these widths, with a space of 3 between them.
pub fn block(line_height: u32, german: [u32], french: [u32], italian: [u32]) -> Product {
  Product { german: text(german), french: text(french), italian: text(italian), line_height }
}

fn text(widths: [u32]) -> Steps {
  Steps.of(widths.map(width => Word { width, after: :space(3) }))
}

// This and `milk` are the tiles of the README's example.
pub fn cheese(min_width: u32 = 0, max_width: u32? = none) -> Tile {
  title = block(14, [50, 40], [60], [30, 20])
  description = block(10, [30, 30], [40, 30, 40, 30], [35, 35, 35])
  Tile([title, description], Frame { fixed_height: 40, padding: 5, min_width, max_width })
}

pub fn milk() -> Tile {
  frame = Frame { fixed_height: 40, padding: 5, min_width: 60, max_width: 70 }
  Tile([block(10, [45], [30], [20, 20])], frame)
}

pub fn photo() -> Tile {
  Tile([], Frame { fixed_height: 90, min_width: 50, max_width: 50 })
}

pub fn poster() -> Tile { Tile([], Frame { fixed_height: 90, min_width: 50 }) }

// Each text is one line at the greatest width, and the greatest number of lines at width 0.
pub fn huge() -> Product {
  bytes: List<u8> = [1, 1, 0x80, 0x80, 0x80, 0x80, 0xfc, 0xff, 0xff, 0xff, 0x3f]
    + [0xff, 0xff, 0xff, 0xff, 0xf7, 0xff, 0xff, 0xff, 0x7f, 0xfd, 0xff, 0xff, 0xff, 0x01]
  steps = Steps.from_bytes(bytes) catch e { panic("{e}") }
  Product { german: steps, french: steps, italian: steps, line_height: u32.max_value() }
}

// Each text is one word of the greatest width.
pub fn widest() -> Product {
  bytes: List<u8> = [0, 1, 0x80, 0x80, 0x80, 0x80, 0xfc, 0xff, 0xff, 0xff, 0x3f]
  steps = Steps.from_bytes(bytes) catch e { panic("{e}") }
  Product { german: steps, french: steps, italian: steps }
}

// ---- Made-up input

// The units put the least width on each side of what the sweep can take. Some texts have ties, runs
// of tiny words, or hyphens and spaces that are wider than their words.
pub fn made_up_text(size: Size, edit rng: random.Rng) -> List<Word> {
  unit = [2, 30, 900, 2000, 5000, 9000, 20_000, 1 << 30][rng.below(8)]
  grain = [1, 1, unit / 2][rng.below(3)]
  widest_break = [unit / 8, unit / 8, unit, 3 * unit][rng.below(4)]
  newline_odds = [3, 20, 1000][rng.below(3)]
  tiny_run = rng.below(3) * size / 4
  tiny_from = rng.below(size + 1)
  List.filled_by(size, i => {
    scale = if tiny_from <= i < tiny_from + tiny_run { 50 } else { 1 }
    width = u32(rng.below(unit + 1) / scale / grain * grain)
    gap = u32(rng.below(widest_break + 1) / scale / grain * grain)
    after: Break = match rng.below(20) {
      0 => :no_break(gap)
      1..=9 => :hyphen(gap)
      else => if rng.below(newline_odds) == 0 { :newline } else { :space(gap) }
    }

    Word { width, after }
  })
}

// A row of products with such texts, and line heights of any size.
pub fn made_up_products(edit rng: random.Rng) -> List<Product> {
  List.filled_by(1 + rng.below(6), _ => {
    steps = List.filled_by(3, _ => Steps.of(made_up_text(rng.below(60), edit rng)))
    line_height = [u32(1), 7, 900, 1400, u32.max_value()][rng.below(5)]
    Product { german: steps[0], french: steps[1], italian: steps[2], line_height }
  })
}

// The sizes are small, so that the frame, the languages and the blocks often tie.
pub fn made_up_tile(edit rng: random.Rng) -> PlainTile {
  blocks = List.filled_by(rng.below(4), _ => PlainProduct {
    german: made_up_words(edit rng),
    french: made_up_words(edit rng),
    italian: made_up_words(edit rng),
    line_height: u32(1 + rng.below(3)),
  })

  frame = Frame {
    fixed_height: u32(rng.below(3) * rng.below(5)),
    padding: u32(rng.below(3)),
    min_width: u32(rng.below(2) * rng.below(14)),
    max_width: if rng.below(2) == 0 { none } else { u32(rng.below(25)) },
  }

  PlainTile { blocks, frame }
}

fn made_up_words(edit rng: random.Rng) -> List<Word> {
  breaks: [Break; 6] = [:space(1), :space(1), :space(0), :hyphen(2), :no_break(1), :newline]
  List.filled_by(rng.below(5), _ => Word { width: u32(rng.below(6)), after: breaks[rng.below(6)] })
}

pub fn made_up_tiles(size: Int, edit rng: random.Rng) -> List<PlainTile> {
  var row = List<PlainTile>()
  while row.size < size {
    // Twins make ties.
    tile = if row.size > 0 and rng.below(4) == 0 { copy row[0] } else { made_up_tile(edit rng) }
    if not tile.is_above_maximum(tile.least_width().size) { row.push(tile) }
  }

  row
}

// ---- Short forms of answers

pub fn tile_limit(cause: Cause, size: Int) -> TileLimit { TileLimit { cause, size } }

pub fn tile_widths(split: TileSplit) -> List<Int> { split.shares.map(share => share.width) }

// A split with a gutter of 8, as its widths, its height, and the tile and cause that set that.
pub fn outline(tiles: [Tile], width: Int, step: u32 = 0) -> (List<Int>, Int, Int, Cause) {
  split = TileSplit.best(tiles, width, 8, step)
  (tile_widths(split), split.height, split.limiting, split.cause)
}
