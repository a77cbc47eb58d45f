// Tiles for the tests: the owner's examples, and small ones with a plain version of their rules.

import random
import ./product { Language, Product }
import ./samples { PlainProduct }
import ./steps { Steps }
import ./tile { Cause, Frame, Tile, TileLimit }
import ./words { Break, Word }

// A block whose texts have words of these widths, with a space of 3 between them.
pub fn block(line_height: u32, german: [u32], french: [u32], italian: [u32]) -> Product {
  Product { german: text(german), french: text(french), italian: text(italian), line_height }
}

fn text(widths: [u32]) -> Steps {
  Steps.of(widths.map(width => Word { width, after: :space(3) }))
}

pub fn cheese(min_width: u32 = 0, max_width: u32? = none) -> Tile {
  title = block(14, [50, 40], [60], [30, 20])
  description = block(10, [30, 30], [40, 30, 40, 30], [35, 35, 35])
  Tile([title, description], Frame { fixed_height: 40, padding: 5, min_width, max_width })
}

pub fn milk() -> Tile {
  frame = Frame { fixed_height: 40, padding: 5, min_width: 60, max_width: 70 }
  Tile([block(10, [45], [30], [20, 20])], frame)
}

pub fn photo() -> Tile {
  Tile([], Frame { fixed_height: 90, min_width: 50, max_width: 50 })
}

pub fn poster() -> Tile { Tile([], Frame { fixed_height: 90, min_width: 50 }) }

pub fn tile_limit(cause: Cause, size: Int) -> TileLimit { TileLimit { cause, size } }

// The plain version wraps every block word by word, and finds a limit by trying each size in turn.
pub data PlainTile { blocks: List<PlainProduct>, frame: Frame }

// No made-up tile needs a box that's wider or higher than this.
pub const ample_tile_width = 45
pub const ample_tile_height = 45

// The sizes are small, so that the frame, the languages and the blocks often tie.
pub fn made_up_tile(edit rng: random.Rng) -> PlainTile {
  blocks = List.filled_by(rng.below(4), _ => PlainProduct {
    german: made_up_words(edit rng),
    french: made_up_words(edit rng),
    italian: made_up_words(edit rng),
    line_height: u32(1 + rng.below(3)),
  })

  frame = Frame {
    fixed_height: u32(rng.below(3) * rng.below(5)),
    padding: u32(rng.below(3)),
    min_width: u32(rng.below(2) * rng.below(14)),
    max_width: if rng.below(2) == 0 { none } else { u32(rng.below(25)) },
  }

  PlainTile { blocks, frame }
}

fn made_up_words(edit rng: random.Rng) -> List<Word> {
  breaks: [Break; 6] = [:space(1), :space(1), :space(0), :hyphen(2), :no_break(1), :newline]
  List.filled_by(rng.below(5), _ => Word { width: u32(rng.below(6)), after: breaks[rng.below(6)] })
}

pub fn PlainTile.tile(self) -> Tile { Tile(@blocks.map(sample => sample.product()), @frame) }

pub fn PlainTile.is_above_maximum(self, width: Int) -> Bool {
  @frame.max_width is some(most) and width > most
}

// One language's height, whatever the minimum and the maximum are.
pub fn PlainTile.height_in(self, language: Language, width: Int) -> Int? {
  @frame.fixed_height + try samples.stacked(@blocks, language, width - 2 * @frame.padding)
}

// The tile's height, whatever the maximum is.
pub fn PlainTile.tallest(self, width: Int) -> TileLimit? {
  if width < @frame.min_width { return none }

  var tallest = tile_limit(:frame, @frame.fixed_height)
  for language in Language.all {
    height = try @height_in(language, width)
    if height > tallest.size { tallest = tile_limit(:text(language), height) }
  }

  tallest
}

// The narrowest box for a height, whatever the maximum is.
pub fn PlainTile.narrowest(self, height: Int) -> TileLimit? {
  for width in 0..=ample_tile_width {
    if @tallest(width) is some(tallest) and tallest.size <= height {
      return tile_limit(@misfit(width - 1, height), width)
    }
  }

  none
}

pub fn PlainTile.least_width(self) -> TileLimit {
  @narrowest(ample_tile_height) else panic("that's ample")
}

// What doesn't fit a box that's too narrow.
fn PlainTile.misfit(self, width: Int, height: Int) -> Cause {
  if PlainTile { blocks: [], frame: @frame }.tallest(width) is none { return :frame }

  for language in Language.all {
    for i, sample in @blocks {
      if sample.height(language, width - 2 * @frame.padding) is none { return :word(language, i) }
    }

    if @height_in(language, width) is some(needed) and needed > height { return :text(language) }
  }

  panic("the box isn't too narrow")
}
