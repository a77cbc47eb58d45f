// Products for the tests, with the words that they're made from.

import random
import ./plain
import ./product { Language, Product }
import ./steps { Steps }
import ./words { Break, Word }

// A generated text is kept short, since the tests try it in every box.
pub type Words = List<Word> where it.size <= 6
pub type SmallLineHeight = u32 where 1 <= it <= 3

pub data PlainProduct { german: Words, french: Words, italian: Words, line_height: SmallLineHeight }

// No generated product needs a box that's wider or higher than this.
pub const ample_product_width = 60
pub const ample_product_height = 18

pub fn PlainProduct.words(self, language: Language) -> List<Word> {
  plain.shrunk(match language {
    :german => @german
    :french => @french
    :italian => @italian
  })
}

pub fn PlainProduct.product(self) -> Product {
  Product {
    german: Steps.of(@words(:german)),
    french: Steps.of(@words(:french)),
    italian: Steps.of(@words(:italian)),
    line_height: @line_height,
  }
}

// The height of a text, as the plain version wraps it.
pub fn PlainProduct.height(self, language: Language, width: Int) -> Int? {
  (try plain.count_lines(@words(language), width)) * @line_height
}

pub fn PlainProduct.holds(self, language: Language, width: Int, height: Int) -> Bool {
  @height(language, width) is some(needed) and needed <= height
}

pub fn PlainProduct.holds_all(self, width: Int, height: Int) -> Bool {
  Language.all.all(language => @holds(language, width, height))
}

// The height of several samples' texts, one above another.
pub fn stacked(blocks: [PlainProduct], language: Language, width: Int) -> Int? {
  if width < 0 { return none }

  var height = 0
  for block in blocks { height += try block.height(language, width) }
  height
}

// Each text is one line at the greatest width, and the greatest number of lines at width 0.
pub fn huge() -> Product {
  bytes: List<u8> = [1, 1, 0x80, 0x80, 0x80, 0x80, 0xfc, 0xff, 0xff, 0xff, 0x3f]
    + [0xff, 0xff, 0xff, 0xff, 0xf7, 0xff, 0xff, 0xff, 0x7f, 0xfd, 0xff, 0xff, 0xff, 0x01]
  steps = Steps.from_bytes(bytes) catch e { panic("{e}") }
  Product { german: steps, french: steps, italian: steps, line_height: u32.max_value() }
}

// Each text is one word of the greatest width.
pub fn widest() -> Product {
  bytes: List<u8> = [0, 1, 0x80, 0x80, 0x80, 0x80, 0xfc, 0xff, 0xff, 0xff, 0x3f]
  steps = Steps.from_bytes(bytes) catch e { panic("{e}") }
  Product { german: steps, french: steps, italian: steps }
}

// A product whose texts have words of these widths, with a space of 1 between them.
pub fn of_widths(german: [u32], french: [u32], italian: [u32]) -> Product {
  Product {
    german: Steps.of(plain.spaced(german)),
    french: Steps.of(plain.spaced(french)),
    italian: Steps.of(plain.spaced(italian)),
  }
}

// The units put the least width on each side of what the sweep can take. Some texts have ties, runs
// of tiny words, or hyphens and spaces that are wider than their words.
pub fn made_up_text(size: Size, edit rng: random.Rng) -> List<Word> {
  unit = [2, 30, 900, 2000, 5000, 9000, 20_000, 1 << 30][rng.below(8)]
  grain = [1, 1, unit / 2][rng.below(3)]
  widest_break = [unit / 8, unit / 8, unit, 3 * unit][rng.below(4)]
  newline_odds = [3, 20, 1000][rng.below(3)]
  tiny_run = rng.below(3) * size / 4
  tiny_from = rng.below(size + 1)
  List.filled_by(size, i => {
    scale = if tiny_from <= i < tiny_from + tiny_run { 50 } else { 1 }
    width = u32(rng.below(unit + 1) / scale / grain * grain)
    gap = u32(rng.below(widest_break + 1) / scale / grain * grain)
    after: Break = match rng.below(20) {
      0 => :no_break(gap)
      1..=9 => :hyphen(gap)
      else => if rng.below(newline_odds) == 0 { :newline } else { :space(gap) }
    }

    Word { width, after }
  })
}
