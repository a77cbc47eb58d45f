// Products for the tests, with the words that they're made from.

import ./plain
import ./product { Language, Product }
import ./steps { Steps }
import ./words { Word }

// A generated text is kept short, since the tests try it in every box.
pub type Words = List<Word> where it.size <= 6
pub type SmallLineHeight = u32 where 1 <= it <= 3

pub data Sample { german: Words, french: Words, italian: Words, line_height: SmallLineHeight }

// No sample needs a box that's wider or higher than this.
pub const ample_width = 60
pub const ample_height = 18

pub fn Sample.words(self, language: Language) -> List<Word> {
  plain.shrunk(match language {
    :german => @german
    :french => @french
    :italian => @italian
  })
}

pub fn Sample.product(self) -> Product {
  Product {
    german: Steps.of(@words(:german)),
    french: Steps.of(@words(:french)),
    italian: Steps.of(@words(:italian)),
    line_height: @line_height,
  }
}

// The height of a text, as the plain version wraps it.
pub fn Sample.height(self, language: Language, width: Int) -> Int? {
  (try plain.count_lines(@words(language), width)) * @line_height
}

pub fn Sample.holds(self, language: Language, width: Int, height: Int) -> Bool {
  @height(language, width) is some(needed) and needed <= height
}

pub fn Sample.holds_all(self, width: Int, height: Int) -> Bool {
  Language.all.all(language => @holds(language, width, height))
}

// A product whose texts have words of these widths, with a space of 1 between them.
pub fn of_widths(german: [u32], french: [u32], italian: [u32]) -> Product {
  Product {
    german: Steps.of(plain.spaced(german)),
    french: Steps.of(plain.spaced(french)),
    italian: Steps.of(plain.spaced(italian)),
  }
}
