// The height of a tile's blocks in one language, at every width.
//
// A width is that of the text alone, and a height includes the tile's fixed height. The blocks'
// steps are added up once, so a lookup is one binary search however many blocks there are.

import ./product { Language, Product }

// The blocks are at most this high in a box of this width.
data Level { width: Int, height: Int }

// In a box that's narrower than `width`, one of the blocks is higher by `rise`.
data Wrap { width: Int, rise: Int }

// The widest level comes first. Where several blocks wrap at one width, each has a level.
pub type Stack { levels: List<Level> }

// Returns none if the blocks' height wouldn't fit an Int in the narrowest box that holds their
// words.
pub fn Stack.of(blocks: [Product], language: Language, fixed_height: u32) -> Stack? {
  var height = Int(fixed_height), wraps = List<Wrap>()
  for block in blocks {
    steps = block.steps(language).list()
    height = try height.checked_add(steps[0].lines * block.line_height)
    for i in 1..steps.size {
      rise = (steps[i].lines - steps[i - 1].lines) * block.line_height
      wraps.push(Wrap { width: steps[i - 1].width, rise })
    }
  }

  wraps.sort_by_int(wrap => -wrap.width)
  narrowest = words_width(blocks, language)
  var levels = List<Level>()
  for wrap in wraps {
    if wrap.width <= narrowest { break }
    levels.push(Level { width: wrap.width, height })
    height = try height.checked_add(wrap.rise)
  }

  levels.push(Level { width: narrowest, height })
  Stack { levels }
}

// Returns the least width at which no word sticks out of any block.
pub fn words_width(blocks: [Product], language: Language) -> Int {
  var widest = 0
  for block in blocks {
    width = block.steps(language).narrowest_for(Int.max_value())
      else panic("every text fits some box that's high enough")
    widest = max(widest, width)
  }

  widest
}

// Returns the blocks' height at this width, or none if a word would stick out.
pub inline fn Stack.height_at(self, width: Int) -> Int? {
  too_wide = @levels.partition_point(level => level.width > width)
  @levels.get(too_wide)?.height
}

// Returns the least width at which the blocks are at most this high, or none if there isn't one.
pub inline fn Stack.narrowest_for(self, height: Int) -> Int? {
  low_enough = @levels.partition_point(level => level.height <= height)
  @levels.get(low_enough - 1)?.width
}
