// The height of a tile's blocks in one language, at every width.
//
// A width is that of the text alone, and a height includes the tile's fixed height. The blocks'
// steps are added up once, so a lookup is one binary search however many blocks there are.

part proofs/stack

import ./format { Step }
import ./needs { no_width }
import ./packed { is_falling, steps_in }
import ./product { Language, Product }
import ./steps { Steps }
import ./words { max_width }

// The blocks are at most this high in a box of this width.
data Level { width: Int, height: Int }

// In a box that's narrower than `width`, one of the blocks is higher by `rise`.
data Wrap { width: Int, rise: Int } where 0 <= width <= max_width and rise >= 0

// The widest level comes first. Where several blocks wrap at one width, each has a level.
pub type Stack { levels: List<Level> }
  claim are_in_order(@levels)

// Returns none if the blocks' height wouldn't fit an Int in the narrowest box that holds their
// words.
pub fn Stack.of(blocks: [Product], language: Language, fixed_height: u32) -> Stack? {
  claim never panics
  claim terminates
  claim if result is some(stack) { stack.is_of(blocks, language, fixed_height) }
  claim (result is none) == could_overflow(blocks, language, fixed_height)

  var lowest = i128(fixed_height), wraps = List<Wrap>()
  for i, block in blocks {
    invariant fixed_height <= lowest <= fixed_height + i * Int.max_value()
    invariant adds_up(blocks[..i], language, lowest - fixed_height, wraps)

    text = block.steps(language)
    more = wraps_of(text, block.line_height)
    proof one_more_block(blocks, language, i, lowest - fixed_height, wraps, more)
    lowest += text.fewest_lines() * block.line_height
    wraps.append(more)
  }

  spec unsorted = wraps
  wraps.sort_by_int(wrap => -wrap.width)
  proof order_is_ignored(wraps, unsorted)
  narrowest = words_width(blocks, language)
  proof rise_is_positive(wraps, narrowest)
  stack_of(wraps, try Int.of(lowest), narrowest)
}

fn wraps_of(text: Steps, line_height: u32) -> List<Wrap> {
  claim never panics
  claim are_wraps_of(result, text, line_height)

  steps = text.list()
  wraps = List.filled_by(steps.size - 1, i => {
    Wrap { width: steps[i].width, rise: (steps[i + 1].lines - steps[i].lines) * line_height }
  })

  prove are_wraps_of(wraps, text, line_height) by { wraps_give_lines(wraps, text, line_height) }
  wraps
}

// Starts from the height in a box that's wide enough for any, and adds each wrap in turn.
fn stack_of(wraps: [Wrap], lowest: Int, narrowest: Int) -> Stack? {
  proved require is_widest_first(wraps) and lowest >= 0 and 0 <= narrowest <= max_width
  claim never panics
  claim (result is none) == (lowest + rise_at(wraps, narrowest) > Int.max_value())
  claim if result is some(stack) {
    every width: Int {
      if stack.height_at(width) is some(height) {
        width >= narrowest and height == lowest + rise_at(wraps, width)
      } else {
        width < narrowest
      }
    }
  }

  count = wraps.partition_point(wrap => wrap.width > narrowest)
  var levels = List<Level>(), height = lowest
  levels.reserve_exact(count + 1)
  for i in 0..count {
    // Each level is as high as the wraps before it make the blocks.
    invariant levels.size == i and height == lowest + total_rise(wraps[..i])

    levels.push(Level { width: wraps[i].width, height })
    height = try height.checked_add(wraps[i].rise)
  }

  levels.push(Level { width: narrowest, height })
  proof levels_are_in_order(levels, wraps, lowest, narrowest)
  stack = Stack { levels }
  proof levels_give_heights(stack, wraps, lowest, narrowest)
  stack
}

// Returns the least width at which no word sticks out of any block.
pub fn words_width(blocks: [Product], language: Language) -> Int {
  claim never panics
  claim terminates
  claim 0 <= result <= max_width
  claim every width: Int { holds_words(blocks, language, width) == (width >= result) }

  var widest = 0
  for block in blocks {
    proof words_fit_from_need(block.steps(language))
    width = block.steps(language).narrowest_for(Int.max_value())
      else panic("every text fits some box that's high enough")
    widest = max(widest, width)
  }

  widest
}

// Returns the blocks' height at this width, or none if a word would stick out.
pub inline fn Stack.height_at(self, width: Int) -> Int? {
  too_wide = @levels.partition_point(level => level.width > width)
  @levels.get(too_wide)?.height
}

// Returns the least width at which the blocks are at most this high, or none if there isn't one.
pub inline fn Stack.narrowest_width(self, height: Int) -> Int? {
  claim (result else no_width()) == @need(height)

  low_enough = @levels.partition_point(level => level.height <= height)
  @levels.get(low_enough - 1)?.width
}

// Whether no word sticks out of any block, going by each one's own steps.
pub spec fn holds_words(blocks: [Product], language: Language, width: Int) -> Bool {
  width >= 0 and every block in blocks { block.steps(language).count(width) is not none }
}

// The height of the blocks' lines, at a width that holds their words.
pub spec fn text_height(blocks: [Product], language: Language, width: Int) -> Int {
  blocks.sum(block => (block.steps(language).count(width) else 0) * block.line_height)
}

pub spec fn could_overflow(blocks: [Product], language: Language, fixed_height: Int) -> Bool {
  fixed_height + text_height(blocks, language, words_width(blocks, language)) > Int.max_value()
}

// Whether the stack's height at every width is that of these blocks.
pub spec fn Stack.is_of(self, blocks: [Product], language: Language, fixed_height: Int) -> Bool {
  every width: Int {
    if @height_at(width) is some(height) {
      holds_words(blocks, language, width)
        and height == fixed_height + text_height(blocks, language, width)
    } else {
      not holds_words(blocks, language, width)
    }
  }
}

// The least width for at most this height, or `no_width()` if there's none.
pub spec fn Stack.need(self, height: Int) -> Int {
  @levels.last_where(level => level.height <= height)?.width else no_width()
}
