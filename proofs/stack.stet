part of stack

spec fn are_in_order(levels: [Level]) -> Bool {
  levels.size >= 1
    and (every level in levels { 0 <= level.width <= max_width and level.height >= 0 })
    and every j in 0..levels.size {
      every i in 0..j {
        levels[i].width >= levels[j].width and levels[i].height <= levels[j].height
      }
    }
}

spec fn is_widest_first(wraps: [Wrap]) -> Bool {
  every j in 0..wraps.size {
    every i in 0..j { wraps[i].width >= wraps[j].width }
  }
}

spec fn total_rise(wraps: [Wrap]) -> Int { wraps.sum(wrap => wrap.rise) }

// How much higher the blocks are at this width than in a box that's wide enough for any.
spec fn rise_at(wraps: [Wrap], width: Int) -> Int {
  wraps.sum(wrap => if wrap.width > width { wrap.rise } else { 0 })
}

spec fn are_wraps_of(wraps: [Wrap], text: Steps, line_height: Int) -> Bool {
  every width: Int {
    if text.count(width) is some(lines) {
      lines * line_height == text.fewest_lines() * line_height + rise_at(wraps, width)
    }
  }
}

spec fn adds_up(blocks: [Product], language: Language, lowest: Int, wraps: [Wrap]) -> Bool {
  every width: Int {
    if holds_words(blocks, language, width) {
      text_height(blocks, language, width) == lowest + rise_at(wraps, width)
    }
  }
}

// Whether there's a wrap from each step to the next.
spec fn are_between(wraps: [Wrap], steps: [Step], line_height: Int) -> Bool {
  wraps.size == steps.size - 1 and every i in 0..wraps.size {
    wraps[i].width == steps[i].width
      and wraps[i].rise == (steps[i + 1].lines - steps[i].lines) * line_height
  }
}

// Whether there's a level for each wrap that's wider than `narrowest`, and then one for that.
spec fn are_levels_of(levels: [Level], wraps: [Wrap], lowest: Int, narrowest: Int) -> Bool {
  count = levels.size - 1
  0 <= count <= wraps.size
    and (count == wraps.size or wraps[count].width <= narrowest)
    and levels[count].width == narrowest
    and (every k in 0..count { levels[k].width == wraps[k].width > narrowest })
    and every k in 0..=count { levels[k].height == lowest + total_rise(wraps[..k]) }
}

proof fn rise_is_positive(wraps: [Wrap], width: Int) { claim rise_at(wraps, width) >= 0 }

proof fn order_is_ignored(a: [Wrap], b: [Wrap]) {
  require is_permutation(a, b)
  claim every width: Int { rise_at(a, width) == rise_at(b, width) }
}

// The wraps that count at a width are the first ones.
proof fn rise_of_first(wraps: [Wrap], count: Int, width: Int) {
  require is_widest_first(wraps), 0 <= count <= wraps.size
  require count == 0 or wraps[count - 1].width > width
  require count == wraps.size or wraps[count].width <= width
  claim rise_at(wraps, width) == total_rise(wraps[..count])
}

proof fn rises_add_up(wraps: [Wrap], steps: [Step], line_height: Int, count: Int) {
  require are_between(wraps, steps, line_height), 0 <= count <= wraps.size
  decreases count
  claim total_rise(wraps[..count]) == (steps[count].lines - steps[0].lines) * line_height

  if count > 0 { rises_add_up(wraps, steps, line_height, count - 1) }
}

proof fn wraps_give_lines(wraps: [Wrap], text: Steps, line_height: Int) {
  spec all = steps_in(text.bytes)

  require are_between(wraps, all, line_height)

  claim are_wraps_of(wraps, text, line_height)

  prove every width: Int {
    if text.count(width) is some(lines) {
      lines * line_height == text.fewest_lines() * line_height + rise_at(wraps, width)
    }
  } by {
    if all.find_where(step => step.width <= width) is some(count) {
      rise_of_first(wraps, count, width)
      rises_add_up(wraps, all, line_height, count)
    }
  }
}

proof fn one_more_block(
  blocks: [Product],
  language: Language,
  i: Int,
  lowest: Int,
  wraps: [Wrap],
  more: [Wrap],
) {
  require 0 <= i < blocks.size, adds_up(blocks[..i], language, lowest, wraps)
  require are_wraps_of(more, blocks[i].steps(language), blocks[i].line_height)

  spec added = blocks[i].steps(language).fewest_lines() * blocks[i].line_height
  claim adds_up(blocks[..i + 1], language, lowest + added, wraps + more)
}

proof fn levels_are_in_order(levels: [Level], wraps: [Wrap], lowest: Int, narrowest: Int) {
  require are_levels_of(levels, wraps, lowest, narrowest), is_widest_first(wraps)
  require lowest >= 0, 0 <= narrowest <= max_width
  claim are_in_order(levels)
}

proof fn levels_give_heights(stack: Stack, wraps: [Wrap], lowest: Int, narrowest: Int) {
  require are_levels_of(stack.levels, wraps, lowest, narrowest), is_widest_first(wraps)
  claim every width: Int {
    if stack.height_at(width) is some(height) {
      width >= narrowest and height == lowest + rise_at(wraps, width)
    } else {
      width < narrowest
    }
  } by {
    count = stack.levels.partition_point(level => level.width > width)
    if count < stack.levels.size { rise_of_first(wraps, count, width) }
  }
}

proof fn words_fit_from_need(text: Steps) {
  spec need = text.need_for_lines(Int.max_value())
  claim 0 <= need <= max_width
  claim every width: Int { (text.count(width) is not none) == (need <= width) } by {
    needs.between_ends(steps_in(text.bytes), Int.max_value())
  }
}

// A stack is at most this high in exactly the boxes that are as wide as it needs.
pub proof fn height_meets_need(stack: Stack, width: Int, height: Int) {
  claim (stack.height_at(width) is some(needed) and needed <= height)
    == (stack.need(height) <= width)
}

pub proof fn text_height_is_positive(blocks: [Product], language: Language, width: Int) {
  require 0 <= width <= Int.max_value()
  claim text_height(blocks, language, width) >= 0
}

pub proof fn one_block_is_lower(blocks: [Product], i: Int, language: Language, width: Int) {
  require 0 <= i < blocks.size, 0 <= width <= Int.max_value()
  claim (blocks[i].steps(language).count(width) else 0) * blocks[i].line_height
    <= text_height(blocks, language, width)

  text_height_is_positive(blocks[i + 1..], language, width)
}
