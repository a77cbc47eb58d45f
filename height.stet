// Finds the least height at which a row's products fit side by side. It serves only row.stet.
//
// A product's need changes only at whole lines of its one line height, so this can step from one
// line to the next, and guess from the products' areas. A tile adds up blocks with different line
// heights and a fixed height, so `lowest_height` in tile_row.stet just halves a range of heights.
//
// A higher row never needs more width, so trying one height rules out all those on one side of it.
// The first guess is close, and most rows take two trials: one that fits, and one just below it
// that doesn't.

part proofs/height

import ./product { Product, higher_needs_less, need_at_least_height, need_range }
import ./small
import ./words { max_width, max_words }

// No text is higher than this.
const max_height = max_words * Int(u32.max_value())

// The first guess goes by the area of a box of this many lines.
const typical_lines = 4

// After this many trials a search changes its method, so that no row can make it slow.
const max_walked = 4
const max_guessed = 8

// The walk adds up widths from the small tables, which can't overflow for this many products.
const max_small_row = Int.max_value() / small.limit

type Height = Int where 0 <= it <= max_height

// `spare` is the width that's left beside the products' narrowest boxes, and is negative if they
// don't fit. It's the same from `height` up to `next_height`, where some product gains a line.
pub data Trial { height: Int, next_height: Int, spare: Int }

// The width of the products' narrowest boxes at this height, side by side.
pub spec fn row_need(products: [Product], height: Int) -> Int {
  products.sum(each => each.need(height))
}

// Whether the products fit at this height, and not at a lower one.
pub spec fn is_lowest(products: [Product], width: Int, height: Int) -> Bool {
  height >= 0 and row_need(products, height) <= width < row_need(products, height - 1)
}

spec fn Trial.has_room(self, products: [Product], width: Int) -> Bool {
  0 <= @height <= max_height and @spare >= 0 and @spare == width - row_need(products, @height)
}

// Whether the trial rules out this height and those above it, or else those below.
spec fn Trial.decides(self, products: [Product], width: Int, height: Int) -> Bool {
  if @spare >= 0 {
    @height <= height and @has_room(products, width)
  } else {
    height < @next_height and width < row_need(products, @next_height - 1)
  }
}

spec fn Trial.is_best(self, products: [Product], width: Int) -> Bool {
  @has_room(products, width) and is_lowest(products, width, @height)
}

// Returns the trial of the least height, or none if the products don't fit at any.
pub inline fn lowest_row(products: [Product], width: Int) -> Trial? {
  require not products.is_empty()
  claim if result is some(trial) {
    trial.is_best(products, width)
  } else {
    width < row_need(products, Int.max_value())
  }

  proof part_needs_less(products, 0, Int.max_value())
  if width < 0 { return none }
  if width < small.limit
      and products.size <= max_small_row
      and walk(products, width) is some(lowest) {
    return lowest
  }

  search(products, width)
}

// Goes up or down from the first guess a line at a time. It uses only the small tables, and gives
// up if it leaves them or the guess was poor.
inline fn walk(products: [Product], width: Int) -> Trial? {
  proved require 0 <= width < small.limit and 1 <= products.size <= max_small_row
  claim if result is some(trial) { trial.is_best(products, width) }

  guess = first_guess(products, width, product => product.small_narrowest_for_lines(typical_lines))
  var trial = try try_small(products, width, guess)
  for _ in 0..max_walked {
    invariant if trial.spare >= 0 {
      trial.has_room(products, width)
    } else {
      width < row_need(products, trial.next_height - 1)
    }

    if trial.spare < 0 {
      spec too_low = trial.next_height - 1
      trial = try try_small(products, width, trial.next_height)
      proof if trial.spare >= 0 { higher_row_needs_less(products, trial.height - 1, too_low) }
      if trial.spare >= 0 { return trial }
    } else {
      lower = try try_small(products, width, trial.height - 1)
      proof if lower.spare < 0 {
        higher_row_needs_less(products, trial.height - 1, lower.next_height - 1)
      }

      if lower.spare < 0 { return trial }
      trial = lower
    }
  }

  none
}

// A width that's beyond a small table counts as its limit, which is too much for this row anyway.
inline fn try_small(products: [Product], width: Int, any_height: Int) -> Trial? {
  proved require 0 <= width < small.limit and products.size <= max_small_row
  claim never panics
  claim if result is some(trial) { trial.decides(products, width, any_height) }

  height = try u32.of(any_height)
  var trial = Trial { height: 0, next_height: max_height, spare: width }
  for i, product in products {
    spec spare = width - row_need(products[..i], height)

    invariant width - i * small.limit <= trial.spare <= width
    invariant spare <= trial.spare and (trial.spare < 0 or trial.spare == spare)

    lines = height / product.line_height
    if lines >= small.size { return none }
    trial.add(product.small_narrowest_for_lines(lines), lines, product.line_height)
  }

  proof level_need(products, trial.height, height, trial.next_height)
  trial
}

fn search(products: [Product], width: Int) -> Trial? {
  proved require width >= 0 and products.size >= 1
  claim never panics
  claim terminates
  claim if result is some(trial) {
    trial.is_best(products, width)
  } else {
    width < row_need(products, Int.max_value())
  }

  proof need_range(products[0], -1)
  proof one_needs_less(products, 0, -1)

  // No height below `low` has room, and `best` does unless it's above every height.
  var low = 0, best = Trial { height: max_height + 1, next_height: 0, spare: 0 }
  var height =
    first_guess(products, width, product => product.narrowest_width_for_lines(typical_lines) else 0)
  var previous = Trial { height: max_height, next_height: max_height, spare: width }, trials = 0
  loop {
    invariant 0 <= low <= height < best.height <= max_height + 1
    invariant width < row_need(products, low - 1)
    invariant best.height > max_height or best.has_room(products, width)
    invariant 0 <= trials <= max_height + 1 - (best.height - low)
    decreases best.height - low

    trial = try_any(products, width, height)
    if trial.spare >= 0 { best = trial } else { low = trial.next_height }
    if low >= best.height {
      proof higher_row_needs_less(products, best.height - 1, low - 1)
      proof if low > max_height { highest_row(products, low - 1) }
      return if low > max_height { none } else { best }
    }

    trials += 1
    height = if trials <= max_guessed {
      next_guess(previous, trial).to_int_clamped(low, best.height - 1)
    } else if best.height > max_height {
      max_height
    } else {
      low + min(low, (best.height - low) / 2)
    }

    previous = trial
  }
}

inline fn try_any(products: [Product], width: Int, height: Height) -> Trial {
  proved require width >= 0
  claim never panics
  claim result.decides(products, width, height)

  var trial = Trial { height: 0, next_height: max_height + 1, spare: width }
  for i, product in products {
    invariant trial.spare == width - row_need(products[..i], height)
      and trial.spare >= -2 * max_width

    proof {
      need_range(product, height)
      need_at_least_height(product, height)
      one_needs_less(products, i, product.least_height().size - 1)
      part_needs_less(products, i, height)
    }

    lines = height / product.line_height
    need = product.narrowest_width_for_lines(lines)
      else return Trial { height, next_height: product.least_height().size, spare: -1 }

    // It's plain by now that they don't fit, and more could overflow.
    if trial.spare < -max_width { return Trial { ..trial, next_height: height + 1 } }
    trial.add(need, lines, product.line_height)
  }

  proof level_need(products, trial.height, height, trial.next_height)
  trial
}

inline fn Trial.add(edit self, need: Int, lines: Int, line_height: Int) {
  @spare -= need
  @height = max(@height, lines * line_height)
  @next_height = min(@next_height, (lines + 1) * line_height)
}

// A text's height times its width is roughly constant. The quarter is for lines being whole.
inline fn first_guess(products: [Product], width: Int, typical_width: fn(Product) -> Int) -> Int {
  var area = 0.0
  for product in products {
    area += F64(typical_width(product)) * F64(product.line_height)
  }

  height = F64(typical_lines) * area / F64(width) + 0.25 * F64(products[0].line_height)
  height.to_int_clamped(0, max_height)
}

// For the same reason, the spare width is roughly a straight line in 1 / height.
fn next_guess(a: Trial, b: Trial) -> F64 {
  (at_a, at_b) = (1.0 / F64(a.height), 1.0 / F64(b.height))
  1.0 / (at_b + (at_a - at_b) * F64(b.spare) / (F64(b.spare) - F64(a.spare)))
}
