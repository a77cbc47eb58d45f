// Filling word by word, in terms of where each word lies if the text is one long line.
//
// Place `b` is between the words `b - 1` and `b`. The text's end counts as a newline.

import ../filling { line_end, lines_from }
import ../words { Break, Word }

pub spec fn break_at(words: [Word], b: Int) -> Break {
  if 1 <= b < words.size { words[b - 1].after } else { :newline }
}

pub spec fn may_break(words: [Word], b: Int) -> Bool { break_at(words, b) is not :no_break(_) }
pub spec fn must_break(words: [Word], b: Int) -> Bool { break_at(words, b) is :newline }

// Where a line that starts at this place begins.
pub spec fn start_of(words: [Word], b: Int) -> Int {
  claim result >= 0

  if not 1 <= b <= words.size { return 0 }
  space = if break_at(words, b) is :space(width) | :no_break(width) { width } else { 0 }
  start_of(words, b - 1) + words[b - 1].width + space
}

// Where a line that ends at this place reaches to.
pub spec fn end_of(words: [Word], b: Int) -> Int {
  if not 1 <= b <= words.size { return 0 }
  hyphen = if break_at(words, b) is :hyphen(width) { width } else { 0 }
  start_of(words, b - 1) + words[b - 1].width + hyphen
}

// The number of paragraphs that have ended by this place.
pub spec fn paragraphs_by(words: [Word], b: Int) -> Int {
  if b < 1 { 0 } else { paragraphs_by(words, b - 1) + Int(must_break(words, b)) }
}

// Whether no line that ends after `from`, and at `to` or before, stays within this position.
pub spec fn all_pass(words: [Word], from: Int, to: Int, position: Int) -> Bool {
  every b in from + 1..to + 1 { not may_break(words, b) or end_of(words, b) > position }
}

pub proof fn in_order(words: [Word], a: Int, b: Int) {
  require 0 <= a <= b <= words.size
  decreases b - a
  claim start_of(words, a) <= start_of(words, b)
  claim paragraphs_by(words, a) <= paragraphs_by(words, b)
  claim a == b or start_of(words, a) + words[a].width <= end_of(words, b)

  if a < b { in_order(words, a + 1, b) }
}

// A line that starts at `start` ends at the last place in its paragraph that fits, which is `b`.
pub proof fn ends_at_last_fit(
  words: [Word],
  width: Int,
  start: Int,
  at: Int,
  taken: Int?,
  b: Int,
  end: Int,
) {
  require 0 <= at < b <= end <= words.size, may_break(words, b), must_break(words, end)
  require paragraphs_by(words, at) == paragraphs_by(words, b - 1)
  require end_of(words, b) <= start + width, all_pass(words, b, end, start + width)
  decreases b - at
  claim line_end(words, width, at, start_of(words, at) - start, taken) == b

  if at + 1 < b {
    ends_at_last_fit(words, width, start, at + 1, taken, b, end)
    ends_at_last_fit(words, width, start, at + 1, at + 1, b, end)
  } else if b < end {
    nothing_fits(words, width, start, b, b, end)
  }
}

proof fn nothing_fits(words: [Word], width: Int, start: Int, at: Int, taken: Int?, end: Int) {
  require 0 <= at < end <= words.size,
    must_break(words, end),
    all_pass(words, at, end, start + width)
  decreases end - at
  claim line_end(words, width, at, start_of(words, at) - start, taken) == taken

  if at + 1 < end { nothing_fits(words, width, start, at + 1, taken, end) }
}

// If no line that starts at `barrier` fits, no earlier one gets past it.
pub proof fn sticks_out(words: [Word], width: Int, first: Int, barrier: Int) {
  require 0 <= first <= barrier < words.size
  require all_pass(words, barrier, words.size, start_of(words, barrier) + width)
  decreases barrier - first
  claim lines_from(words, width, first) is none

  line_fits(words, width, start_of(words, first), first, none)
  if line_end(words, width, first, 0, none) is some(next) {
    sticks_out(words, width, next, barrier)
  }
}

proof fn line_fits(words: [Word], width: Int, start: Int, at: Int, taken: Int?) {
  require 0 <= at < words.size
  decreases words.size - at

  spec next = line_end(words, width, at, start_of(words, at) - start, taken)
  claim next == taken
    or (next is some(b) and may_break(words, b) and end_of(words, b) <= start + width)

  if at + 1 < words.size {
    line_fits(words, width, start, at + 1, taken)
    line_fits(words, width, start, at + 1, at + 1)
  }
}
