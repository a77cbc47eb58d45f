// Why filling word by word loses no text, and wastes no lines in a wide box.

import ../filling { line_end, lines_from }
import ../words { Word }

pub spec fn width_with_space(word: Word) -> Int {
  word.width + if word.after is :space(space) | :no_break(space) { Int(space) } else { 0 }
}

spec fn newlines_in(words: [Word]) -> Int { words.count(word => word.after is :newline) }

// Whether this many lines have room for the words.
spec fn has_room(words: [Word], width: Int, lines: Int) -> Bool {
  words.all(word => word.width <= width)
    and words.sum(word => Int(word.width)) <= lines * width
    and newlines_in(words) <= lines
}

pub proof fn lines_have_room(words: [Word], width: Int, first: Int) {
  require 0 <= first <= words.size
  decreases words.size - first
  claim if lines_from(words, width, first) is some(lines) { has_room(words[first..], width, lines) }

  if first < words.size and line_end(words, width, first, 0, none) is some(next) {
    line_has_room(words, width, first, 0, none)
    lines_have_room(words, width, next)
  }
}

proof fn line_has_room(words: [Word], width: Int, at: Int, used: Int, taken: Int?) {
  require 0 <= at < words.size, used >= 0, (taken else 0) <= at
  decreases words.size - at
  claim if line_end(words, width, at, used, taken) is some(next) and next > at {
    words[at..next].all(word => word.width <= width)
      and used + words[at..next].sum(word => Int(word.width)) <= width
      and newlines_in(words[at..next]) <= 1
  }

  if at + 1 < words.size {
    line_has_room(words, width, at + 1, used + width_with_space(words[at]), taken)
    line_has_room(words, width, at + 1, used + width_with_space(words[at]), at + 1)
  }
}

pub proof fn wide_box_has_room(words: [Word], width: Int, first: Int) {
  require 0 <= first <= words.size, words[first..].sum(word => width_with_space(word)) <= width
  decreases words.size - first
  claim lines_from(words, width, first) is some(lines) and lines <= 1 + newlines_in(words[first..])

  if first < words.size {
    line_runs_to_newline(words, width, first, 0, none)
    if line_end(words, width, first, 0, none) is some(next) {
      wide_box_has_room(words, width, next)
    }
  }
}

proof fn line_runs_to_newline(words: [Word], width: Int, at: Int, used: Int, taken: Int?) {
  require 0 <= at < words.size, used + words[at..].sum(word => width_with_space(word)) <= width
  decreases words.size - at
  claim line_end(words, width, at, used, taken) is some(next)
    and at < next <= words.size
    and (next == words.size or words[next - 1].after is :newline)

  if at + 1 < words.size {
    line_runs_to_newline(words, width, at + 1, used + width_with_space(words[at]), taken)
    line_runs_to_newline(words, width, at + 1, used + width_with_space(words[at]), at + 1)
  }
}
