// The spec's main rule, for the claims to use: filling lines word by word. It's never built, and
// shares nothing with the code that it judges.

import ./words { Word }

// The number of lines that the text takes, or none if something sticks out of the box.
pub spec fn filled_lines(words: [Word], width: Int) -> Int? {
  if width < 0 { none } else { lines_from(words, width, 0) }
}

// The same for the words from `first` on, which starts a line.
pub spec fn lines_from(words: [Word], width: Int, first: Int) -> Int? {
  require 0 <= first <= words.size
  decreases words.size - first
  claim if result is some(lines) { 0 <= lines <= words.size - first }

  if first == words.size { return 0 }
  next = try line_end(words, width, first, 0, none)
  1 + try lines_from(words, width, next)
}

// Adds words to a line until one doesn't fit, and gives the word that starts the next line. `used`
// is the line's width before word `at`, and `taken` is where it could last have ended.
pub spec fn line_end(words: [Word], width: Int, at: Int, used: Int, taken: Int?) -> Int? {
  require 0 <= at < words.size
  decreases words.size - at
  claim result == taken or (result is some(next) and at < next <= words.size)

  filled = used + words[at].width
  if filled > width { return taken }
  if at == words.size - 1 { return words.size }

  match words[at].after {
    :newline => at + 1
    :space(space) => line_end(words, width, at + 1, filled + space, at + 1)
    :no_break(space) => line_end(words, width, at + 1, filled + space, taken)
    :hyphen(hyphen) =>
      line_end(words, width, at + 1, filled, if filled + hyphen <= width { at + 1 } else { taken })
  }
}
