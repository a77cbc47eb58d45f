// Finds the critical widths of a text, at which it loses a line.
//
// A wider box never takes more lines: each of its lines ends no earlier than the same line of a
// narrower one. So if two widths give the same count, all those between them do. The search halves
// the stretch between two widths until their counts agree or nothing is left between them.

import ./ruler { Filling, Ruler }
import ./words { Word, max_words }

// The text takes this many lines at this width, and one unit narrower takes more or doesn't fit.
pub data Step { width: Int, lines: Int }

// Returns all of a text's steps, widest first. There's always at least one.
pub fn find_steps(words: [Word]) -> List<Step> {
  require words.size <= max_words

  ruler = Ruler.new(words)
  var steps = List<Step>()

  // Every step above `wide` has been found. The fillings below it wait on a stack, narrowest first,
  // and at the bottom are the negative widths, where nothing fits.
  var wide = ruler.fill(Int.max_value())
  var waiting: List<Filling> = [Filling { lines: none, from: Int.min_value(), to: -1 }]
  while wide.lines is some(lines) {
    narrow = waiting[waiting.size - 1]
    is_same_count = narrow.lines == lines
    if is_same_count or narrow.to + 1 == wide.from {
      if not is_same_count { steps.push(Step { width: wide.from, lines }) }
      wide = narrow
      _ = waiting.pop()
    } else {
      waiting.push(ruler.fill(narrow.to + (wide.from - narrow.to) / 2))
    }
  }

  steps
}
