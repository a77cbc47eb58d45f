// What a text's steps say, for the claims to use: the least width for each number of lines. Every
// lookup is proved to answer by that.
//
// Throughout the package, the least width for a height has two names, so that the claims stay apart
// from the code that they judge:
//
//   need        in claims. It's `no_width()` where no width will do.
//   narrowest   in code. It's none where no width will do.
//
// Either takes a height, unless its name ends in `for_lines` or it's the user's own call,
// `Steps.narrowest_for`. A `least_width` takes neither, and is the width below which nothing fits.

part proofs/needs

import ./format { Step }
import ./packed { is_falling }
import ./words { max_width }

// This stands for a width where none will do. It's wider than any box.
pub spec fn no_width() -> Int { Int.max_value() + 1 }

// The least width of any step that has at most this many lines.
pub spec fn need_for_lines(steps: [Step], lines: Int) -> Int {
  claim result <= no_width()

  first = steps.first() else return no_width()
  min(
    if first.lines <= lines { first.width } else { no_width() },
    need_for_lines(steps[1..], lines),
  )
}

// Whether `count` is the fewest lines that the width is enough for, or none if there's no such
// number.
pub spec fn is_count(steps: [Step], width: Int, count: Int?) -> Bool {
  require steps.size > 0

  lines = count else return width < steps[steps.size - 1].width
  steps[0].lines <= lines <= steps[steps.size - 1].lines
    and need_for_lines(steps, lines) <= width < need_for_lines(steps, lines - 1)
}
