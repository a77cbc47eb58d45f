// Finds the critical widths of a text, at which it loses a line.
//
// A text's lines are those of its paragraphs added up, so each paragraph's critical widths are
// found alone, and then merged. The narrow ones, which are most of them, come from a sweep with
// vectors. The rest are searched for by filling lines.

import ./least { no_width }
import ./ruler { Filling, Paragraph, Ruler }
import ./sweep
import ./words { Word, max_width, max_words }

// A search halves what's left after this many guesses, so that no text can make it slow.
const guesses_per_width = 5

// `widths` has the least width for `fewest_lines`, for one line more, and so on down to the least
// width of all. A width is repeated where the text loses several lines at once.
pub data CriticalWidths { fewest_lines: Int, widths: List<Int> }
  where 0 <= fewest_lines
    and 1 <= widths.size <= max_words + 1 - fewest_lines
    and widths.all(width => 0 <= width <= max_width)
    and (every i in 1..widths.size { widths[i] <= widths[i - 1] })
    and (widths.size == 1 or widths[widths.size - 1] < widths[widths.size - 2])

// Whether the widths are in range and in order, and the least isn't repeated.
pub spec fn CriticalWidths.is_sound(self) -> Bool {
  last = @widths.size - 1
  last >= 0
    and @fewest_lines >= 0
    and @fewest_lines + last <= max_words
    and (every width in @widths { 0 <= width <= max_width })
    and is_descending(@widths)
    and (last == 0 or @widths[last] < @widths[last - 1])
}

pub spec fn is_descending(widths: [Int]) -> Bool {
  every j in 0..widths.size {
    every i in 0..j { widths[j] <= widths[i] }
  }
}

pub spec fn CriticalWidths.least_width(self, lines: Int) -> Int {
  require @widths.size > 0

  if lines < @fewest_lines {
    no_width()
  } else {
    @widths[min(lines - @fewest_lines, @widths.size - 1)]
  }
}

pub fn find_critical_widths(words: [Word]) -> CriticalWidths {
  require words.size <= max_words
  claim result.is_sound()

  if words.is_empty() { return CriticalWidths { fewest_lines: 0, widths: [0] } }

  ruler = Ruler.new(words)
  var widths = List<Int>()
  widths.reserve_exact(ruler.last + sweep.max_lanes)
  add_paragraphs(ruler, 0, ruler.paragraph_count(), edit widths)
  widths.push(ruler.least_width)
  CriticalWidths { fewest_lines: ruler.paragraph_count(), widths }
}

// These append the critical widths that are above the text's least, widest first.
fn add_paragraphs(ruler: Ruler, first: Size, end: Size, edit widths: List<Int>) {
  require first < end
  decreases end - first

  if end == first + 1 {
    return add_paragraph(ruler, ruler.paragraph(first), edit widths)
  }

  start = widths.size
  add_paragraphs(ruler, first, (first + end) / 2, edit widths)
  middle = widths.size
  add_paragraphs(ruler, (first + end) / 2, end, edit widths)
  merge(edit widths, start, middle)
}

inline fn add_paragraph(ruler: Ruler, paragraph: Paragraph, edit widths: List<Int>) {
  floor = ruler.least_width
  if paragraph.width() <= floor { return }

  start = widths.size
  ceiling = sweep.ceiling_for(ruler, paragraph)
  if ceiling <= floor or is_quicker_to_search(paragraph, floor) {
    narrowest = paragraph.fill(floor)
    widths.grow_by(narrowest.lines - 1, 0)
    return search(paragraph, narrowest, edit widths[start..])
  }

  sweep.sweep(paragraph, u16(floor), u16(ceiling), edit widths)
  widths[start] = paragraph.width()
  if widths.get(start + 1) == ceiling {
    search(paragraph, paragraph.fill(ceiling - 1), edit widths[start..])
  }
}

// The sweep takes time in the square of the number of stops. So does the search at worst, but it's
// much quicker if there are few different fillings, as when every character is one unit wide. A
// filling that holds over a good part of a word's width is a sign of that.
fn is_quicker_to_search(paragraph: Paragraph, floor: Int) -> Bool {
  if paragraph.last <= 1024 { return false }

  sample = paragraph.fill(2 * floor)
  fillings_per_stop =
    paragraph.width() / paragraph.last / (min(sample.to, 3 * floor) - sample.from + 1)
  256 * fillings_per_stop < paragraph.last
}

// Whether this is the least width at which the paragraph takes at most this many lines.
pub spec fn is_critical(paragraph: Paragraph, lines: Int, width: Int) -> Bool {
  0 < width <= max_width and paragraph.lines(width) <= lines < paragraph.lines(width - 1)
}

// Finds the least width for each count of lines below that of `narrowest`.
//
// A wider box never takes more lines: each of its lines ends no earlier than the same line of a
// narrower one. So if two widths give the same count, all those between them do. The search shrinks
// the stretch between two widths until their counts agree or nothing is left between them.
fn search(paragraph: Paragraph, narrowest: Filling, edit widths: [Int]) {
  spec floor = narrowest.to
  proved require paragraph.is_sound(floor) and paragraph.has_filling(narrowest)
  proved require 1 < narrowest.lines <= widths.size + 1
  claim never panics
  claim terminates
  claim every i in 0..narrowest.lines - 1 { is_critical(paragraph, i + 1, widths[i]) }
  claim every i in narrowest.lines - 1..widths.size { widths[i] == (old widths)[i] }

  // Every critical width above `wide` has been found. The fillings below it wait on a stack.
  proof paragraph.never_longer(floor, paragraph.width(), floor)
  var wide = paragraph.fill(paragraph.width())
  var waiting: List<Filling> = [narrowest]
  var guesses_left = guesses_per_width
  proof paragraph.never_longer(floor, wide.from, floor)

  // The widths that the waiting fillings were made for, which rise, and are below `wide`'s.
  spec var tried: [Int] = [floor]
  spec var wide_tried = wide.from
  while waiting.last() is some(narrow) {
    invariant paragraph.has_filling(wide) and 1 <= wide.lines <= narrowest.lines
    invariant wide.from <= wide_tried <= max_width and paragraph.lines(wide_tried) == wide.lines
    invariant are_waiting(paragraph, floor, waiting, tried, wide_tried)
    invariant (if waiting.size == 0 { wide } else { waiting[0] }) == narrowest
    invariant 0 <= guesses_left <= guesses_per_width
    invariant every i in 0..wide.lines - 1 { is_critical(paragraph, i + 1, widths[i]) }
    invariant every i in narrowest.lines - 1..widths.size { widths[i] == (old widths)[i] }
    decreases (wide_tried, wide_tried - (tried.last() else 0))

    spec narrow_tried = tried[tried.size - 1]
    proof {
      paragraph.never_longer(floor, floor, narrow_tried)
      paragraph.never_longer(floor, narrow_tried, wide_tried)
      paragraph.never_longer(floor, wide.from, narrow.to)
      paragraph.never_longer(floor, narrow.from, narrow_tried)
      paragraph.never_longer(floor, narrow_tried, narrow.to)
    }

    if narrow.lines == wide.lines {
      wide = narrow
      _ = waiting.pop()
      spec wide_tried = narrow_tried
      spec tried = tried[..tried.size - 1]
    } else if narrow.to + 1 == wide.from {
      widths[wide.lines - 1..narrow.lines - 1].fill(wide.from)
      wide = narrow
      _ = waiting.pop()
      spec wide_tried = narrow_tried
      spec tried = tried[..tried.size - 1]
      guesses_left = guesses_per_width
    } else {
      var width = guess(narrow, wide)
      if guesses_left == 0 or not (narrow.to < width < wide.from) {
        width = narrow.to + (wide.from - narrow.to) / 2
      } else {
        guesses_left -= 1
      }

      waiting.push(paragraph.fill(width))
      spec tried = tried + [width]
    }
  }
}

spec fn are_waiting(
  paragraph: Paragraph,
  floor: Int,
  waiting: [Filling],
  tried: [Int],
  end: Int,
) -> Bool {
  tried.size == waiting.size
    and (every i, filling in waiting {
      paragraph.has_filling(filling)
        and max(floor, filling.from) <= tried[i] <= filling.to
        and tried[i] < end
    })
    and every j in 0..tried.size {
      every i in 0..j { tried[i] < tried[j] }
    }
}

// Guesses where `wide` gains a line, by spreading over its lines what one filling has too much or
// the other too little.
fn guess(narrow: Filling, wide: Filling) -> Int {
  room = wide.from - wide.last_line_width
  if narrow.lines == wide.lines + 1 and narrow.last_line_width < room {
    narrow.to + 1 + narrow.last_line_width / wide.lines / 2
  } else {
    wide.from - 1 - room / wide.lines
  }
}

// Merges the falling runs that begin at `start` and `middle`.
inline fn merge(edit widths: List<Int>, start: Size, middle: Size) {
  end = widths.size
  if start == middle or middle == end { return }

  // The second run moves out of the way, and the place of both is filled from its end.
  widths.grow_by(end - middle, 0)
  widths.copy_items(middle, end, end - middle)
  var a = middle, b = widths.size, to = end
  while b > end {
    from_b = widths[b - 1]
    from_a = if a > start { widths[a - 1] } else { Int.max_value() }
    to -= 1
    widths[to] = min(from_a, from_b)
    a -= Int(from_a < from_b)
    b -= Int(from_a >= from_b)
  }

  widths.truncate(end)
}
