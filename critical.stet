// Finds the critical widths of a text, at which it loses a line.
//
// A text's lines are those of its paragraphs added up, so each paragraph's critical widths are
// found alone, and then merged. The narrow ones, which are most of them, come from a sweep with
// vectors. The rest are searched for by filling lines.

part proofs/critical

import ./filling { filled_lines }
import ./needs { no_width }
import ./proofs/greedy
import ./ruler { Filling, Paragraph, Ruler }
import ./sweep
import ./words { Word, max_width, max_words }

// A search halves what's left after this many guesses, so that no text can make it slow.
const guesses_per_width = 5

// These two choose between the sweep and the search, so they change only the speed, and both come
// from timing. Up to this many stops the sweep is as quick, even if each character is a unit wide.
const max_stops_always_swept = 1024

// For each stop, the sweep's time grows with the number of stops, and the search's with the number
// of fillings per stop. One of those fillings costs about as much as this many stops.
const filling_cost = 256

// `widths` has the least width for `fewest_lines`, for one line more, and so on down to the least
// width of all. A width is repeated where the text loses several lines at once.
pub data CriticalWidths { fewest_lines: Int, widths: List<Int> }

// Whether the widths are in range and in order, and the least isn't repeated.
pub spec fn CriticalWidths.is_sound(self) -> Bool {
  last = @widths.size - 1
  last >= 0
    and @fewest_lines >= 0
    and @fewest_lines + last <= max_words
    and (every width in @widths { 0 <= width <= max_width })
    and is_descending(@widths)
    and (last == 0 or @widths[last] < @widths[last - 1])
}

pub spec fn is_descending(widths: [Int]) -> Bool {
  every j in 0..widths.size {
    every i in 0..j { widths[j] <= widths[i] }
  }
}

pub spec fn CriticalWidths.need_for_lines(self, lines: Int) -> Int {
  require @widths.size > 0

  if lines < @fewest_lines {
    no_width()
  } else {
    @widths[min(lines - @fewest_lines, @widths.size - 1)]
  }
}

// Whether filling word by word takes at most this many lines exactly if the width is enough for
// them.
pub spec fn CriticalWidths.agrees_with(self, words: [Word], width: Int, lines: Int) -> Bool {
  require @widths.size > 0

  (filled_lines(words, width) is some(count) and count <= lines)
    == (@need_for_lines(lines) <= width)
}

pub fn find_critical_widths(words: [Word]) -> CriticalWidths {
  require words.size <= max_words
  claim never panics except ["deep recursion"]
  claim terminates
  claim result.is_sound()
  claim every width: Int {
    every lines: Int { result.agrees_with(words, width, lines) }
  }

  if words.is_empty() { return CriticalWidths { fewest_lines: 0, widths: [0] } }

  ruler = Ruler.new(words)
  var widths = List<Int>()
  widths.reserve_exact(ruler.last + sweep.max_lanes)
  add_paragraphs(ruler, 0, ruler.paragraph_count(), edit widths)
  spec above = widths
  widths.push(ruler.least_width)
  found = CriticalWidths { fewest_lines: ruler.paragraph_count(), widths }
  prove every width: Int {
    every lines: Int { found.agrees_with(words, width, lines) }
  } by {
    found_is_filling(ruler, above, found, width, lines)
  }

  found
}

// These append the critical widths that are above the text's least, widest first.
fn add_paragraphs(ruler: Ruler, first: Size, end: Size, edit widths: List<Int>) {
  require first < end
  decreases end - first
  proved require ruler.is_sound() and ruler.last <= max_words and end <= ruler.newlines.size + 1
  proved require widths.size <= ruler.first_stop(first)
  claim never panics except ["deep recursion"]
  claim terminates
  claim (old widths).is_prefix_of(widths)
    and are_critical(ruler, first, end, widths[old widths.size..])

  if end == first + 1 {
    add_paragraph(ruler, ruler.paragraph(first), edit widths)
    proof paragraph_is_critical(ruler, first, widths[old widths.size..])
    return
  }

  start = widths.size
  add_paragraphs(ruler, first, (first + end) / 2, edit widths)
  middle = widths.size
  add_paragraphs(ruler, (first + end) / 2, end, edit widths)
  merge(edit widths, start, middle)
}

inline fn add_paragraph(ruler: Ruler, paragraph: Paragraph, edit widths: List<Int>) {
  proved require paragraph.is_sound(ruler.least_width)
    and paragraph.has_spaces_within(ruler.space_bound)
  proved require widths.size + paragraph.last <= max_words
  claim never panics
  claim terminates
  claim (old widths).is_prefix_of(widths)
    and are_all_of(paragraph, ruler.least_width, widths[old widths.size..])

  floor = ruler.least_width
  if paragraph.width() <= floor { return }

  start = widths.size
  ceiling = sweep.ceiling_for(ruler, paragraph)
  if ceiling <= floor or is_quicker_to_search(paragraph, floor) {
    narrowest = paragraph.fill(floor)
    widths.grow_by(narrowest.lines - 1, 0)
    return search(paragraph, narrowest, edit widths[start..])
  }

  sweep.sweep(paragraph, u16(floor), u16(ceiling), edit widths)
  proof ceiling_comes_first(paragraph, floor, ceiling, widths[start..])
  widths[start] = paragraph.width()
  if widths.get(start + 1) == ceiling {
    search(paragraph, paragraph.fill(ceiling - 1), edit widths[start..])
  }
}

// The sweep takes time in the square of the number of stops. So does the search at worst, but it's
// much quicker if there are few different fillings, as when every character is one unit wide. A
// filling that holds over a good part of a word's width is a sign of that.
fn is_quicker_to_search(paragraph: Paragraph, floor: Int) -> Bool {
  proved require paragraph.is_sound(floor) and floor <= u16.max_value()
  claim never panics

  if paragraph.last <= max_stops_always_swept { return false }

  sample = paragraph.fill(2 * floor)
  fillings_per_stop =
    paragraph.width() / paragraph.last / (min(sample.to, 3 * floor) - sample.from + 1)
  filling_cost * fillings_per_stop < paragraph.last
}

// Whether this is the least width at which the paragraph takes at most this many lines.
pub spec fn is_critical(paragraph: Paragraph, lines: Int, width: Int) -> Bool {
  0 < width <= max_width and paragraph.lines(width) <= lines < paragraph.lines(width - 1)
}

// Finds the least width for each count of lines below that of `narrowest`.
//
// A wider box never takes more lines: each of its lines ends no earlier than the same line of a
// narrower one. So if two widths give the same count, all those between them do. The search shrinks
// the stretch between two widths until their counts agree or nothing is left between them.
fn search(paragraph: Paragraph, narrowest: Filling, edit widths: [Int]) {
  spec floor = narrowest.to
  proved require paragraph.is_sound(floor) and paragraph.has_filling(narrowest)
  proved require 1 < narrowest.lines <= widths.size + 1
  claim never panics
  claim terminates
  claim every i in 0..narrowest.lines - 1 { is_critical(paragraph, i + 1, widths[i]) }
  claim every i in narrowest.lines - 1..widths.size { widths[i] == (old widths)[i] }

  // Every critical width above `wide` has been found. The fillings below it wait on a stack.
  proof paragraph.never_longer(floor, paragraph.width(), floor)
  var wide = paragraph.fill(paragraph.width())
  var waiting: List<Filling> = [narrowest]
  var guesses_left = guesses_per_width

  // The widths that the waiting fillings were made for, which rise, and are below `wide`'s.
  spec var tried: [Int] = [floor]
  spec var wide_tried = wide.from
  while waiting.last() is some(narrow) {
    invariant paragraph.has_filling(wide) and 1 <= wide.lines <= narrowest.lines
    invariant wide.from <= wide_tried <= max_width and paragraph.lines(wide_tried) == wide.lines
    invariant are_waiting(paragraph, floor, waiting, tried, wide_tried)
    invariant (if waiting.size == 0 { wide } else { waiting[0] }) == narrowest
    invariant every i in 0..wide.lines - 1 { is_critical(paragraph, i + 1, widths[i]) }
    decreases (wide_tried, wide_tried - (tried.last() else 0))

    spec narrow_tried = tried[tried.size - 1]
    proof {
      paragraph.never_longer(floor, floor, narrow_tried)
      paragraph.never_longer(floor, narrow_tried, wide_tried)
      paragraph.never_longer(floor, wide.from, narrow.to)
      paragraph.never_longer(floor, narrow.from, narrow_tried)
      paragraph.never_longer(floor, narrow_tried, narrow.to)
    }

    if narrow.lines == wide.lines {
      wide = narrow
      _ = waiting.pop()
      spec wide_tried = narrow_tried
      spec tried = tried[..tried.size - 1]
    } else if narrow.to + 1 == wide.from {
      widths[wide.lines - 1..narrow.lines - 1].fill(wide.from)
      wide = narrow
      _ = waiting.pop()
      spec wide_tried = narrow_tried
      spec tried = tried[..tried.size - 1]
      guesses_left = guesses_per_width
    } else {
      var width = guess(narrow, wide)
      if guesses_left == 0 or not (narrow.to < width < wide.from) {
        width = narrow.to + (wide.from - narrow.to) / 2
      } else {
        guesses_left -= 1
      }

      waiting.push(paragraph.fill(width))
      spec tried = tried + [width]
    }
  }
}

spec fn are_waiting(
  paragraph: Paragraph,
  floor: Int,
  waiting: [Filling],
  tried: [Int],
  end: Int,
) -> Bool {
  tried.size == waiting.size
    and (every i, filling in waiting {
      paragraph.has_filling(filling)
        and max(floor, filling.from) <= tried[i] <= filling.to
        and tried[i] < end
    })
    and every j in 0..tried.size {
      every i in 0..j { tried[i] < tried[j] }
    }
}

// Guesses where `wide` gains a line, by spreading over its lines what one filling has too much or
// the other too little.
fn guess(narrow: Filling, wide: Filling) -> Int {
  room = wide.from - wide.last_line_width
  if narrow.lines == wide.lines + 1 and narrow.last_line_width < room {
    narrow.to + 1 + narrow.last_line_width / wide.lines / 2
  } else {
    wide.from - 1 - room / wide.lines
  }
}

// Merges the falling runs that begin at `start` and `middle`.
inline fn merge(edit widths: List<Int>, start: Size, middle: Size) {
  spec runs = old widths
  proved require start <= middle <= widths.size <= max_words
  proved require is_descending(widths[start..middle]) and is_descending(widths[middle..])
  proved require every width in widths[middle..] { width <= max_width }
  claim never panics
  claim terminates
  claim widths.size == runs.size and widths[..start] == runs[..start]
  claim is_descending(widths[start..]) and is_permutation(widths[start..], runs[start..])

  end = widths.size
  if start == middle or middle == end { return }

  // The second run moves out of the way, and the place of both is filled from its end.
  widths.grow_by(end - middle, 0)
  widths.copy_items(middle, end, end - middle)
  var a = middle, b = widths.size, to = end
  spec var merged: [Int] = []
  while b > end {
    // This is how far the second run has got, at the place that it had.
    spec second = middle + b - end

    invariant widths.size == 2 * end - middle and start <= a <= middle and end <= b <= widths.size
    invariant to == a + b - end and widths[to..end] == merged
    invariant widths[..a] == runs[..a] and widths[end..] == runs[middle..]
    invariant is_descending(merged) and is_permutation(merged, runs[a..middle] + runs[second..])
    invariant merged.size == 0 or a == start or merged[0] <= runs[a - 1]
    invariant merged.size == 0 or b == end or merged[0] <= runs[second - 1]
    decreases to

    from_b = widths[b - 1]
    from_a = if a > start { widths[a - 1] } else { Int.max_value() }
    to -= 1
    widths[to] = min(from_a, from_b)
    spec merged = [min(from_a, from_b)] + merged
    a -= Int(from_a < from_b)
    b -= Int(from_a >= from_b)
  }

  widths.truncate(end)
  prove widths[start..] == runs[start..a] + merged
}
