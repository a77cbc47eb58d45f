// Fills lines at one width, in time that depends on the number of lines and not of words.
//
// The text is laid along a ruler as one long line, with a stop wherever a line may end. A line that
// starts at `start` then ends at the last stop up to `start + width`.

part proofs/ruler

import ./filling { filled_lines, lines_from }
import ./proofs/greedy { are_in_order, line_width, lines_after }
import ./proofs/places { all_pass, end_of, may_break, must_break, paragraphs_by, start_of }
import ./words { Word, max_width, max_words }

pub type Position = Int where 0 <= it <= max_width

// A line that ends here reaches to `end`, with its hyphen, and the next one begins at `next_start`.
pub data Stop { end: Position, next_start: Position }

// Stops are read this many at a time, so there are spare ones after the text's last.
const window = 8

pub data Ruler {
  // These are in order of `end`. The first stands for the start of the text.
  stops: List<Stop>,
  // The indexes of the stops that are newlines, without the one that ends the text.
  newlines: List<u32>,
  last: Size,
  // Below this width, something sticks out of the box.
  least_width: Position,
  // No space at a stop is wider than this, though none need be this wide.
  space_bound: u32,
}

pub spec fn Ruler.is_sound(self) -> Bool {
  are_in_order(@stops, @last + window, @least_width)
    and (every i in 0..@last + window { @stops[i].next_start - @stops[i].end <= @space_bound })
    and every k in 0..@newlines.size + 1 { @first_stop(k) < @first_stop(k + 1) <= @last }
}

// The stop that starts paragraph `k`, and ends the one before it.
pub spec fn Ruler.first_stop(self, k: Int) -> Int {
  if k <= 0 { 0 } else if k > @newlines.size { @last } else { Int(@newlines[k - 1]) }
}

// The lines of the first `count` paragraphs.
pub spec fn Ruler.lines_before(self, count: Int, width: Int) -> Int {
  first = @first_stop(count - 1)
  if count <= 0 or first > @stops.size { return 0 }
  @lines_before(count - 1, width)
    + lines_after(@stops[first..], @first_stop(count) - first, 0, width)
}

pub spec fn Ruler.lines_at_width(self, width: Int) -> Int? {
  if width < @least_width { none } else { @lines_before(@newlines.size + 1, width) }
}

// The first stop stands for its start, and `stops[last]` is its end. Those after that are only
// there to be read past.
pub data Paragraph { stops: [Stop], last: Size } where last + window <= stops.size

// What filling gave at some width. It gives the same at every width in `from..=to`.
pub data Filling { lines: Int, last_line_width: Int, from: Int, to: Int }

// Whether the stops are in order, and nothing sticks out of a box that's as wide as `floor`.
pub spec fn Paragraph.is_sound(self, floor: Int) -> Bool {
  @last >= 1 and are_in_order(@stops, @last + window, floor)
}

pub spec fn Paragraph.has_spaces_within(self, widest: Int) -> Bool {
  every i in 0..@last + window { @stops[i].next_start - @stops[i].end <= widest }
}

pub spec fn Paragraph.lines(self, width: Int) -> Int { lines_after(@stops, @last, 0, width) }

// Whether the filling's count is the paragraph's at both ends of its range.
pub spec fn Paragraph.has_filling(self, filling: Filling) -> Bool {
  0 <= filling.last_line_width <= filling.from <= min(filling.to, max_width)
    and @lines(filling.from) == filling.lines
    and @lines(filling.to) == filling.lines
}

// Adds stops to a ruler. `stop` is the one at `last`. The widest piece between two stops is too
// wide if one of them has been dropped.
type Layer { stop: Stop, last: Int = 0, widest_piece: Int = 0, has_dropped: Bool = false }

pub fn Ruler.new(words: [Word]) -> Ruler {
  require 1 <= words.size <= max_words
  claim never panics
  claim terminates
  claim result.is_sound() and result.last <= words.size
  claim every width: Int { filled_lines(words, width) == result.lines_at_width(width) }

  start = Stop { end: 0, next_start: 0 }
  var stops = List.filled(words.size + window, start), newlines = List<u32>()
  var layer = Layer { stop: start }, position = 0, space_bound = u32(0)
  spec var cuts: [Int] = [0]
  for done, word in words[..words.size - 1] {
    invariant stops.size == words.size + window and layer.is_at(words, stops, cuts, done)

    // The ruler measures what filling word by word would add up.
    invariant position == start_of(words, done)
    invariant are_newlines_at(words, newlines, cuts) and newlines.size == paragraphs_by(words, done)
    invariant every i in 0..layer.last + 1 { stops[i].next_start - stops[i].end <= space_bound }

    position += word.width
    if word.after is :no_break(width) {
      position += width
      continue
    }

    // Whether a space or a hyphen comes next is a coin toss, and a `match` would branch on it.
    space = if word.after is :space(width) { width } else { 0 }
    hyphen = if word.after is :hyphen(width) { width } else { 0 }
    spec before = stops
    layer.add(edit stops, Stop { end: position + hyphen, next_start: position + space })
    proof one_more_stop(words, before, cuts, newlines, done + 1, layer.stop, stops, layer.last)
    spec cuts = cuts[..layer.last] + [done + 1]
    position += space

    // Only a bound is needed. This gives one that's less than twice the widest space, and takes
    // fewer instructions than `max`.
    space_bound |= space
    if word.after is :newline { newlines.push(u32(layer.last)) }
  }

  position += words[words.size - 1].width
  spec earlier = stops
  layer.add(edit stops, Stop { end: position, next_start: position })
  proof one_more_stop(words, earlier, cuts, newlines, words.size, layer.stop, stops, layer.last)
  spec cuts = cuts[..layer.last] + [words.size]
  spec laid = stops
  last = layer.last
  for i in 1..window {
    invariant stops.size == laid.size and every j in 0..last + 1 { stops[j] == laid[j] }
    invariant every j in last..last + i { stops[j] == layer.stop }

    stops[last + i] = layer.stop
  }

  var least_width = layer.widest_piece
  if layer.has_dropped {
    least_width = 0
    for i in 0..last {
      invariant is_widest_piece(stops, i, least_width)

      least_width = max(least_width, stops[i + 1].end - stops[i].next_start)
    }
  }

  ruler = Ruler { stops, newlines, last, least_width, space_bound }
  proof ruler_is_sound(ruler, words, cuts)
  prove every width: Int { filled_lines(words, width) == ruler.lines_at_width(width) } by {
    ruler_fills(ruler, words, cuts, width)
  }

  ruler
}

inline fn Layer.add(edit self, edit stops: [Stop], stop: Stop) {
  proved require 0 <= @last < stops.size - 1 and @stop == stops[@last] and stops[0].end == 0
  proved require @has_dropped or is_widest_piece(stops, @last, @widest_piece)
  claim never panics
  claim terminates
  claim @stop == stop and is_added(old stops, old @last, stop, stops, @last)
  claim @has_dropped or is_widest_piece(stops, @last, @widest_piece)

  // A hyphen can reach past a later stop. A line with room for it has room for that stop too, so
  // it's never used, and dropping it keeps the stops in order.
  if stop.end < @stop.end {
    while stops[@last].end > stop.end { @last -= 1 }
    @has_dropped = true
  }

  @widest_piece = max(@widest_piece, stop.end - @stop.next_start)
  @stop = stop
  @last += 1
  stops[@last] = stop

  prove line_width(stops, @last - 1, @last) == stop.end - stops[@last - 1].next_start
}

pub fn Ruler.paragraph_count(self) -> Int { @newlines.size + 1 }

pub fn Ruler.paragraph(self, i: Size) -> Paragraph {
  require i <= @newlines.size
  claim if @is_sound() {
    result.is_sound(@least_width) and result.has_spaces_within(@space_bound)
  }

  first = if i == 0 { 0 } else { Int(@newlines[i - 1]) }
  last = if i == @newlines.size { @last } else { Int(@newlines[i]) }
  Paragraph { stops: @stops[first..], last: last - first }
}

// Returns the width that it takes on one line.
pub fn Paragraph.width(self) -> Int { @stops[@last].end - @stops[0].next_start }

// The width has to be at least the text's least.
pub fn Paragraph.fill(self, width: Position) -> Filling {
  proved require @is_sound(width)
  claim never panics
  claim terminates
  claim @has_filling(result) and result.from <= width <= result.to and result.lines == @lines(width)

  paragraph_end = @stops[@last].end
  var lines = 1, from = 0, to = Int.max_value(), at = 0, start = Int(@stops[0].next_start)

  // Each line's end is looked for around where a line of average words would have it.
  average_stops = width / (@width() / @last + 1)
  passed_over = max(average_stops - window / 2, 0)
  while paragraph_end - start > width {
    invariant 0 <= at < @last and start == @stops[at].next_start and 1 <= lines <= at + 1
    invariant 0 <= from <= width <= to
    invariant every same in from..to + 1 {
      @lines(same) == lines - 1 + lines_after(@stops, @last, at, same)
    }

    decreases @last - at

    spec first = at
    at = @last_stop_up_to(start + width, min(at + passed_over + 1, @last))
    prove every same in line_width(@stops, first, at)..line_width(@stops, first, at + 1) {
      lines_after(@stops, @last, first, same) == 1 + lines_after(@stops, @last, at, same)
    }

    lines += 1
    from = max(from, @stops[at].end - start)
    to = min(to, @stops[at + 1].end - start - 1)
    start = @stops[at].next_start
  }

  last_line_width = paragraph_end - start
  prove every same in last_line_width..to + 1 { lines_after(@stops, @last, at, same) == 1 }
  Filling { lines, last_line_width, from: max(from, last_line_width), to }
}

// This is quick if the first stop beyond the position is one of the `window` from `guess` on. There
// has to be such a stop.
inline fn Paragraph.last_stop_up_to(self, position: Int, guess: Size) -> Int {
  proved require @is_sound(max_width) and guess <= @last
  proved require @stops[0].end <= position < @stops[@last].end
  claim never panics
  claim terminates
  claim 0 <= result < @last and @stops[result].end <= position < @stops[result + 1].end

  near = @stops[guess..guess + window]
  var passed = 0
  for i in 0..window { passed += Int(near[i].end <= position) }
  if 0 < passed < window { return guess + passed - 1 }

  var low = guess, high = guess + window - 1, reach = window
  while @stops[low].end > position {
    invariant 0 <= low <= high < @last + window
    invariant window <= reach <= 2 * (guess + window)
      and (low == 0 or reach == guess - low + window)
    decreases low

    (low, high, reach) = (max(low - reach, 0), low, 2 * reach)
  }

  while @stops[high].end <= position {
    invariant 0 <= low < high < @last + window and @stops[low].end <= position
    decreases @last + window - high

    (low, high, reach) = (high, min(high + reach, @last), 2 * reach)
  }

  low + @stops[low + 1..high].partition_point(stop => stop.end <= position)
}
