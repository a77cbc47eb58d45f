// `cuts` has the place among the words of each stop, which the code doesn't keep.

part of ruler

spec fn is_stop_at(words: [Word], stop: Stop, b: Int) -> Bool {
  0 <= b <= words.size
    and may_break(words, b)
    and stop.end == end_of(words, b)
    and stop.next_start == start_of(words, b)
}

// Whether `b` follows `a`, and every break between them reaches further than `b` does.
spec fn is_next(words: [Word], a: Int, b: Int) -> Bool {
  opaque

  a < b and end_of(words, a) <= end_of(words, b) and all_pass(words, a, b - 1, end_of(words, b))
}

spec fn are_stops_at(words: [Word], stops: [Stop], cuts: [Int]) -> Bool {
  1 <= cuts.size <= stops.size
    and (every i in 0..cuts.size { is_stop_at(words, stops[i], cuts[i]) })
    and every i in 1..cuts.size { is_next(words, cuts[i - 1], cuts[i]) }
}

spec fn are_newlines_at(words: [Word], newlines: [u32], cuts: [Int]) -> Bool {
  every k in 0..newlines.size {
    0 < newlines[k] < cuts.size
      and must_break(words, cuts[newlines[k]])
      and paragraphs_by(words, cuts[newlines[k]]) == k + 1
  }
}

spec fn is_widest_piece(stops: [Stop], last: Int, width: Int) -> Bool {
  0 <= last < stops.size
    and width >= 0
    and (every i in 1..last + 1 { line_width(stops, i - 1, i) <= width })
    and (width == 0 or any i in 1..last + 1 { line_width(stops, i - 1, i) == width })
}

// Whether the layer has the stops of the words before place `b`.
spec fn Layer.is_at(self, words: [Word], stops: [Stop], cuts: [Int], b: Int) -> Bool {
  are_stops_at(words, stops, cuts)
    and cuts[0] == 0
    and cuts.size == @last + 1
    and @last <= b
    and cuts[@last] <= b
    and @stop == stops[@last]
    and (every later in cuts[@last] + 1..b + 1 { not may_break(words, later) })
    and (@has_dropped or is_widest_piece(stops, @last, @widest_piece))
}

// Whether `new` is `stops` up to `last`, without those that reach past `stop`, and then `stop` at
// `to`.
spec fn is_added(stops: [Stop], last: Int, stop: Stop, new: [Stop], to: Int) -> Bool {
  1 <= to <= last + 1
    and last < stops.size
    and new.size == stops.size
    and to < new.size
    and new[to] == stop
    and (every i in 0..to { new[i] == stops[i] })
    and stops[to - 1].end <= stop.end
    and every i in to..last + 1 { stops[i].end > stop.end }
}

proof fn stops_rise(words: [Word], stops: [Stop], cuts: [Int], i: Int, j: Int) {
  require are_stops_at(words, stops, cuts), 0 <= i < j < cuts.size
  decreases j - i
  claim cuts[i] < cuts[j]
    and stops[i].end <= stops[j].end
    and stops[i].next_start <= stops[j].next_start
  claim stops[i].next_start <= stops[j].end
  claim all_pass(words, cuts[i], cuts[j], stops[i + 1].end - 1)

  if i + 1 < j {
    stops_rise(words, stops, cuts, i, j - 1)
    stops_rise(words, stops, cuts, i + 1, j)
  }
}

proof fn one_more_stop(
  words: [Word],
  stops: [Stop],
  cuts: [Int],
  newlines: [u32],
  b: Int,
  stop: Stop,
  new: [Stop],
  to: Int,
) {
  spec last = cuts.size - 1

  require are_stops_at(words, stops, cuts), are_newlines_at(words, newlines, cuts)
  require cuts[last] < b, every later in cuts[last] + 1..b { not may_break(words, later) }
  require is_stop_at(words, stop, b), is_added(stops, last, stop, new, to)

  claim are_stops_at(words, new, cuts[..to] + [b])
  claim are_newlines_at(words, newlines, cuts[..to] + [b])
  claim every newline in newlines { newline < to }

  if to <= last { stops_rise(words, stops, cuts, to - 1, last) }
  prove every k in 0..newlines.size { newlines[k] < to } by {
    places.in_order(words, cuts[newlines[k]], b)
  }
}

// The last of a paragraph's stops is its end, and the rest of the text takes `later` lines.
proof fn paragraph_fills(
  words: [Word],
  stops: [Stop],
  cuts: [Int],
  last: Int,
  at: Int,
  width: Int,
  later: Int,
) {
  require are_stops_at(words, stops, cuts), 0 <= at <= last < cuts.size
  require every i in 1..last + 1 { line_width(stops, i - 1, i) <= width }
  require must_break(words, cuts[last]), lines_from(words, width, cuts[last]) == later
  require at == last or paragraphs_by(words, cuts[last]) == paragraphs_by(words, cuts[at]) + 1
  decreases last - at
  claim lines_from(words, width, cuts[at]) == lines_after(stops, last, at, width) + later

  if at < last {
    next = greedy.next_stop(stops, last, at, width)
    if next < last {
      stops_rise(words, stops, cuts, next, last)
      places.in_order(words, cuts[next], cuts[last] - 1)
    }

    places.ends_at_last_fit(
      words,
      width,
      stops[at].next_start,
      cuts[at],
      none,
      cuts[next],
      cuts[last],
    )
    paragraph_fills(words, stops, cuts, last, next, width, later)
  }
}

spec fn Ruler.is_at(self, words: [Word], cuts: [Int]) -> Bool {
  are_stops_at(words, @stops, cuts)
    and are_newlines_at(words, @newlines, cuts)
    and cuts.size == @last + 1
    and cuts[0] == 0
    and cuts[@last] == words.size
    and words.size >= 1
    and paragraphs_by(words, words.size) == @newlines.size + 1
    and is_widest_piece(@stops, @last, @least_width)
}

proof fn paragraph_bounds(ruler: Ruler, words: [Word], cuts: [Int], k: Int) {
  require ruler.is_at(words, cuts), 0 <= k <= ruler.newlines.size

  spec first = ruler.first_stop(k)
  spec last = ruler.first_stop(k + 1)
  claim 0 <= first < last <= ruler.last
  claim paragraphs_by(words, cuts[first]) == k and paragraphs_by(words, cuts[last]) == k + 1
  claim must_break(words, cuts[last])

  if last < first { stops_rise(words, ruler.stops, cuts, last, first) }
}

// The text from paragraph `k` on.
proof fn paragraphs_fill(ruler: Ruler, words: [Word], cuts: [Int], k: Int, width: Int) {
  spec count = ruler.newlines.size + 1

  require ruler.is_at(words, cuts), 0 <= k <= count, width >= ruler.least_width
  decreases count - k

  claim lines_from(words, width, cuts[ruler.first_stop(k)])
    == ruler.lines_before(count, width) - ruler.lines_before(k, width)

  if k < count {
    paragraphs_fill(ruler, words, cuts, k + 1, width)
    first = ruler.first_stop(k)
    later = ruler.lines_before(count, width) - ruler.lines_before(k + 1, width)

    paragraph_fills(
      words,
      ruler.stops[first..],
      cuts[first..],
      ruler.first_stop(k + 1) - first,
      0,
      width,
      later,
    )
  }
}

proof fn ruler_fills(ruler: Ruler, words: [Word], cuts: [Int], width: Int) {
  require ruler.is_at(words, cuts)
  claim filled_lines(words, width) == ruler.lines_at_width(width)

  if width >= ruler.least_width {
    paragraphs_fill(ruler, words, cuts, 0, width)
  } else if width >= 0 {
    prove every i in 1..ruler.last + 1 {
      if line_width(ruler.stops, i - 1, i) > width { lines_from(words, width, 0) is none }
    } by {
      stops_rise(words, ruler.stops, cuts, i - 1, ruler.last)
      places.sticks_out(words, width, 0, cuts[i - 1])
    }
  }
}

proof fn ruler_is_sound(ruler: Ruler, words: [Word], cuts: [Int]) {
  spec stops = ruler.stops

  require ruler.is_at(words, cuts), ruler.last + window <= stops.size
  require every i in ruler.last..ruler.last + window { stops[i] == stops[ruler.last] }
  require every i in 0..ruler.last + 1 { stops[i].next_start - stops[i].end <= ruler.space_bound }

  claim ruler.is_sound()

  prove every k in 0..ruler.newlines.size + 1 {
    ruler.first_stop(k) < ruler.first_stop(k + 1) <= ruler.last
  } by {
    paragraph_bounds(ruler, words, cuts, k)
  }

  prove every j in 0..ruler.last + window {
    every i in 0..j {
      stops[i].end <= stops[j].end
        and stops[i].next_start <= stops[j].next_start
        and stops[i].next_start <= stops[j].end
    }
  } by {
    if i < ruler.last { stops_rise(words, stops, cuts, i, min(j, ruler.last)) }
  }
}

pub proof fn Paragraph.never_longer(self, floor: Int, narrow: Int, wide: Int) {
  require @is_sound(floor)
  claim if narrow <= wide { @lines(wide) <= @lines(narrow) }

  if narrow <= wide {
    greedy.wider_takes_fewer(@stops, @last, floor, 0, narrow, 0, wide)
  }
}
