// The recurrence at the top of sweep.stet, and why it gives what filling lines does.

part of sweep

// What the recurrence is worked out for. Its widths are held between `floor` and `ceiling`.
spec data Recurrence { stops: List<Stop>, floor: Int, ceiling: Int }

// Whether the stops are in order, and close enough for a batch's lines to fit 16 bits.
spec fn Recurrence.is_sound(self) -> Bool {
  @stops.size > batch
    and are_in_order(@stops, @stops.size, @floor)
    and 0 <= @floor < @ceiling
    and every i in 1..@stops.size {
      @ceiling + (batch - 1) * (@stops[i].end - @stops[i - 1].end) <= u16.max_value()
    }
}

spec fn Recurrence.last(self) -> Int { @stops.size - batch }

// The least width at which the text up to a stop takes at most this many lines.
spec fn Recurrence.least(self, lines: Int, stop: Int) -> Int {
  decreases (max(lines, 0), 0)
  claim min(@floor, @ceiling) <= result <= max(@floor, @ceiling)

  if stop <= 0 { return @floor }
  if lines <= 0 { return @ceiling }
  @best(lines - 1, stop, 0, stop)
}

// The same with one more line, which starts at a stop in `from..to`.
spec fn Recurrence.best(self, lines: Int, stop: Int, from: Int, to: Int) -> Int {
  decreases (max(lines, 0), max(to, 0) + 1)
  claim min(@floor, @ceiling) <= result <= @ceiling

  if not 0 <= from < to <= stop < @stops.size { return @ceiling }
  min(
    @best(lines, stop, from, to - 1),
    max(@least(lines, to - 1), line_width(@stops, to - 1, stop)),
  )
}

// Lane 0 is for `base` lines. It may be below the floor, which then stands in for it.
spec fn Recurrence.is_row(self, base: Int, stop: Int, row: [u16]) -> Bool {
  stop > @last() or every k in 0..row.size { max(Int(row[k]), @floor) == @least(base + k, stop) }
}

spec fn Recurrence.is_best(self, base: Int, stop: Int, from: Int, to: Int, best: [u16]) -> Bool {
  opaque

  stop > @last()
    or every k in 0..best.size { max(Int(best[k]), @floor) == @best(base + k, stop, from, to) }
}

// Whether no line that starts before `from` does better than one that starts there.
spec fn Recurrence.can_skip_to(self, base: Int, at: Int, from: Int) -> Bool {
  0 <= from <= at
    and at + 1 < @stops.size
    and (from == 0 or @least(base, from) <= max(line_width(@stops, from - 1, at + 1), @floor))
}

// Whether the lines from `from` to the batch after `at` fit 16 bits.
spec fn Recurrence.is_near(self, at: Int, from: Int) -> Bool {
  0 <= from <= at and at + batch < @stops.size and line_width(@stops, from, at + 1) <= @ceiling
}

// The stop that filling this many lines gets to.
spec fn reach(stops: [Stop], last: Int, width: Int, lines: Int) -> Int {
  require 0 <= last < stops.size
  claim 0 <= result <= last

  if lines <= 0 { return 0 }
  at = reach(stops, last, width, lines - 1)
  if at == last { last } else { greedy.next_stop(stops, last, at, width) }
}

proof fn lines_after_reach(stops: [Stop], last: Int, width: Int, lines: Int) {
  require 0 <= last < stops.size, lines >= 0
  claim lines_after(stops, last, reach(stops, last, width, lines), width)
    == max(lines_after(stops, last, 0, width) - lines, 0)

  if lines > 0 { lines_after_reach(stops, last, width, lines - 1) }
}

proof fn best_is_least(
  recurrence: Recurrence,
  lines: Int,
  stop: Int,
  from: Int,
  to: Int,
  earlier: Int,
) {
  require 0 <= from <= earlier < to <= stop < recurrence.stops.size
  decreases to
  claim recurrence.best(lines, stop, from, to)
    <= max(recurrence.least(lines, earlier), line_width(recurrence.stops, earlier, stop))

  if earlier < to - 1 {
    best_is_least(recurrence, lines, stop, from, to - 1, earlier)
  }
}

proof fn best_is_above(recurrence: Recurrence, lines: Int, stop: Int, to: Int, width: Int) {
  require 0 <= to <= stop < recurrence.stops.size, width < recurrence.ceiling
  require every earlier in 0..to {
    max(recurrence.least(lines, earlier), line_width(recurrence.stops, earlier, stop)) > width
  }

  decreases to
  claim recurrence.best(lines, stop, 0, to) > width

  if to > 0 { best_is_above(recurrence, lines, stop, to - 1, width) }
}

// Filling word by word gets as far in this many lines as any choice of breaks does.
proof fn filling_is_best(recurrence: Recurrence, stops: [Stop], width: Int, lines: Int, stop: Int) {
  spec last = recurrence.last()

  require recurrence.is_sound(),
    recurrence.stops.size <= stops.size,
    every i in 0..recurrence.stops.size { recurrence.stops[i] == stops[i] }
  require recurrence.floor <= width < recurrence.ceiling, 0 <= stop <= last, lines >= 0
  decreases lines

  claim (recurrence.least(lines, stop) <= width) == (stop <= reach(stops, last, width, lines))

  if lines > 0 and stop > 0 {
    at = reach(stops, last, width, lines - 1)
    if stop <= reach(stops, last, width, lines) {
      earlier = min(at, stop - 1)
      filling_is_best(recurrence, stops, width, lines - 1, earlier)
      best_is_least(recurrence, lines - 1, stop, 0, stop, earlier)
    } else {
      prove every earlier in 0..stop {
        max(recurrence.least(lines - 1, earlier), line_width(recurrence.stops, earlier, stop))
          > width
      } by {
        filling_is_best(recurrence, stops, width, lines - 1, earlier)
      }

      best_is_above(recurrence, lines - 1, stop, stop, width)
    }
  }
}

proof fn least_is_critical(recurrence: Recurrence, paragraph: Paragraph, width: Int, lines: Int) {
  require recurrence.is_sound(),
    recurrence.stops == paragraph.stops[..paragraph.last + batch],
    lines >= 0
  claim if recurrence.floor <= width < recurrence.ceiling {
    (recurrence.least(lines, paragraph.last) <= width) == (paragraph.lines(width) <= lines)
  }

  if recurrence.floor <= width < recurrence.ceiling {
    filling_is_best(recurrence, paragraph.stops, width, lines, paragraph.last)
    lines_after_reach(paragraph.stops, paragraph.last, width, lines)
  }
}

// More lines or less text never need more width, and a line for each piece needs only the floor.
proof fn least_falls(recurrence: Recurrence, fewer: Int, long: Int, more: Int, shorter: Int) {
  require recurrence.is_sound(), 0 <= fewer <= more, 0 <= shorter <= long <= recurrence.last()
  claim recurrence.least(more, shorter) <= recurrence.least(fewer, long)
  claim fewer < long or recurrence.least(fewer, long) == recurrence.floor

  width = recurrence.least(fewer, long)
  if width < recurrence.ceiling {
    filling_is_best(recurrence, recurrence.stops, width, fewer, long)
    filling_is_best(recurrence, recurrence.stops, width, more, shorter)
  }
}

proof fn least_for_one_line(recurrence: Recurrence, stop: Int, to: Int) {
  require recurrence.is_sound(), 1 <= to <= stop < recurrence.stops.size
  decreases to
  claim recurrence.best(0, stop, 0, to)
    == min(max(line_width(recurrence.stops, 0, stop), recurrence.floor), recurrence.ceiling)

  if to > 1 { least_for_one_line(recurrence, stop, to - 1) }
}

// The lines that start before `from` add nothing.
proof fn skipping_is_exact(
  recurrence: Recurrence,
  base: Int,
  lines: Int,
  at: Int,
  stop: Int,
  from: Int,
  to: Int,
) {
  require recurrence.is_sound(), recurrence.can_skip_to(base, at, from), 0 <= base <= lines
  require at < stop <= recurrence.last(), from < to <= stop
  decreases to
  claim recurrence.best(lines, stop, from, to) == recurrence.best(lines, stop, 0, to)

  if to > from + 1 {
    skipping_is_exact(recurrence, base, lines, at, stop, from, to - 1)
  } else if from > 0 {
    least_falls(recurrence, base, from, lines, from)
    width = recurrence.best(lines, stop, from, to) - 1

    best_is_above(recurrence, lines, stop, from, width)
  }
}

spec fn are_ends<lanes>(stops: [Stop], at: Int, ends: [[u16; lanes]; batch]) -> Bool {
  0 <= at and at + batch < stops.size and every i in 0..batch {
    every k in 0..lanes { ends[i][k] == u16.wrap(stops[at + 1 + i].end) }
  }
}

// Whether the batch after `at` has tried its lines that start in `from..to`.
spec fn has_tried<lanes>(
  recurrence: Recurrence,
  base: Int,
  at: Int,
  from: Int,
  to: Int,
  best: [[u16; lanes]; batch],
) -> Bool {
  every i in 0..batch {
    recurrence.is_best(base, at + 1 + i, from, min(to, at + 1 + i), best[i])
  }
}

// Whether `new` is `best` after trying a line from `start` to each of the batch's stops from
// `first` on.
spec fn is_tried<lanes>(
  best: [[u16; lanes]; batch],
  before: [u16; lanes],
  start: Int,
  ends: [[u16; lanes]; batch],
  first: Int,
  new: [[u16; lanes]; batch],
) -> Bool {
  every i in 0..batch {
    every k in 0..lanes {
      new[i][k]
        == if i < first {
          best[i][k]
        } else {
          min(best[i][k], max(before[k], ends[i][k] -% u16.wrap(start)))
        }
    }
  }
}

proof fn one_more_tried<lanes>(
  recurrence: Recurrence,
  base: Int,
  at: Int,
  from: Int,
  earlier: Int,
  best: [[u16; lanes]; batch],
  before: [u16; lanes],
  ends: [[u16; lanes]; batch],
  new: [[u16; lanes]; batch],
) {
  require recurrence.is_sound(), recurrence.is_near(at, from), from <= earlier < at + batch
  require are_ends(recurrence.stops, at, ends), recurrence.is_row(base, earlier, before)
  require has_tried(recurrence, base, at, from, earlier, best)
  require is_tried(
    best,
    before,
    recurrence.stops[earlier].next_start,
    ends,
    max(earlier - at, 0),
    new,
  )
  claim has_tried(recurrence, base, at, from, earlier + 1, new)

  prove every i in 0..batch {
    recurrence.is_best(base, at + 1 + i, from, min(earlier + 1, at + 1 + i), new[i])
  }
}

// A row is complete once every line that ends at its stop has been tried.
proof fn row_is_done<lanes>(
  recurrence: Recurrence,
  base: Int,
  at: Int,
  from: Int,
  stop: Int,
  best: [u16; lanes],
  row: [u16; lanes],
) {
  require recurrence.is_sound(),
    recurrence.can_skip_to(base, at, from),
    base >= 1,
    at < stop,
    lanes >= 1
  require recurrence.is_best(base, stop, from, stop, best)
  require stop > recurrence.last()
    or max(Int(row[0]), recurrence.floor) == recurrence.least(base, stop)
  require every k in 1..lanes { row[k] == best[k - 1] }
  claim recurrence.is_row(base, stop, row)

  if stop <= recurrence.last() {
    prove every k in 1..lanes {
      max(Int(row[k]), recurrence.floor) == recurrence.least(base + k, stop)
    } by {
      skipping_is_exact(recurrence, base, base + k - 1, at, stop, from, stop)
    }
  }
}

// Whether `width` is that of one line up to the stop, held to the ceiling, and `end` is where it
// reaches.
spec fn Recurrence.is_one_line(self, stop: Int, width: u16, end: u16) -> Bool {
  if not 0 <= stop < @stops.size { return false }
  if stop == 0 { return width == 0 and end == u16.wrap(@stops[0].next_start) }
  width == min(line_width(@stops, 0, stop), @ceiling) and end == u16.wrap(@stops[stop].end)
}

// Adding one more piece to that line doesn't wrap either.
proof fn one_line_grows(recurrence: Recurrence, stop: Int, width: u16, end: u16) {
  require recurrence.is_sound(),
    recurrence.is_one_line(stop, width, end),
    stop + 1 < recurrence.stops.size

  spec next_end = u16.wrap(recurrence.stops[stop + 1].end)
  spec next_width = min(width +% next_end -% end, u16(recurrence.ceiling))
  claim recurrence.is_one_line(stop + 1, next_width, next_end)
  claim max(Int(next_width), recurrence.floor) == recurrence.least(1, stop + 1)

  least_for_one_line(recurrence, stop + 1, stop + 1)
}

proof fn floor_row<lanes>(recurrence: Recurrence, base: Int, stop: Int, row: [u16; lanes]) {
  require recurrence.is_sound(),
    base >= 0,
    0 <= stop <= recurrence.last(),
    recurrence.least(base, stop) == recurrence.floor
  require every k in 0..lanes { row[k] == recurrence.floor }
  claim recurrence.is_row(base, stop, row)

  prove every k in 0..lanes { recurrence.least(base + k, stop) == recurrence.floor } by {
    least_falls(recurrence, base, stop, base + k, stop)
  }
}

// Whether the widths are the least for 1 line, for 2, and so on, and are all above the floor.
spec fn Recurrence.are_least(self, widths: [Int]) -> Bool {
  every i in 0..widths.size { widths[i] == @least(i + 1, @last()) and widths[i] > @floor }
}

proof fn swept_are_critical(recurrence: Recurrence, paragraph: Paragraph, widths: [Int]) {
  require recurrence.is_sound(), recurrence.stops == paragraph.stops[..paragraph.last + batch]
  require recurrence.are_least(widths),
    recurrence.least(widths.size + 1, recurrence.last()) == recurrence.floor
  claim is_swept(paragraph, recurrence.floor, recurrence.ceiling, widths)

  least_is_critical(recurrence, paragraph, recurrence.floor, widths.size + 1)
  least_is_critical(recurrence, paragraph, recurrence.floor, widths.size)
  prove every i in 0..widths.size {
    is_swept_width(paragraph, recurrence.floor, recurrence.ceiling, i + 1, widths[i])
  } by {
    least_is_critical(recurrence, paragraph, widths[i], i + 1)
    least_is_critical(recurrence, paragraph, widths[i] - 1, i + 1)
  }
}
