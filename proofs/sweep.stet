// The recurrence at the top of sweep.stet, and why it gives what filling lines does.

part of sweep

spec data Grid { stops: List<Stop>, floor: Int, ceiling: Int }

// Whether the stops are in order, and close enough for a tile's lines to fit 16 bits.
spec fn Grid.is_sound(self) -> Bool {
  @stops.size > tile
    and are_in_order(@stops, @stops.size, @floor)
    and 0 <= @floor < @ceiling
    and every i in 1..@stops.size {
      @ceiling + (tile - 1) * (@stops[i].end - @stops[i - 1].end) <= u16.max_value()
    }
}

spec fn Grid.last(self) -> Int { @stops.size - tile }

// The least width at which the text up to a stop takes at most this many lines.
spec fn Grid.least(self, lines: Int, stop: Int) -> Int {
  decreases (max(lines, 0), 0)
  claim min(@floor, @ceiling) <= result <= max(@floor, @ceiling)

  if stop <= 0 { return @floor }
  if lines <= 0 { return @ceiling }
  @best(lines - 1, stop, 0, stop)
}

// The same with one more line, which starts at a stop in `from..to`.
spec fn Grid.best(self, lines: Int, stop: Int, from: Int, to: Int) -> Int {
  decreases (max(lines, 0), max(to, 0) + 1)
  claim min(@floor, @ceiling) <= result <= @ceiling

  if not 0 <= from < to <= stop < @stops.size { return @ceiling }
  min(
    @best(lines, stop, from, to - 1),
    max(@least(lines, to - 1), line_width(@stops, to - 1, stop)),
  )
}

// Lane 0 is for `base` lines. It may be below the floor, which then stands in for it.
spec fn Grid.is_row(self, base: Int, stop: Int, row: [u16]) -> Bool {
  stop > @last() or every k in 0..row.size { max(Int(row[k]), @floor) == @least(base + k, stop) }
}

spec fn Grid.is_best(self, base: Int, stop: Int, from: Int, to: Int, best: [u16]) -> Bool {
  opaque

  stop > @last()
    or every k in 0..best.size { max(Int(best[k]), @floor) == @best(base + k, stop, from, to) }
}

// Whether no line that starts before `from` does better than one that starts there.
spec fn Grid.can_skip_to(self, base: Int, at: Int, from: Int) -> Bool {
  0 <= from <= at
    and at + 1 < @stops.size
    and (from == 0 or @least(base, from) <= max(line_width(@stops, from - 1, at + 1), @floor))
}

// Whether the lines from `from` to the tile after `at` fit 16 bits.
spec fn Grid.is_near(self, at: Int, from: Int) -> Bool {
  0 <= from <= at and at + tile < @stops.size and line_width(@stops, from, at + 1) <= @ceiling
}

// The stop that filling this many lines gets to.
spec fn reach(stops: [Stop], last: Int, width: Int, lines: Int) -> Int {
  require 0 <= last < stops.size
  claim 0 <= result <= last

  if lines <= 0 { return 0 }
  at = reach(stops, last, width, lines - 1)
  if at == last { last } else { greedy.next_stop(stops, last, at, width) }
}

proof fn lines_after_reach(stops: [Stop], last: Int, width: Int, lines: Int) {
  require 0 <= last < stops.size, lines >= 0
  claim lines_after(stops, last, reach(stops, last, width, lines), width)
    == max(lines_after(stops, last, 0, width) - lines, 0)

  if lines > 0 { lines_after_reach(stops, last, width, lines - 1) }
}

proof fn best_is_least(grid: Grid, lines: Int, stop: Int, from: Int, to: Int, earlier: Int) {
  require 0 <= from <= earlier < to <= stop < grid.stops.size
  decreases to
  claim grid.best(lines, stop, from, to)
    <= max(grid.least(lines, earlier), line_width(grid.stops, earlier, stop))

  if earlier < to - 1 { best_is_least(grid, lines, stop, from, to - 1, earlier) }
}

proof fn best_is_above(grid: Grid, lines: Int, stop: Int, to: Int, width: Int) {
  require 0 <= to <= stop < grid.stops.size, width < grid.ceiling
  require every earlier in 0..to {
    max(grid.least(lines, earlier), line_width(grid.stops, earlier, stop)) > width
  }

  decreases to
  claim grid.best(lines, stop, 0, to) > width

  if to > 0 { best_is_above(grid, lines, stop, to - 1, width) }
}

// Filling word by word gets as far in this many lines as any choice of breaks does.
proof fn filling_is_best(grid: Grid, stops: [Stop], width: Int, lines: Int, stop: Int) {
  spec last = grid.last()

  require grid.is_sound(),
    grid.stops.size <= stops.size,
    every i in 0..grid.stops.size { grid.stops[i] == stops[i] }
  require grid.floor <= width < grid.ceiling, 0 <= stop <= last, lines >= 0
  decreases lines

  claim (grid.least(lines, stop) <= width) == (stop <= reach(stops, last, width, lines))

  if lines > 0 and stop > 0 {
    at = reach(stops, last, width, lines - 1)
    if stop <= reach(stops, last, width, lines) {
      earlier = min(at, stop - 1)
      filling_is_best(grid, stops, width, lines - 1, earlier)
      best_is_least(grid, lines - 1, stop, 0, stop, earlier)
    } else {
      prove every earlier in 0..stop {
        max(grid.least(lines - 1, earlier), line_width(grid.stops, earlier, stop)) > width
      } by {
        filling_is_best(grid, stops, width, lines - 1, earlier)
      }

      best_is_above(grid, lines - 1, stop, stop, width)
    }
  }
}

proof fn least_is_critical(grid: Grid, paragraph: Paragraph, width: Int, lines: Int) {
  require grid.is_sound(), grid.stops == paragraph.stops[..paragraph.last + tile], lines >= 0
  claim if grid.floor <= width < grid.ceiling {
    (grid.least(lines, paragraph.last) <= width) == (paragraph.lines(width) <= lines)
  }

  if grid.floor <= width < grid.ceiling {
    filling_is_best(grid, paragraph.stops, width, lines, paragraph.last)
    lines_after_reach(paragraph.stops, paragraph.last, width, lines)
  }
}

// More lines or less text never need more width, and a line for each piece needs only the floor.
proof fn least_falls(grid: Grid, fewer: Int, long: Int, more: Int, shorter: Int) {
  require grid.is_sound(), 0 <= fewer <= more, 0 <= shorter <= long <= grid.last()
  claim grid.least(more, shorter) <= grid.least(fewer, long)
  claim fewer < long or grid.least(fewer, long) == grid.floor

  width = grid.least(fewer, long)
  if width < grid.ceiling {
    filling_is_best(grid, grid.stops, width, fewer, long)
    filling_is_best(grid, grid.stops, width, more, shorter)
  }
}

proof fn least_for_one_line(grid: Grid, stop: Int, to: Int) {
  require grid.is_sound(), 1 <= to <= stop < grid.stops.size
  decreases to
  claim grid.best(0, stop, 0, to)
    == min(max(line_width(grid.stops, 0, stop), grid.floor), grid.ceiling)

  if to > 1 { least_for_one_line(grid, stop, to - 1) }
}

// The lines that start before `from` add nothing.
proof fn skipping_is_exact(
  grid: Grid,
  base: Int,
  lines: Int,
  at: Int,
  stop: Int,
  from: Int,
  to: Int,
) {
  require grid.is_sound(), grid.can_skip_to(base, at, from), 0 <= base <= lines
  require at < stop <= grid.last(), from < to <= stop
  decreases to
  claim grid.best(lines, stop, from, to) == grid.best(lines, stop, 0, to)

  if to > from + 1 {
    skipping_is_exact(grid, base, lines, at, stop, from, to - 1)
  } else if from > 0 {
    least_falls(grid, base, from, lines, from)
    width = grid.best(lines, stop, from, to) - 1

    best_is_above(grid, lines, stop, from, width)
  }
}

spec fn are_ends<lanes>(stops: [Stop], at: Int, ends: [[u16; lanes]; tile]) -> Bool {
  0 <= at and at + tile < stops.size and every i in 0..tile {
    every k in 0..lanes { ends[i][k] == u16.wrap(stops[at + 1 + i].end) }
  }
}

// Whether the tile after `at` has tried its lines that start in `from..to`.
spec fn has_tried<lanes>(
  grid: Grid,
  base: Int,
  at: Int,
  from: Int,
  to: Int,
  best: [[u16; lanes]; tile],
) -> Bool {
  every i in 0..tile {
    grid.is_best(base, at + 1 + i, from, min(to, at + 1 + i), best[i])
  }
}

// Whether `new` is `best` after trying a line from `start` to each of the tile's stops from `first`
// on.
spec fn is_tried<lanes>(
  best: [[u16; lanes]; tile],
  before: [u16; lanes],
  start: Int,
  ends: [[u16; lanes]; tile],
  first: Int,
  new: [[u16; lanes]; tile],
) -> Bool {
  every i in 0..tile {
    every k in 0..lanes {
      new[i][k]
        == if i < first {
          best[i][k]
        } else {
          min(best[i][k], max(before[k], ends[i][k] -% u16.wrap(start)))
        }
    }
  }
}

proof fn one_more_tried<lanes>(
  grid: Grid,
  base: Int,
  at: Int,
  from: Int,
  earlier: Int,
  best: [[u16; lanes]; tile],
  before: [u16; lanes],
  ends: [[u16; lanes]; tile],
  new: [[u16; lanes]; tile],
) {
  require grid.is_sound(), grid.is_near(at, from), from <= earlier < at + tile
  require are_ends(grid.stops, at, ends), grid.is_row(base, earlier, before)
  require has_tried(grid, base, at, from, earlier, best)
  require is_tried(best, before, grid.stops[earlier].next_start, ends, max(earlier - at, 0), new)
  claim has_tried(grid, base, at, from, earlier + 1, new)

  prove every i in 0..tile {
    grid.is_best(base, at + 1 + i, from, min(earlier + 1, at + 1 + i), new[i])
  }
}

// A row is complete once every line that ends at its stop has been tried.
proof fn row_is_done<lanes>(
  grid: Grid,
  base: Int,
  at: Int,
  from: Int,
  stop: Int,
  best: [u16; lanes],
  row: [u16; lanes],
) {
  require grid.is_sound(), grid.can_skip_to(base, at, from), base >= 1, at < stop, lanes >= 1
  require grid.is_best(base, stop, from, stop, best)
  require stop > grid.last() or max(Int(row[0]), grid.floor) == grid.least(base, stop)
  require every k in 1..lanes { row[k] == best[k - 1] }
  claim grid.is_row(base, stop, row)

  if stop <= grid.last() {
    prove every k in 1..lanes { max(Int(row[k]), grid.floor) == grid.least(base + k, stop) } by {
      skipping_is_exact(grid, base, base + k - 1, at, stop, from, stop)
    }
  }
}

// Whether `width` is that of one line up to the stop, held to the ceiling, and `end` is where it
// reaches.
spec fn Grid.is_one_line(self, stop: Int, width: u16, end: u16) -> Bool {
  if not 0 <= stop < @stops.size { return false }
  if stop == 0 { return width == 0 and end == u16.wrap(@stops[0].next_start) }
  width == min(line_width(@stops, 0, stop), @ceiling) and end == u16.wrap(@stops[stop].end)
}

// Adding one more piece to that line doesn't wrap either.
proof fn one_line_grows(grid: Grid, stop: Int, width: u16, end: u16) {
  require grid.is_sound(), grid.is_one_line(stop, width, end), stop + 1 < grid.stops.size

  spec next_end = u16.wrap(grid.stops[stop + 1].end)
  spec next_width = min(width +% next_end -% end, u16(grid.ceiling))
  claim grid.is_one_line(stop + 1, next_width, next_end)
  claim max(Int(next_width), grid.floor) == grid.least(1, stop + 1)

  least_for_one_line(grid, stop + 1, stop + 1)
}

proof fn floor_row<lanes>(grid: Grid, base: Int, stop: Int, row: [u16; lanes]) {
  require grid.is_sound(), base >= 0, 0 <= stop <= grid.last(), grid.least(base, stop) == grid.floor
  require every k in 0..lanes { row[k] == grid.floor }
  claim grid.is_row(base, stop, row)

  prove every k in 0..lanes { grid.least(base + k, stop) == grid.floor } by {
    least_falls(grid, base, stop, base + k, stop)
  }
}

// Whether the widths are the least for 1 line, for 2, and so on, and are all above the floor.
spec fn Grid.are_least(self, widths: [Int]) -> Bool {
  every i in 0..widths.size { widths[i] == @least(i + 1, @last()) and widths[i] > @floor }
}

proof fn swept_are_critical(grid: Grid, paragraph: Paragraph, widths: [Int]) {
  require grid.is_sound(), grid.stops == paragraph.stops[..paragraph.last + tile]
  require grid.are_least(widths), grid.least(widths.size + 1, grid.last()) == grid.floor
  claim is_swept(paragraph, grid.floor, grid.ceiling, widths)

  least_is_critical(grid, paragraph, grid.floor, widths.size + 1)
  least_is_critical(grid, paragraph, grid.floor, widths.size)
  prove every i in 0..widths.size {
    is_swept_width(paragraph, grid.floor, grid.ceiling, i + 1, widths[i])
  } by {
    least_is_critical(grid, paragraph, widths[i], i + 1)
    least_is_critical(grid, paragraph, widths[i] - 1, i + 1)
  }
}
