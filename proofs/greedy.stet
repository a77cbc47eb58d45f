// Filling lines along a paragraph's stops, of which `last` is its end.

import ../ruler { Stop }

pub spec fn line_width(stops: [Stop], from: Int, to: Int) -> Int {
  require 0 <= from < stops.size, 0 <= to < stops.size

  stops[to].end - stops[from].next_start
}

// Whether the first `count` stops are in order, with no piece between two that's wider than
// `floor`.
pub spec fn are_in_order(stops: [Stop], count: Int, floor: Int) -> Bool {
  1 <= count <= stops.size
    and (every i in 1..count { 0 <= line_width(stops, i - 1, i) <= floor })
    and every j in 0..count {
      every i in 0..j {
        stops[i].end <= stops[j].end and stops[i].next_start <= stops[j].next_start
      }
    }
}

// The last stop up to `last` that a line from `at` has room for. It always takes one piece.
pub spec fn next_stop(stops: [Stop], last: Int, at: Int, width: Int) -> Int {
  require 0 <= at < last < stops.size
  decreases last
  claim at < result <= last
  claim result == at + 1 or line_width(stops, at, result) <= width
  claim every later in result + 1..last + 1 { line_width(stops, at, later) > width }

  if last == at + 1 or line_width(stops, at, last) <= width { return last }
  next_stop(stops, last - 1, at, width)
}

pub spec fn lines_after(stops: [Stop], last: Int, at: Int, width: Int) -> Int {
  decreases last - at
  claim 0 <= result <= max(last - at, 0)
  claim (result > 0) == (0 <= at < last < stops.size)

  if not 0 <= at < last < stops.size { return 0 }
  1 + lines_after(stops, last, next_stop(stops, last, at, width), width)
}

// A wider box never takes more lines: each of its lines ends no earlier than the same line of a
// narrower one.
pub proof fn wider_takes_fewer(
  stops: [Stop],
  last: Int,
  floor: Int,
  behind: Int,
  narrow: Int,
  ahead: Int,
  wide: Int,
) {
  require are_in_order(stops, last + 1, floor), 0 <= behind <= ahead <= last, narrow <= wide
  decreases last - behind
  claim lines_after(stops, last, ahead, wide) <= lines_after(stops, last, behind, narrow)

  if ahead < last {
    (next_behind, next_ahead) =
      (next_stop(stops, last, behind, narrow), next_stop(stops, last, ahead, wide))
    wider_takes_fewer(stops, last, floor, next_behind, narrow, next_ahead, wide)
  }
}
