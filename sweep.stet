// Finds all of a paragraph's narrow critical widths at once, with vectors of 16-bit widths.
//
// Filling lines word by word takes as few lines as any choice of breaks does. So if
// `least(k, stop)` is the least width at which the text up to a stop takes at most k lines, then
//
//   least(k, stop) = the minimum over earlier stops of
//     max(least(k - 1, earlier), the width of a line from earlier to stop)
//
// Each stop has a row with that width for several k, one in each lane. A pass goes along the stops
// and works out their rows, and the next pass carries on from the last lane, with higher k.
//
// Every width is held between the text's least and a ceiling. That commutes with min and max, so
// those in between come out exact, and a line as wide as the ceiling needn't be looked at.

part proofs/sweep

import ./proofs/greedy { are_in_order, line_width, lines_after }
import ./ruler { Paragraph, Ruler, Stop }

// A pass works on this many stops together, so that they share the loads of earlier rows.
const tile = 4

// No line below the ceiling has more stops than this, which limits the work for each row.
const max_stops_in_line = 32

// A paragraph with this many stops seldom has more lines to lose than 16 lanes hold.
const short = 64
pub const max_lanes = 32

// Returns a width below which the sweep can find a paragraph's critical widths.
pub fn ceiling_for(ruler: Ruler, paragraph: Paragraph) -> Int {
  // A line to a tile's first stop is below the ceiling, and those to its others have to fit 16
  // bits.
  var ceiling = Int(u16.max_value()) - (tile - 1) * (ruler.least_width + ruler.widest_space)
  for first in 0..paragraph.last - max_stops_in_line {
    ceiling = min(
      ceiling,
      paragraph.stops[first + max_stops_in_line + 1].end - paragraph.stops[first].next_start,
    )
  }

  ceiling
}

// Appends the critical widths above `floor`, widest first, with `ceiling` in place of any wider
// one.
pub inline fn sweep(paragraph: Paragraph, floor: u16, ceiling: u16, edit widths: List<Int>) {
  require floor < ceiling

  stops = paragraph.stops[..paragraph.last + tile]
  if paragraph.last <= short {
    sweep_by<16>(stops, floor, ceiling, edit widths)
  } else {
    sweep_by<max_lanes>(stops, floor, ceiling, edit widths)
  }
}

simd fn sweep_by<lanes>(stops: [Stop], floor: u16, ceiling: u16, edit widths: List<Int>) {
  require stops.size > tile

  last = stops.size - tile
  var rows = List<[u16; lanes]>(), done: Size = 0
  rows.reserve_exact(stops.size)
  rows.push([floor; lanes])
  pass(stops, edit rows, 0, ceiling, is_first: true)
  loop {
    row = rows[last]
    var above_floor = 0, wide = [0; lanes]
    for k in 0..lanes { wide[k] = Int(row[k]) }
    for k in 0..lanes { above_floor += Int(row[k] > floor) }

    // The last lane comes again as the next pass's first.
    kept = widths.size + min(above_floor, lanes - 1)
    widths.extend(wide)
    widths.truncate(kept)
    if above_floor < lanes { return }

    // The text up to these stops has no more lines to lose.
    while rows[done + 1][lanes - 1] <= floor { done += 1 }
    rows[done] = [floor; lanes]
    rows.grow_to(stops.size, row)
    pass(stops, edit rows, done, ceiling, is_first: false)
  }
}

// Works out the rows after `done`. The first pass adds them, starting with the lane for one line.
// A later one starts each row with what was its last lane.
inline fn pass<lanes>(
  stops: [Stop],
  edit rows: List<[u16; lanes]>,
  done: Size,
  ceiling: u16,
  is_first: Bool,
) {
  // The lines that matter to the tile after `at` start at `from` or later.
  var at = done, from = done, previous = rows[done]
  var one_line = [u16(0); lanes], last_end = [u16.wrap(stops[0].next_start); lanes]
  while at + tile < stops.size {
    near = stops[at..at + tile + 1]

    // A line is no use if it's as wide as all that's before the next stop, which could start it.
    while from > done and near[1].end - stops[from - 1].next_start < Int(rows[from][0]) {
      from -= 1
    }

    while near[1].end - stops[from].next_start > Int(ceiling) { from += 1 }

    var ends = [[u16(0); lanes]; tile], best = [[ceiling; lanes]; tile]
    for i in 0..tile { ends[i] = [u16.wrap(near[i + 1].end); lanes] }

    far = stops[from..at]
    for earlier, row in rows[from..at] {
      start = [u16.wrap(far[earlier].next_start); lanes]
      for i in 0..tile { try_line(edit best[i], row, start, ends[i]) }
    }

    for earlier in 0..tile {
      start = [u16.wrap(near[earlier].next_start); lanes]
      for i in 0..tile {
        if i >= earlier { try_line(edit best[i], previous, start, ends[i]) }
      }

      if is_first {
        for k in 0..lanes {
          one_line[k] = min(one_line[k] +% ends[earlier][k] -% last_end[k], ceiling)
        }

        last_end = ends[earlier]
        previous = with_one_more_line(one_line, best[earlier])
        rows.push(previous)
      } else {
        previous = with_one_more_line(rows[at + earlier + 1], best[earlier])
        rows[at + earlier + 1] = previous
      }
    }

    // A second line starts about halfway, so the first pass looks back further at each tile.
    at += tile
    from += if is_first { tile / 2 } else { tile }
  }
}

// Only the low 16 bits of each position are here, which is enough for a line's width.
inline fn try_line<lanes>(
  edit best: [u16; lanes],
  before: [u16; lanes],
  start: [u16; lanes],
  end: [u16; lanes],
) {
  for k in 0..lanes { best[k] = min(best[k], max(before[k], end[k] -% start[k])) }
}

inline fn with_one_more_line<lanes>(old_row: [u16; lanes], best: [u16; lanes]) -> [u16; lanes] {
  var row = [u16(0); lanes]
  for k in 0..lanes {
    row[k] = if k == 0 { old_row[lanes - 1] } else { best[k - 1] }
  }

  row
}
