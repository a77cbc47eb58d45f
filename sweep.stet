// Finds all of a paragraph's narrow critical widths at once, with vectors of 16-bit widths.
//
// Filling lines word by word takes as few lines as any choice of breaks does. So if
// `least(k, stop)` is the least width at which the text up to a stop takes at most k lines, then
//
//   least(k, stop) = the minimum over earlier stops of
//     max(least(k - 1, earlier), the width of a line from earlier to stop)
//
// Each stop has a row with that width for several k, one in each lane. A pass goes along the stops
// and works out their rows, and the next pass carries on from the last lane, with higher k.
//
// Every width is held between the text's least and a ceiling. That commutes with min and max, so
// those in between come out exact, and a line as wide as the ceiling needn't be looked at.

import ./ruler { Paragraph, Ruler, Stop }

// A pass works on this many stops together, so that they share the loads of earlier rows.
const tile = 4

// No line below the ceiling has more stops than this, which limits the work for each row.
const max_stops_in_line = 32

// Returns a width below which the sweep can find a paragraph's critical widths.
pub fn ceiling_for(ruler: Ruler, paragraph: Paragraph) -> Int {
  // A line to a tile's first stop is below the ceiling, and those to its others have to fit 16
  // bits.
  var ceiling = Int(u16.max_value()) - (tile - 1) * (ruler.least_width + ruler.widest_space)
  for first in 0..paragraph.last - max_stops_in_line {
    ceiling = min(
      ceiling,
      paragraph.stops[first + max_stops_in_line + 1].end - paragraph.stops[first].next_start,
    )
  }

  ceiling
}

// Returns the critical widths above `floor`, widest first, with `ceiling` in place of any wider
// one.
pub fn sweep(paragraph: Paragraph, floor: u16, ceiling: u16) -> List<Int> {
  require floor < ceiling

  if paragraph.last <= 40 {
    sweep_by<16>(paragraph, floor, ceiling)
  } else {
    sweep_by<32>(paragraph, floor, ceiling)
  }
}

simd fn sweep_by<lanes>(paragraph: Paragraph, floor: u16, ceiling: u16) -> List<Int> {
  last = paragraph.last
  stops = paragraph.stops[..last + tile]

  // Before the first pass, the last lane is for one line.
  origin = stops[0].next_start
  var rows = stops.map(stop => [u16((stop.end - origin).clamp(Int(floor), Int(ceiling))); lanes])
  var widths = List<Int>(), done: Size = 0

  // A second line starts about halfway, so the first pass looks back further at each tile.
  var stride = tile / 2
  while rows[last][lanes - 1] > floor {
    // The text up to these stops has no more lines to lose.
    while rows[done + 1][lanes - 1] == floor { done += 1 }
    rows[done] = [floor; lanes]
    pass(stops[done..], edit rows[done..], ceiling, stride)
    stride = tile

    row = rows[last]
    var above_floor = 0, wide = [0; lanes]
    for k in 0..lanes { wide[k] = Int(row[k]) }
    for k in 0..lanes { above_floor += Int(row[k] > floor) }
    kept = widths.size + min(above_floor, lanes - 1)
    widths.extend(wide)
    widths.truncate(kept)
  }

  widths
}

// Moves each row's last lane to its first, and works out the others. The first row is done already.
inline fn pass<lanes>(stops: [Stop], edit rows: [[u16; lanes]], ceiling: u16, stride: Int) {
  require rows.size == stops.size

  // The lines that matter to the tile after `at` start at `from` or later.
  var at: Size = 0, from: Size = 0, previous = rows[0]
  while at + tile < stops.size {
    near = stops[at..at + tile + 1]

    // A line is no use if it's as wide as all that's before the next stop, which could start it.
    while from > 0 and near[1].end - stops[from - 1].next_start < Int(rows[from][0]) { from -= 1 }
    while near[1].end - stops[from].next_start > Int(ceiling) { from += 1 }

    var ends = [[u16(0); lanes]; tile], best = [[ceiling; lanes]; tile]
    for i in 0..tile { ends[i] = [u16.wrap(near[i + 1].end); lanes] }

    for earlier in from..at {
      start = [u16.wrap(stops[earlier].next_start); lanes]
      row = rows[earlier]
      for i in 0..tile { try_line(edit best[i], row, start, ends[i]) }
    }

    for earlier in 0..tile {
      start = [u16.wrap(near[earlier].next_start); lanes]
      for i in 0..tile {
        if i >= earlier { try_line(edit best[i], previous, start, ends[i]) }
      }

      previous = with_one_more_line(rows[at + earlier + 1], best[earlier])
      rows[at + earlier + 1] = previous
    }

    at += tile
    from += stride
  }
}

// Only the low 16 bits of each position are here, which is enough for a line's width.
inline fn try_line<lanes>(
  edit best: [u16; lanes],
  before: [u16; lanes],
  start: [u16; lanes],
  end: [u16; lanes],
) {
  for k in 0..lanes { best[k] = min(best[k], max(before[k], end[k] -% start[k])) }
}

inline fn with_one_more_line<lanes>(old_row: [u16; lanes], best: [u16; lanes]) -> [u16; lanes] {
  var row = [u16(0); lanes]
  for k in 0..lanes {
    row[k] = if k == 0 { old_row[lanes - 1] } else { best[k - 1] }
  }

  row
}
