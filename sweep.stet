// Finds all of a paragraph's narrow critical widths at once, with vectors of 16-bit widths.
//
// Filling lines word by word takes as few lines as any choice of breaks does. So if
// `least(k, stop)` is the least width at which the text up to a stop takes at most k lines, then
//
//   least(k, stop) = the minimum over earlier stops of
//     max(least(k - 1, earlier), the width of a line from earlier to stop)
//
// Each stop has a row with that width for several k, one in each lane. A pass goes along the stops
// and works out their rows, and the next pass carries on from the last lane, with higher k.
//
// Every width is held between the text's least and a ceiling. That commutes with min and max, so
// those in between come out exact, and a line as wide as the ceiling needn't be looked at.

part proofs/sweep

import ./proofs/greedy { are_in_order, line_width, lines_after }
import ./ruler { Paragraph, Ruler, Stop }
import ./words { max_words }

// A pass works on a batch of this many stops together, so that they share the loads of earlier
// rows.
const batch = 4

// No line below the ceiling has more stops than this, which limits the work for each row.
const max_stops_in_line = 32

// A paragraph with this many stops seldom has more lines to lose than 16 lanes hold.
const short = 64
pub const max_lanes = 32

// Returns a width below which the sweep can find a paragraph's critical widths.
pub fn ceiling_for(ruler: Ruler, paragraph: Paragraph) -> Int {
  proved require paragraph.is_sound(ruler.least_width)
    and paragraph.has_spaces_within(ruler.space_bound)
  claim never panics
  claim result <= ruler.least_width or leaves_room(paragraph, result)

  // Any step beyond 16 bits leaves no room, and three of the widest would overflow an Int.
  widest_step = min(ruler.least_width + ruler.space_bound, Int(u16.max_value()))

  // A line to a batch's first stop is below the ceiling, and those to its others have to fit 16
  // bits.
  var ceiling = Int(u16.max_value()) - (batch - 1) * widest_step
  for first in 0..paragraph.last - max_stops_in_line {
    ceiling = min(
      ceiling,
      paragraph.stops[first + max_stops_in_line + 1].end - paragraph.stops[first].next_start,
    )
  }

  // From one stop's end to the next is at most a space and a piece.
  prove every i in 1..paragraph.last + batch {
    paragraph.stops[i].end - paragraph.stops[i - 1].end <= ruler.least_width + ruler.space_bound
  }

  ceiling
}

// Whether a line that's as wide as the ceiling can take the rest of a batch, and still fit 16 bits.
pub spec fn leaves_room(paragraph: Paragraph, ceiling: Int) -> Bool {
  ceiling <= u16.max_value() and every i in 1..paragraph.last + batch {
    ceiling + (batch - 1) * (paragraph.stops[i].end - paragraph.stops[i - 1].end) <= u16.max_value()
  }
}

// Whether these are the paragraph's critical widths above the floor, held to the ceiling.
pub spec fn is_swept(paragraph: Paragraph, floor: Int, ceiling: Int, widths: [Int]) -> Bool {
  widths.size == paragraph.lines(floor) - 1
    and every i in 0..widths.size { is_swept_width(paragraph, floor, ceiling, i + 1, widths[i]) }
}

pub spec fn is_swept_width(
  paragraph: Paragraph,
  floor: Int,
  ceiling: Int,
  lines: Int,
  width: Int,
) -> Bool {
  floor < width <= ceiling
    and paragraph.lines(width - 1) > lines
    and (width == ceiling or paragraph.lines(width) <= lines)
}

// Appends the critical widths above `floor`, widest first, with `ceiling` in place of any wider
// one.
pub inline fn sweep(paragraph: Paragraph, floor: u16, ceiling: u16, edit widths: List<Int>) {
  require floor < ceiling
  proved require paragraph.is_sound(floor) and leaves_room(paragraph, ceiling)
  proved require widths.size + paragraph.last <= max_words
  claim never panics
  claim terminates
  claim (old widths).is_prefix_of(widths)
    and is_swept(paragraph, floor, ceiling, widths[old widths.size..])

  stops = paragraph.stops[..paragraph.last + batch]
  if paragraph.last <= short {
    sweep_by<16>(stops, floor, ceiling, edit widths)
  } else {
    sweep_by<max_lanes>(stops, floor, ceiling, edit widths)
  }

  proof swept_are_critical(
    Recurrence { stops, floor, ceiling },
    paragraph,
    widths[old widths.size..],
  )
}

simd fn sweep_by<lanes>(stops: [Stop], floor: u16, ceiling: u16, edit widths: List<Int>) {
  spec recurrence = Recurrence { stops, floor, ceiling }
  require stops.size > batch
  proved require recurrence.is_sound() and widths.size + recurrence.last() <= max_words
  claim never panics
  claim terminates
  claim (old widths).is_prefix_of(widths) and recurrence.are_least(widths[old widths.size..])
  claim recurrence.least(widths.size - old widths.size + 1, recurrence.last()) == floor

  last = stops.size - batch
  var rows = List<[u16; lanes]>(), done: Size = 0
  rows.reserve_exact(stops.size)
  rows.push([floor; lanes])
  proof floor_row(recurrence, 1, 0, rows[0])
  pass(stops, edit rows, 0, ceiling, is_first: true, proof_only(recurrence), proof_only(1))
  loop {
    // This is the number of lines that the first lane is for.
    spec base = widths.size - old widths.size + 1

    // The widths for fewer lines than that have been appended.
    invariant (old widths).is_prefix_of(widths) and recurrence.are_least(widths[old widths.size..])
    invariant done < last < rows.size <= stops.size
      and base <= last
      and recurrence.least(base, done) == floor
    invariant every stop in done..last + 1 { recurrence.is_row(base, stop, rows[stop]) }
    decreases last - base

    row = rows[last]
    prove every j in 0..lanes {
      every k in 0..j { row[j] <= floor or row[k] > floor }
    } by {
      least_falls(recurrence, base + k, last, base + j, last)
    }

    var above_floor = 0, wide = [0; lanes]
    for k in 0..lanes { wide[k] = Int(row[k]) }
    for k in 0..lanes {
      invariant 0 <= above_floor <= k and every j in 0..k { (row[j] > floor) == (j < above_floor) }

      above_floor += Int(row[k] > floor)
    }

    // The last lane comes again as the next pass's first.
    kept = widths.size + min(above_floor, lanes - 1)
    widths.extend(wide)
    widths.truncate(kept)
    if above_floor < lanes { return }

    spec next_base = base + lanes - 1
    proof least_falls(recurrence, next_base, last, next_base, last)
    proof least_falls(recurrence, base, done, next_base, done)
    spec was_done = done

    // The text up to these stops has no more lines to lose.
    while rows[done + 1][lanes - 1] <= floor {
      invariant was_done <= done < last and recurrence.least(next_base, done) == floor

      done += 1
    }

    rows[done] = [floor; lanes]
    rows.grow_to(stops.size, row)
    pass(
      stops,
      edit rows,
      done,
      ceiling,
      is_first: false,
      proof_only(recurrence),
      proof_only(next_base),
    )
  }
}

// Works out the rows after `done`. The first pass adds them, starting with the lane for one line.
// A later one starts each row with what was its last lane. For the proof, `base` is the number of
// lines that the first lane is for.
inline fn pass<lanes>(
  stops: [Stop],
  edit rows: List<[u16; lanes]>,
  done: Size,
  ceiling: u16,
  is_first: Bool,
  recurrence: ProofOnly<Recurrence>,
  base: ProofOnly<Int>,
) {
  proved require recurrence.is_sound()
    and recurrence.stops == stops
    and recurrence.ceiling == ceiling
  proved require base >= 1 and done < recurrence.last() and stops.size <= max_words + batch
  proved require if is_first {
    base == 1 and done == 0 and rows.size == 1
  } else {
    rows.size == stops.size
  }

  proved require recurrence.least(base, done) == recurrence.floor
    and recurrence.is_row(base, done, rows[done])
  proved require is_first or every stop in done + 1..recurrence.last() + 1 {
    max(Int(rows[stop][lanes - 1]), recurrence.floor) == recurrence.least(base, stop)
  }

  claim never panics
  claim terminates
  claim recurrence.last() < rows.size <= stops.size
  claim every stop in done..recurrence.last() + 1 { recurrence.is_row(base, stop, rows[stop]) }

  // The lines that matter to the batch after `at` start at `from` or later.
  var at = done, from = done, previous = rows[done]
  var one_line = [u16(0); lanes], last_end = [u16.wrap(stops[0].next_start); lanes]
  while at + batch < stops.size {
    invariant done <= from <= at < stops.size
      and rows.size == if is_first { at + 1 } else { stops.size }
    invariant previous == rows[at]
      and every stop in done..at + 1 { recurrence.is_row(base, stop, rows[stop]) }
    invariant every stop in at + 1..rows.size { rows[stop] == (old rows)[stop] }
    invariant not is_first
      or every k in 0..lanes { recurrence.is_one_line(at, one_line[k], last_end[k]) }

    near = stops[at..at + batch + 1]

    // A line is no use if it's as wide as all that's before the next stop, which could start it.
    while from > done and near[1].end - stops[from - 1].next_start < Int(rows[from][0]) {
      from -= 1
    }

    prove line_width(stops, at, at + 1) <= recurrence.floor
    while near[1].end - stops[from].next_start > Int(ceiling) {
      invariant done <= from and recurrence.can_skip_to(base, at, from)
      decreases at - from

      from += 1
    }

    var ends = [[u16(0); lanes]; batch], best = [[ceiling; lanes]; batch]
    for i in 0..batch { ends[i] = [u16.wrap(near[i + 1].end); lanes] }

    far = stops[from..at]
    for earlier, row in rows[from..at] {
      // `best` has the recurrence's minimum over the lines that have been tried.
      invariant has_tried(recurrence, base, at, from, from + earlier, best)

      spec tried = best
      try_lines(edit best, row, far[earlier].next_start, ends, first: 0)
      proof one_more_tried(recurrence, base, at, from, from + earlier, tried, row, ends, best)
    }

    for earlier in 0..batch {
      spec stop = at + earlier

      invariant rows.size == if is_first { stop + 1 } else { stops.size }
      invariant previous == rows[stop]
        and every j in done..stop + 1 { recurrence.is_row(base, j, rows[j]) }
      invariant every j in stop + 1..rows.size { rows[j] == (old rows)[j] }
      invariant not is_first
        or every k in 0..lanes { recurrence.is_one_line(stop, one_line[k], last_end[k]) }

      // The lines from the batch's own earlier stops have been tried too.
      invariant has_tried(recurrence, base, at, from, stop, best)

      spec tried = best
      try_lines(edit best, previous, near[earlier].next_start, ends, first: earlier)
      proof one_more_tried(recurrence, base, at, from, stop, tried, previous, ends, best)

      if is_first {
        for k in 0..lanes {
          invariant every j in 0..k {
            recurrence.is_one_line(stop + 1, one_line[j], ends[earlier][j])
              and max(Int(one_line[j]), recurrence.floor) == recurrence.least(1, stop + 1)
          }

          proof one_line_grows(recurrence, stop, one_line[k], last_end[k])
          one_line[k] = min(one_line[k] +% ends[earlier][k] -% last_end[k], ceiling)
        }

        last_end = ends[earlier]
        previous = with_one_more_line(one_line, best[earlier])
        rows.push(previous)
      } else {
        previous = with_one_more_line(rows[at + earlier + 1], best[earlier])
        rows[at + earlier + 1] = previous
      }

      proof row_is_done(recurrence, base, at, from, stop + 1, best[earlier], previous)
    }

    // A second line starts about halfway, so the first pass looks back further at each batch.
    at += batch
    from += if is_first { batch / 2 } else { batch }
  }
}

// Tries a line from `start` to each of a batch's stops, from the one at `first` on.
inline fn try_lines<lanes>(
  edit best: [[u16; lanes]; batch],
  before: [u16; lanes],
  start: Int,
  ends: [[u16; lanes]; batch],
  first: Int,
) {
  claim is_tried(old best, before, start, ends, first, best)

  starts = [u16.wrap(start); lanes]
  for i in 0..batch {
    if i >= first { try_line(edit best[i], before, starts, ends[i]) }
  }
}

// Only the low 16 bits of each position are here, which is enough for a line's width. The lemma
// `one_more_tried` shows that.
inline fn try_line<lanes>(
  edit best: [u16; lanes],
  before: [u16; lanes],
  start: [u16; lanes],
  end: [u16; lanes],
) {
  claim every k in 0..lanes {
    best[k] == min((old best)[k], max(before[k], end[k] -% start[k]))
  }

  for k in 0..lanes { best[k] = min(best[k], max(before[k], end[k] -% start[k])) }
}

inline fn with_one_more_line<lanes>(old_row: [u16; lanes], best: [u16; lanes]) -> [u16; lanes] {
  claim result[0] == old_row[lanes - 1] and every k in 1..lanes { result[k] == best[k - 1] }

  var row = [u16(0); lanes]
  for k in 0..lanes {
    row[k] = if k == 0 { old_row[lanes - 1] } else { best[k - 1] }
  }

  row
}
