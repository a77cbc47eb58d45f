// A text's steps, packed into bytes, with tables to look them up in.

import ./critical { CriticalWidths, find_critical_widths }
import ./format { Damaged, Reader, Step }
import ./small
import ./words { Word, max_words }

// Reading this many steps from the bytes is quick enough to need no table.
const few_steps = 2

// A text's line count at every width. Only `bytes` has to be saved, since the rest follows from it.
pub type Steps {
  pub readonly bytes: List<u8>,
  internal readonly table: small.Table,
  // This is none if the small table has the narrowest step. The few steps that are too wide for
  // that table are then read from the first bytes.
  large: Box<LargeTable>?,
}
  // More lines never need more width. A product relies on that to look up three texts at once.
  where every lines in 1..small.size { @table[lines] <= @table[lines - 1] }

type LargeTable =
  // The least width for this many lines, for one more, and so on up to the narrowest step. If the
  // small table has all but a few of the first steps, this starts where that ends.
  | by_lines(Int, List<u32>)
  // This is for steps that are too wide for that, or would leave it mostly repeats.
  | by_steps(List<Step>)

// Finds and packs a text's steps. This is the slow call, so make it only when the text or its font
// changes.
pub fn Steps.of(words: [Word]) -> Steps {
  require words.size <= max_words

  found = find_critical_widths(words)
  bytes = format.pack(found)
  widest = Step { width: found.widths[0], lines: found.fewest_lines }
  narrowest = Step {
    width: found.widths[found.widths.size - 1],
    lines: widest.lines + found.widths.size - 1,
  }

  table = small.table_of_widths(found)
  large = large_table(
    bytes,
    table,
    widest,
    narrowest,
    () => found.widths.map(width => u32(width)),
    () => Reader.new(bytes).list(),
  )
  Steps { bytes, table, large }
}

// Loads the `bytes` of a Steps. There's no checksum, so a flipped bit can give other steps.
pub fn Steps.from_bytes(bytes: [u8]) -> Steps fails Damaged {
  steps = format.unpack(bytes)
  shortest = format.shortest(bytes)
  table = small.table_of_steps(steps)
  large = large_table(
    shortest,
    table,
    steps[0],
    steps[steps.size - 1],
    () => widths_by_lines(steps),
    () => copy steps,
  )
  Steps { bytes: shortest, table, large }
}

// Returns the number of lines at this width, or none if something would stick out of the box.
pub inline fn Steps.lines_at(self, width: Int) -> Int? {
  if 0 <= width < small.limit {
    lines = small.lines_at(small.entry(width), k => @table[k])
    if lines < small.size { return lines }
  }

  @lines_beyond_table(width)
}

fn Steps.lines_beyond_table(self, width: Int) -> Int? {
  match @large?.value {
    none => if width < small.limit { return none }
    some(:by_lines(first, widths)) => {
      too_wide = widths.partition_point(needed => needed > width)
      if too_wide == widths.size { return none }
      if too_wide > 0 { return first + too_wide }
    }
    some(:by_steps(steps)) =>
      return steps.get(steps.partition_point(step => step.width > width))?.lines
  }

  Reader.new(@bytes).first_where(step => step.width <= width)?.lines
}

// Returns the least width at which the text takes at most this many lines, or none if it takes more
// at any width.
pub inline fn Steps.narrowest_for(self, lines: Int) -> Int? {
  if lines < 0 { return none }

  entry = @table[min(lines, small.size - 1)]
  if entry != small.beyond and (lines < small.size or @large is none) { return small.width(entry) }
  if @large is some(large) and large.value is :by_lines(first, widths) and lines >= first {
    return Int(widths[min(lines - first, widths.size - 1)])
  }

  @narrowest_by_steps(lines)
}

fn Steps.narrowest_by_steps(self, lines: Int) -> Int? {
  if @large is some(large) and large.value is :by_steps(steps) {
    return steps.get(steps.partition_point(step => step.lines <= lines) - 1)?.width
  }

  if lines < @fewest_lines() { return none }

  var narrowest: Int? = none
  for step in Reader.new(@bytes) {
    if step.lines > lines { break }
    narrowest = step.width
  }

  narrowest
}

// Returns the number of lines in a box that's wide enough for any.
internal inline fn Steps.fewest_lines(self) -> Int { format.fewest_lines(@bytes) }

// Returns every step, widest first.
pub fn Steps.list(self) -> List<Step> { Reader.new(@bytes).list() }

inline fn large_table(
  bytes: [u8],
  table: small.Table,
  widest: Step,
  narrowest: Step,
  by_lines: fn() -> List<u32>,
  by_steps: fn() -> List<Step>,
) -> Box<LargeTable>? {
  if narrowest.lines < small.size and narrowest.width < small.limit { return none }

  // A few bytes can stand for millions of lines, and mustn't take memory for each.
  if widest.width > u32.max_value() or narrowest.lines - widest.lines >= 4 * bytes.size {
    var steps = by_steps()
    steps.shrink_to_fit()
    return Box.of(LargeTable.by_steps(steps))
  }

  widths = by_lines()
  if table.get(widest.lines + few_steps) is some(entry) and entry != small.beyond {
    last_lines = small.size - 1
    return Box.of(LargeTable.by_lines(last_lines, copy widths[last_lines - widest.lines..]))
  }

  Box.of(LargeTable.by_lines(widest.lines, widths))
}

fn widths_by_lines(steps: [Step]) -> List<u32> {
  fewest = steps[0].lines
  narrowest = steps[steps.size - 1]
  var widths = List.filled(narrowest.lines - fewest + 1, u32(narrowest.width))
  for i in 1..steps.size {
    (wider, end) = (steps[i - 1], steps[i].lines - fewest)
    widths[end - 1] = u32(wider.width)
    if end - 1 > wider.lines - fewest { widths[wider.lines - fewest..end].fill(u32(wider.width)) }
  }

  widths
}
