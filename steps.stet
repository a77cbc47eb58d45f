// A text's steps, packed into bytes, with tables to look them up in.

part proofs/steps

import ./critical { CriticalWidths, find_critical_widths }
import ./filling { filled_lines }
import ./format { Damaged, Reader, Step }
import ./needs { is_count, need_for_lines, no_width }
import ./packed { is_falling, is_packed, steps_in }
import ./small
import ./words { Word, max_words }

// Reading this many steps from the bytes is quick enough to need no table.
const few_steps = 2

// A text's line count at every width. Only `bytes` has to be saved, since the rest follows from it.
pub type Steps {
  pub readonly bytes: List<u8>,
  internal readonly table: small.Table,
  // This is none if the small table has the narrowest step. The few steps that are too wide for
  // that table are then read from the first bytes.
  large: Box<LargeTable>?,
}
  // The bytes hold steps that fall, and both tables say what those do.
  claim is_packed(@bytes) and is_falling(steps_in(@bytes))
  claim small.is_table_of(@table, steps_in(@bytes))
  claim is_large_table_of(@large, steps_in(@bytes))
  // More lines never need more width. A product relies on that to look up three texts at once.
  claim every lines in 1..small.size { @table[lines] <= @table[lines - 1] }
  // However many lines the bytes stand for, the table by lines has at most four for each byte.
  claim if @large is some(large) and large.value is :by_lines(_, widths) {
    widths.size <= 4 * @bytes.size
  }

type LargeTable =
  // The least width for this many lines, for one more, and so on up to the narrowest step. If the
  // small table has all but a few of the first steps, this starts where that ends.
  | by_lines(Int, List<u32>)
  // This is for steps that are too wide for that, or would leave it mostly repeats.
  | by_steps(List<Step>)

type LargeKind = not_needed | by_lines | by_steps

spec fn is_large_table_of(large: Box<LargeTable>?, steps: [Step]) -> Bool {
  narrowest = steps.last() else return false
  table = large else return narrowest.lines < small.size and narrowest.width < small.limit
  match table.value {
    :by_lines(first, widths) => steps[0].lines <= first and is_by_lines(widths, first, steps)
    :by_steps(listed) => listed == steps
  }
}

spec fn is_by_lines(widths: [u32], first: Int, steps: [Step]) -> Bool {
  widths.size > 0
    and steps.size > 0
    and first + widths.size - 1 == steps[steps.size - 1].lines
    and every i in 0..widths.size { widths[i] == need_for_lines(steps, first + i) }
}

// The least width for at most this many lines, going by the bytes.
pub spec fn Steps.need_for_lines(self, lines: Int) -> Int {
  need_for_lines(steps_in(@bytes), lines)
}

// The line count at this width, going by the bytes. A type's claims use this and not `lines_at`,
// since every importer proves them, and can't rely on the claims of a call that it never makes.
pub spec fn Steps.count(self, width: Int) -> Int? {
  steps_in(@bytes).first_where(step => step.width <= width)?.lines
}

// Finds and packs a text's steps. This is the slow call, so make it only when the text or its font
// changes.
pub fn Steps.of(words: [Word]) -> Steps {
  require words.size <= max_words

  // The only recursion halves the paragraphs, so it's at most 30 calls deep.
  claim never panics except ["deep recursion"]
  claim terminates
  claim every width: Int { result.lines_at(width) == filled_lines(words, width) }

  found = find_critical_widths(words)
  bytes = format.pack(found)
  widest = Step { width: found.widths[0], lines: found.fewest_lines }
  narrowest = Step {
    width: found.widths[found.widths.size - 1],
    lines: widest.lines + found.widths.size - 1,
  }

  proof packed.packed_steps_fall(bytes)
  proof needs.between_ends(steps_in(bytes), narrowest.lines)
  table = small.table_of_widths(found)
  large: Box<LargeTable>? = match large_kind(bytes, widest, narrowest) {
    :not_needed => none
    :by_lines => table_by_lines(table, widest.lines, found.widths.map(width => u32(width)))
    :by_steps => table_by_steps(format.list(bytes))
  }

  steps = Steps { bytes, table, large }
  prove every width: Int { steps.lines_at(width) == filled_lines(words, width) } by {
    same_count(steps, found, words, width)
  }

  steps
}

// Loads the `bytes` of a Steps. There's no checksum, so a flipped bit can give other steps.
pub fn Steps.from_bytes(bytes: [u8]) -> Steps fails Damaged {
  claim never panics
  claim terminates
  claim succeeds == is_packed(bytes)
  claim if succeeds { steps_in(result.bytes) == steps_in(bytes) }

  steps = format.unpack(bytes)
  proof packed.packed_steps_fall(bytes)
  shortest = format.shortest(bytes)
  table = small.table_of_steps(steps)
  proof table_falls(table, steps)
  proof needs.between_ends(steps, steps[0].lines + few_steps)
  large: Box<LargeTable>? = match large_kind(shortest, steps[0], steps[steps.size - 1]) {
    :not_needed => none
    :by_lines => table_by_lines(table, steps[0].lines, widths_by_lines(steps))
    :by_steps => table_by_steps(copy steps)
  }

  Steps { bytes: shortest, table, large }
}

// Returns the number of lines at this width, or none if something would stick out of the box.
pub inline fn Steps.lines_at(self, width: Int) -> Int? {
  claim never panics
  claim terminates
  claim is_count(steps_in(@bytes), width, result)
  claim result == @count(width) by { needs.only_count(steps_in(@bytes), width, result) }

  if 0 <= width < small.limit {
    lines = small.lines_at(small.entry(width), k => @table[k])
    proof needs.between_ends(steps_in(@bytes), lines)
    proof needs.between_ends(steps_in(@bytes), lines - 1)
    if lines < small.size { return lines }
  }

  @lines_beyond_table(width)
}

fn Steps.lines_beyond_table(self, width: Int) -> Int? {
  spec all = steps_in(@bytes)
  proved require not 0 <= width < small.limit or width < @need_for_lines(small.size - 1)
  claim is_count(all, width, result)

  proof needs.between_ends(all, small.size - 1)
  match @large?.value {
    none => if width < small.limit { return none }
    some(:by_lines(first, widths)) => {
      too_wide = widths.partition_point(needed => needed > width)
      proof needs.between_ends(all, first + too_wide - 1)
      if too_wide == widths.size { return none }
      if too_wide > 0 { return first + too_wide }
    }
    some(:by_steps(steps)) => {
      too_wide = steps.partition_point(step => step.width > width)
      proof needs.first_that_fits(all, too_wide, width)
      return steps.get(too_wide)?.lines
    }
  }

  proof needs.first_that_fits(all, all.find_where(step => step.width <= width) else all.size, width)
  Reader.new(@bytes).first_where(step => step.width <= width)?.lines
}

// Returns the least width at which the text takes at most this many lines, or none if it takes more
// at any width.
pub inline fn Steps.narrowest_for(self, lines: Int) -> Int? {
  claim never panics
  claim terminates
  claim (result else no_width()) == @need_for_lines(lines)

  proof needs.between_ends(steps_in(@bytes), lines)
  proof needs.between_ends(steps_in(@bytes), small.size - 1)
  if lines < 0 { return none }

  entry = @table[min(lines, small.size - 1)]
  if entry != small.beyond and (lines < small.size or @large is none) { return small.width(entry) }
  if @large is some(large) and large.value is :by_lines(first, widths) and lines >= first {
    proof needs.between_ends(steps_in(@bytes), first + widths.size - 1)
    return Int(widths[min(lines - first, widths.size - 1)])
  }

  @narrowest_by_steps(lines)
}

fn Steps.narrowest_by_steps(self, lines: Int) -> Int? {
  spec all = steps_in(@bytes)
  claim (result else no_width()) == @need_for_lines(lines)

  if @large is some(large) and large.value is :by_steps(steps) {
    low_enough = steps.partition_point(step => step.lines <= lines)
    proof if low_enough > 0 { needs.at_step(all, low_enough - 1, lines) }
    return steps.get(low_enough - 1)?.width
  }

  if lines < @fewest_lines() { return none }

  var narrowest: Int? = none
  spec var done = 0
  for step in Reader.new(@bytes) {
    invariant 0 <= done <= all.size and _rest.remaining() == all[done..]
    invariant done == 0 or (all[done - 1].lines <= lines and narrowest == all[done - 1].width)

    if step.lines > lines { break }
    narrowest = step.width
    spec done += 1
  }

  proof needs.at_step(all, done - 1, lines)
  narrowest
}

// Returns the number of lines in a box that's wide enough for any.
internal inline fn Steps.fewest_lines(self) -> Int {
  claim result == steps_in(@bytes)[0].lines

  format.fewest_lines(@bytes)
}

// Returns every step, widest first.
pub fn Steps.list(self) -> List<Step> {
  claim never panics
  claim terminates
  claim result == steps_in(@bytes)

  format.list(@bytes)
}

inline fn large_kind(bytes: [u8], widest: Step, narrowest: Step) -> LargeKind {
  if narrowest.lines < small.size and narrowest.width < small.limit { return :not_needed }

  // A few bytes can stand for millions of lines, and mustn't take memory for each.
  if widest.width > u32.max_value() or narrowest.lines - widest.lines >= 4 * bytes.size {
    return :by_steps
  }

  :by_lines
}

inline fn table_by_steps(take steps: List<Step>) -> Box<LargeTable> {
  steps.shrink_to_fit()
  Box.of(LargeTable.by_steps(steps))
}

// The first of the widths is for `fewest_lines`.
inline fn table_by_lines(
  table: small.Table,
  fewest_lines: Int,
  take widths: List<u32>,
) -> Box<LargeTable> {
  if table.get(fewest_lines + few_steps) is some(entry) and entry != small.beyond {
    last_lines = small.size - 1
    return Box.of(LargeTable.by_lines(last_lines, copy widths[last_lines - fewest_lines..]))
  }

  Box.of(LargeTable.by_lines(fewest_lines, widths))
}

fn widths_by_lines(steps: [Step]) -> List<u32> {
  proved require is_falling(steps) and steps[0].width <= u32.max_value()
  claim is_by_lines(result, steps[0].lines, steps)

  fewest = steps[0].lines
  narrowest = steps[steps.size - 1]
  var widths = List.filled(narrowest.lines - fewest + 1, u32(narrowest.width))
  for i in 1..steps.size {
    spec done = steps[i - 1].lines - fewest

    invariant every k in 0..done { widths[k] == need_for_lines(steps, fewest + k) }
    invariant widths[widths.size - 1] == narrowest.width

    (wider, end) = (steps[i - 1], steps[i].lines - fewest)
    widths[end - 1] = u32(wider.width)
    if end - 1 > wider.lines - fewest { widths[wider.lines - fewest..end].fill(u32(wider.width)) }
  }

  widths
}
