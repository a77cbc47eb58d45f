// A text's steps, packed into bytes, with tables to look them up in.
//
// The bytes are a series of LEB128 numbers:
//
//   how many steps follow the first, which is the widest
//   the first step's lines, and then its width
//   for each later step, which is narrower by `gap` and has `gain` more lines than the one before:
//     (gap - 1) * 2, if the gain is 1
//     (gap - 1) * 2 + 1 and then gain - 2, if it's more
//
// The gaps shrink quickly as the lines grow, so most steps take one or two bytes.
// Lookups seldom read those bytes, and use tables that are made from them.

import hint
import leb128
import ./critical { find_critical_widths }
import ./small
import ./words { Word, max_width, max_words }

// The text takes this many lines at this width, and one unit narrower takes more or doesn't fit.
pub data Step { width: Int, lines: Int }

// A text's line count at every width. Only `bytes` has to be saved, since the rest follows from it.
pub type Steps {
  pub readonly bytes: List<u8>,
  internal table: small.Table,
  // This is none if the small table has the narrowest step. The few steps that are too wide for
  // that table are then read from the first bytes.
  large: Box<LargeTable>?,
}

type LargeTable =
  // The least width for `fewest` lines, for one more, and so on up to the narrowest step.
  | by_lines(Int, List<u32>)
  // This is for steps that are too wide for that, or would leave it mostly repeats.
  | by_steps(List<Step>)

// Why bytes couldn't be loaded. An offset is where the fault begins.
pub type Damaged = truncated | out_of_range(Int) | trailing_bytes(Int)

Damaged is Shown {
  fn text(self) -> Text {
    match self {
      :truncated => "the packed steps are cut short"
      :out_of_range(offset) => "the number at byte {offset} of the packed steps is out of range"
      :trailing_bytes(offset) => "there's more data after the last step, at byte {offset}"
    }
  }
}

// A step, and the offset of the bytes that follow it.
type Place { step: Step, next: Int }

// Finds and packs a text's steps. This is the slow call, so make it only when the text or its font
// changes.
pub fn Steps.of(words: [Word]) -> Steps {
  require words.size <= max_words

  found = find_critical_widths(words)
  var steps = List<Step>()
  steps.reserve(found.widths.size)
  for i, width in found.widths {
    if i == 0 or width < found.widths[i - 1] {
      steps.push(Step { width, lines: found.fewest_lines + i })
    }
  }

  pack(steps)
}

// Loads the `bytes` of a Steps. There's no checksum, so a flipped bit can give other steps.
pub fn Steps.from_bytes(bytes: [u8]) -> Steps fails Damaged { pack(unpack(bytes)) }

// Returns the number of lines at this width, or none if something would stick out of the box.
pub inline fn Steps.lines_at(self, width: Int) -> Int? {
  if 0 <= width < small.limit {
    lines = small.lines_at(small.entry(width), k => @table[k])
    if lines < small.size { return lines }
  }

  @lines_beyond_table(width)
}

fn Steps.lines_beyond_table(self, width: Int) -> Int? {
  hint.no_inline()

  large = @large else {
    if width < small.limit { return none }

    var place = @first()
    while place.step.width > width {
      place = @after(place) else panic("the narrowest step is in the small table")
    }

    return place.step.lines
  }

  match large.value {
    :by_lines(fewest, widths) => {
      too_wide = widths.partition_point(needed => needed > width)
      if too_wide < widths.size { fewest + too_wide } else { none }
    }
    :by_steps(steps) => steps.get(steps.partition_point(step => step.width > width))?.lines
  }
}

// Returns the least width at which the text takes at most this many lines, or none if it takes more
// at any width.
pub inline fn Steps.narrowest_for(self, lines: Int) -> Int? {
  if lines < 0 { return none }

  entry = @table[min(lines, small.size - 1)]
  if entry != small.beyond and (lines < small.size or @large is none) { return small.width(entry) }
  @narrowest_beyond_table(lines)
}

fn Steps.narrowest_beyond_table(self, lines: Int) -> Int? {
  hint.no_inline()

  large = @large else {
    var place = @first()
    if place.step.lines > lines { return none }
    while @after(place) is some(next) and next.step.lines <= lines { place = next }
    return place.step.width
  }

  match large.value {
    :by_lines(fewest, widths) => {
      if lines < fewest { none } else { Int(widths[min(lines - fewest, widths.size - 1)]) }
    }
    :by_steps(steps) => steps.get(steps.partition_point(step => step.lines <= lines) - 1)?.width
  }
}

// Returns every step, widest first.
pub fn Steps.list(self) -> List<Step> {
  var place = @first()
  var steps: List<Step> = [place.step]
  while @after(place) is some(next) {
    steps.push(next.step)
    place = next
  }

  steps
}

fn pack(steps: [Step]) -> Steps {
  require not steps.is_empty()

  var bytes = List<u8>()
  leb128.put(edit bytes, u64(steps.size - 1))
  leb128.put(edit bytes, u64(steps[0].lines))
  leb128.put(edit bytes, u64(steps[0].width))
  for i in 1..steps.size {
    gap = u64(steps[i - 1].width - steps[i].width)
    gain = u64(steps[i].lines - steps[i - 1].lines)
    if gain == 1 {
      leb128.put(edit bytes, (gap - 1) * 2)
    } else {
      leb128.put(edit bytes, (gap - 1) * 2 + 1)
      leb128.put(edit bytes, gain - 2)
    }
  }

  var table = [small.beyond; small.size]
  for step in steps {
    if step.lines < small.size {
      table[step.lines..].fill(small.entry(min(step.width, small.limit)))
    }
  }

  Steps { bytes, table, large: large_table(steps) }
}

fn large_table(steps: [Step]) -> Box<LargeTable>? {
  widest = steps[0]
  narrowest = steps[steps.size - 1]
  if narrowest.lines < small.size and narrowest.width < small.limit { return none }
  if widest.width > u32.max_value() or narrowest.lines - widest.lines >= 4 * steps.size {
    return Box.of(LargeTable.by_steps(copy steps))
  }

  var widths = List<u32>()
  widths.reserve_exact(narrowest.lines - widest.lines + 1)
  for i in 1..steps.size {
    widths.grow_by(steps[i].lines - steps[i - 1].lines, u32(steps[i - 1].width))
  }

  widths.push(u32(narrowest.width))
  Box.of(LargeTable.by_lines(widest.lines, widths))
}

// Reads bytes from outside, and checks each number so that lookups don't have to.
fn unpack(bytes: [u8]) -> List<Step> fails Damaged {
  claim never panics
  claim terminates

  var at = 0
  later_steps = read_up_to(max_words, bytes, edit at)
  var lines = read_up_to(max_words, bytes, edit at)
  var width = read_up_to(max_width, bytes, edit at)
  var steps: List<Step> = [Step { width, lines }]
  for _ in 0..later_steps {
    start = at
    code = read_up_to(2 * width - 1, bytes, edit at)
    width -= code / 2 + 1
    lines += if code % 2 == 0 { 1 } else { read_up_to(max_words, bytes, edit at) + 2 }
    if lines > max_words { fail :out_of_range(start) }
    steps.push(Step { width, lines })
  }

  if at < bytes.size { fail :trailing_bytes(at) }
  steps
}

fn read_up_to(most: Int, bytes: [u8], edit at: Int) -> Int fails Damaged {
  require 0 <= at <= bytes.size
  claim if succeeds { 0 <= result <= most and old at < at <= bytes.size }

  start = at
  number = leb128.read(bytes, edit at) else {
    fail if bytes.size - start < leb128.max_size { :truncated } else { :out_of_range(start) }
  }

  if i128(number) > i128(most) { fail :out_of_range(start) }
  Int(number)
}

inline fn Steps.first(self) -> Place {
  var at = 0
  _ = @number(edit at)
  lines = Int(@number(edit at))
  width = Int(@number(edit at))
  Place { step: Step { width, lines }, next: at }
}

inline fn Steps.after(self, place: Place) -> Place? {
  if place.next == @bytes.size { return none }

  var at = place.next
  code = @number(edit at)
  gap = Int(code / 2) + 1
  gain = if code % 2 == 0 { 1 } else { Int(@number(edit at)) + 2 }
  Place { step: Step { width: place.step.width - gap, lines: place.step.lines + gain }, next: at }
}

inline fn Steps.number(self, edit at: Int) -> u64 {
  leb128.read(@bytes, edit at) else panic("only `pack` writes the bytes of a Steps")
}
