// A text's steps, packed into bytes and read in place.
//
// The bytes are a series of LEB128 numbers:
//
//   how many steps follow the first, which is the widest
//   the first step's lines, and then its width
//   for each later step, which is narrower by `gap` and has `gain` more lines than the one before:
//     (gap - 1) * 2, if the gain is 1
//     (gap - 1) * 2 + 1 and then gain - 2, if it's more
//
// The gaps shrink quickly as the lines grow, so most steps take one byte. The widest comes first
// because most boxes have only a few lines, and a lookup stops as soon as it has its answer.

import leb128
import ./critical { Step, find_steps }
import ./words { Word, max_width, max_words }

// A lookup never reads more steps than this, however long the text is.
const steps_per_mark = 32

// A text's line count at every width. Only `bytes` has to be saved, since the rest follows from it.
pub type Steps {
  pub readonly bytes: List<u8>,
  // Places for a lookup to start from, widest first. A short text has none.
  marks: List<Place>,
  narrowest: Step,
}

// Why bytes couldn't be loaded. An offset is where the fault begins.
pub type Damaged = truncated | out_of_range(Int) | trailing_bytes(Int)

Damaged is Shown {
  fn text(self) -> Text {
    match self {
      :truncated => "the packed steps are cut short"
      :out_of_range(offset) => "the number at byte {offset} of the packed steps is out of range"
      :trailing_bytes(offset) => "there's more data after the last step, at byte {offset}"
    }
  }
}

// A step, and the offset of the bytes that follow it.
type Place { step: Step, next: Int }

// Finds and packs a text's steps. This is the slow call, so make it only when the text or its font
// changes.
pub fn Steps.of(words: [Word]) -> Steps {
  require words.size <= max_words

  pack(find_steps(words))
}

// Loads the `bytes` of a Steps. There's no checksum, so a flipped bit can give other steps.
pub fn Steps.from_bytes(bytes: [u8]) -> Steps fails Damaged { pack(unpack(bytes)) }

// Returns the number of lines at this width, or none if something would stick out of the box.
pub fn Steps.lines_at(self, width: Int) -> Int? {
  if width < @narrowest.width { return none }

  var place = @last_mark_where(step => step.width > width)
  while place.step.width > width {
    place = @after(place) else panic("the narrowest step isn't wider than this")
  }

  place.step.lines
}

// Returns the least width at which the text takes at most this many lines, or none if it takes more
// at any width.
pub fn Steps.narrowest_for(self, lines: Int) -> Int? {
  if lines >= @narrowest.lines { return @narrowest.width }

  var place = @last_mark_where(step => step.lines <= lines)
  if place.step.lines > lines { return none }
  while @after(place) is some(next) and next.step.lines <= lines { place = next }
  place.step.width
}

// Returns every step, widest first.
pub fn Steps.list(self) -> List<Step> {
  var place = @first()
  var steps: List<Step> = [place.step]
  while @after(place) is some(next) {
    steps.push(next.step)
    place = next
  }

  steps
}

fn pack(steps: [Step]) -> Steps {
  require not steps.is_empty()

  var bytes = List<u8>(), marks = List<Place>()
  leb128.put(edit bytes, u64(steps.size - 1))
  leb128.put(edit bytes, u64(steps[0].lines))
  leb128.put(edit bytes, u64(steps[0].width))
  for i in 1..steps.size {
    gap = u64(steps[i - 1].width - steps[i].width)
    gain = u64(steps[i].lines - steps[i - 1].lines)
    if gain == 1 {
      leb128.put(edit bytes, (gap - 1) * 2)
    } else {
      leb128.put(edit bytes, (gap - 1) * 2 + 1)
      leb128.put(edit bytes, gain - 2)
    }

    if i % steps_per_mark == 0 { marks.push(Place { step: steps[i], next: bytes.size }) }
  }

  Steps { bytes, marks, narrowest: steps[steps.size - 1] }
}

// Reads bytes from outside, and checks each number so that lookups don't have to.
fn unpack(bytes: [u8]) -> List<Step> fails Damaged {
  claim never panics
  claim terminates

  var at = 0
  later_steps = read_up_to(max_words, bytes, edit at)
  var lines = read_up_to(max_words, bytes, edit at)
  var width = read_up_to(max_width, bytes, edit at)
  var steps: List<Step> = [Step { width, lines }]
  for _ in 0..later_steps {
    start = at
    code = read_up_to(2 * width - 1, bytes, edit at)
    width -= code / 2 + 1
    lines += if code % 2 == 0 { 1 } else { read_up_to(max_words, bytes, edit at) + 2 }
    if lines > max_words { fail :out_of_range(start) }
    steps.push(Step { width, lines })
  }

  if at < bytes.size { fail :trailing_bytes(at) }
  steps
}

fn read_up_to(most: Int, bytes: [u8], edit at: Int) -> Int fails Damaged {
  require 0 <= at <= bytes.size
  claim if succeeds { 0 <= result <= most and old at < at <= bytes.size }

  start = at
  number = leb128.read(bytes, edit at) else {
    fail if bytes.size - start < leb128.max_size { :truncated } else { :out_of_range(start) }
  }

  if i128(number) > i128(most) { fail :out_of_range(start) }
  Int(number)
}

// Returns the last mark that passes the test, or the first step if none does. The marks that pass
// have to come before the others.
inline fn Steps.last_mark_where(self, passes: fn(Step) -> Bool) -> Place {
  passed = @marks.partition_point(mark => passes(mark.step))
  if passed == 0 { @first() } else { @marks[passed - 1] }
}

inline fn Steps.first(self) -> Place {
  var at = 0
  _ = @number(edit at)
  lines = Int(@number(edit at))
  width = Int(@number(edit at))
  Place { step: Step { width, lines }, next: at }
}

inline fn Steps.after(self, place: Place) -> Place? {
  if place.next == @bytes.size { return none }

  var at = place.next
  code = @number(edit at)
  gap = Int(code / 2) + 1
  gain = if code % 2 == 0 { 1 } else { Int(@number(edit at)) + 2 }
  Place { step: Step { width: place.step.width - gap, lines: place.step.lines + gain }, next: at }
}

inline fn Steps.number(self, edit at: Int) -> u64 {
  leb128.read(@bytes, edit at) else panic("only `pack` writes the bytes of a Steps")
}
