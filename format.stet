// The packed form of a text's steps, which is a series of LEB128 numbers:
//
//   how many steps follow the first, which is the widest
//   the first step's lines, and then its width
//   for each later step, which is narrower by `gap` and has `gain` more lines than the one before:
//     (gap - 1) * 2, if the gain is 1
//     (gap - 1) * 2 + 1 and then gain - 2, if it's more
//
// The gaps shrink quickly as the lines grow, so most steps take one or two bytes.

part proofs/format

import leb128
import ./critical { CriticalWidths }
import ./needs { need_for_lines, no_width }
import ./packed { are_steps, is_packed, numbers, steps_from, steps_in }
import ./words { max_width, max_words }

// The text takes this many lines at this width, and one unit narrower takes more or doesn't fit.
pub data Step { width: Int, lines: Int }

// Why bytes couldn't be loaded. An offset is where the fault begins.
pub type Damaged = truncated | out_of_range(Int) | trailing_bytes(Int)

Damaged is Shown {
  fn text(self) -> Text {
    match self {
      :truncated => "the packed steps are cut short"
      :out_of_range(offset) => "the number at byte {offset} of the packed steps is out of range"
      :trailing_bytes(offset) => "there's more data after the last step, at byte {offset}"
    }
  }
}

// Whether the bytes are packed, and their steps say what the critical widths do.
pub spec fn is_packing_of(bytes: [u8], found: CriticalWidths) -> Bool {
  require found.is_sound()

  steps = steps_in(bytes)
  is_packed(bytes)
    and steps.size > 0
    and steps[0].lines == found.fewest_lines
    and steps[steps.size - 1].lines == found.fewest_lines + found.widths.size - 1
    and every lines: Int { need_for_lines(steps, lines) == found.need_for_lines(lines) }
}

// Returns the bytes, in a list that has no room to spare.
pub inline fn pack(found: CriticalWidths) -> List<u8> {
  proved require found.is_sound()
  claim is_packing_of(result, found)

  // A gain of more than 1 stands for repeated widths, whose room it can use.
  room = (found.widths.size + 2) * leb128.max_size
  if room <= 512 {
    var scratch = [u8(0); 512]
    pack_in(found, edit scratch)
  } else {
    var scratch = List.filled(room, u8(0))
    pack_in(found, edit scratch)
  }
}

fn pack_in(found: CriticalWidths, edit scratch: [u8]) -> List<u8> {
  proved require found.is_sound() and scratch.size >= (found.widths.size + 2) * leb128.max_size
  claim never panics
  claim terminates
  claim is_packing_of(result, found)

  // The count isn't known until the end, so room is left for it.
  widths = found.widths
  var at: Size = leb128.max_size
  at = add(edit scratch, at, found.fewest_lines)
  at = add(edit scratch, at, widths[0])

  var i = 1, repeats = 0
  while i < widths.size {
    invariant 1 <= i <= widths.size
      and leb128.max_size < at <= (i + 2) * leb128.max_size - 1
      and 0 <= repeats < i
    invariant packed.is_whole(scratch[leb128.max_size..at])
    invariant numbers(scratch[leb128.max_size..at]) + codes_after(widths, i - 1, i)
      == [found.fewest_lines, widths[0]] + codes_after(widths, 0, 1)
    invariant i - 1 - repeats + steps_after(widths, i - 1, i) == steps_after(widths, 0, 1)

    gap = widths[i - 1] - widths[i]
    if gap > 0 {
      at = add(edit scratch, at, (gap - 1) * 2)
    } else {
      last_step = i - 1
      while widths[i] == widths[last_step] {
        invariant last_step < i < widths.size
          and (i > last_step + 1 or widths[i] == widths[last_step])
        invariant codes_after(widths, last_step, i) == codes_after(widths, last_step, last_step + 1)
        invariant steps_after(widths, last_step, i) == steps_after(widths, last_step, last_step + 1)

        i += 1
      }

      at = add(edit scratch, at, (widths[last_step] - widths[i] - 1) * 2 + 1)
      at = add(edit scratch, at, i - last_step - 2)
      repeats += i - last_step - 1
    }

    i += 1
  }

  later_steps = widths.size - 1 - repeats
  start = leb128.max_size - max(later_steps.bit_width().ceil_div(7), 1)
  proof count_size(later_steps)
  spec written = scratch[leb128.max_size..at]
  after_count = scratch[leb128.max_size]
  _ = put(edit scratch, start, later_steps)
  scratch[leb128.max_size] = after_count
  prove scratch[start..at] == leb128.encoding(later_steps) + written
  proof {
    packed.one_more_number([], u64(later_steps))
    packed.numbers_join(leb128.encoding(later_steps), written)
    prove numbers(scratch[start..at])
      == [later_steps, found.fewest_lines, widths[0]] + codes_after(widths, 0, 1)
    prove numbers(scratch[start..at])[3..] == codes_after(widths, 0, 1)
    codes_read_back(found, 0, 1)
  }

  copy scratch[start..at]
}

// Adds a number to those that follow the room for the count.
inline fn add(edit scratch: [u8], at: Size, number: Int) -> Size {
  spec before = (old scratch)[leb128.max_size..at]
  proved require leb128.max_size <= at <= scratch.size - leb128.max_size and number >= 0
  proved require packed.is_whole(before)
  claim never panics
  claim at < result < at + leb128.max_size and packed.is_whole(scratch[leb128.max_size..result])
  claim numbers(scratch[leb128.max_size..result]) == numbers(before) + [number]

  end = put(edit scratch, at, number)
  proof packed.one_more_number(before, u64(number))
  end
}

// Writes a number and returns where it ends. It may also write the byte after that.
inline fn put(edit scratch: [u8], start: Size, number: Int) -> Size {
  proved require start + leb128.max_size <= scratch.size and number >= 0
  claim never panics
  claim terminates
  claim result == start + leb128.encoding(number).size and result < start + leb128.max_size
  claim scratch[..result] == (old scratch)[..start] + leb128.encoding(number)
  claim every i in result + 1..scratch.size { scratch[i] == (old scratch)[i] }

  var at = start, rest = u64(number)
  while rest >= 1 << 14 {
    invariant start <= at <= start + 7 and Int(rest) < 1 << (63 - 7 * (at - start))
    invariant scratch[..at] + leb128.encoding(Int(rest))
      == (old scratch)[..start] + leb128.encoding(number)
    invariant every i in at..scratch.size { scratch[i] == (old scratch)[i] }

    scratch[at] = u8.wrap(rest) | 0x80
    (at, rest) = (at + 1, rest >> 7)
  }

  // Whether what's left takes one byte or two is a coin toss, so it's written without a branch.
  second_bytes = u64(rest >= 0x80)
  scratch.store_le16(at, u16(rest + (rest & 0x3f80) + (second_bytes << 7)))
  at + 1 + Int(second_bytes)
}

// Reads bytes from outside, and checks each number.
pub fn unpack(bytes: [u8]) -> List<Step> fails Damaged {
  claim never panics
  claim terminates
  claim succeeds == is_packed(bytes)
  claim if succeeds { result == steps_in(bytes) }

  var at = 0
  later_steps = read_up_to(max_words, bytes, edit at)
  var lines = read_up_to(max_words, bytes, edit at)
  var width = read_up_to(max_width, bytes, edit at)
  var steps = List<Step>()
  steps.reserve_exact(min(later_steps, bytes.size) + 1)
  steps.push(Step { width, lines })
  for done in 0..later_steps {
    spec codes = numbers(bytes[at..])

    invariant 0 <= at <= bytes.size and packed.is_in_range(width, lines)
    invariant is_packed(bytes) == are_steps(codes, later_steps - done, width, lines)
    invariant steps.size == done + 1 and steps[done] == Step { width, lines }
    invariant steps_in(bytes) == steps[..done] + steps_from(codes, width, lines)

    start = at
    code = read_up_to(2 * width - 1, bytes, edit at)
    width -= code / 2 + 1
    lines += if code % 2 == 0 { 1 } else { read_up_to(max_words, bytes, edit at) + 2 }
    if lines > max_words { fail :out_of_range(start) }
    steps.push(Step { width, lines })
  }

  if at < bytes.size { fail :trailing_bytes(at) }
  steps
}

inline fn read_up_to(most: Int, bytes: [u8], edit at: Int) -> Int fails Damaged {
  require 0 <= at <= bytes.size
  claim if succeeds { 0 <= result <= most and old at < at <= bytes.size }
  spec unread = numbers(bytes[old at..])
  claim succeeds == (unread.size > 0 and 0 <= unread[0] <= most)
  claim if succeeds { unread == [result] + numbers(bytes[at..]) }

  start = at
  number = leb128.read(bytes, edit at) else {
    fail if bytes.size - start < leb128.max_size { :truncated } else { :out_of_range(start) }
  }

  if i128(number) > i128(most) { fail :out_of_range(start) }
  Int(number)
}

// Copies bytes that `unpack` accepts, with each number as short as `pack` would write it.
pub fn shortest(bytes: [u8]) -> List<u8> {
  proved require is_packed(bytes)
  claim numbers(result) == numbers(bytes)

  // A number that's longer than it needs to be ends in a zero.
  if not bytes.has(0) { return copy bytes }

  var short = List<u8>(), at = 0
  short.reserve_exact(bytes.size)
  proof packed.packed_is_whole(bytes)
  while leb128.read(bytes, edit at) is some(number) {
    invariant numbers(short) + numbers(bytes[at..]) == numbers(bytes)

    proof packed.one_more_number(short, number)
    leb128.put(edit short, number)
  }

  short
}

// Goes through the steps of bytes that are known to be good, widest first.
pub type Reader { bytes: [u8], at: Int, step: Step?, left: ProofOnly<Int> }
  claim 0 <= @at <= @bytes.size
  claim if @step is some(step) {
    are_steps(numbers(@bytes[@at..]), @left, step.width, step.lines)
  }

pub spec fn Reader.remaining(self) -> [Step] {
  step = @step else return []
  steps_from(numbers(@bytes[@at..]), step.width, step.lines)
}

pub inline fn Reader.new(bytes: [u8]) -> Reader {
  proved require is_packed(bytes)
  claim result.remaining() == steps_in(bytes)

  var at = 0
  later_steps = read_checked(bytes, edit at)
  lines = read_checked(bytes, edit at)
  width = read_checked(bytes, edit at)
  Reader { bytes, at, step: Step { width, lines }, left: proof_only(later_steps) }
}

pub fn list(bytes: [u8]) -> List<Step> {
  proved require is_packed(bytes)
  claim result == steps_in(bytes)

  Reader.new(bytes).list()
}

// Returns the first step's lines, without reading on.
pub inline fn fewest_lines(bytes: [u8]) -> Int {
  proved require is_packed(bytes)
  claim steps_in(bytes).size > 0 and result == steps_in(bytes)[0].lines

  var at = 0
  _ = read_checked(bytes, edit at)
  read_checked(bytes, edit at)
}

pub Reader is Iterator {
  fn next(edit self) -> Step? {
    claim if result is some(step) {
      (old self).remaining() == [step] + @remaining()
    } else {
      (old self).remaining().size == 0 and @remaining().size == 0
    }

    step = try @step
    @step = none
    if @at < @bytes.size {
      code = read_checked(@bytes, edit @at)
      gain = if code % 2 == 0 { 1 } else { read_checked(@bytes, edit @at) + 2 }
      @left = proof_only(@left - 1)
      @step = Step { width: step.width - (code / 2 + 1), lines: step.lines + gain }
    }

    step
  }
}

inline fn read_checked(bytes: [u8], edit at: Int) -> Int {
  spec unread = numbers(bytes[old at..])
  proved require 0 <= at <= bytes.size and unread.size > 0 and 0 <= unread[0] <= Int.max_value()
  claim never panics
  claim old at < at <= bytes.size and unread == [result] + numbers(bytes[at..])

  Int(leb128.read(bytes, edit at) else panic("the bytes have been checked"))
}
