// What saved bytes mean, for the claims to use. format.stet describes the format, and has the code.

part proofs/packed

import leb128
import ./format { Step }
import ./words { max_width, max_words }

// Whether the bytes are one text's steps, with nothing missing, out of range or left over.
pub spec fn is_packed(bytes: [u8]) -> Bool {
  all = numbers(bytes)
  all.size >= 3 and 0 <= all[0] <= max_words and are_steps(all[3..], all[0], all[2], all[1])
}

// The steps that packed bytes hold, widest first.
pub spec fn steps_in(bytes: [u8]) -> [Step] {
  all = numbers(bytes)
  if all.size < 3 { [] } else { steps_from(all[3..], all[2], all[1]) }
}

// The LEB128 numbers in the bytes, with -1 for a last one that's cut short or too long.
pub spec fn numbers(bytes: [u8]) -> [Int] {
  decreases bytes.size

  if bytes.size == 0 { return [] }
  size = leb128.end(bytes, 0)
  if size == 0 { [-1] } else { [Int(leb128.first(bytes))] + numbers(bytes[size..]) }
}

// Whether this step is in range, and the codes stand for exactly `count` more that are.
pub spec fn are_steps(codes: [Int], count: Int, width: Int, lines: Int) -> Bool {
  decreases codes.size

  if not is_in_range(width, lines) { return false }
  if codes.size == 0 { return count == 0 }
  count > 0
    and has_step(codes)
    and are_steps(codes[code_size(codes)..], count - 1, width - gap(codes), lines + gain(codes))
}

// This step, and those that the codes stand for.
pub spec fn steps_from(codes: [Int], width: Int, lines: Int) -> [Step] {
  decreases codes.size

  if not is_in_range(width, lines) { return [] }
  if not has_step(codes) { return [Step { width, lines }] }
  [Step { width, lines }]
    + steps_from(codes[code_size(codes)..], width - gap(codes), lines + gain(codes))
}

pub spec fn is_in_range(width: Int, lines: Int) -> Bool {
  0 <= width <= max_width and 0 <= lines <= max_words
}

// These are about the first step that the codes stand for.
pub spec fn has_step(codes: [Int]) -> Bool {
  codes.size >= 1 and codes[0] >= 0 and (codes[0] % 2 == 0 or (codes.size >= 2 and codes[1] >= 0))
}

pub spec fn code_size(codes: [Int]) -> Int {
  require has_step(codes)

  if codes[0] % 2 == 0 { 1 } else { 2 }
}

pub spec fn gap(codes: [Int]) -> Int {
  require has_step(codes)

  codes[0] / 2 + 1
}

pub spec fn gain(codes: [Int]) -> Int {
  require has_step(codes)

  if codes[0] % 2 == 0 { 1 } else { codes[1] + 2 }
}

// Whether there's a step, and each is narrower than those before it and has more lines.
pub spec fn is_falling(steps: [Step]) -> Bool {
  steps.size >= 1
    and (every step in steps { is_in_range(step.width, step.lines) })
    and every j in 0..steps.size {
      every i in 0..j {
        steps[i].width > steps[j].width and steps[i].lines < steps[j].lines
      }
    }
}
