part of packed

pub proof fn packed_steps_fall(bytes: [u8]) {
  require is_packed(bytes)
  claim is_falling(steps_in(bytes))

  all = numbers(bytes)
  later_steps_fall(all[3..], all[0], all[2], all[1])
}

proof fn later_steps_fall(codes: [Int], count: Int, width: Int, lines: Int) {
  require are_steps(codes, count, width, lines)
  decreases codes.size

  spec steps = steps_from(codes, width, lines)
  claim is_falling(steps) and steps[0].width == width and steps[0].lines == lines

  if codes.size > 0 {
    later_steps_fall(codes[code_size(codes)..], count - 1, width - gap(codes), lines + gain(codes))
  }
}

// Whether the bytes end where a number does.
pub spec fn is_whole(bytes: [u8]) -> Bool {
  every number in numbers(bytes) { number >= 0 }
}

pub proof fn one_more_number(bytes: [u8], number: u64) {
  require is_whole(bytes)
  claim numbers(bytes + leb128.encoding(Int(number))) == numbers(bytes) + [Int(number)]

  numbers_join(bytes, leb128.encoding(Int(number)))
}

pub proof fn numbers_join(a: [u8], b: [u8]) {
  require is_whole(a)
  decreases a.size
  claim numbers(a + b) == numbers(a) + numbers(b)

  if a.size > 0 {
    size = leb128.end(a, 0)
    same_end(a, b, 0)
    same_value(a, b, size)
    numbers_join(a[size..], b)
  }
}

proof fn same_end(a: [u8], b: [u8], i: Int) {
  require leb128.end(a, i) > 0
  decreases 10 - i
  claim leb128.end(a + b, i) == leb128.end(a, i)
}

proof fn same_value(a: [u8], b: [u8], size: Int) {
  require 0 <= size <= a.size
  claim leb128.value(a + b, size) == leb128.value(a, size)
}

pub proof fn packed_is_whole(bytes: [u8]) {
  require is_packed(bytes)
  claim is_whole(bytes)

  all = numbers(bytes)
  codes_are_whole(all[3..], all[0], all[2], all[1])
}

proof fn codes_are_whole(codes: [Int], count: Int, width: Int, lines: Int) {
  require are_steps(codes, count, width, lines)
  decreases codes.size
  claim every code in codes { code >= 0 }

  if codes.size > 0 {
    codes_are_whole(codes[code_size(codes)..], count - 1, width - gap(codes), lines + gain(codes))
  }
}

pub proof fn nothing_can_follow(bytes: [u8], more: [u8]) {
  require is_packed(bytes), more.size > 0
  claim not is_packed(bytes + more)

  all = numbers(bytes)
  packed_is_whole(bytes)
  numbers_join(bytes, more)
  no_code_can_follow(all[3..], numbers(more), all[0], all[2], all[1])
}

proof fn no_code_can_follow(codes: [Int], more: [Int], count: Int, width: Int, lines: Int) {
  require are_steps(codes, count, width, lines), more.size > 0
  decreases codes.size
  claim not are_steps(codes + more, count, width, lines)

  if codes.size > 0 {
    rest = codes[code_size(codes)..]
    no_code_can_follow(rest, more, count - 1, width - gap(codes), lines + gain(codes))
  }
}
