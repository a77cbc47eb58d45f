part of packed

pub proof fn packed_steps_fall(bytes: [u8]) {
  require is_packed(bytes)
  claim is_falling(steps_in(bytes))

  all = numbers(bytes)
  later_steps_fall(all[3..], all[0], all[2], all[1])
}

proof fn later_steps_fall(codes: [Int], count: Int, width: Int, lines: Int) {
  require are_steps(codes, count, width, lines)
  decreases codes.size

  spec steps = steps_from(codes, width, lines)
  claim is_falling(steps) and steps[0].width == width and steps[0].lines == lines

  if codes.size > 0 {
    later_steps_fall(codes[code_size(codes)..], count - 1, width - gap(codes), lines + gain(codes))
  }
}
