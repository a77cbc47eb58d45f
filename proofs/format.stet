part of format

// The codes for the widths from `i` on, if the latest step is the one at `last_step`.
spec fn codes_after(widths: [Int], last_step: Int, i: Int) -> [Int] {
  require 0 <= last_step < i <= widths.size
  decreases widths.size - i

  if i == widths.size { return [] }
  gap = widths[last_step] - widths[i]
  if gap == 0 { return codes_after(widths, last_step, i + 1) }
  later = codes_after(widths, i, i + 1)
  if i == last_step + 1 {
    [(gap - 1) * 2] + later
  } else {
    [(gap - 1) * 2 + 1, i - last_step - 2] + later
  }
}

// The number of steps that those codes stand for.
spec fn steps_after(widths: [Int], last_step: Int, i: Int) -> Int {
  require 0 <= last_step < i <= widths.size
  decreases widths.size - i
  claim 0 <= result <= widths.size - i

  if i == widths.size { return 0 }
  if widths[last_step] == widths[i] { return steps_after(widths, last_step, i + 1) }
  1 + steps_after(widths, i, i + 1)
}

proof fn codes_read_back(found: CriticalWidths, last_step: Int, i: Int) {
  spec widths = found.widths

  require found.is_sound(), 0 <= last_step < i <= widths.size
  require every j in last_step..i { widths[j] == widths[last_step] }
  decreases widths.size - i

  spec codes = codes_after(widths, last_step, i)
  spec first_lines = found.fewest_lines + last_step
  spec steps = steps_from(codes, widths[last_step], first_lines)
  claim are_steps(codes, steps_after(widths, last_step, i), widths[last_step], first_lines)
  claim steps.size > 0 and steps[steps.size - 1].lines == found.fewest_lines + widths.size - 1
  claim every lines: Int {
    need_for_lines(steps, lines)
      == if lines < first_lines { no_width() } else { found.need_for_lines(lines) }
  }

  if i < widths.size {
    if widths[i] == widths[last_step] {
      codes_read_back(found, last_step, i + 1)
    } else {
      codes_read_back(found, i, i + 1)
    }
  }
}

proof fn count_size(count: Int) {
  require 0 <= count <= max_words
  claim leb128.encoding(count).size == max(count.bit_width().ceil_div(7), 1)
}
