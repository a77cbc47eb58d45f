part of needs

pub proof fn more_lines_need_less(steps: [Step], fewer: Int, more: Int) {
  require fewer <= more
  claim need_for_lines(steps, more) <= need_for_lines(steps, fewer)
}

// The step at `i` gives the least width for its own lines, and on until the next step's.
pub proof fn at_step(steps: [Step], i: Int, lines: Int) {
  require is_falling(steps), 0 <= i < steps.size, steps[i].lines <= lines
  require i == steps.size - 1 or lines < steps[i + 1].lines
  claim need_for_lines(steps, lines) == steps[i].width

  if i > 0 { at_step(steps[1..], i - 1, lines) }
}

pub proof fn before_first(steps: [Step], lines: Int) {
  require is_falling(steps), lines < steps[0].lines
  claim need_for_lines(steps, lines) == no_width()

  if steps.size > 1 { before_first(steps[1..], lines) }
}

pub proof fn between_ends(steps: [Step], lines: Int) {
  require is_falling(steps)

  spec least = need_for_lines(steps, lines)
  spec narrowest = steps[steps.size - 1]
  claim if lines < steps[0].lines { least == no_width() } else { least <= steps[0].width }
  claim 0 <= narrowest.width <= least and steps[0].width <= max_width
  claim (least == narrowest.width) == (lines >= narrowest.lines)

  if steps.size > 1 { between_ends(steps[1..], lines) }
}

// The first step that's no wider than a box gives its count.
pub proof fn first_that_fits(steps: [Step], i: Int, width: Int) {
  require is_falling(steps), 0 <= i <= steps.size, width < no_width()
  require i == 0 or steps[i - 1].width > width, i == steps.size or steps[i].width <= width
  claim is_count(steps, width, if i < steps.size { steps[i].lines } else { none })
}

// A box has no other count.
pub proof fn only_count(steps: [Step], width: Int, count: Int?) {
  require is_falling(steps), width < no_width(), is_count(steps, width, count)
  claim count == steps.first_where(step => step.width <= width)?.lines
}
