part of steps

proof fn table_falls(table: small.Table, steps: [Step]) {
  require small.is_table_of(table, steps)
  claim every lines in 1..small.size { table[lines] <= table[lines - 1] } by {
    least.more_lines_need_less(steps, lines - 1, lines)
  }
}

// A text takes at most this many lines in exactly the boxes that are as wide as it needs.
pub proof fn count_meets_need(steps: Steps, width: Int, lines: Int) {
  claim (steps.lines_at(width) is some(count) and count <= lines) == (steps.need(lines) <= width)

  all = steps_in(steps.bytes)
  least.between_ends(all, lines)
  if steps.lines_at(width) is some(count) {
    if count <= lines {
      least.more_lines_need_less(all, count, lines)
    } else {
      least.more_lines_need_less(all, lines, count - 1)
    }
  }
}
