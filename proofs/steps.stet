part of steps

proof fn table_falls(table: small.Table, steps: [Step]) {
  require small.is_table_of(table, steps)
  claim every lines in 1..small.size { table[lines] <= table[lines - 1] } by {
    needs.more_lines_need_less(steps, lines - 1, lines)
  }
}

// A text takes at most this many lines in exactly the boxes that are as wide as it needs.
pub proof fn count_meets_need(steps: Steps, width: Int, lines: Int) {
  require Int.min_value() <= width <= Int.max_value()
  claim (steps.lines_at(width) is some(count) and count <= lines)
    == (steps.need_for_lines(lines) <= width)

  all = steps_in(steps.bytes)
  needs.between_ends(all, lines)
  if steps.lines_at(width) is some(count) {
    if count <= lines {
      needs.more_lines_need_less(all, count, lines)
    } else {
      needs.more_lines_need_less(all, lines, count - 1)
    }
  }
}

// The small table says whether a text takes at most this many lines, and at most one fewer.
pub proof fn count_meets_table(steps: Steps, width: Int, lines: Int) {
  require 0 <= width < small.limit, 0 < lines < small.size

  spec box = small.entry(width)
  claim (steps.lines_at(width) is some(count) and count <= lines) == (steps.table[lines] <= box)
  claim (steps.lines_at(width) is some(count) and count < lines) == (steps.table[lines - 1] <= box)
}

proof fn same_count(steps: Steps, found: CriticalWidths, words: [Word], width: Int) {
  require found.is_sound(), format.is_packing_of(steps.bytes, found), words.size <= max_words
  require every lines: Int { found.agrees_with(words, width, lines) }
  claim steps.lines_at(width) == filled_lines(words, width)

  if filled_lines(words, width) is some(count) { count_meets_need(steps, width, count) }
}
