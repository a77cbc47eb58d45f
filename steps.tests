import ./plain

test "the format, worked by hand" {
  // The steps are at 17, 8, 5 and 2, with 1, 2, 3 and 6 lines.
  expect Steps.of(plain.spaced([2, 2, 2, 2, 2, 2])).bytes == [3, 1, 17, 16, 4, 5, 1]
  expect Steps.of(plain.spaced([300])).bytes == [0, 1, 0xac, 0x02]
  expect Steps.of([]).bytes == [0, 0, 0]
}

test "packing keeps every step" (words: List<Word>) {
  expect Steps.of(words).list() == find_steps(words)
}

test "the count at every width is the plain version's" (generated: List<Word>) {
  words = plain.shrunk(generated)
  steps = Steps.of(words)
  for width in -1..=plain.ample_width(words) {
    expect steps.lines_at(width) == plain.count_lines(words, width)
  }
}

test "the narrowest width is the first at which the plain count is low enough" (
  generated: List<Word>,
) {
  words = plain.shrunk(generated)
  steps = Steps.of(words)
  counts = List.filled_by(plain.ample_width(words), width => plain.count_lines(words, width))
  for lines in -1..=words.size + 1 {
    expect steps.narrowest_for(lines) == counts.find_where(count => count is some(n) and n <= lines)
  }
}

test "the largest words and the most extreme questions" {
  most = u32.max_value()
  steps = Steps.of(List.filled(3, Word { width: most, after: :space(most) }))
  expect steps.narrowest_for(1) == 5 * Int(most)
  expect steps.narrowest_for(Int.max_value()) == Int(most)
  expect steps.narrowest_for(Int.min_value()) is none
  expect steps.lines_at(Int.max_value()) == 1 and steps.lines_at(Int.min_value()) is none
}
