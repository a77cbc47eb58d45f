import ./plain

// Fills each paragraph, and adds up their lines.
fn lines_at(words: [Word], width: Int) -> Int? {
  if words.is_empty() { return 0 }

  ruler = Ruler.new(words)
  if width < ruler.least_width { return none }

  var lines = 0
  for i in 0..ruler.paragraph_count() { lines += ruler.paragraph(i).fill(width).lines }
  lines
}

test "a filling says how far the box can shrink and grow before a word moves" {
  ruler = Ruler.new(plain.spaced([3, 4, 2]))
  expect ruler.least_width == 4
  expect ruler.paragraph(0).fill(5) == Filling { lines: 3, last_line_width: 2, from: 4, to: 6 }
  expect ruler.paragraph(0).fill(9) == Filling { lines: 2, last_line_width: 2, from: 8, to: 10 }
  expect ruler.paragraph(0).fill(99)
    == Filling { lines: 1, last_line_width: 11, from: 11, to: Int.max_value() }
}

test "a filling agrees with the plain version, over all of its range" (generated: List<Word>) {
  words = plain.shrunk(generated)
  for width in 0..=plain.settled_width(words) {
    expect lines_at(words, width) == plain.count_lines(words, width)
  }

  for paragraph in plain.paragraphs(words) {
    ruler = Ruler.new(paragraph)
    for width in ruler.least_width..=plain.settled_width(paragraph) {
      filling = ruler.paragraph(0).fill(width)
      expect filling.from <= width <= filling.to
      for same in [filling.from, width, filling.to] {
        expect filling.lines == plain.count_lines(paragraph, same)
      }
    }
  }
}

test "words and boxes can be of any width" (words: List<Word>, width: Size) {
  expect lines_at(words, width) == plain.count_lines(words, width)
}

test "one huge word makes the guess at each line's end wrong" {
  words = plain.spaced(List.filled_by(200, i => if i == 100 { 1000 } else { u32(i % 3) }))
  for width in 990..1410 {
    expect lines_at(words, width) == plain.count_lines(words, width)
  }
}
