import ./plain

test "a filling says how far the box can shrink and grow before a word moves" {
  ruler = Ruler.new(plain.spaced([3, 4, 2]))
  expect ruler.fill(2) == Filling { lines: none, from: 0, to: 2 }
  expect ruler.fill(5) == Filling { lines: 3, from: 4, to: 6 }
  expect ruler.fill(9) == Filling { lines: 2, from: 8, to: 10 }
  expect ruler.fill(99) == Filling { lines: 1, from: 11, to: Int.max_value() }
}

test "a filling agrees with the plain version, over all of its range" (generated: List<Word>) {
  words = plain.shrunk(generated)
  ruler = Ruler.new(words)
  for width in 0..=plain.ample_width(words) {
    filling = ruler.fill(width)
    expect filling.from <= width <= filling.to
    for same in [filling.from, width, filling.to] {
      expect filling.lines == plain.count_lines(words, same)
    }
  }
}

test "words and boxes can be of any width" (words: List<Word>, width: Size) {
  expect Ruler.new(words).fill(width).lines == plain.count_lines(words, width)
}

test "one huge word crowds all the other stops into a cell" {
  words = plain.spaced(List.filled_by(200, i => if i == 100 { 1000 } else { u32(i % 3) }))
  ruler = Ruler.new(words)
  for width in 990..1410 {
    expect ruler.fill(width).lines == plain.count_lines(words, width)
  }
}
