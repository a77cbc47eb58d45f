import ./words { Word, max_width }

// It takes gigabytes of words, joined by no-break spaces, to make such a ruler from a text.
test "a text with the widest piece that's allowed has no room for a sweep" {
  piece = max_width - 10
  end = Stop { end: max_width, next_start: max_width }
  stops = [Stop { end: 0, next_start: 0 }, Stop { end: piece, next_start: piece + 1 }]
    + List.filled(8, end)
  ruler = Ruler { stops, newlines: [], last: 2, least_width: piece, space_bound: 1 }
  expect ceiling_for(ruler, ruler.paragraph(0)) <= ruler.least_width
}

// The answers would be right with no sweep at all, but packing would be ten times slower.
test "a leaflet's text is swept up to the width of a whole row" {
  ruler = Ruler.new(List.filled(100, Word { width: 2000, after: :space(250) }))
  expect ceiling_for(ruler, ruler.paragraph(0)) > 54_000
}
