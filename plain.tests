// The plain version that the tests compare the package with. It's written from the spec, and calls
// none of the package's code.

import ./words { Break, Word }

// Fills lines word by word and counts them, or returns none if something sticks out of the box.
pub fn count_lines(words: [Word], width: Int) -> Int? {
  if width < 0 { return none }

  var lines = 0, done = 0
  while done < words.size {
    done += try words_on_line(words[done..], width)
    lines += 1
  }

  lines
}

// Adds words until one doesn't fit, and then goes back to the last place where the line could end.
fn words_on_line(words: [Word], width: Int) -> Int? {
  var used = 0, taken: Int? = none
  for i, word in words {
    used += word.width
    if used > width { break }
    if i == words.size - 1 { return words.size }

    match word.after {
      :newline => return i + 1
      :no_break(space) => used += space
      :hyphen(hyphen) => if used + hyphen <= width { taken = i + 1 }
      :space(space) => {
        taken = i + 1
        used += space
      }
    }
  }

  taken
}

// Tries every way to split the width, and returns the height of the lowest.
pub fn height_by_trying(heights: [List<Int?>], width: Int) -> Int? {
  if width < 0 { return none }
  if heights.size == 1 { return heights[0][width] }

  var found = List<Int>()
  for share in 0..=width {
    first = heights[0][share] else continue
    rest = height_by_trying(heights[1..], width - share) else continue
    found.push(max(first, rest))
  }

  found.min()
}

// Deals a unit at a time, first to last and round again, passing over those that are full.
pub fn deal(spare: Int, rooms: [Int]) -> List<Int> {
  var parts = List.filled(rooms.size, 0), left = spare, turn = 0
  while left > 0 {
    if parts[turn] < rooms[turn] {
      parts[turn] += 1
      left -= 1
    }

    turn = (turn + 1) % rooms.size
  }

  parts
}

// Cuts a text after each newline.
pub fn paragraphs(words: [Word]) -> List<List<Word>> {
  var cut = List<List<Word>>(), first = 0
  for i, word in words {
    if word.after is :newline or i == words.size - 1 {
      cut.push(copy words[first..i + 1])
      first = i + 1
    }
  }

  cut
}

// Words of these widths, with a space of 1 between them.
pub fn spaced(widths: [u32]) -> List<Word> { widths.map(width => Word { width, after: :space(1) }) }

// Makes a generated text small enough to try at every width, and likely to have ties.
pub fn shrunk(words: [Word]) -> List<Word> {
  words.map(word => {
    after: Break = match word.after {
      :space(space) => :space(space % 3)
      :hyphen(hyphen) => :hyphen(hyphen % 4)
      :no_break(space) => :no_break(space % 3)
      :newline => :newline
    }

    Word { width: word.width % 8, after }
  })
}

// A width beyond which a shrunk text no longer changes.
pub fn settled_width(words: [Word]) -> Int { 10 * words.size + 1 }

test "a space counts inside a line, but not at its end" {
  words = spaced([3, 4, 2])
  expect [3, 4, 6, 7, 10, 11].map(width => count_lines(words, width)) == [none, 3, 3, 2, 2, 1]
}

test "a hyphen counts at the end of a line, but not inside it" {
  words = [Word { width: 4, after: :hyphen(1) }, Word { width: 3, after: :newline }]
  expect [4, 5, 6, 7].map(width => count_lines(words, width)) == [none, 2, 2, 1]
}

test "a word fits whole even if its first part and a hyphen wouldn't" {
  words = [Word { width: 4, after: :hyphen(3) }, Word { width: 1, after: :newline }]
  expect count_lines(words, 4) is none and count_lines(words, 5) == 1
}

test "a line never ends at a no-break space" {
  words = [Word { width: 3, after: :no_break(1) }, Word { width: 1, after: :newline }]
  expect count_lines(words, 4) is none and count_lines(words, 5) == 1
}

test "a newline always ends a line, and the last one doesn't start another" {
  words = [Word { width: 3, after: :newline }, Word { width: 0, after: :newline }]
  expect count_lines(words, 100) == 2
}

test "an empty text has no lines" {
  expect count_lines([], 0) == 0 and count_lines([], -1) is none
}
