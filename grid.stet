// Moves a row's dividers to the lines of a grid, as far as its tiles allow.
//
// A move is a distance to the right. A position could overflow, at a line beyond the widest row.

// Where a tile's left edge is, and how much width it can lose or gain and still fit the row.
pub data Span { left: Int, can_lose: Int, can_gain: Int }
  where left >= 0 and can_lose >= 0 and can_gain >= 0

// The moves to the lines on either side of a divider. One is none if the tiles after the divider
// couldn't all fit. They always can if it stays.
data Choices { nearest: Int? = none, other: Int? = none }

// Returns how far each tile's left edge moves, and then the row's right end. The two ends stay.
// From left to right, each divider takes its nearest line, or else the one on its other side, or
// else stays: the first of those that leaves a way for every tile to fit.
pub fn moves_to_grid(spans: [Span], step: u32) -> List<Int> {
  proved require step > 0

  // A divider may reach a line only if the next one moves too, so this works back from the end.
  var choices = List.filled(spans.size + 1, Choices {})
  for i in reverse 1..spans.size {
    (nearest, other) = moves_to_lines(spans[i].left, step)
    choices[i] = Choices {
      nearest: spans[i].right_move(nearest, choices[i + 1]).map(_ => nearest),
      other: spans[i].right_move(other, choices[i + 1]).map(_ => other),
    }
  }

  var moves = List.filled(spans.size + 1, 0)
  for i, span in spans {
    moves[i + 1] = span.right_move(moves[i], choices[i + 1]) else panic("that move left a way")
  }

  moves
}

// Returns the moves to the nearest line and to the one on the other side. Both are 0 on a line.
fn moves_to_lines(position: Int, step: u32) -> (Int, Int) {
  past = position % step
  if past == 0 { return (0, 0) }
  if 2 * past <= step { (-past, step - past) } else { (step - past, -past) }
}

// Returns the best move of the tile's right edge with which it fits, given that of its left edge.
fn Span.right_move(self, left_move: Int, choices: Choices) -> Int? {
  if choices.nearest is some(move) and @allows(move - left_move) { return move }
  if choices.other is some(move) and @allows(move - left_move) { return move }
  if @allows(-left_move) { 0 } else { none }
}

fn Span.allows(self, gain: Int) -> Bool { -@can_lose <= gain <= @can_gain }
