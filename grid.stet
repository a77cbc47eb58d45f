// Moves a row's dividers to the lines of a grid, as far as its tiles allow.
//
// A move is a distance to the right. A position could overflow, at a line beyond the widest row.

// Where a tile's left edge is, and how much width it can lose or gain and still fit the row.
pub data Span { left: Int, can_lose: Int, can_gain: Int }
  where left >= 0 and can_lose >= 0 and can_gain >= 0

type Move = Int where -(1 << 32) < it < 1 << 32

// The moves to the lines on either side of a divider. One is none if the tiles after the divider
// couldn't all fit. They always can if it stays.
data Choices { nearest: Move? = none, other: Move? = none }

// Returns how far each tile's left edge moves, and then the row's right end. The two ends stay.
// From left to right, each divider takes its nearest line, or else the one on its other side, or
// else stays: the first of those that leaves a way for every tile to fit.
pub fn moves_to_grid(spans: [Span], step: u32) -> List<Int> {
  proved require step > 0
  claim never panics
  claim terminates
  claim are_allowed(spans, result)
  claim every i in 0..spans.size { stays_or_meets_line(spans[i].left, result[i], step) }
  claim if allow_nearest(spans, step) {
    every i in 0..=spans.size { result[i] == nearest_move_of(spans, step, i) }
  }

  // A divider may reach a line only if the next one moves too, so this works back from the end.
  var choices = List.filled(spans.size + 1, Choices {})
  for i in reverse 1..spans.size {
    invariant choices.size == spans.size + 1 and choices[spans.size] == Choices {}
    invariant every k in i..spans.size { choices[k] == spans[k].choices(step, choices[k + 1]) }
    invariant if allow_nearest(spans, step) {
      every k in i..spans.size {
        choices[k].nearest is some(move) and move == nearest_move_of(spans, step, k)
      }
    }

    choices[i] = spans[i].choices(step, choices[i + 1])
  }

  var moves = List.filled(spans.size + 1, 0)
  for i, span in spans {
    invariant moves.size == spans.size + 1 and moves[0] == 0
    invariant moves[i] == 0 or (i > 0 and choices[i].has(moves[i]))
    invariant if allow_nearest(spans, step) {
      every k in 0..=i { moves[k] == nearest_move_of(spans, step, k) }
    }

    invariant every k in 0..i {
      spans[k].allows(moves[k + 1] - moves[k])
        and stays_or_meets_line(spans[k].left, moves[k], step)
    }

    moves[i + 1] = span.right_move(moves[i], choices[i + 1]) else panic("that move left a way")
  }

  moves
}

// Returns the choices of the tile's left edge, given those of its right edge.
fn Span.choices(self, step: u32, right: Choices) -> Choices {
  require step > 0

  (nearest, other) = moves_to_lines(@left, step)
  Choices {
    nearest: if @right_move(nearest, right) is none { none } else { nearest },
    other: if @right_move(other, right) is none { none } else { other },
  }
}

// Returns the moves to the nearest line and to the one on the other side. Both are 0 on a line.
fn moves_to_lines(position: Int, step: u32) -> (Move, Move) {
  require position >= 0 and step > 0
  claim result.0 == nearest_move(position, step)
  claim stays_or_meets_line(position, result.1, step)

  past = position % step
  if past == 0 { return (0, 0) }
  if 2 * past <= step { (-past, step - past) } else { (step - past, -past) }
}

// Returns the best move of the tile's right edge with which it fits, given that of its left edge.
fn Span.right_move(self, left_move: Move, choices: Choices) -> Move? {
  if choices.nearest is some(move) and @allows(move - left_move) { return move }
  if choices.other is some(move) and @allows(move - left_move) { return move }
  if @allows(-left_move) { 0 } else { none }
}

fn Span.allows(self, gain: Int) -> Bool { -@can_lose <= gain <= @can_gain }

// Whether the row's ends stay, and no tile loses or gains more than it can.
pub spec fn are_allowed(spans: [Span], moves: [Int]) -> Bool {
  moves.size == spans.size + 1
    and moves[0] == 0
    and moves[spans.size] == 0
    and every i in 0..spans.size {
      -spans[i].can_lose <= moves[i + 1] - moves[i] <= spans[i].can_gain
    }
}

pub spec fn stays_or_meets_line(position: Int, move: Int, step: Int) -> Bool {
  step > 0 and -step < move < step and (move == 0 or (position + move) % step == 0)
}

// The move to the nearest line. It can be half a step to the left, but not to the right.
pub spec fn nearest_move(position: Int, step: Int) -> Int {
  require step > 0
  claim -step <= 2 * result < step and (position + result) % step == 0

  half = (step - 1) / 2
  half - (position + half).floor_mod(step)
}

pub spec fn nearest_move_of(spans: [Span], step: Int, edge: Int) -> Int {
  if step > 0 and 0 < edge < spans.size { nearest_move(spans[edge].left, step) } else { 0 }
}

// Whether every divider can have its nearest line.
pub spec fn allow_nearest(spans: [Span], step: Int) -> Bool {
  every i in 0..spans.size {
    gain = nearest_move_of(spans, step, i + 1) - nearest_move_of(spans, step, i)
    -spans[i].can_lose <= gain <= spans[i].can_gain
  }
}

spec fn Choices.has(self, move: Int) -> Bool {
  (@nearest is some(nearest) and nearest == move) or (@other is some(other) and other == move)
}
