// Chooses how far each of a row's dividers moves on a grid. It knows a tile only as a `Span`.
//
// The user's rule is in placing.stet, and is about the tiles' widths. The spec functions here say
// the same of moves, only as a step in proving that.
//
// A move is a distance to the right. The code never adds one to a divider's position, since the
// line beyond a divider in the widest row could be past the largest Int.

part proofs/grid

import ./placing { nearest_move, rank, stays_or_meets_line }

// Where a tile's left edge is, and how much width it can lose or gain and still fit the row.
pub data Span { left: Int, can_lose: Int, can_gain: Int }
  where left >= 0 and can_lose >= 0 and can_gain >= 0

// A move is less than a step, which is a u32.
type Move = Int where -(1 << 32) < it < 1 << 32

// A divider's move, and the fewest dividers that are then off the grid, of it and those after it.
data Choice { move: Move, off_grid: Size }

// A divider can take the line on either side, or stay. A line is none if the tiles after the
// divider couldn't all fit. They always can if it stays.
data Choices { nearest: Choice? = none, other: Choice? = none, off_grid_if_stays: Size = 0 }

// Returns how far each tile's left edge moves, and then the row's right end. The two ends stay, and
// as few dividers are off the grid as the tiles allow. From left to right, each takes its nearest
// line, or else the one on its other side, or else stays: the first of those that leaves so few.
pub fn moves_to_grid(spans: [Span], step: u32) -> List<Int> {
  proved require step > 0
  claim never panics
  claim terminates
  claim are_best_moves(spans, step, result)

  // What a divider's move costs depends on the dividers after it, so this works back from the end.
  var choices = List.filled(spans.size + 1, Choices {})
  for i in reverse 1..spans.size {
    invariant every k in i..spans.size { spans[k].has_choices(step, choices[k], choices[k + 1]) }

    choices[i] = spans[i].choices(step, choices[i + 1])
  }

  var moves = List.filled(spans.size + 1, 0)
  for i, span in spans {
    invariant moves[i] == 0 or (i > 0 and choices[i].cost(moves[i]) is not none)
    invariant every k in 0..i { spans[k].takes_best(moves[k], choices[k + 1], moves[k + 1]) }
    invariant every k in 0..i {
      spans[k].allows(moves[k + 1] - moves[k])
        and stays_or_meets_line(spans[k].left, moves[k], step)
    }

    choice = span.best_right(moves[i], choices[i + 1]) else panic("that move left a way")
    moves[i + 1] = choice.move
  }

  proof best_choices_move_best(spans, step, choices, moves)
  moves
}

// Returns the choices of the tile's left edge, given those of its right edge.
fn Span.choices(self, step: u32, right: Choices) -> Choices {
  require step > 0

  // There has to be room to count one more divider.
  proved require right.off_grid_if_stays < Size.largest()
  claim never panics
  claim @has_choices(step, result, right)
  claim result.off_grid_if_stays <= right.off_grid_if_stays + 1

  (nearest, other) = moves_to_lines(@left, step)
  after_staying = @best_right(0, right) else panic("a tile fits if both its edges stay")
  Choices {
    nearest: @onto_line(nearest, right),
    other: @onto_line(other, right),
    off_grid_if_stays: after_staying.off_grid + Int(nearest != 0),
  }
}

fn Span.onto_line(self, move: Move, right: Choices) -> Choice? {
  Choice { move, off_grid: (try @best_right(move, right)).off_grid }
}

// Returns the moves to the nearest line and to the one on the other side. Both are 0 on a line.
fn moves_to_lines(position: Int, step: u32) -> (Move, Move) {
  require position >= 0 and step > 0
  claim result.0 == nearest_move(position, step)
  claim every move: Int {
    stays_or_meets_line(position, move, step) == (move == result.0 or move == result.1 or move == 0)
  }

  claim if position % step == 0 { result == (0, 0) } else { result.0 * result.1 < 0 }

  past = position % step
  if past == 0 { return (0, 0) }
  if 2 * past <= step { (-past, step - past) } else { (step - past, -past) }
}

// Returns the best choice of the tile's right edge with which it fits, given its left edge's move.
fn Span.best_right(self, left_move: Move, right: Choices) -> Choice? {
  line = better(@if_fits(left_move, right.nearest), @if_fits(left_move, right.other))
  better(line, @if_fits(left_move, Choice { move: 0, off_grid: right.off_grid_if_stays }))
}

fn Span.if_fits(self, left_move: Move, right: Choice?) -> Choice? {
  if @allows((try right).move - left_move) { right } else { none }
}

// The first wins a tie.
fn better(first: Choice?, second: Choice?) -> Choice? {
  best = first else return second
  if second is some(rival) and rival.off_grid < best.off_grid { rival } else { best }
}

fn Span.allows(self, gain: Int) -> Bool { -@can_lose <= gain <= @can_gain }

// Whether the row's ends stay, each divider stays or meets a line, and no tile loses or gains more
// than it can.
pub spec fn are_allowed_moves(spans: [Span], step: Int, moves: [Int]) -> Bool {
  moves.size == spans.size + 1
    and moves[0] == 0
    and moves[spans.size] == 0
    and every i in 0..spans.size {
      -spans[i].can_lose <= moves[i + 1] - moves[i] <= spans[i].can_gain
        and stays_or_meets_line(spans[i].left, moves[i], step)
    }
}

// Whether no other allowed moves are better. This is opaque, or it would slow an importer's proofs.
pub spec fn are_best_moves(spans: [Span], step: Int, moves: [Int]) -> Bool {
  opaque

  step > 0 and are_allowed_moves(spans, step, moves) and every other: [Int] {
    if are_allowed_moves(spans, step, other) { are_as_good_moves(spans, step, moves, other) }
  }
}

// Whether our moves leave fewer dividers off the grid, or as few, and the first divider that
// differs has an earlier choice.
pub spec fn are_as_good_moves(spans: [Span], step: Int, ours: [Int], theirs: [Int]) -> Bool {
  require step > 0, ours.size == theirs.size == spans.size + 1

  lead = off_grid_from(spans, step, theirs, 1) - off_grid_from(spans, step, ours, 1)
  lead > 0
    or (lead == 0 and every i in 1..spans.size {
      if (every k in 0..i { ours[k] == theirs[k] }) {
        rank(spans[i].left, ours[i], step) <= rank(spans[i].left, theirs[i], step)
      }
    })
}

// How many of the tiles from `first` on have their left edge off the grid.
pub spec fn off_grid_from(spans: [Span], step: Int, moves: [Int], first: Int) -> Int {
  require step > 0, first >= 0, moves.size > spans.size
  decreases spans.size - first

  if first >= spans.size { return 0 }
  Int((spans[first].left + moves[first]) % step != 0) + off_grid_from(spans, step, moves, first + 1)
}
