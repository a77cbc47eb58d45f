part of grid

// How many dividers are off the grid with this move, or none if it isn't one of the choices.
spec fn Choices.cost(self, move: Int) -> Int? {
  if move == 0 { return @off_grid_if_stays }
  if @nearest is some(choice) and choice.move == move { return choice.off_grid }
  if @other is some(choice) and choice.move == move { return choice.off_grid }
  none
}

// Whether the choices' lines are those of a divider at this position. If it's on a line, all three
// are to stay, at the same cost.
spec fn Choices.are_at(self, position: Int, step: Int) -> Bool {
  require step > 0

  if nearest_move(position, step) == 0 {
    staying = Choice { move: 0, off_grid: @off_grid_if_stays }
    return @nearest == staying and @other == staying
  }

  (if @nearest is some(choice) { rank(position, choice.move, step) == 1 })
    and if @other is some(choice) { rank(position, choice.move, step) == 2 }
}

// Whether the left edge can choose just those moves with which the right edge has a choice, and
// each costs what the best of those does, and one more if it leaves the edge off the grid.
spec fn Span.has_choices(self, step: Int, left: Choices, right: Choices) -> Bool {
  0 < step < 1 << 32 and left.are_at(@left, step) and every move: Int {
    if stays_or_meets_line(@left, move, step) and @best_right(move, right) is some(next) {
      left.cost(move) == next.off_grid + Int((@left + move) % step != 0)
    } else {
      left.cost(move) is none
    }
  }
}

spec fn Span.takes_best(self, left_move: Int, right: Choices, right_move: Int) -> Bool {
  -(1 << 32) < left_move < 1 << 32
    and @best_right(left_move, right) is some(best)
    and best.move == right_move
}

spec fn are_choices(spans: [Span], step: Int, choices: [Choices]) -> Bool {
  0 < step < 1 << 32
    and choices.size == spans.size + 1
    and choices[spans.size] == Choices {}
    and every k in 1..spans.size { spans[k].has_choices(step, choices[k], choices[k + 1]) }
}

spec fn follow_choices(spans: [Span], choices: [Choices], moves: [Int]) -> Bool {
  moves.size == choices.size == spans.size + 1
    and every k in 0..spans.size { spans[k].takes_best(moves[k], choices[k + 1], moves[k + 1]) }
}

// Any placing's move is one of the choices, and leaves at least as many off the grid as that says.
proof fn cost_is_least(spans: [Span], step: Int, choices: [Choices], moves: [Int], i: Int) {
  require are_choices(spans, step, choices),
    are_allowed_moves(spans, step, moves),
    1 <= i <= spans.size
  decreases spans.size - i
  claim choices[i].cost(moves[i]) is some(cost) and cost <= off_grid_from(spans, step, moves, i)

  if i < spans.size {
    cost_is_least(spans, step, choices, moves, i + 1)
    prove spans[i].has_choices(step, choices[i], choices[i + 1])
  }
}

// The best choices leave just that many.
proof fn cost_is_met(spans: [Span], step: Int, choices: [Choices], moves: [Int], i: Int) {
  require are_choices(spans, step, choices),
    are_allowed_moves(spans, step, moves),
    1 <= i <= spans.size
  require follow_choices(spans, choices, moves)
  decreases spans.size - i
  claim choices[i].cost(moves[i]) == off_grid_from(spans, step, moves, i)

  if i < spans.size {
    cost_is_met(spans, step, choices, moves, i + 1)
    prove spans[i].has_choices(step, choices[i], choices[i + 1])
    prove i + 1 == spans.size or choices[i + 1].are_at(spans[i + 1].left, step)
  }
}

proof fn best_choices_move_best(spans: [Span], step: Int, choices: [Choices], moves: [Int]) {
  require are_choices(spans, step, choices), are_allowed_moves(spans, step, moves)
  require follow_choices(spans, choices, moves)
  claim are_best_moves(spans, step, moves)

  prove every other: [Int] {
    if are_allowed_moves(spans, step, other) { are_as_good_moves(spans, step, moves, other) }
  } by {
    if spans.size > 0 { best_from_here(spans, step, choices, moves, other, 1) }
    if off_grid_from(spans, step, moves, 1) == off_grid_from(spans, step, other, 1) {
      prove every i in 1..spans.size {
        if (every k in 0..i { moves[k] == other[k] }) {
          rank(spans[i].left, moves[i], step) <= rank(spans[i].left, other[i], step)
        }
      } by {
        same_start(spans, step, moves, other, i)
        best_from_here(spans, step, choices, moves, other, i)
      }
    }
  }
}

// If another placing has the same move just before a divider, its next move was one of that
// divider's choices. So it's no better than the one that was taken.
proof fn best_from_here(
  spans: [Span],
  step: Int,
  choices: [Choices],
  moves: [Int],
  other: [Int],
  i: Int,
) {
  require are_choices(spans, step, choices), follow_choices(spans, choices, moves)
  require are_allowed_moves(spans, step, moves), are_allowed_moves(spans, step, other)
  require 1 <= i <= spans.size, moves[i - 1] == other[i - 1]

  spec lead = off_grid_from(spans, step, other, i) - off_grid_from(spans, step, moves, i)
  claim lead >= 0
  claim if lead == 0 and i < spans.size {
    rank(spans[i].left, moves[i], step) <= rank(spans[i].left, other[i], step)
  }

  cost_is_least(spans, step, choices, other, i)
  cost_is_met(spans, step, choices, moves, i)
  prove i == spans.size or choices[i].are_at(spans[i].left, step)
  prove spans[i - 1].takes_best(other[i - 1], choices[i], moves[i])
}

// Placings that begin alike differ only by what comes after that.
proof fn same_start(spans: [Span], step: Int, moves: [Int], other: [Int], i: Int) {
  require step > 0, 1 <= i <= spans.size, moves.size == other.size == spans.size + 1
  require every k in 0..i { moves[k] == other[k] }
  decreases i
  claim off_grid_from(spans, step, moves, 1) - off_grid_from(spans, step, moves, i)
    == off_grid_from(spans, step, other, 1) - off_grid_from(spans, step, other, i)

  if i > 1 { same_start(spans, step, moves, other, i - 1) }
}
