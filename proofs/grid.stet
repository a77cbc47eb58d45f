part of grid

// How many dividers are off the grid with this move, or none if it isn't one of the choices.
spec fn Choices.cost(self, move: Int) -> Int? {
  if move == 0 { return @off_grid_if_stays }
  if @nearest is some(choice) and choice.move == move { return choice.off_grid }
  if @other is some(choice) and choice.move == move { return choice.off_grid }
  none
}

// Whether no two choices have the same move and different costs.
spec fn Choices.agree(self) -> Bool {
  (if @nearest is some(choice) { @cost(choice.move) == choice.off_grid })
    and if @other is some(choice) { @cost(choice.move) == choice.off_grid }
}

// Whether the left edge can choose just those moves with which the right edge has a choice, and
// each costs what the best of those does, and one more if it leaves the edge off the grid.
spec fn Span.has_choices(self, step: Int, left: Choices, right: Choices) -> Bool {
  step > 0 and left.agree() and every move: Int {
    if stays_or_meets_line(@left, move, step)
        and -(1 << 32) < move < 1 << 32
        and @best_right(move, right) is some(next) {
      left.cost(move) == next.off_grid + Int((@left + move) % step != 0)
    } else {
      left.cost(move) is none
    }
  }
}

spec fn Span.takes_best(self, left_move: Int, right: Choices, right_move: Int) -> Bool {
  -(1 << 32) < left_move < 1 << 32
    and @best_right(left_move, right) is some(best)
    and best.move == right_move
}

spec fn are_choices(spans: [Span], step: Int, choices: [Choices]) -> Bool {
  0 < step < 1 << 32
    and choices.size == spans.size + 1
    and choices[spans.size] == Choices {}
    and every k in 1..spans.size { spans[k].has_choices(step, choices[k], choices[k + 1]) }
}

spec fn are_best(spans: [Span], choices: [Choices], moves: [Int]) -> Bool {
  moves.size == choices.size == spans.size + 1
    and every k in 0..spans.size { spans[k].takes_best(moves[k], choices[k + 1], moves[k + 1]) }
}

// Any placing's move is one of the choices, and leaves at least as many off the grid as that says.
proof fn cost_is_least(spans: [Span], step: Int, choices: [Choices], moves: [Int], i: Int) {
  require are_choices(spans, step, choices), is_placing(spans, step, moves), 1 <= i <= spans.size
  decreases spans.size - i
  claim choices[i].cost(moves[i]) is some(cost) and cost <= off_grid_from(spans, step, moves, i)

  if i < spans.size {
    cost_is_least(spans, step, choices, moves, i + 1)
    prove spans[i].has_choices(step, choices[i], choices[i + 1])
  }
}

// The best choices leave just that many.
proof fn cost_is_met(spans: [Span], step: Int, choices: [Choices], moves: [Int], i: Int) {
  require are_choices(spans, step, choices), is_placing(spans, step, moves), 1 <= i <= spans.size
  require are_best(spans, choices, moves)
  decreases spans.size - i
  claim choices[i].cost(moves[i]) == off_grid_from(spans, step, moves, i)

  if i < spans.size {
    cost_is_met(spans, step, choices, moves, i + 1)
    prove spans[i].has_choices(step, choices[i], choices[i + 1])
    prove choices[i + 1].agree()
    prove spans[i].takes_best(moves[i], choices[i + 1], moves[i + 1])
  }
}

proof fn best_choices_leave_fewest(spans: [Span], step: Int, choices: [Choices], moves: [Int]) {
  require are_choices(spans, step, choices), is_placing(spans, step, moves)
  require are_best(spans, choices, moves)
  claim has_fewest_off_grid(spans, step, moves)

  prove every other: [Int] {
    if is_placing(spans, step, other) {
      off_grid_from(spans, step, moves, 1) <= off_grid_from(spans, step, other, 1)
    }
  } by {
    if spans.size > 0 {
      cost_is_least(spans, step, choices, other, 1)
      cost_is_met(spans, step, choices, moves, 1)
      prove choices[1].agree()
      prove spans[0].takes_best(0, choices[1], moves[1])
    }
  }
}
