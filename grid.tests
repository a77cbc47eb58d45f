import random
import ./plain

// The moves of a row's dividers alone, on a grid of 10.
fn divider_moves(spans: [Span]) -> List<Int> { copy moves_to_grid(spans, 10)[1..spans.size] }

fn span(left: Int, can_lose: Int = 99, can_gain: Int = 99) -> Span {
  Span { left, can_lose, can_gain }
}

test "each divider goes to its nearest line, or left if it's halfway, and the ends stay" {
  spans = [0, 14, 25, 36, 40].map(left => span(left))
  expect moves_to_grid(spans, 10) == [0, -4, -5, 4, 0, 0]
  expect moves_to_grid(spans, 3) == [0, 1, -1, 0, -1, 0]
  expect moves_to_grid(spans, 1) == [0, 0, 0, 0, 0, 0]
  expect moves_to_grid([span(0)], 10) == [0, 0]
}

test "a divider takes its other line if a tile on either side can't allow the nearest" {
  expect divider_moves([span(0, can_lose: 2), span(22, can_gain: 2)]) == [-2]
  expect divider_moves([span(0, can_lose: 1), span(22)]) == [8]
  expect divider_moves([span(0), span(22, can_gain: 1)]) == [8]
  expect divider_moves([span(0, can_gain: 1), span(28)]) == [-8]
  expect divider_moves([span(0), span(28, can_lose: 1)]) == [-8]
}

test "a divider that can reach neither line stays, and the others still move" {
  expect divider_moves([span(0, 1, 7), span(22), span(47)]) == [0, 3]
  expect divider_moves([span(0), span(22), span(47, 2, 6)]) == [-2, 0]
}

test "dividers move together round a tile that can't change, if both then reach a line" {
  expect divider_moves([span(0), span(22, 0, 0), span(52)]) == [-2, -2]
  expect divider_moves([span(0), span(22, 0, 0), span(52, can_gain: 1)]) == [8, 8]
  expect divider_moves([span(0), span(22, 0, 0), span(53)]) == [0, 0]
}

test "where only one of two dividers can have its nearest line, the first does" {
  expect divider_moves([span(0), span(28, can_lose: 3), span(52)]) == [2, 8]
}

test "a divider that's on a line doesn't leave it to make way for another" {
  expect divider_moves([span(0, can_lose: 0), span(28, can_lose: 0), span(50)]) == [0, 0]
}

test "a line beyond the widest row overflows nothing" {
  expect divider_moves([span(0), span(Int.max_value(), can_lose: 0)]) == [-7]
}

// The tiles have little to spare, so that dividers are often in each other's way.
test "of the placings with the most dividers on the grid, the first is taken" (seed: Int) {
  var rng = random.new(seed)
  step = 2 + rng.below(12)
  var spans = List<Span>(), left = 0
  for _ in 0..1 + rng.below(8) {
    spans.push(span(left, can_lose: rng.below(step), can_gain: rng.below(step)))
    left += rng.below(30)
  }

  all = plain.moves_that_fit(spans, step)
  counts = all.map(moves => {
    List.filled_by(spans.size, i => spans[i].left + moves[i]).count(edge => edge % step == 0)
  })

  expect all.find(moves_to_grid(spans, u32(step))) is some(taken)
    and counts[..taken].all(count => count < counts[taken])
    and counts[taken..].all(count => count <= counts[taken])
}
