part of placing

// A lemma's lists may be of any size, but an `every` covers only those that a program could hold.
// So these lemmas have to know that theirs is one of them.
pub proof fn best_beats_any(
  tiles: [Tile],
  gridless: TileSplit,
  best: [Int],
  other: [Int],
  gutter: Int,
  step: Int,
) {
  require is_best_placing(tiles, gridless, best, gutter, step),
    step > 0,
    other.size <= Size.max_items()
  claim if is_placing(tiles, gridless, other, gutter, step) {
    dividers_off_grid(best, gutter, step) <= dividers_off_grid(other, gutter, step)
  }

  // Without this, the prover only looks inside as a last resort.
  unfold is_best_placing(tiles, gridless, best, gutter, step)
}

// A placing on the nearest lines has no divider off the grid, and each has its first choice. So the
// best placing can't differ from it.
pub proof fn nearest_is_best(
  tiles: [Tile],
  gridless: TileSplit,
  best: [Int],
  nearest: [Int],
  gutter: Int,
  step: Int,
) {
  require is_best_placing(tiles, gridless, best, gutter, step),
    step > 0,
    nearest.size <= Size.max_items()
  require best.sum() == nearest.sum()

  spec applies = is_placing(tiles, gridless, nearest, gutter, step)
    and are_on_nearest_lines(gridless.shares, nearest, gutter, step)
  claim if applies { best == nearest }

  unfold is_best_placing(tiles, gridless, best, gutter, step)
  if applies and best.size > 0 {
    prove dividers_off_grid(nearest, gutter, step) == 0
    same_up_to(gridless.shares, best, nearest, gutter, step, best.size - 1)
  }
}

proof fn same_up_to(
  gridless: [TileShare],
  best: [Int],
  nearest: [Int],
  gutter: Int,
  step: Int,
  count: Int,
) {
  require step > 0, 0 <= count < gridless.size, gridless.size == best.size == nearest.size
  require is_as_good(gridless, best, nearest, gutter, step)
  require are_on_nearest_lines(gridless, nearest, gutter, step)
  require dividers_off_grid(nearest, gutter, step) == 0
  decreases count
  claim best[..count] == nearest[..count]

  if count > 0 {
    same_up_to(gridless, best, nearest, gutter, step, count - 1)
    position = left_edge(gridless, gutter, count)
    prove nearest[..count].sum() + count * gutter - position == nearest_move(position, step)
  }
}
