part of tile_row

// A tile that has no maximum can fill any row by itself.
proof fn widths_are_positive(tiles: [Tile]) {
  claim 0 <= least_widths(tiles) <= greatest_widths(tiles)
  claim greatest_widths(tiles) >= Int.max_value()
    or every each in tiles { each.frame.max_width is not none }
}

pub proof fn higher_row_needs_less(tiles: [Tile], low: Int, high: Int) {
  require low <= high
  claim row_need(tiles, high) <= row_need(tiles, low)

  prove every each in tiles { each.need(high) <= each.need(low) }
}

pub proof fn one_needs_less(tiles: [Tile], i: Int, height: Int) {
  require 0 <= i < tiles.size
  claim tiles[i].need(height) <= row_need(tiles, height)
}

proof fn parts_are_within_sum(widths: [Int]) {
  require every width in widths { width >= 0 }
  claim every count in 0..=widths.size { 0 <= widths[..count].sum() <= widths.sum() }
}

proof fn each_has_room(tiles: [Tile], height: Int) {
  require row_need(tiles, height) <= Int.max_value()
  claim every i in 0..tiles.size {
    tiles[i].least_width().size <= tiles[i].need(height) <= tiles[i].frame.widest()
  } by {
    one_needs_less(tiles, i, height)
  }
}

// No row fits a negative height, and it needs only its least widths where each tile fits at its
// own.
proof fn ends_of_search(tiles: [Tile], highest: Int) {
  require tiles.size > 0
  require every each in tiles { each.holds_all(each.least_width().size, highest) }
  claim row_need(tiles, -1) >= no_width()
  claim 0 <= row_need(tiles, highest) <= least_widths(tiles)

  prove every each in tiles { each.need(highest) <= each.least_width().size }
}

// Boxes that hold their tiles are together at least as wide as the row's need.
pub proof fn boxes_cover_need(tiles: [Tile], widths: [Int], height: Int) {
  require widths.size == tiles.size
  require every width in widths { width <= Int.max_value() }
  require every i in 0..tiles.size { tiles[i].holds_all(widths[i], height) }
  decreases tiles.size
  claim row_need(tiles, height) <= widths.sum() <= greatest_widths(tiles)
  claim least_widths(tiles) <= widths.sum()

  if tiles.size > 0 {
    fits_from_need(tiles[0], widths[0], height)
    tile.fits_from_least_width(tiles[0], widths[0])
    boxes_cover_need(tiles[1..], widths[1..], height)
  }
}

// In a row that can't be lower, some text lacks width for that. So the one that lacks most does.
proof fn most_lacking_is_tallest(
  tiles: [Tile],
  shares: [TileShare],
  height: Int,
  at: Int,
  named: Language,
) {
  require are_within(tiles, shares, height), lacks_most(tiles, shares, height - 1, at, named)
  require shares.sum(share => share.width) < row_need(tiles, height - 1)
  claim shares[at].tallest.size == height
  claim not tiles[at].holds(named, shares[at].width, height - 1)

  if tiles[at].holds(named, shares[at].width, height - 1) {
    prove tiles[at].lack(named, shares[at].width, height - 1) <= 0
    prove every i in 0..tiles.size { tiles[i].holds_all(shares[i].width, height - 1) } by {
      prove tiles[i].lack(:german, shares[i].width, height - 1) <= 0
      prove tiles[i].lack(:french, shares[i].width, height - 1) <= 0
      prove tiles[i].lack(:italian, shares[i].width, height - 1) <= 0
    }

    boxes_cover_need(tiles, shares.map(share => share.width), height - 1)
  }
}

// Spare width is dealt so evenly that the text that lacks the most also needs the most of it.
pub proof fn most_lacking_is_furthest(
  tiles: [Tile],
  shares: [TileShare],
  height: Int,
  at: Int,
  named: Language,
  i: Int,
  language: Language,
) {
  require 0 <= i < tiles.size,
    are_within(tiles, shares, height),
    has_even_shares(tiles, shares, height)
  require is_limit(tiles, shares, height, at, :text(named))

  spec most = tiles[at].need_in(named, height - 1)
  spec other = tiles[i].need_in(language, height - 1)
  claim most == no_width()
    or (other < no_width() and other - tiles[i].need(height) <= most - tiles[at].need(height))

  tile.holds_meets_need(tiles[at], shares[at].width, height - 1)
  prove tiles[i].lack(language, shares[i].width, height - 1) + Int(i < at)
    <= tiles[at].lack(named, shares[at].width, height - 1)
}

// If each share gains its right edge's move and loses its left edge's, the edges move by just that.
proof fn edges_follow_moves(before: [TileShare], after: [TileShare], moves: [Int], count: Int) {
  require after.size == before.size, moves.size == before.size + 1, moves[0] == 0
  require every i in 0..before.size { after[i].width == before[i].width + moves[i + 1] - moves[i] }
  require 0 <= count <= before.size
  decreases count
  claim after[..count].sum(share => share.width)
    == before[..count].sum(share => share.width) + moves[count]

  if count > 0 { edges_follow_moves(before, after, moves, count - 1) }
}

// At any width, the tile that's named is lower than the row exactly when its named text is.
proof fn named_is_last_to_fall(tiles: [Tile], gridless: TileSplit, shares: [TileShare]) {
  require is_limit(tiles, gridless.shares, gridless.height, gridless.limiting, gridless.cause)
  require are_within(tiles, gridless.shares, gridless.height),
    are_within(tiles, shares, gridless.height)

  spec at = gridless.limiting
  claim (shares[at].tallest.size < gridless.height)
    == (gridless.cause is :text(named)
      and tiles[at].holds(named, shares[at].width, gridless.height - 1))

  tile.holds_meets_need(tiles[at], shares[at].width, gridless.height - 1)
  if gridless.cause is :text(named) {
    prove every language: Language {
      tiles[at].lack(language, gridless.shares[at].width, gridless.height - 1)
        <= tiles[at].lack(named, gridless.shares[at].width, gridless.height - 1)
    }
  }
}

// Whether these moves take a split's edges to those of boxes of these widths.
spec fn are_moves_to(gridless: TileSplit, moves: [Int], widths: [Int]) -> Bool {
  moves.size == widths.size + 1
    and widths.size == gridless.shares.size
    and every i in 0..=widths.size {
      moves[i] == widths[..i].sum() - gridless.shares[..i].sum(share => share.width)
    }
}

// The spans allow every placing of the tiles, so moves that are best for them give the best one.
proof fn best_moves_are_best_placing(
  tiles: [Tile],
  gridless: TileSplit,
  spans: [Span],
  moves: [Int],
  widths: [Int],
  gutter: Int,
  step: Int,
) {
  // The moves are only known to be the best of those that code could hold.
  require 0 < step < 1 << 32, moves.size <= 1 << 48
  require spans.size == tiles.size == gridless.shares.size
  require every i, span in spans { is_span(span, tiles, gridless, gutter, i) }
  require grid.is_best_placing(spans, step, moves), are_moves_to(gridless, moves, widths)
  claim is_best_placing(tiles, gridless, widths, gutter, step)

  prove every other: [Int] {
    if is_placing(tiles, gridless, other, gutter, step) {
      is_as_good(gridless.shares, widths, other, gutter, step)
    }
  } by {
    if is_placing(tiles, gridless, other, gutter, step) {
      theirs = moves_to(gridless, other)
      spans_allow_placing(tiles, gridless, spans, theirs, other, gutter, step)
      same_verdict(gridless, spans, moves, widths, theirs, other, gutter, step)
    }
  }
}

spec fn moves_to(gridless: TileSplit, widths: [Int]) -> [Int] {
  opaque

  require widths.size == gridless.shares.size
  claim are_moves_to(gridless, result, widths)

  range_list(0, widths.size + 1).map(i => {
    widths[..i].sum() - gridless.shares[..i].sum(share => share.width)
  })
}

// Two placings compare by their widths as they do by their moves.
proof fn same_verdict(
  gridless: TileSplit,
  spans: [Span],
  moves: [Int],
  widths: [Int],
  other_moves: [Int],
  other_widths: [Int],
  gutter: Int,
  step: Int,
) {
  require step > 0, spans.size == gridless.shares.size
  require every i, span in spans { span.left == left_edge(gridless.shares, gutter, i) }
  require are_moves_to(gridless, moves, widths), are_moves_to(gridless, other_moves, other_widths)
  require grid.is_as_good(spans, step, moves, other_moves)
  claim is_as_good(gridless.shares, widths, other_widths, gutter, step)

  same_off_grid(gridless, spans, moves, widths, gutter, step, 1)
  same_off_grid(gridless, spans, other_moves, other_widths, gutter, step, 1)
  if dividers_off_grid(widths, gutter, step) == dividers_off_grid(other_widths, gutter, step) {
    prove every i in 1..spans.size {
      position = left_edge(gridless.shares, gutter, i)
      if widths[..i - 1] == other_widths[..i - 1] {
        grid.rank(position, widths[..i].sum() + i * gutter - position, step)
          <= grid.rank(position, other_widths[..i].sum() + i * gutter - position, step)
      }
    }
  }
}

proof fn spans_allow_placing(
  tiles: [Tile],
  gridless: TileSplit,
  spans: [Span],
  moves: [Int],
  widths: [Int],
  gutter: Int,
  step: Int,
) {
  require spans.size == tiles.size,
    every i, span in spans { is_span(span, tiles, gridless, gutter, i) }
  require is_placing(tiles, gridless, widths, gutter, step), are_moves_to(gridless, moves, widths)
  claim grid.is_placing(spans, step, moves)

  prove every i in 0..spans.size {
    -spans[i].can_lose <= moves[i + 1] - moves[i] <= spans[i].can_gain
      and stays_or_meets_line(spans[i].left, moves[i], step)
  } by {
    fits_from_need(tiles[i], widths[i], gridless.height)
  }
}

proof fn same_off_grid(
  gridless: TileSplit,
  spans: [Span],
  moves: [Int],
  widths: [Int],
  gutter: Int,
  step: Int,
  first: Int,
) {
  require step > 0, first >= 0, spans.size == widths.size, are_moves_to(gridless, moves, widths)
  require every i, span in spans { span.left == left_edge(gridless.shares, gutter, i) }
  decreases spans.size - first
  claim grid.off_grid_from(spans, step, moves, first)
    == range_list(first, widths.size).count(i => (widths[..i].sum() + i * gutter) % step != 0)

  if first < spans.size {
    same_off_grid(gridless, spans, moves, widths, gutter, step, first + 1)
  }
}

pub proof fn best_beats_any(
  tiles: [Tile],
  gridless: TileSplit,
  best: [Int],
  other: [Int],
  gutter: Int,
  step: Int,
) {
  require is_best_placing(tiles, gridless, best, gutter, step), step > 0, other.size <= 1 << 48
  claim if is_placing(tiles, gridless, other, gutter, step) {
    dividers_off_grid(best, gutter, step) <= dividers_off_grid(other, gutter, step)
  }

  // Without this, the prover only looks inside as a last resort.
  unfold is_best_placing(tiles, gridless, best, gutter, step)
}

// A placing on the nearest lines has no divider off the grid, and each has its first choice. So the
// best placing can't differ from it.
pub proof fn nearest_is_best(
  tiles: [Tile],
  gridless: TileSplit,
  best: [Int],
  nearest: [Int],
  gutter: Int,
  step: Int,
) {
  require is_best_placing(tiles, gridless, best, gutter, step), step > 0, nearest.size <= 1 << 48
  require is_placing(tiles, gridless, nearest, gutter, step), best.sum() == nearest.sum()
  require are_on_nearest_lines(gridless.shares, nearest, gutter, step)
  claim best == nearest

  unfold is_best_placing(tiles, gridless, best, gutter, step)
  prove dividers_off_grid(nearest, gutter, step) == 0
  if best.size > 0 {
    same_up_to(gridless.shares, best, nearest, gutter, step, best.size - 1)
  }
}

proof fn same_up_to(
  gridless: [TileShare],
  best: [Int],
  nearest: [Int],
  gutter: Int,
  step: Int,
  count: Int,
) {
  require step > 0, 0 <= count < gridless.size, gridless.size == best.size == nearest.size
  require is_as_good(gridless, best, nearest, gutter, step)
  require are_on_nearest_lines(gridless, nearest, gutter, step)
  require dividers_off_grid(nearest, gutter, step) == 0
  decreases count
  claim best[..count] == nearest[..count]

  if count > 0 {
    same_up_to(gridless, best, nearest, gutter, step, count - 1)
    position = left_edge(gridless, gutter, count)
    move = best[..count].sum() + count * gutter - position
    prove nearest[..count].sum() + count * gutter - position == grid.nearest_move(position, step)
    prove dividers_off_grid(best, gutter, step) >= 0
    prove grid.rank(position, move, step) <= 1
    prove best[..count].sum() == nearest[..count].sum()
  }
}

// No share has more than its narrowest box and all of the row's spare width.
pub proof fn extra_is_within_spare(tiles: [Tile], shares: [TileShare], height: Int, at: Int) {
  require 0 <= at < tiles.size, are_within(tiles, shares, height)
  claim shares[at].width - tiles[at].need(height)
    <= shares.sum(share => share.width) - row_need(tiles, height)

  boxes_cover_need(tiles[..at], shares[..at].map(share => share.width), height)
  boxes_cover_need(tiles[at + 1..], shares[at + 1..].map(share => share.width), height)
}
