// Why the best moves of grid.stet give the best placing of placing.stet.

part of tile_grid

spec fn is_span(span: Span, tiles: [Tile], gridless: TileSplit, gutter: Int, i: Int) -> Bool {
  0 <= i < tiles.size
    and gridless.shares.size == tiles.size
    and span.left == left_edge(gridless.shares, gutter, i)
    and span.can_lose == gridless.shares[i].width - tiles[i].need(gridless.height)
    and span.can_gain == tiles[i].frame.maximum() - gridless.shares[i].width
}

// At any width, the tile that's named is lower than the row exactly when its named text is.
proof fn named_is_last_to_fall(tiles: [Tile], gridless: TileSplit, shares: [TileShare]) {
  require is_limit(tiles, gridless.shares, gridless.height, gridless.limiting, gridless.cause)
  require are_within(tiles, gridless.shares, gridless.height),
    are_within(tiles, shares, gridless.height)

  spec at = gridless.limiting
  claim (shares[at].tallest.size < gridless.height)
    == (gridless.cause is :text(named)
      and tiles[at].holds(named, shares[at].width, gridless.height - 1))

  tile.holds_meets_need(tiles[at], shares[at].width, gridless.height - 1)
  if gridless.cause is :text(named) {
    prove every language: Language {
      tiles[at].lack(language, gridless.shares[at].width, gridless.height - 1)
        <= tiles[at].lack(named, gridless.shares[at].width, gridless.height - 1)
    }
  }
}

// This is the whole proof of `shares_on_grid`.
proof fn best_moves_give_best_shares(
  tiles: [Tile],
  gridless: TileSplit,
  spans: [Span],
  moves: [Int],
  shares: [TileShare],
  gutter: Int,
  step: Int,
) {
  require 0 < step < 1 << 32, moves.size <= Size.max_items()
  require spans.size == tiles.size == shares.size == gridless.shares.size
  require every i, span in spans { is_span(span, tiles, gridless, gutter, i) }
  require grid.are_best_moves(spans, step, moves), moves.size == spans.size + 1
  require are_within(tiles, gridless.shares, gridless.height)
  require every i, share in shares {
    share.width == gridless.shares[i].width + moves[i + 1] - moves[i]
      and tiles[i].is_tallest(share.tallest, share.width)
  }

  claim shares.sum(share => share.width) == gridless.shares.sum(share => share.width)
  claim are_within(tiles, shares, gridless.height)
  claim is_placing(tiles, gridless, widths_of(shares), gutter, step)
  claim is_best_placing(tiles, gridless, widths_of(shares), gutter, step)

  prove grid.are_allowed_moves(spans, step, moves)
  prove every i in 0..tiles.size {
    tiles[i].holds_all(shares[i].width, gridless.height)
      and shares[i].tallest.size <= gridless.height
  } by {
    fits_from_need(tiles[i], shares[i].width, gridless.height)
  }

  // Each divider has moved by just its own move.
  prove every i in 0..tiles.size {
    left_edge(shares, gutter, i) == left_edge(gridless.shares, gutter, i) + moves[i]
  } by {
    edges_follow_moves(gridless.shares, shares, moves, i)
  }

  edges_follow_moves(gridless.shares, shares, moves, tiles.size)
  best_moves_are_best_placing(tiles, gridless, spans, moves, widths_of(shares), gutter, step)
}

// If each share gains its right edge's move and loses its left edge's, the edges move by just that.
proof fn edges_follow_moves(before: [TileShare], after: [TileShare], moves: [Int], count: Int) {
  require after.size == before.size, moves.size == before.size + 1, moves[0] == 0
  require every i in 0..before.size { after[i].width == before[i].width + moves[i + 1] - moves[i] }
  require 0 <= count <= before.size
  decreases count
  claim after[..count].sum(share => share.width)
    == before[..count].sum(share => share.width) + moves[count]

  if count > 0 { edges_follow_moves(before, after, moves, count - 1) }
}

// Whether these moves take a split's edges to those of boxes of these widths.
spec fn are_moves_to(gridless: TileSplit, moves: [Int], widths: [Int]) -> Bool {
  moves.size == widths.size + 1
    and widths.size == gridless.shares.size
    and every i in 0..=widths.size {
      moves[i] == widths[..i].sum() - gridless.shares[..i].sum(share => share.width)
    }
}

// The spans allow every placing of the tiles, so moves that are best for them give the best one.
proof fn best_moves_are_best_placing(
  tiles: [Tile],
  gridless: TileSplit,
  spans: [Span],
  moves: [Int],
  widths: [Int],
  gutter: Int,
  step: Int,
) {
  // The moves are only known to be the best of those that code could hold.
  require 0 < step < 1 << 32, moves.size <= Size.max_items()
  require spans.size == tiles.size == gridless.shares.size
  require every i, span in spans { is_span(span, tiles, gridless, gutter, i) }
  require grid.are_best_moves(spans, step, moves), are_moves_to(gridless, moves, widths)
  claim is_best_placing(tiles, gridless, widths, gutter, step)

  prove every other: [Int] {
    if is_placing(tiles, gridless, other, gutter, step) {
      placing.is_as_good(gridless.shares, widths, other, gutter, step)
    }
  } by {
    if is_placing(tiles, gridless, other, gutter, step) {
      theirs = moves_to(gridless, other)
      spans_allow_placing(tiles, gridless, spans, theirs, other, gutter, step)
      same_verdict(gridless, spans, moves, widths, theirs, other, gutter, step)
    }
  }
}

spec fn moves_to(gridless: TileSplit, widths: [Int]) -> [Int] {
  opaque

  require widths.size == gridless.shares.size
  claim are_moves_to(gridless, result, widths)

  range_list(0, widths.size + 1).map(i => {
    widths[..i].sum() - gridless.shares[..i].sum(share => share.width)
  })
}

// Two placings compare by their widths as they do by their moves.
proof fn same_verdict(
  gridless: TileSplit,
  spans: [Span],
  moves: [Int],
  widths: [Int],
  other_moves: [Int],
  other_widths: [Int],
  gutter: Int,
  step: Int,
) {
  require step > 0, spans.size == gridless.shares.size
  require every i, span in spans { span.left == left_edge(gridless.shares, gutter, i) }
  require are_moves_to(gridless, moves, widths), are_moves_to(gridless, other_moves, other_widths)
  require grid.are_as_good_moves(spans, step, moves, other_moves)
  claim placing.is_as_good(gridless.shares, widths, other_widths, gutter, step)

  same_off_grid(gridless, spans, moves, widths, gutter, step, 1)
  same_off_grid(gridless, spans, other_moves, other_widths, gutter, step, 1)
  if placing.dividers_off_grid(widths, gutter, step)
      == placing.dividers_off_grid(other_widths, gutter, step) {
    prove every i in 1..spans.size {
      position = left_edge(gridless.shares, gutter, i)
      if widths[..i - 1] == other_widths[..i - 1] {
        rank(position, widths[..i].sum() + i * gutter - position, step)
          <= rank(position, other_widths[..i].sum() + i * gutter - position, step)
      }
    }
  }
}

proof fn spans_allow_placing(
  tiles: [Tile],
  gridless: TileSplit,
  spans: [Span],
  moves: [Int],
  widths: [Int],
  gutter: Int,
  step: Int,
) {
  require spans.size == tiles.size,
    every i, span in spans { is_span(span, tiles, gridless, gutter, i) }
  require is_placing(tiles, gridless, widths, gutter, step), are_moves_to(gridless, moves, widths)
  claim grid.are_allowed_moves(spans, step, moves)

  prove every i in 0..spans.size {
    -spans[i].can_lose <= moves[i + 1] - moves[i] <= spans[i].can_gain
      and stays_or_meets_line(spans[i].left, moves[i], step)
  } by {
    fits_from_need(tiles[i], widths[i], gridless.height)
  }
}

proof fn same_off_grid(
  gridless: TileSplit,
  spans: [Span],
  moves: [Int],
  widths: [Int],
  gutter: Int,
  step: Int,
  first: Int,
) {
  require step > 0, first >= 0, spans.size == widths.size, are_moves_to(gridless, moves, widths)
  require every i, span in spans { span.left == left_edge(gridless.shares, gutter, i) }
  decreases spans.size - first
  claim grid.off_grid_from(spans, step, moves, first)
    == range_list(first, widths.size).count(i => (widths[..i].sum() + i * gutter) % step != 0)

  if first < spans.size {
    same_off_grid(gridless, spans, moves, widths, gutter, step, first + 1)
  }
}
