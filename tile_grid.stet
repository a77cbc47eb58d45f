// Moves a split of tiles onto a grid, by the rule in placing.stet.
//
// This works out how much width each tile can lose or gain, and grid.stet chooses the moves.

part proofs/tile_grid

import ./grid { Span, moves_to_grid }
import ./placing { is_best_placing, is_placing, left_edge, rank, stays_or_meets_line, widths_of }
import ./product { Language }
import ./tile { Tile, fits_from_need }
import ./tile_row { TileShare, TileSplit, are_within, is_limit, is_lowest, limit_of }

// Moves the dividers of a split that has no grid. The row keeps its height.
pub fn on_grid(tiles: [Tile], gridless: TileSplit, gutter: u32, step: u32) -> TileSplit {
  spec room = gridless.shares.sum(share => share.width)

  proved require step > 0 and room + gutter * (tiles.size - 1) <= Int.max_value()
  proved require are_within(tiles, gridless.shares, gridless.height),
    is_lowest(tiles, room, gridless.height)
  proved require is_limit(
    tiles, gridless.shares, gridless.height, gridless.limiting, gridless.cause,
  )
  claim never panics
  claim terminates
  claim result.height == gridless.height and result.shares.sum(share => share.width) == room
  claim are_within(tiles, result.shares, result.height)
  claim is_placing(tiles, gridless, widths_of(result.shares), gutter, step)
  claim is_best_placing(tiles, gridless, widths_of(result.shares), gutter, step)
  claim keeps_limit(tiles, gridless, result)

  shares = shares_on_grid(tiles, gridless, gutter, step)

  // The named text needs the most width of its tile's, so it's lower only if the whole tile is.
  proof named_is_last_to_fall(tiles, gridless, shares)
  (limiting, cause) = if shares[gridless.limiting].tallest.size < gridless.height {
    limit_of(tiles, shares, gridless.height)
  } else {
    (gridless.limiting, gridless.cause)
  }

  TileSplit { height: gridless.height, shares, limiting, cause }
}

fn shares_on_grid(tiles: [Tile], gridless: TileSplit, gutter: u32, step: u32) -> List<TileShare> {
  spec room = gridless.shares.sum(share => share.width)

  proved require step > 0 and room + gutter * (tiles.size - 1) <= Int.max_value()
  proved require are_within(tiles, gridless.shares, gridless.height)
  claim never panics
  claim terminates
  claim result.sum(share => share.width) == room and are_within(tiles, result, gridless.height)
  claim is_placing(tiles, gridless, widths_of(result), gutter, step)
  claim is_best_placing(tiles, gridless, widths_of(result), gutter, step)

  spans = spans_of(tiles, gridless, gutter)
  moves = moves_to_grid(spans, step)
  shares = List.filled_by(tiles.size, i => {
    width = gridless.shares[i].width + (moves[i + 1] - moves[i])
    TileShare { width, tallest: tiles[i].tallest_at(width) }
  })

  proof best_moves_give_best_shares(tiles, gridless, spans, moves, shares, gutter, step)
  shares
}

// A share may have any width from its tile's narrowest box for the row's height to its maximum.
fn spans_of(tiles: [Tile], gridless: TileSplit, gutter: u32) -> List<Span> {
  proved require are_within(tiles, gridless.shares, gridless.height)
  proved require gridless.shares.sum(share => share.width) + gutter * (tiles.size - 1)
    <= Int.max_value()
  claim never panics
  claim result.size == tiles.size
    and every i, span in result { is_span(span, tiles, gridless, gutter, i) }

  var spans = List<Span>(), filled = 0
  spans.reserve_exact(tiles.size)
  for i, share in gridless.shares {
    invariant spans.size == i
      and filled == gridless.shares[..i].sum(each => each.width)
      and filled >= 0
    invariant every k, span in spans { is_span(span, tiles, gridless, gutter, k) }

    proof fits_from_need(tiles[i], share.width, gridless.height)
    prove gridless.shares[i + 1..].sum(each => each.width) >= 0
    need = tiles[i].narrowest_width(gridless.height) else panic("each tile fits its share")
    spans.push(Span {
      left: filled + i * gutter,
      can_lose: share.width - need,
      can_gain: tiles[i].frame.maximum() - share.width,
    })

    filled += share.width
  }

  spans
}

// Whether a split names what the one without a grid does, unless that's a text which is now lower
// than the row. Then it names the text that lacks the most. Either way, that's as high as the row.
pub spec fn keeps_limit(tiles: [Tile], gridless: TileSplit, split: TileSplit) -> Bool {
  at = gridless.limiting
  0 <= at < tiles.size == split.shares.size
    and if gridless.cause is :text(named)
        and tiles[at].holds(named, split.shares[at].width, split.height - 1) {
          split.cause is :text(_)
            and is_limit(tiles, split.shares, split.height, split.limiting, split.cause)
        } else {
          split.limiting == at
            and split.cause == gridless.cause
            and split.shares[at].tallest.size == split.height
        }
}
