// The user's rule for a grid, for the claims to use: which placing of a row's dividers is taken.
// It's never built, and shares nothing with the code that it judges.
//
// A placing is the widths of a row's boxes. It's judged against `gridless`, the same row's split
// without a grid.

part proofs/placing

import ./tile { Tile }
import ./tile_row { TileShare, TileSplit }

// The left edge of a share, from that of the row.
pub spec fn left_edge(shares: [TileShare], gutter: Int, i: Int) -> Int {
  require 0 <= i <= shares.size

  shares[..i].sum(share => share.width) + i * gutter
}

pub spec fn widths_of(shares: [TileShare]) -> [Int] { shares.map(share => share.width) }

// Whether boxes of these widths fill the row and hold its tiles at its height, with each divider
// staying or moving to a line by less than a step.
pub spec fn is_placing(
  tiles: [Tile],
  gridless: TileSplit,
  widths: [Int],
  gutter: Int,
  step: Int,
) -> Bool {
  widths.size == gridless.shares.size == tiles.size
    and widths.sum() == gridless.shares.sum(share => share.width)
    and every i in 0..tiles.size {
      position = left_edge(gridless.shares, gutter, i)
      0 <= widths[i] <= Int.max_value()
        and tiles[i].holds_all(widths[i], gridless.height)
        and stays_or_meets_line(position, widths[..i].sum() + i * gutter - position, step)
    }
}

pub spec fn stays_or_meets_line(position: Int, move: Int, step: Int) -> Bool {
  step > 0 and -step < move < step and (move == 0 or (position + move) % step == 0)
}

// Whether these widths are as good as any placing's. This is opaque, or it would slow an importer's
// proofs.
pub spec fn is_best_placing(
  tiles: [Tile],
  gridless: TileSplit,
  widths: [Int],
  gutter: Int,
  step: Int,
) -> Bool {
  opaque

  step > 0 and widths.size == tiles.size and every other: [Int] {
    if is_placing(tiles, gridless, other, gutter, step) {
      is_as_good(gridless.shares, widths, other, gutter, step)
    }
  }
}

// Whether our widths leave fewer dividers off the grid, or as few, and the first divider that
// differs has an earlier choice.
pub spec fn is_as_good(
  gridless: [TileShare],
  ours: [Int],
  theirs: [Int],
  gutter: Int,
  step: Int,
) -> Bool {
  require step > 0, gridless.size == ours.size == theirs.size

  lead = dividers_off_grid(theirs, gutter, step) - dividers_off_grid(ours, gutter, step)
  lead > 0
    or (lead == 0 and every i in 1..gridless.size {
      position = left_edge(gridless, gutter, i)
      if ours[..i - 1] == theirs[..i - 1] {
        rank(position, ours[..i].sum() + i * gutter - position, step)
          <= rank(position, theirs[..i].sum() + i * gutter - position, step)
      }
    })
}

pub spec fn dividers_off_grid(widths: [Int], gutter: Int, step: Int) -> Int {
  require step > 0

  range_list(1, widths.size).count(i => (widths[..i].sum() + i * gutter) % step != 0)
}

// A divider's first choice is its nearest line, its second is the other one, and its third is to
// stay.
pub spec fn rank(position: Int, move: Int, step: Int) -> Int {
  require step > 0

  if move == nearest_move(position, step) { 1 } else if move != 0 { 2 } else { 3 }
}

// The move to the nearest line. It can be half a step to the left, but not to the right.
pub spec fn nearest_move(position: Int, step: Int) -> Int {
  require step > 0
  claim -step <= 2 * result < step and (position + result) % step == 0

  half = (step - 1) / 2
  half - (position + half).floor_mod(step)
}

// Whether boxes of these widths have each divider on the line that was nearest to it.
pub spec fn are_on_nearest_lines(
  gridless: [TileShare],
  widths: [Int],
  gutter: Int,
  step: Int,
) -> Bool {
  step > 0 and widths.size == gridless.size and every i in 0..gridless.size {
    position = left_edge(gridless, gutter, i)
    widths[..i].sum() + i * gutter == position + nearest_move(position, step)
  }
}
