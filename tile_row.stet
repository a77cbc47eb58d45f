// Splits a row's width between tiles, with a gutter between neighbors. If there's a grid,
// tile_grid.stet then moves the split onto it.
//
// Its names match those of row.stet, which says why the two stay apart.
//
// Widths are added up in 128 bits, since a few of the widest tiles would overflow an Int.

part proofs/tile_row

import ./dealing { deal }
import ./needs { no_width }
import ./product { Language, lacks_most }
import ./tile { Cause, Tile, TileLimit, fits_from_need }
import ./tile_grid { on_grid }

// One tile's part of a row, with its height at that width and what sets it.
pub data TileShare { width: Int, tallest: TileLimit }

// There's a share for each tile, in order. The tile at `limiting` sets the row's height. The cause
// is its frame if its fixed height alone is the row's height. Otherwise it's the text that, of all
// the row's texts, lacks the most width to fit a lower row. A grid changes that only if it makes
// that text lower than the row.
pub data TileSplit { height: Int, shares: List<TileShare>, limiting: Int, cause: Cause }

pub type NoTileSplit =
  | no_tiles
  // This has the least width of each tile, and what sets it.
  | too_narrow(List<TileLimit>)
  // This has the widest row that the tiles and gutters can fill.
  | too_wide(Int)

NoTileSplit is Shown {
  fn text(self) -> Text {
    match self {
      :no_tiles => "the row has no tiles"
      :too_narrow(limits) => {
        needs = limits.map(limit => "{limit.size} ({limit.cause})")
        "the row's tiles need widths of at least {needs.join(", ")}"
      }
      :too_wide(most) => "the row's tiles and gutters can fill a width of at most {most}"
    }
  }
}

// Returns the split that makes the row lowest. Each tile gets its narrowest box for that height,
// and what's left is dealt out evenly, from the first tile on and up to each one's maximum.
//
// With a grid step, as many dividers as can then move to a line, by less than a step and with every
// tile fitting at the row's height. From left to right, each takes its nearest line if that allows
// so many, or else the line on its other side, or else stays.
pub fn TileSplit.best(tiles: [Tile], width: Int, gutter: u32 = 0, grid_step: u32 = 0) -> TileSplit
    fails NoTileSplit {
  spec between = gutter * (tiles.size - 1)
  spec inside = width - between

  claim never panics
  claim terminates

  // The shares and gutters add up to the row, and no tile runs over its height in any language.
  claim if succeeds { result.shares.sum(share => share.width) + between == width }
  claim if succeeds { are_within(tiles, result.shares, result.height) }

  // The row is as low as it can be, and its spare width is dealt out.
  claim if succeeds { is_lowest(tiles, inside, result.height) }
  claim if succeeds and grid_step <= 1 { has_even_shares(tiles, result.shares, result.height) }
  claim if succeeds and grid_step <= 1 {
    is_limit(tiles, result.shares, result.height, result.limiting, result.cause)
  }

  claim (fails :no_tiles) == (tiles.size == 0)
  claim if fails :too_narrow(limits) {
    inside < least_widths(tiles)
      and limits.size == tiles.size
      and every i, limit in limits { limit == tiles[i].least_width() }
  }

  claim if fails :too_wide(most) {
    most < width
      and most == greatest_widths(tiles) + between
      and every tile in tiles { tile.frame.max_width is not none }
  }

  if tiles.is_empty() { fail :no_tiles }

  gutters = i128(gutter) * (tiles.size - 1)
  if width < gutters + tiles.sum(tile => i128(tile.least_width().size)) {
    fail :too_narrow(tiles.map(tile => tile.least_width()))
  }

  widest = gutters + tiles.sum(tile => i128(tile.frame.maximum()))
  proof widths_are_positive(tiles)
  if width > widest { fail :too_wide(Int(widest)) }

  room = width - Int(gutters)
  height = lowest_height(tiles, room)
  shares = shares_at(tiles, room, height)
  (limiting, cause) = limit_of(tiles, shares, height)
  split = TileSplit { height, shares, limiting, cause }
  if grid_step > 1 { on_grid(tiles, split, gutter, grid_step) } else { split }
}

// A higher row never needs more width, and no row has to be higher than its tiles at their least
// widths. So this halves the range between. The quicker search in height.stet only suits products.
fn lowest_height(tiles: [Tile], room: Int) -> Int {
  proved require tiles.size > 0 and least_widths(tiles) <= room
  claim never panics
  claim terminates
  claim is_lowest(tiles, room, result)

  var highest = 0
  for i, tile in tiles {
    invariant highest >= 0
      and every each in tiles[..i] { each.holds_all(each.least_width().size, highest) }

    highest = max(highest, tile.tallest_at(tile.least_width().size).size)
  }

  proof ends_of_search(tiles, highest)
  highest.partition_point(height => not has_room(tiles, room, height))
}

inline fn has_room(tiles: [Tile], room: Int, height: Int) -> Bool {
  proved require room >= 0
  claim never panics
  claim result == (row_need(tiles, height) <= room)

  var left = room
  for i, tile in tiles {
    invariant 0 <= left <= room and left == room - row_need(tiles[..i], height)

    left -= tile.narrowest_width(height) else return false
    if left < 0 { return false }
  }

  true
}

fn shares_at(tiles: [Tile], room: Int, height: Int) -> List<TileShare> {
  proved require row_need(tiles, height) <= room <= greatest_widths(tiles)
  claim never panics
  claim terminates
  claim result.sum(share => share.width) == room
  claim are_within(tiles, result, height) and has_even_shares(tiles, result, height)

  proof each_has_room(tiles, height)
  needs = tiles.map(tile => tile.narrowest_width(height) else panic("the search found room"))
  proof parts_are_within_sum(needs)
  rooms = List.filled_by(tiles.size, i => tiles[i].frame.maximum() - needs[i])
  extras = deal(room - needs.sum(), rooms)
  List.filled_by(tiles.size, i => {
    width = needs[i] + extras[i]
    TileShare { width, tallest: tiles[i].tallest_at(width) }
  })
}

// Names the tile that sets the height of a row that can't be lower, and the cause.
pub fn limit_of(tiles: [Tile], shares: [TileShare], height: Int) -> (Int, Cause) {
  proved require tiles.size > 0 and height >= 0 and are_within(tiles, shares, height)
  proved require shares.sum(share => share.width) < row_need(tiles, height - 1)
  claim never panics
  claim is_limit(tiles, shares, height, result.0, result.1)

  if tiles.find_where(tile => tile.frame.fixed_height == height) is some(i) { return (i, :frame) }

  var limiting = 0, most = tiles[0].shortfall(shares[0].width, height - 1)
  for i in 1..tiles.size {
    // Of the tiles so far, this text lacks the most.
    invariant is_most_lacking(tiles[..i], shares[..i], height - 1, limiting, most.language)
    invariant most.size == tiles[limiting].lack(most.language, shares[limiting].width, height - 1)

    shortfall = tiles[i].shortfall(shares[i].width, height - 1)
    if shortfall.size > most.size { (limiting, most) = (i, shortfall) }
  }

  proof most_lacking_is_tallest(tiles, shares, height, limiting, most.language)
  (limiting, :text(most.language))
}

// The width of the tiles' narrowest boxes at this height, side by side.
pub spec fn row_need(tiles: [Tile], height: Int) -> Int { tiles.sum(tile => tile.need(height)) }

pub spec fn least_widths(tiles: [Tile]) -> Int { tiles.sum(tile => tile.least_width().size) }

pub spec fn greatest_widths(tiles: [Tile]) -> Int { tiles.sum(tile => tile.frame.maximum()) }

// Whether the tiles fit at this height, and not at a lower one.
pub spec fn is_lowest(tiles: [Tile], room: Int, height: Int) -> Bool {
  height >= 0 and row_need(tiles, height) <= room < row_need(tiles, height - 1)
}

// Whether each tile fits its share, which says how high it is there.
pub spec fn are_within(tiles: [Tile], shares: [TileShare], height: Int) -> Bool {
  shares.size == tiles.size and every i in 0..tiles.size { is_within(tiles[i], shares[i], height) }
}

spec fn is_within(tile: Tile, share: TileShare, height: Int) -> Bool {
  tile.holds_all(share.width, height)
    and tile.is_tallest(share.tallest, share.width)
    and share.tallest.size <= height
}

// Whether each tile has its narrowest box, and none that's below its maximum was passed over for
// spare width: only tiles before it have more of that, and only by one.
pub spec fn has_even_shares(tiles: [Tile], shares: [TileShare], height: Int) -> Bool {
  shares.size == tiles.size and every i in 0..tiles.size {
    extra = shares[i].width - tiles[i].need(height)
    extra >= 0 and every j in 0..tiles.size {
      shares[j].width == tiles[j].frame.maximum()
        or extra <= shares[j].width - tiles[j].need(height) + Int(i < j)
    }
  }
}

// Whether this is the first frame that's as high as the row, or there's none and this text is as
// high as the row, and the furthest from fitting a lower one.
pub spec fn is_limit(
  tiles: [Tile],
  shares: [TileShare],
  height: Int,
  at: Int,
  cause: Cause,
) -> Bool {
  0 <= at < tiles.size
    and shares.size == tiles.size
    and shares[at].tallest.size == height
    and match cause {
      :frame => tiles[at].frame.fixed_height == height
        and every i in 0..at { tiles[i].frame.fixed_height < height }
      :text(named) => (every tile in tiles { tile.frame.fixed_height < height })
        and is_most_lacking(tiles, shares, height - 1, at, named)
        and not tiles[at].holds(named, shares[at].width, height - 1)
      :word(_, _) => false
    }
}

// Whether this text is the first that lacks the most width to fit its share at this height.
spec fn is_most_lacking(
  tiles: [Tile],
  shares: [TileShare],
  height: Int,
  at: Int,
  named: Language,
) -> Bool {
  shares.size == tiles.size
    and lacks_most(
      tiles.size,
      at,
      named,
      (i, language) => tiles[i].lack(language, shares[i].width, height),
    )
}
