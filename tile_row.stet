// Splits a row's width between tiles, with a gutter between neighbors.
//
// Widths are added up in 128 bits, since a few of the widest tiles would overflow an Int.

import ./dealing { deal }
import ./tile { Cause, Tile, TileLimit }

// One tile's part of a row, with its height at that width and what sets it.
pub data TileShare { width: Int, tallest: TileLimit }

// There's a share for each tile, in order. The tile at `limiting` sets the row's height. The cause
// is its frame if its fixed height alone is the row's height. Otherwise it's the text that, of all
// the row's texts, lacks the most width to fit a lower row.
pub data TileSplit { height: Int, shares: List<TileShare>, limiting: Int, cause: Cause }

pub type NoTileSplit =
  | no_tiles
  // This has the least width of each tile, and what sets it.
  | too_narrow(List<TileLimit>)
  // This has the widest row that the tiles and gutters can fill.
  | too_wide(Int)

NoTileSplit is Shown {
  fn text(self) -> Text {
    match self {
      :no_tiles => "the row has no tiles"
      :too_narrow(limits) => {
        needs = limits.map(limit => "{limit.size} ({limit.cause})")
        "the row's tiles need widths of at least {needs.join(", ")}"
      }
      :too_wide(most) => "the row's tiles and gutters can fill a width of at most {most}"
    }
  }
}

// Returns the split that makes the row lowest. Each tile gets its narrowest box for that height,
// and what's left is dealt out evenly, from the first tile on and up to each one's maximum.
pub fn TileSplit.best(tiles: [Tile], width: Int, gutter: u32 = 0) -> TileSplit fails NoTileSplit {
  if tiles.is_empty() { fail :no_tiles }

  gutters = i128(gutter) * (tiles.size - 1)
  if width < gutters + tiles.sum(tile => i128(tile.least_width().size)) {
    fail :too_narrow(tiles.map(tile => tile.least_width()))
  }

  widest = gutters + tiles.sum(tile => i128(tile.frame.widest()))
  if width > widest { fail :too_wide(Int(widest)) }

  room = width - Int(gutters)
  height = lowest_height(tiles, room)
  shares = shares_at(tiles, room, height)
  (limiting, cause) = limit_of(tiles, shares, height)
  TileSplit { height, shares, limiting, cause }
}

// A higher row never needs more width, and no row has to be higher than its tiles at their least
// widths.
fn lowest_height(tiles: [Tile], room: Int) -> Int {
  var highest = 0
  for tile in tiles {
    highest = max(highest, tile.tallest_at(tile.least_width().size).size)
  }

  highest.partition_point(height => not has_room(tiles, room, height))
}

inline fn has_room(tiles: [Tile], room: Int, height: Int) -> Bool {
  var left = room
  for tile in tiles {
    left -= tile.width_for(height) else return false
    if left < 0 { return false }
  }

  true
}

fn shares_at(tiles: [Tile], room: Int, height: Int) -> List<TileShare> {
  needs = tiles.map(tile => tile.width_for(height) else panic("the search found room"))
  extras =
    deal(room - needs.sum(), List.filled_by(tiles.size, i => tiles[i].frame.widest() - needs[i]))
  List.filled_by(tiles.size, i => {
    width = needs[i] + extras[i]
    TileShare { width, tallest: tiles[i].tallest_at(width) }
  })
}

// Names the tile that sets the height of a row that can't be lower, and the cause.
fn limit_of(tiles: [Tile], shares: [TileShare], height: Int) -> (Int, Cause) {
  if tiles.find_where(tile => tile.frame.fixed_height == height) is some(i) { return (i, :frame) }

  var limiting = 0, most = tiles[0].shortfall(shares[0].width, height - 1)
  for i in 1..tiles.size {
    shortfall = tiles[i].shortfall(shares[i].width, height - 1)
    if shortfall.size > most.size { (limiting, most) = (i, shortfall) }
  }

  (limiting, :text(most.language))
}
