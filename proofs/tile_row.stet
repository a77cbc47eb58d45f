part of tile_row

// A tile that has no maximum can fill any row by itself.
proof fn widths_are_positive(tiles: [Tile]) {
  claim 0 <= least_widths(tiles) <= greatest_widths(tiles)
  claim greatest_widths(tiles) >= Int.max_value()
    or every each in tiles { each.frame.max_width is not none }
}

pub proof fn higher_row_needs_less(tiles: [Tile], low: Int, high: Int) {
  require low <= high
  claim row_need(tiles, high) <= row_need(tiles, low)

  prove every each in tiles { each.need(high) <= each.need(low) }
}

pub proof fn one_needs_less(tiles: [Tile], i: Int, height: Int) {
  require 0 <= i < tiles.size
  claim tiles[i].need(height) <= row_need(tiles, height)
}

proof fn parts_are_within_sum(widths: [Int]) {
  require every width in widths { width >= 0 }
  claim every count in 0..=widths.size { 0 <= widths[..count].sum() <= widths.sum() }
}

proof fn each_has_room(tiles: [Tile], height: Int) {
  require row_need(tiles, height) <= Int.max_value()
  claim every i in 0..tiles.size {
    tiles[i].least_width().size <= tiles[i].need(height) <= tiles[i].frame.maximum()
  } by {
    one_needs_less(tiles, i, height)
  }
}

// No row fits a negative height, and it needs only its least widths where each tile fits at its
// own.
proof fn ends_of_search(tiles: [Tile], highest: Int) {
  require tiles.size > 0
  require every each in tiles { each.holds_all(each.least_width().size, highest) }
  claim row_need(tiles, -1) >= no_width()
  claim 0 <= row_need(tiles, highest) <= least_widths(tiles)

  prove every each in tiles { each.need(highest) <= each.least_width().size }
}

// Boxes that hold their tiles are together at least as wide as the row's need.
pub proof fn boxes_cover_need(tiles: [Tile], widths: [Int], height: Int) {
  require widths.size == tiles.size
  require every width in widths { width <= Int.max_value() }
  require every i in 0..tiles.size { tiles[i].holds_all(widths[i], height) }
  decreases tiles.size
  claim row_need(tiles, height) <= widths.sum() <= greatest_widths(tiles)
  claim least_widths(tiles) <= widths.sum()

  if tiles.size > 0 {
    fits_from_need(tiles[0], widths[0], height)
    tile.fits_from_least_width(tiles[0], widths[0])
    boxes_cover_need(tiles[1..], widths[1..], height)
  }
}

// In a row that can't be lower, some text lacks width for that. So the one that lacks most does.
proof fn most_lacking_is_tallest(
  tiles: [Tile],
  shares: [TileShare],
  height: Int,
  at: Int,
  named: Language,
) {
  require are_within(tiles, shares, height), is_most_lacking(tiles, shares, height - 1, at, named)
  require shares.sum(share => share.width) < row_need(tiles, height - 1)
  claim shares[at].tallest.size == height
  claim not tiles[at].holds(named, shares[at].width, height - 1)

  if tiles[at].holds(named, shares[at].width, height - 1) {
    prove tiles[at].lack(named, shares[at].width, height - 1) <= 0
    prove every i in 0..tiles.size { tiles[i].holds_all(shares[i].width, height - 1) } by {
      prove tiles[i].lack(:german, shares[i].width, height - 1) <= 0
      prove tiles[i].lack(:french, shares[i].width, height - 1) <= 0
      prove tiles[i].lack(:italian, shares[i].width, height - 1) <= 0
    }

    boxes_cover_need(tiles, shares.map(share => share.width), height - 1)
  }
}

// Spare width is dealt so evenly that the text that lacks the most also needs the most of it.
pub proof fn most_lacking_is_furthest(
  tiles: [Tile],
  shares: [TileShare],
  height: Int,
  at: Int,
  named: Language,
  i: Int,
  language: Language,
) {
  require 0 <= i < tiles.size,
    are_within(tiles, shares, height),
    has_even_shares(tiles, shares, height)
  require is_limit(tiles, shares, height, at, :text(named))

  spec most = tiles[at].need_in(named, height - 1)
  spec other = tiles[i].need_in(language, height - 1)
  claim most == no_width()
    or (other < no_width() and other - tiles[i].need(height) <= most - tiles[at].need(height))

  tile.holds_meets_need(tiles[at], shares[at].width, height - 1)
  prove tiles[i].lack(language, shares[i].width, height - 1) + Int(i < at)
    <= tiles[at].lack(named, shares[at].width, height - 1)
}

// No share has more than its narrowest box and all of the row's spare width.
pub proof fn extra_is_within_spare(tiles: [Tile], shares: [TileShare], height: Int, at: Int) {
  require 0 <= at < tiles.size, are_within(tiles, shares, height)
  claim shares[at].width - tiles[at].need(height)
    <= shares.sum(share => share.width) - row_need(tiles, height)

  // The shares before it have at least what they need.
  boxes_cover_need(tiles[..at], shares[..at].map(share => share.width), height)

  // So do those after it.
  boxes_cover_need(tiles[at + 1..], shares[at + 1..].map(share => share.width), height)
}
