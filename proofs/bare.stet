// The lemmas that compare a product with a tile that has it as its only block, and an empty frame.

import ../height
import ../needs { no_width }
import ../product { Language, Limit, Product }
import ../stack { could_overflow, holds_words, text_height, words_width }
import ../tile { Frame, Tile, TileLimit }
import ../tile_row { TileShare, are_within, greatest_widths, has_even_shares, least_widths }

pub spec fn is_bare(made: Tile, block: Product) -> Bool {
  made.blocks.size == 1 and identical(made.blocks[0], block) and made.frame == Frame {}
}

pub spec fn are_bare(tiles: [Tile], products: [Product]) -> Bool {
  tiles.size == products.size and every i in 0..tiles.size { is_bare(tiles[i], products[i]) }
}

pub proof fn never_overflows(block: Product) {
  claim every language: Language { not could_overflow([block], language, 0) }
}

pub proof fn same_fit(made: Tile, block: Product, width: Int, box_height: Int) {
  require is_bare(made, block), Int.min_value() <= width <= Int.max_value()
  claim made.holds_all(width, box_height) == block.holds_all(width, box_height)

  // In each language, the tile's height is its one block's.
  prove every language: Language {
    made.holds(language, width, box_height) == block.holds(language, width, box_height)
  }
}

pub proof fn same_tallest(made: Tile, block: Product, width: Int, ours: TileLimit, theirs: Limit) {
  require is_bare(made, block), 0 <= width <= Int.max_value()
  require made.is_tallest(ours, width), block.is_tallest(theirs, width)
  claim ours.size == theirs.size

  same_fit(made, block, width, ours.size)
}

proof fn same_need(made: Tile, block: Product, box_height: Int) {
  require is_bare(made, block)
  claim made.need(box_height) == block.need(box_height)

  product.need_range(block, box_height)
  width = min(min(made.need(box_height), block.need(box_height)), Int.max_value())
  same_fit(made, block, width, box_height)
  product.fits_from_need(block, width, box_height)
}

proof fn same_row_need(tiles: [Tile], products: [Product], row_height: Int) {
  require are_bare(tiles, products)
  decreases tiles.size
  claim tile_row.row_need(tiles, row_height) == height.row_need(products, row_height)

  if tiles.size > 0 {
    same_need(tiles[0], products[0], row_height)
    same_row_need(tiles[1..], products[1..], row_height)
  }
}

// A row that fits at some height has room for its least widths, and the other way round.
pub proof fn same_least_widths(tiles: [Tile], products: [Product]) {
  require are_bare(tiles, products)
  decreases tiles.size
  claim least_widths(tiles) == height.row_need(products, Int.max_value())

  if tiles.size > 0 {
    (made, least) = (tiles[0], tiles[0].least_width().size)
    same_need(made, products[0], Int.max_value())
    tile.need_at_any_height(made)
    same_least_widths(tiles[1..], products[1..])
  }
}

pub proof fn same_refusal(tiles: [Tile], products: [Product], width: Int) {
  require are_bare(tiles, products)
  claim least_widths(tiles) == height.row_need(products, Int.max_value())
  claim every row_height: Int {
    least_widths(tiles) <= tile_row.row_need(tiles, row_height)
      and least_widths(tiles) <= height.row_need(products, row_height)
  } by {
    same_row_need(tiles, products, row_height)
    height.higher_row_needs_less(products, row_height, Int.max_value())
  }

  same_least_widths(tiles, products)
}

pub proof fn same_height(tiles: [Tile], products: [Product], width: Int, ours: Int, theirs: Int) {
  require are_bare(tiles, products)
  require tile_row.is_lowest(tiles, width, ours), height.is_lowest(products, width, theirs)
  claim ours == theirs

  same_row_need(tiles, products, ours)
  same_row_need(tiles, products, ours - 1)
  if ours < theirs { height.higher_row_needs_less(products, ours, theirs - 1) }
  if theirs < ours { height.higher_row_needs_less(products, theirs, ours - 1) }
}

// With no maximum, dealing gives each an equal part, and the odd units to the first ones.
pub proof fn same_widths(
  tiles: [Tile],
  products: [Product],
  shares: [TileShare],
  width: Int,
  row_height: Int,
) {
  require are_bare(tiles, products), tiles.size > 0, width <= Int.max_value()
  require has_even_shares(tiles, shares, row_height), shares.sum(share => share.width) == width

  spec spare = width - height.row_need(products, row_height)
  claim every i in 0..tiles.size {
    shares[i].width
      == products[i].need(row_height) + spare / tiles.size + Int(i < spare % tiles.size)
  }

  prove every i in 0..tiles.size { tiles[i].need(row_height) == products[i].need(row_height) } by {
    same_need(tiles[i], products[i], row_height)
  }

  extras = range_list(0, tiles.size).map(i => shares[i].width - tiles[i].need(row_height))
  prove extras.sum() == spare

  // Only a tile that's alone in its row can be as wide as an Int.
  prove every i in 0..tiles.size {
    every j in 0..tiles.size { i == j or shares[j].width < Int.max_value() }
  } by {
    two_are_within_sum(shares.map(share => share.width), i, j)
    product.need_range(products[j], row_height)
  }

  even_parts(extras)
}

proof fn two_are_within_sum(widths: [Int], i: Int, j: Int) {
  require 0 <= i < widths.size, 0 <= j < widths.size, every width in widths { width >= 0 }
  claim i == j or widths[i] + widths[j] <= widths.sum()
}

proof fn even_parts(parts: [Int]) {
  require parts.size > 0, every part in parts { part >= 0 }
  require every i in 0..parts.size {
    every j in 0..parts.size { parts[i] <= parts[j] + Int(i < j) }
  }

  spec total = parts.sum()
  claim every i in 0..parts.size { parts[i] == total / parts.size + Int(i < total % parts.size) }

  last = parts[parts.size - 1]
  odd = parts.find_where(part => part == last) else 0
  prove every i in 0..parts.size { parts[i] == last + Int(i < odd) }
  prove parts[..odd].sum() == odd * (last + 1)
  prove parts[odd..].sum() == (parts.size - odd) * last
}
