// The rules that relate several calls, as a user would make them. Each is proved for all arguments.
//
// A rule is its comment, its `require`s and its `claim`s. Any lines after those only guide the
// prover. The rules whose names begin with `no_` are about what would spoil a leaflet.

part proofs/proved

import ./filling { filled_lines }
import ./height
import ./packed
import ./placing { dividers_off_grid, left_edge, widths_of }
import ./product {
  Language, LineHeight, Product, each_holds_from_need, holds_meets_need, need_range,
}
import ./proofs/harm
import ./proofs/bare
import ./row { Split }
import ./stack
import ./steps { Steps }
import ./tile { Tile }
import ./tile_grid
import ./tile_row { TileSplit }
import ./words { Word, max_words }

// ---- Texts

// A text takes at most this many lines in exactly the boxes that are as wide as `narrowest_for`
// says, or wider. So the narrowest box fits, and one that's a unit narrower doesn't.
pub proof fn narrowest_width_is_exact(text: Steps, lines: Int, width: Int) {
  claim (text.lines_at(width) is some(count) and count <= lines)
    == (text.narrowest_for(lines) is some(narrowest) and narrowest <= width)

  steps.count_meets_need(text, width, lines)
}

// Widening a box never adds a line, or makes a word stick out.
pub proof fn wider_is_never_longer(text: Steps, narrow: Int, wide: Int) {
  require narrow <= wide
  claim if text.lines_at(narrow) is some(most) {
    text.lines_at(wide) is some(count) and count <= most
  }
}

// The listed steps are exactly the widths at which the count changes, each with its count.
pub proof fn steps_are_where_the_count_changes(text: Steps, width: Int) {
  require width > Int.min_value()
  claim (text.lines_at(width) != text.lines_at(width - 1))
    == text.list().any(step => step.width == width)
  claim every step in text.list() { step.width != width or text.lines_at(width) == step.lines }
}

// If a text has a count, no word sticks out, the lines have room for all the words, and each
// paragraph has a line.
pub proof fn no_text_is_cut_off(words: [Word], width: Int) {
  require words.size <= max_words
  claim if Steps.of(words).lines_at(width) is some(lines) {
    words.all(word => word.width <= width)
      and words.sum(word => Int(word.width)) <= lines * width
      and words.count(word => word.after is :newline) <= lines
  }

  if width >= 0 { harm.lines_have_room(words, width, 0) }
}

// No text is refused a box that's wider than all of its words and spaces, or given lines that its
// newlines don't call for there.
pub proof fn no_room_is_wasted(words: [Word], width: Int) {
  require words.size <= max_words, width >= words.sum(word => harm.width_with_space(word))
  claim Steps.of(words).lines_at(width) is some(lines)
    and lines <= 1 + words.count(word => word.after is :newline)

  harm.wide_box_has_room(words, width, 0)
}

// ---- Saved bytes

// Saved steps always load, and then give the same answers.
pub proof fn loading_undoes_saving(text: Steps, width: Int, lines: Int) {
  claim Steps.from_bytes(text.bytes).lines_at(width) == text.lines_at(width)
  claim Steps.from_bytes(text.bytes).narrowest_for(lines) == text.narrowest_for(lines)
  claim Steps.from_bytes(text.bytes).list() == text.list()
}

// Saved steps that are cut short anywhere, or have anything after them, are refused.
pub proof fn only_whole_steps_load(bytes: [u8], size: Int) {
  require 0 <= size < bytes.size
  claim Steps.from_bytes(bytes) fails _ or Steps.from_bytes(bytes[..size]) fails _

  if packed.is_packed(bytes[..size]) { packed.nothing_can_follow(bytes[..size], bytes[size..]) }
}

// ---- A product's boxes

// From the words to the verdict: a box fits exactly when filling all three texts word by word does.
pub proof fn box_fits_as_filled(
  german: [Word],
  french: [Word],
  italian: [Word],
  line_height: LineHeight,
  width: Int,
  box_height: Int,
) {
  require german.size <= max_words, french.size <= max_words, italian.size <= max_words

  spec product = Product {
    german: Steps.of(german),
    french: Steps.of(french),
    italian: Steps.of(italian),
    line_height,
  }

  claim (product.fit(width, box_height) is :fits(_))
    == (filled_lines(german, width) is some(de)
      and filled_lines(french, width) is some(fr)
      and filled_lines(italian, width) is some(it)
      and max(max(de, fr), it) * line_height <= box_height)
}

// A box fits exactly when it's as wide as the narrowest box for its height, or wider. So that box
// holds all three texts, and one that's a unit narrower doesn't hold the one that's named.
pub proof fn narrowest_box_is_exact(product: Product, width: Int, height: Int) {
  claim (product.fit(width, height) is :fits(_))
    == (product.narrowest_box(height) returns box and box.size <= width)
  claim if product.narrowest_box(height) returns box {
    width >= box.size or not product.holds(box.language, width, height)
  }

  each_holds_from_need(product, width, height)
}

// ---- Rows of products

// Whatever boxes hold the products side by side within a row, the best split isn't refused and is
// no higher.
pub proof fn no_split_is_lower(products: [Product], width: Int, boxes: [Int], row_height: Int) {
  require products.size > 0, boxes.size == products.size, boxes.sum() <= width
  require every i in 0..products.size { products[i].fit(boxes[i], row_height) is :fits(_) }
  claim Split.best(products, width) returns best and best.height <= row_height

  row.boxes_cover_need(products, boxes, row_height)
  height.higher_row_needs_less(products, row_height, Int.max_value())
  if Split.best(products, width) returns best and best.height > row_height {
    height.higher_row_needs_less(products, row_height, best.height - 1)
  }
}

// A designer isn't sent to shorten the wrong text. The one that a split names is as high as the
// row. And if any text would stay that high with all of the row's spare width, the named one would
// too.
pub proof fn no_text_is_wrongly_blamed(
  products: [Product],
  width: Int,
  i: Int,
  language: Language,
) {
  require 0 <= i < products.size
  claim if Split.best(products, width) returns best {
    named = products[best.limiting]
    other = products[i]
    spare = width - height.row_need(products, best.height)
    lower = best.height - 1

    not named.holds(best.language, best.shares[best.limiting].width, lower)
      and (other.holds(language, other.need(best.height) + spare, lower)
        or not named.holds(best.language, named.need(best.height) + spare, lower))
  }

  named_text_is_furthest(products, width, i, language)
}

// ---- Tiles

// A box fits a tile exactly when it's from its narrowest box for that height up to its maximum.
pub proof fn narrowest_tile_is_exact(any_tile: Tile, width: Int, box_height: Int) {
  claim (any_tile.fit(width, box_height) is :fits(_))
    == (any_tile.narrowest_box(box_height) returns box
      and box.size <= width
      and any_tile.frame.allows(width))
}

// In a box that's said to fit, no block runs into the padding, or into the picture and the price.
pub proof fn no_block_is_cut_off(any_tile: Tile, width: Int, box_height: Int, i: Int) {
  require 0 <= i < any_tile.blocks.size
  claim if any_tile.fit(width, box_height) is :fits(_) {
    frame = any_tile.frame
    any_tile.blocks[i].fit(width - 2 * frame.padding, box_height - frame.fixed_height) is :fits(_)
  }

  one_block_is_lower_in_each(any_tile.blocks, i, width - 2 * any_tile.frame.padding)
}

// A product can always be made a tile, with nothing in its frame, and then fits the same boxes.
pub proof fn bare_tile_is_its_product(product: Product, width: Int, box_height: Int) {
  claim Tile.new([product]) returns made
    and bare.is_bare(made, product)
    and (made.fit(width, box_height) is :fits(_)) == (product.fit(width, box_height) is :fits(_))

  bare.never_overflows(product)
  if Tile.new([product]) returns made { bare.same_fit(made, product, width, box_height) }
}

// ---- Rows of tiles

// Whatever boxes hold the tiles and fill a row with its gutters, the best split isn't refused and
// is no higher, with or without a grid.
pub proof fn no_tile_split_is_lower(
  tiles: [Tile],
  width: Int,
  gutter: u32,
  step: u32,
  boxes: [Int],
  row_height: Int,
) {
  require Int.min_value() <= width <= Int.max_value()
  require tiles.size > 0, boxes.size == tiles.size, boxes.sum() + gutter * (tiles.size - 1) == width
  require every i in 0..tiles.size { tiles[i].fit(boxes[i], row_height) is :fits(_) }
  claim TileSplit.best(tiles, width, gutter, step) returns best and best.height <= row_height

  tile_row.boxes_cover_need(tiles, boxes, row_height)
  if TileSplit.best(tiles, width, gutter, step) returns best and best.height > row_height {
    tile_row.higher_row_needs_less(tiles, row_height, best.height - 1)
  }
}

// Nor is a designer sent to the wrong text of a tile, with or without a grid. The one that's named
// is as high as the row. If any text would stay that high with all of the spare width that its tile
// can take, the named one would too.
pub proof fn no_tile_is_wrongly_blamed(
  tiles: [Tile],
  width: Int,
  gutter: u32,
  step: u32,
  i: Int,
  language: Language,
) {
  require 0 <= i < tiles.size
  claim if TileSplit.best(tiles, width, gutter, step) returns best and best.cause is :text(blamed) {
    spare = width - gutter * (tiles.size - 1) - tile_row.row_need(tiles, best.height)
    not tiles[best.limiting].holds(blamed, best.shares[best.limiting].width, best.height - 1)
      and (can_be_lower(tiles[i], language, best.height, spare)
        or not can_be_lower(tiles[best.limiting], blamed, best.height, spare))
  }

  named_tile_is_furthest(tiles, width, gutter, step, i, language)
}

// Whether a text would be lower than the row, with all the spare width that its tile can take.
spec fn can_be_lower(any_tile: Tile, language: Language, row_height: Int, spare: Int) -> Bool {
  widest = min(any_tile.need(row_height) + spare, any_tile.frame.maximum())
  any_tile.holds(language, widest, row_height - 1)
}

// With no gutter, a row of such tiles gets the same widths and heights as its products.
pub proof fn bare_tiles_split_as_products(tiles: [Tile], products: [Product], width: Int) {
  require bare.are_bare(tiles, products)
  claim (TileSplit.best(tiles, width) fails _) == (Split.best(products, width) fails _)
  claim if TileSplit.best(tiles, width) returns split and Split.best(products, width) returns same {
    split.height == same.height and every i in 0..tiles.size {
      split.shares[i].width == same.shares[i].width
        and split.shares[i].tallest.size == same.shares[i].tallest.size
    }
  }

  bare.same_refusal(tiles, products, width)
  bare_shares_are_the_same(tiles, products, width)
}

// ---- Grids

// A row that's refused without a grid is refused in the same way with one.
pub proof fn grid_refuses_the_same_rows(tiles: [Tile], width: Int, gutter: u32, step: u32) {
  claim if TileSplit.best(tiles, width, gutter) fails refusal {
    TileSplit.best(tiles, width, gutter, step) fails same and same == refusal
  }
}

// With a step of 1, every unit is on a line, so nothing changes.
pub proof fn step_of_one_is_no_grid(tiles: [Tile], width: Int, gutter: u32) {
  claim if TileSplit.best(tiles, width, gutter) returns gridless {
    TileSplit.best(tiles, width, gutter, 1) returns same and same == gridless
  }
}

// A row keeps its height on a coarser grid, and its dividers take the best placing. It names the
// same tile and cause unless that text has become lower.
pub proof fn grid_moves_dividers(tiles: [Tile], width: Int, gutter: u32, step: u32) {
  require step > 1
  claim if TileSplit.best(tiles, width, gutter) returns gridless {
    TileSplit.best(tiles, width, gutter, step) returns split
      and split.height == gridless.height
      and placing.is_placing(tiles, gridless, widths_of(split.shares), gutter, step)
      and placing.is_best_placing(tiles, gridless, widths_of(split.shares), gutter, step)
      and tile_grid.keeps_limit(tiles, gridless, split)
  }
}

// If every tile fits between the nearest lines at the row's height, the dividers go to those. The
// code has no case for this, since it follows from taking the best placing.
pub proof fn nearest_lines_are_taken(
  tiles: [Tile],
  width: Int,
  gutter: u32,
  step: u32,
  boxes: [Int],
) {
  require step > 1, Int.min_value() <= width <= Int.max_value()
  require boxes.size == tiles.size, boxes.sum() + gutter * (tiles.size - 1) == width
  claim if TileSplit.best(tiles, width, gutter) returns gridless
      and placing.are_on_nearest_lines(gridless.shares, boxes, gutter, step)
      and every i in 0..tiles.size { tiles[i].fit(boxes[i], gridless.height) is :fits(_) } {
    TileSplit.best(tiles, width, gutter, step) returns split and widths_of(split.shares) == boxes
  }

  grid_moves_dividers(tiles, width, gutter, step)
  if TileSplit.best(tiles, width, gutter) returns gridless
      and TileSplit.best(tiles, width, gutter, step) returns split {
    placing.nearest_is_best(tiles, gridless, widths_of(split.shares), boxes, gutter, step)
  }
}

// A grid is only a nudge: no tile's left edge moves by a whole step.
pub proof fn no_divider_moves_far(tiles: [Tile], width: Int, gutter: u32, step: u32, i: Int) {
  require step > 0, 0 <= i < tiles.size
  claim if TileSplit.best(tiles, width, gutter) returns gridless
      and TileSplit.best(tiles, width, gutter, step) returns split {
    move = left_edge(split.shares, gutter, i) - left_edge(gridless.shares, gutter, i)
    -Int(step) < move < step
  }

  if step > 1 { grid_moves_dividers(tiles, width, gutter, step) }
}

// Nor does a designer have to nudge a row that could line up better. Whatever boxes fill the row at
// its height, with each divider staying or moving to a line by less than a step, they leave at
// least as many dividers off the grid.
pub proof fn no_placing_is_more_on_grid(
  tiles: [Tile],
  width: Int,
  gutter: u32,
  step: u32,
  boxes: [Int],
) {
  require step > 0, Int.min_value() <= width <= Int.max_value()
  require boxes.size == tiles.size, boxes.sum() + gutter * (tiles.size - 1) == width
  claim if TileSplit.best(tiles, width, gutter) returns gridless
      and TileSplit.best(tiles, width, gutter, step) returns split
      and every i in 0..tiles.size {
        position = left_edge(gridless.shares, gutter, i)
        tiles[i].fit(boxes[i], gridless.height) is :fits(_)
          and placing.stays_or_meets_line(position, boxes[..i].sum() + i * gutter - position, step)
      } {
    dividers_off_grid(split.shares.map(share => share.width), gutter, step)
      <= dividers_off_grid(boxes, gutter, step)
  }

  // The boxes are one of the placings that the split's is as good as.
  if step > 1
      and TileSplit.best(tiles, width, gutter) returns gridless
      and TileSplit.best(tiles, width, gutter, step) returns split {
    grid_moves_dividers(tiles, width, gutter, step)
    placing.best_beats_any(tiles, gridless, widths_of(split.shares), boxes, gutter, step)
  }
}
