// The longer proofs of proved.stet's rules, which would hide the rules there. A lemma that's a
// rule's whole proof has to repeat its claim.

part of proved

// Spare width is shared so evenly that the text that lacks the most also needs the most of it.
proof fn named_text_is_furthest(products: [Product], width: Int, i: Int, language: Language) {
  require 0 <= i < products.size
  claim if Split.best(products, width) returns best {
    named = products[best.limiting]
    other = products[i]
    spare = width - height.row_need(products, best.height)
    lower = best.height - 1

    not named.holds(best.language, best.shares[best.limiting].width, lower)
      and (other.holds(language, other.need(best.height) + spare, lower)
        or not named.holds(best.language, named.need(best.height) + spare, lower))
  }

  if Split.best(products, width) returns best {
    (named, other) = (products[best.limiting], products[i])
    spare = width - height.row_need(products, best.height)
    height.one_needs_less(products, i, best.height)
    height.one_needs_less(products, best.limiting, best.height)
    need_range(other, best.height)
    need_range(named, best.height)
    holds_meets_need(other, language, other.need(best.height) + spare, best.height - 1)
    holds_meets_need(named, best.language, named.need(best.height) + spare, best.height - 1)
  }
}

// The same holds of tiles without a grid, and a grid names another text only if any could be lower.
proof fn named_tile_is_furthest(
  tiles: [Tile],
  width: Int,
  gutter: u32,
  step: u32,
  i: Int,
  language: Language,
) {
  require 0 <= i < tiles.size
  claim if TileSplit.best(tiles, width, gutter, step) returns best and best.cause is :text(blamed) {
    spare = width - gutter * (tiles.size - 1) - tile_row.row_need(tiles, best.height)
    not tiles[best.limiting].holds(blamed, best.shares[best.limiting].width, best.height - 1)
      and (can_be_lower(tiles[i], language, best.height, spare)
        or not can_be_lower(tiles[best.limiting], blamed, best.height, spare))
  }

  grid_refuses_the_same_rows(tiles, width, gutter, step)
  if step > 1 {
    grid_moves_dividers(tiles, width, gutter, step)
  } else {
    step_of_one_is_no_grid(tiles, width, gutter)
  }

  if TileSplit.best(tiles, width, gutter) returns gridless and gridless.cause is :text(first) {
    spare = width - gutter * (tiles.size - 1) - tile_row.row_need(tiles, gridless.height)
    tile_row.most_lacking_is_furthest(
      tiles, gridless.shares, gridless.height, gridless.limiting, first, i, language,
    )
    tile.lower_from_need(tiles[i], language, gridless.height, spare)
    tile.lower_from_need(tiles[gridless.limiting], first, gridless.height, spare)
    prove can_be_lower(tiles[i], language, gridless.height, spare)
      or not can_be_lower(tiles[gridless.limiting], first, gridless.height, spare)

    // If the grid has made that text lower, the row has room to do so for any.
    if TileSplit.best(tiles, width, gutter, step) returns best {
      tile_row.extra_is_within_spare(tiles, best.shares, gridless.height, gridless.limiting)
      tile.holds_meets_need(
        tiles[gridless.limiting],
        best.shares[gridless.limiting].width,
        gridless.height - 1,
      )
    }
  }
}

// Bare tiles need what their products do, and spare width is dealt to them as evenly.
proof fn bare_shares_are_the_same(tiles: [Tile], products: [Product], width: Int) {
  require bare.are_bare(tiles, products)
  claim if TileSplit.best(tiles, width) returns split and Split.best(products, width) returns same {
    split.height == same.height and every i in 0..tiles.size {
      split.shares[i].width == same.shares[i].width
        and split.shares[i].tallest.size == same.shares[i].tallest.size
    }
  }

  if TileSplit.best(tiles, width) returns split and Split.best(products, width) returns same {
    bare.same_height(tiles, products, width, split.height, same.height)
    bare.same_widths(tiles, products, split.shares, width, split.height)
    prove every i in 0..tiles.size {
      split.shares[i].tallest.size == same.shares[i].tallest.size
    } by {
      prove split.shares[i].width == same.shares[i].width
      bare.same_tallest(
        tiles[i],
        products[i],
        same.shares[i].width,
        split.shares[i].tallest,
        same.shares[i].tallest,
      )
    }
  }
}

proof fn one_block_is_lower_in_each(blocks: [Product], i: Int, width: Int) {
  require 0 <= i < blocks.size, width <= Int.max_value()
  claim every language: Language {
    if width >= 0 {
      (blocks[i].steps(language).count(width) else 0) * blocks[i].line_height
        <= stack.text_height(blocks, language, width)
    }
  } by {
    stack.one_block_is_lower(blocks, i, language, width)
  }
}
