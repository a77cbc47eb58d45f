part of tile

// Up to the maximum, each language fits from its own least width on.
pub proof fn holds_meets_need(tile: Tile, width: Int, height: Int) {
  require width <= tile.frame.maximum()
  claim tile.holds(:german, width, height) == (tile.need_in(:german, height) <= width)
  claim tile.holds(:french, width, height) == (tile.need_in(:french, height) <= width)
  claim tile.holds(:italian, width, height) == (tile.need_in(:italian, height) <= width)

  inside = width - 2 * tile.frame.padding
  if inside >= 0 {
    stack.height_meets_need(tile.german, inside, height)
    stack.height_meets_need(tile.french, inside, height)
    stack.height_meets_need(tile.italian, inside, height)
  }
}

pub proof fn fits_from_need(tile: Tile, width: Int, height: Int) {
  require width <= Int.max_value()
  claim tile.holds_all(width, height) == (tile.need(height) <= width <= tile.frame.maximum())

  if width <= tile.frame.maximum() { holds_meets_need(tile, width, height) }
}

pub proof fn fits_from_least_width(tile: Tile, width: Int) {
  require width <= Int.max_value()
  claim (width >= tile.frame.min_width and holds_all_words(tile.blocks, tile.frame, width))
    == (width >= tile.least_width().size)

  _ = words_width(tile.blocks, :german)
  _ = words_width(tile.blocks, :french)
  _ = words_width(tile.blocks, :italian)
}

pub proof fn need_range(tile: Tile, height: Int) {
  spec need = tile.need(height)
  claim 0 <= need <= tile.frame.maximum() or need == no_width()
  claim if height < tile.frame.fixed_height { need == no_width() }

  prove text_height(tile.blocks, :german, tile.frame.maximum() - 2 * tile.frame.padding) >= 0 by {
    stack.text_height_is_positive(
      tile.blocks,
      :german,
      tile.frame.maximum() - 2 * tile.frame.padding,
    )
  }
}

pub proof fn need_at_any_height(tile: Tile) {
  spec least = tile.least_width().size
  claim tile.need(Int.max_value()) == least

  _ = tile.tallest_at(least)
}

// With more width than its narrowest box, a text can be lower if that's as much as it needs.
pub proof fn lower_from_need(tile: Tile, language: Language, height: Int, more: Int) {
  spec width = tile.need(height) + more
  claim tile.holds(language, min(width, tile.frame.maximum()), height - 1)
    == (tile.need_in(language, height - 1) <= min(width, Int.max_value()))

  holds_meets_need(tile, min(width, tile.frame.maximum()), height - 1)
}
