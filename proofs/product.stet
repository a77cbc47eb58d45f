part of product

pub proof fn holds_meets_need(product: Product, language: Language, width: Int, height: Int) {
  require Int.min_value() <= width <= Int.max_value()
  claim product.holds(language, width, height) == (product.need_in(language, height) <= width)

  steps.count_meets_need(product.steps(language), width, height.floor_div(product.line_height))
}

// Each language fits from its own least width on.
pub proof fn each_holds_from_need(product: Product, width: Int, height: Int) {
  require Int.min_value() <= width <= Int.max_value()
  claim every language: Language {
    product.holds(language, width, height) == (product.need_in(language, height) <= width)
  } by {
    holds_meets_need(product, language, width, height)
  }
}

pub proof fn fits_from_need(product: Product, width: Int, height: Int) {
  require Int.min_value() <= width <= Int.max_value()
  claim product.holds_all(width, height) == (product.need(height) <= width)

  each_holds_from_need(product, width, height)
}

pub proof fn need_range(product: Product, height: Int) {
  spec need = product.need(height)
  claim 0 <= need <= max_width or need == no_width()
  claim if height < 0 { need == no_width() }
  claim if height >= max_words * Int(u32.max_value()) { need == product.need(Int.max_value()) }

  lines = height.floor_div(product.line_height)
  most = Int.max_value() / product.line_height
  prove most >= max_words
  needs.between_ends(steps_in(product.german.bytes), lines)
  needs.between_ends(steps_in(product.french.bytes), lines)
  needs.between_ends(steps_in(product.italian.bytes), lines)
  needs.between_ends(steps_in(product.german.bytes), most)
  needs.between_ends(steps_in(product.french.bytes), most)
  needs.between_ends(steps_in(product.italian.bytes), most)
}

pub proof fn higher_needs_less(product: Product, low: Int, high: Int) {
  require low <= high
  claim product.need(high) <= product.need(low)

  (fewer, more) = (low.floor_div(product.line_height), high.floor_div(product.line_height))
  needs.more_lines_need_less(steps_in(product.german.bytes), fewer, more)
  needs.more_lines_need_less(steps_in(product.french.bytes), fewer, more)
  needs.more_lines_need_less(steps_in(product.italian.bytes), fewer, more)
}

// No width is enough below the least height, and some width is from there on.
pub proof fn need_at_least_height(product: Product, height: Int) {
  claim (product.need(height) == no_width()) == (height < product.least_height().size)

  fits_from_need(product, Int.max_value(), height)
}
