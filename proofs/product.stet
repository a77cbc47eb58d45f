part of product

proof fn every_text_fits(product: Product, lines: Int) {
  require lines >= max_words
  claim every language: Language { product.steps(language).need(lines) < no_width() } by {
    least.between_ends(steps_in(product.steps(language).bytes), lines)
  }
}

pub proof fn holds_meets_need(product: Product, language: Language, width: Int, height: Int) {
  spec lines = height.floor_div(product.line_height)
  claim product.holds(language, width, height) == (product.steps(language).need(lines) <= width)

  steps.count_meets_need(product.steps(language), width, lines)
}
