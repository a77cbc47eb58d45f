part of height

pub proof fn higher_row_needs_less(products: [Product], low: Int, high: Int) {
  require low <= high
  claim row_need(products, high) <= row_need(products, low)

  prove every each in products { each.need(high) <= each.need(low) } by {
    higher_needs_less(each, low, high)
  }
}

// A row needs at least what its first products do.
pub proof fn part_needs_less(products: [Product], count: Int, height: Int) {
  require 0 <= count <= products.size
  claim 0 <= row_need(products[..count], height) <= row_need(products, height)

  prove every each in products { each.need(height) >= 0 } by { need_range(each, height) }
}

pub proof fn one_needs_less(products: [Product], i: Int, height: Int) {
  require 0 <= i < products.size
  claim products[i].need(height) <= row_need(products, height)

  part_needs_less(products, i + 1, height)
  part_needs_less(products, i, height)
}

// Beyond the greatest height, a row needs no less.
proof fn highest_row(products: [Product], height: Int) {
  require height >= max_height
  claim row_need(products, height) == row_need(products, Int.max_value())

  prove every each in products { each.need(height) == each.need(Int.max_value()) } by {
    need_range(each, height)
  }
}

// Whether each product has as many lines at every height from `low` up to `end` as at `height`.
spec fn is_level(products: [Product], low: Int, height: Int, end: Int) -> Bool {
  0 <= low <= height < end and every each in products {
    lines = height / each.line_height
    lines * each.line_height <= low and end <= (lines + 1) * each.line_height
  }
}

proof fn level_need(products: [Product], low: Int, height: Int, end: Int) {
  require is_level(products, low, height, end)
  claim row_need(products, low) == row_need(products, height)
  claim row_need(products, end - 1) == row_need(products, height)

  prove every each in products {
    each.need(low) == each.need(height) and each.need(end - 1) == each.need(height)
  }
}
