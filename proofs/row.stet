part of row

// A product that has the row to itself is as low as its tallest text.
proof fn alone(products: [Product], width: Int) {
  require products.size == 1, Int.min_value() <= width <= Int.max_value()

  spec only = products[0]
  claim if only.tallest_at(width) is some(tallest) {
    is_lowest(products, width, tallest.size)
      and only.is_tallest(tallest, width)
      and row_need(products, tallest.size) == only.need(tallest.size)
  } else {
    width < row_need(products, Int.max_value())
  }

  fits_from_need(only, width, Int.max_value())
  if only.tallest_at(width) is some(tallest) {
    fits_from_need(only, width, tallest.size)
    fits_from_need(only, width, tallest.size - 1)
  }
}

// What's given out up to and including product `i` is within the row, and at the last is all of it.
proof fn next_share(products: [Product], width: Int, row_height: Int, i: Int) {
  require 0 <= i < products.size, row_need(products, row_height) <= width

  spec spare = width - row_need(products, row_height)
  spec need = products[i].need(row_height)
  spec before = row_need(products[..i], row_height)
  spec extra = (i + 1) * (spare / products.size) + min(i + 1, spare % products.size)
  claim row_need(products[..i + 1], row_height) == before + need and before >= 0 and need >= 0
  claim before + need + extra <= width and extra >= 0
  claim i < products.size - 1 or before + need + extra == width

  height.part_needs_less(products, i + 1, row_height)
  product.need_range(products[i], row_height)
}

// In a row that can't be lower, some text lacks width for that. So the one that lacks most does.
proof fn most_lacking_is_tallest(
  products: [Product],
  shares: [Share],
  row_height: Int,
  at: Int,
  named: Language,
) {
  require 0 <= row_height <= Int.max_value(),
    is_most_lacking(products, shares, row_height - 1, at, named)
  require are_within(products, shares, row_height)
  require shares.sum(share => share.width) < row_need(products, row_height - 1)
  claim shares[at].tallest.size == row_height
  claim not products[at].holds(named, shares[at].width, row_height - 1)

  if products[at].holds(named, shares[at].width, row_height - 1) {
    prove every i in 0..shares.size { shares[i].tallest.size < row_height } by {
      prove products[i].lack(shares[i].tallest.language, shares[i].width, row_height - 1) <= 0
      product.holds_meets_need(
        products[i],
        shares[i].tallest.language,
        shares[i].width,
        row_height - 1,
      )
    }

    lower_shares(products, shares, row_height)
  }
}

// If no share needs the row's whole height, the products fit in a lower row.
proof fn lower_shares(products: [Product], shares: [Share], row_height: Int) {
  require shares.size == products.size
  require every i in 0..shares.size {
    is_within(products[i], shares[i], row_height) and shares[i].tallest.size < row_height
  }

  claim row_need(products, row_height - 1) <= shares.sum(share => share.width)

  widths = shares.map(share => share.width)
  boxes_cover_need(products, widths, row_height - 1)
}

// Boxes that hold their products are together at least as wide as the row's need.
pub proof fn boxes_cover_need(products: [Product], widths: [Int], row_height: Int) {
  require widths.size == products.size
  require every width in widths { Int.min_value() <= width <= Int.max_value() }
  require every i in 0..products.size { products[i].holds_all(widths[i], row_height) }
  decreases products.size
  claim row_need(products, row_height) <= widths.sum()

  if products.size > 0 {
    fits_from_need(products[0], widths[0], row_height)
    boxes_cover_need(products[1..], widths[1..], row_height)
  }
}
