// Splits a row's width between products.

import ./product { Limit, Product }

// One product's part of a row, with its tallest language at that width.
pub data Share { width: Int, tallest: Limit }

// There's a share for each product, in order. The one at `limiting` is the first that needs the
// row's whole height.
pub data Split { height: Int, shares: List<Share>, limiting: Int }

pub type NoSplit =
  | no_products
  // This has the least width of each product, and the language that needs it.
  | too_narrow(List<Limit>)

NoSplit is Shown {
  fn text(self) -> Text {
    match self {
      :no_products => "the row has no products"
      :too_narrow(limits) => {
        needs = limits.map(limit => "{limit.size} ({limit.language.title})")
        "the row's products need widths of at least {needs.join(", ")}"
      }
    }
  }
}

// Returns the split that makes the row lowest. Each product gets the narrowest box for that height
// and an equal part of what's left, with any odd units going to the first ones.
pub fn Split.best(products: [Product], width: Int) -> Split fails NoSplit {
  if products.is_empty() { fail :no_products }
  height = least_height(products, width)
    else fail :too_narrow(products.map(product => product.least_width()))

  var spare = spare_width(products, width, height) else panic("the search found room")
  var shares = List<Share>()
  for i, product in products {
    extra = spare.ceil_div(products.size - i)
    spare -= extra
    shares.push(share_of(product, height, extra))
  }

  limiting = shares.find_where(share => share.tallest.size == height) else {
    panic("if no product needed this height, the search would have found a lower one")
  }

  Split { height, shares, limiting }
}

fn share_of(product: Product, height: Int, extra: Int) -> Share {
  narrowest = product.narrowest_box(height) catch _ { panic("the search found room") }
  width = narrowest.size + extra
  tallest = product.lowest_box(width) catch _ { panic("a wider box holds the texts too") }
  Share { width, tallest }
}

// Returns the least height at which the products' narrowest boxes fit side by side. A higher row
// never needs more width, so this is a binary search.
fn least_height(products: [Product], width: Int) -> Int? {
  _ = try spare_width(products, width, Int.max_value())

  // Most rows are only a few lines high, so the upper bound is found by doubling.
  var too_low = -1, enough = 0
  while spare_width(products, width, enough) is none {
    too_low = enough
    enough = 2 * enough + 1
  }

  while too_low + 1 < enough {
    middle = too_low + (enough - too_low) / 2
    if spare_width(products, width, middle) is none { too_low = middle } else { enough = middle }
  }

  enough
}

// Returns the width that's left beside the narrowest boxes of this height, if they all fit.
fn spare_width(products: [Product], width: Int, height: Int) -> Int? {
  var spare = width
  for product in products {
    narrowest = product.narrowest_box(height) catch _ { return none }
    if narrowest.size > spare { return none }
    spare -= narrowest.size
  }

  spare
}
