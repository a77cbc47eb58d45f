// Splits a row's width between products.

import ./product { Limit, Product }

// One product's part of a row, with its tallest language at that width.
pub data Share { width: Int, tallest: Limit }

// There's a share for each product, in order. The one at `limiting` is the first that needs the
// row's whole height.
pub data Split { height: Int, shares: List<Share>, limiting: Int }

pub type NoSplit =
  | no_products
  // This has the least width of each product, and the language that needs it.
  | too_narrow(List<Limit>)

NoSplit is Shown {
  fn text(self) -> Text {
    match self {
      :no_products => "the row has no products"
      :too_narrow(limits) => {
        needs = limits.map(limit => "{limit.size} ({limit.language.title})")
        "the row's products need widths of at least {needs.join(", ")}"
      }
    }
  }
}

// Returns the split that makes the row lowest. Each product gets the narrowest box for that height
// and an equal part of what's left, with any odd units going to the first ones.
pub fn Split.best(products: [Product], width: Int) -> Split fails NoSplit {
  // The shares add up to the row, and none runs over its height in any language.
  claim if succeeds { result.shares.size == products.size }
  claim if succeeds { result.shares.sum(share => share.width) == width }
  claim if succeeds {
    every i, share in result.shares { is_within(products[i], share, result.height) }
  }

  claim if succeeds {
    0 <= result.limiting < products.size
      and result.shares[result.limiting].tallest.size == result.height
  }

  if products.is_empty() { fail :no_products }
  height = least_height(products, width)
    else fail :too_narrow(products.map(product => product.least_width()))

  needs = products.map(product => {
    narrowest = product.narrowest_box(height) catch _ { panic("the search found room") }
    narrowest.size
  })

  var spare = width - needs.sum(), shares = List<Share>()
  for i, product in products {
    invariant shares.sum(share => share.width) + spare + needs[i..].sum() == width
    invariant i < products.size or spare == 0

    extra = spare.ceil_div(products.size - i)
    spare -= extra
    shares.push(share_of(product, needs[i] + extra, height))
  }

  limiting = shares.find_where(share => share.tallest.size == height) else {
    panic("if no product needed this height, the search would have found a lower one")
  }

  Split { height, shares, limiting }
}

fn share_of(product: Product, width: Int, height: Int) -> Share {
  claim is_within(product, result, height)

  :fits(tallest) = product.fit(width, height) else panic("a wider box holds the texts too")
  Share { width, tallest }
}

// Returns the least height at which the products' narrowest boxes fit side by side. A higher row
// never needs more width, so this is a binary search.
fn least_height(products: [Product], width: Int) -> Int? {
  _ = try spare_width(products, width, Int.max_value())

  // No height below `low` has room. Most rows are only a few lines high, so one that does is found
  // by doubling.
  var low = 0, high = 0
  while spare_width(products, width, high) is none {
    low = next_line_above(products, high)
    high = max(low, 2 * high)
  }

  while low < high {
    middle = low + (high - low) / 2
    if spare_width(products, width, middle) is none {
      low = next_line_above(products, middle)
    } else {
      high = last_line_up_to(products, middle)
    }
  }

  high
}

// Nothing changes between the heights at which some product gains a line, so the search uses these
// two to skip them.
fn next_line_above(products: [Product], height: Int) -> Int {
  var next = Int.max_value()
  for product in products {
    next = min(next, (height / product.line_height + 1) * product.line_height)
  }

  next
}

fn last_line_up_to(products: [Product], height: Int) -> Int {
  var last = 0
  for product in products {
    last = max(last, height / product.line_height * product.line_height)
  }

  last
}

// Returns the width that's left beside the narrowest boxes of this height, if they all fit.
fn spare_width(products: [Product], width: Int, height: Int) -> Int? {
  var spare = width
  for product in products {
    narrowest = product.narrowest_box(height) catch _ { return none }
    if narrowest.size > spare { return none }
    spare -= narrowest.size
  }

  spare
}

spec fn is_within(product: Product, share: Share, height: Int) -> Bool {
  product.holds_all(share.width, height) and product.is_tallest(share.tallest, share.width)
}
