// Splits a row's width between products.

import ./height { lowest_row }
import ./product { Limit, Product }

// One product's part of a row, with its tallest language at that width.
pub data Share { width: Int, tallest: Limit }

// There's a share for each product, in order. The one at `limiting` is the first that needs the
// row's whole height.
pub data Split { height: Int, shares: List<Share>, limiting: Int }

pub type NoSplit =
  | no_products
  // This has the least width of each product, and the language that needs it.
  | too_narrow(List<Limit>)

NoSplit is Shown {
  fn text(self) -> Text {
    match self {
      :no_products => "the row has no products"
      :too_narrow(limits) => {
        needs = limits.map(limit => "{limit.size} ({limit.language.title})")
        "the row's products need widths of at least {needs.join(", ")}"
      }
    }
  }
}

// Returns the split that makes the row lowest. Each product gets the narrowest box for that height
// and an equal part of what's left, with any odd units going to the first ones.
pub fn Split.best(products: [Product], width: Int) -> Split fails NoSplit {
  // The shares add up to the row, and none runs over its height in any language.
  claim if succeeds { result.shares.size == products.size }
  claim if succeeds { result.shares.sum(share => share.width) == width }
  claim if succeeds {
    every i, share in result.shares { is_within(products[i], share, result.height) }
  }

  claim if succeeds {
    0 <= result.limiting < products.size
      and result.shares[result.limiting].tallest.size == result.height
  }

  if products.is_empty() { fail :no_products }
  if products is [only] {
    tallest = only.tallest_at(width) else fail too_narrow(products)
    return Split { height: tallest.size, shares: [Share { width, tallest }], limiting: 0 }
  }

  lowest = lowest_row(products, width) else fail too_narrow(products)
  even_part = lowest.spare / products.size
  odd_units = lowest.spare % products.size

  var shares = List<Share>(), left = width, limiting = -1
  shares.reserve_exact(products.size)
  for i, product in products {
    invariant shares.sum(share => share.width) + left == width
    invariant i < products.size or left == 0

    // What's left for the last product is its need and its even part.
    share_width = if i == products.size - 1 {
      left
    } else {
      need =
        product.width_for(lowest.height / product.line_height) else panic("the search found room")
      need + even_part + Int(i < odd_units)
    }

    left -= share_width
    share = share_of(product, share_width, lowest.height)
    if limiting < 0 and share.tallest.size == lowest.height { limiting = i }
    shares.push(share)
  }

  if limiting < 0 {
    panic("if no product needed this height, the search would have found a lower one")
  }

  Split { height: lowest.height, shares, limiting }
}

fn too_narrow(products: [Product]) -> NoSplit {
  :too_narrow(products.map(product => product.least_width()))
}

inline fn share_of(product: Product, width: Int, height: Int) -> Share {
  claim is_within(product, result, height)

  :fits(tallest) = product.fit(width, height) else panic("a wider box holds the texts too")
  Share { width, tallest }
}

spec fn is_within(product: Product, share: Share, height: Int) -> Bool {
  product.holds_all(share.width, height) and product.is_tallest(share.tallest, share.width)
}
