// Splits a row's width between products.

part proofs/row

import ./height { is_lowest, lowest_row, row_need }
import ./product { Language, Limit, Product, fits_from_need }

// One product's part of a row, with its tallest language at that width.
pub data Share { width: Int, tallest: Limit }

// There's a share for each product, in order. The product at `limiting` sets the row's height, with
// its text in `language`: of all the texts, that one lacks the most width to fit a lower row.
pub data Split { height: Int, shares: List<Share>, limiting: Int, language: Language }

pub type NoSplit =
  | no_products
  // This has the least width of each product, and the language that needs it.
  | too_narrow(List<Limit>)

NoSplit is Shown {
  fn text(self) -> Text {
    match self {
      :no_products => "the row has no products"
      :too_narrow(limits) => {
        needs = limits.map(limit => "{limit.size} ({limit.language.title})")
        "the row's products need widths of at least {needs.join(", ")}"
      }
    }
  }
}

// Returns the split that makes the row lowest. Each product gets the narrowest box for that height
// and an equal part of what's left, with any odd units going to the first ones.
pub fn Split.best(products: [Product], width: Int) -> Split fails NoSplit {
  claim never panics
  claim terminates

  // The shares add up to the row, and none runs over its height in any language.
  claim if succeeds { result.shares.size == products.size }
  claim if succeeds { result.shares.sum(share => share.width) == width }
  claim if succeeds {
    every i, share in result.shares { is_within(products[i], share, result.height) }
  }

  claim if succeeds { result.names_its_limit(products) }

  // The row is as low as it can be, and is refused only if it fits at no height.
  claim if succeeds { is_lowest(products, width, result.height) }
  claim (fails :no_products) == (products.size == 0)
  claim if fails :too_narrow(limits) {
    width < row_need(products, Int.max_value())
      and limits.size == products.size
      and every i, limit in limits { products[i].is_narrowest(limit, Int.max_value()) }
  }

  claim if succeeds {
    every i, share in result.shares { share.width == even_share(products, width, result.height, i) }
  }

  if products.is_empty() { fail :no_products }
  if products is [only] {
    proof alone(products, width)
    tallest = only.tallest_at(width) else fail too_narrow(products)
    return split_of(products, [Share { width, tallest }], tallest.size)
  }

  lowest = lowest_row(products, width) else fail too_narrow(products)
  even_part = lowest.spare / products.size
  odd_units = lowest.spare % products.size

  var shares = List<Share>(), left = width
  shares.reserve_exact(products.size)
  for i, product in products {
    invariant shares.size == i and shares.sum(share => share.width) + left == width
    invariant left
      == width - row_need(products[..i], lowest.height) - i * even_part - min(i, odd_units)

    proof next_share(products, width, lowest.height, i)

    // What's left for the last product is its need and its even part.
    share_width = if i == products.size - 1 {
      left
    } else {
      need = product.narrowest_width_for_lines(lowest.height / product.line_height)
        else panic("the search found room")
      need + even_part + Int(i < odd_units)
    }

    left -= share_width
    shares.push(share_of(product, share_width, lowest.height))
  }

  split_of(products, shares, lowest.height)
}

// Names the text that sets the height of a row that can't be lower.
inline fn split_of(products: [Product], take shares: List<Share>, height: Int) -> Split {
  proved require shares.size == products.size > 0 and height >= 0
  proved require every i, share in shares { is_within(products[i], share, height) }
  proved require shares.sum(share => share.width) < row_need(products, height - 1)
  claim never panics
  claim result.height == height and result.shares == old shares
  claim result.names_its_limit(products)

  var limiting = 0, most = products[0].shortfall(shares[0].width, height - 1)
  for i in 1..products.size {
    invariant lacks_most(products[..i], shares[..i], height - 1, limiting, most.language)
    invariant most.size
      == products[limiting].lack(most.language, shares[limiting].width, height - 1)

    shortfall = products[i].shortfall(shares[i].width, height - 1)
    if shortfall.size > most.size { (limiting, most) = (i, shortfall) }
  }

  proof most_lacking_is_tallest(products, shares, height, limiting, most.language)
  Split { height, shares, limiting, language: most.language }
}

fn too_narrow(products: [Product]) -> NoSplit {
  claim result is :too_narrow(limits)
    and limits.size == products.size
    and every i, limit in limits { products[i].is_narrowest(limit, Int.max_value()) }

  :too_narrow(products.map(product => product.least_width()))
}

inline fn share_of(product: Product, width: Int, height: Int) -> Share {
  proved require product.need(height) <= width
  claim never panics
  claim is_within(product, result, height) and result.width == width

  proof fits_from_need(product, width, height)
  :fits(tallest) = product.fit(width, height) else panic("a wider box holds the texts too")
  Share { width, tallest }
}

spec fn is_within(product: Product, share: Share, height: Int) -> Bool {
  share.width >= 0
    and product.holds_all(share.width, height)
    and product.is_tallest(share.tallest, share.width)
    and share.tallest.size <= height
}

// A product's narrowest box, and its part of what's left. Odd units go to the first products.
spec fn even_share(products: [Product], width: Int, height: Int, i: Int) -> Int {
  require 0 <= i < products.size

  spare = width - row_need(products, height)
  products[i].need(height) + spare / products.size + Int(i < spare % products.size)
}

// Whether the text that's named is as high as the row, and is the furthest from fitting a lower
// one.
spec fn Split.names_its_limit(self, products: [Product]) -> Bool {
  lacks_most(products, @shares, @height - 1, @limiting, @language)
    and @shares[@limiting].tallest.size == @height
    and not products[@limiting].holds(@language, @shares[@limiting].width, @height - 1)
}

// Whether this text lacks the most width to fit its share at this height, and is the first that
// does.
spec fn lacks_most(
  products: [Product],
  shares: [Share],
  height: Int,
  at: Int,
  named: Language,
) -> Bool {
  0 <= at < products.size and shares.size == products.size and every i in 0..products.size {
    every language: Language {
      most = products[at].lack(named, shares[at].width, height)
      lack = products[i].lack(language, shares[i].width, height)
      if i < at or (i == at and Int(language) < Int(named)) { lack < most } else { lack <= most }
    }
  }
}
