// Splits a row's width between products.
//
// tile_row.stet does the same for tiles, and uses the same names, but the two share no code. This
// one is over ten times as fast, since it can look in a product's small tables and has no maximum
// to respect. Even `limit_of` is in both: sharing its loop through a closure made a drag slower,
// and added seconds to an importer's proof. They do share its rule, which is `lacks_most`.

part proofs/row

import ./height { is_lowest, lowest_row, row_need }
import ./product { Language, Limit, Product, fits_from_need, lacks_most }

// One product's part of a row, with its tallest language at that width.
pub data Share { width: Int, tallest: Limit }

// There's a share for each product, in order. The product at `limiting` sets the row's height, with
// its text in `language`: of all the texts, that one lacks the most width to fit a lower row.
pub data Split { height: Int, shares: List<Share>, limiting: Int, language: Language }

pub type NoSplit =
  | no_products
  // This has the least width of each product, and the language that needs it.
  | too_narrow(List<Limit>)

NoSplit is Shown {
  fn text(self) -> Text {
    match self {
      :no_products => "the row has no products"
      :too_narrow(limits) => {
        needs = limits.map(limit => "{limit.size} ({limit.language.title})")
        "the row's products need widths of at least {needs.join(", ")}"
      }
    }
  }
}

// Returns the split that makes the row lowest. Each product gets the narrowest box for that height
// and an equal part of what's left, with any odd units going to the first ones.
pub fn Split.best(products: [Product], width: Int) -> Split fails NoSplit {
  claim never panics
  claim terminates

  // The shares add up to the row, and none runs over its height in any language.
  claim if succeeds { result.shares.sum(share => share.width) == width }
  claim if succeeds { are_within(products, result.shares, result.height) }
  claim if succeeds {
    is_limit(products, result.shares, result.height, result.limiting, result.language)
  }

  // The row is as low as it can be, and is refused only if it fits at no height.
  claim if succeeds { is_lowest(products, width, result.height) }
  claim (fails :no_products) == (products.size == 0)
  claim if fails :too_narrow(limits) {
    width < row_need(products, Int.max_value())
      and limits.size == products.size
      and every i, limit in limits { products[i].is_narrowest(limit, Int.max_value()) }
  }

  claim if succeeds {
    every i, share in result.shares { share.width == even_share(products, width, result.height, i) }
  }

  if products.is_empty() { fail :no_products }

  // The search would give the same answer, but one lookup is quicker. Dragging a row's last divider
  // asks this at every position.
  if products is [only] {
    proof alone(products, width)
    tallest = only.tallest_at(width) else fail too_narrow(products)
    shares: List<Share> = [Share { width, tallest }]
    (limiting, language) = limit_of(products, shares, tallest.size)
    return Split { height: tallest.size, shares, limiting, language }
  }

  lowest = lowest_row(products, width) else fail too_narrow(products)
  even_part = lowest.spare / products.size
  odd_units = lowest.spare % products.size

  var shares = List<Share>(), left = width
  shares.reserve_exact(products.size)
  for i, product in products {
    invariant shares.size == i and shares.sum(share => share.width) + left == width
    invariant left
      == width - row_need(products[..i], lowest.height) - i * even_part - min(i, odd_units)

    proof next_share(products, width, lowest.height, i)

    // What's left for the last product is its need and its even part.
    share_width = if i == products.size - 1 {
      left
    } else {
      need = product.narrowest_width_for_lines(lowest.height / product.line_height)
        else panic("the search found room")
      need + even_part + Int(i < odd_units)
    }

    left -= share_width
    shares.push(share_of(product, share_width, lowest.height))
  }

  (limiting, language) = limit_of(products, shares, lowest.height)
  Split { height: lowest.height, shares, limiting, language }
}

// Names the product that sets the height of a row that can't be lower, and the language.
inline fn limit_of(products: [Product], shares: [Share], height: Int) -> (Int, Language) {
  proved require products.size > 0 and height >= 0 and are_within(products, shares, height)
  proved require shares.sum(share => share.width) < row_need(products, height - 1)
  claim never panics
  claim is_limit(products, shares, height, result.0, result.1)

  var limiting = 0, most = products[0].shortfall(shares[0].width, height - 1)
  for i in 1..products.size {
    // Of the products so far, this text lacks the most.
    invariant is_most_lacking(products[..i], shares[..i], height - 1, limiting, most.language)
    invariant most.size
      == products[limiting].lack(most.language, shares[limiting].width, height - 1)

    shortfall = products[i].shortfall(shares[i].width, height - 1)
    if shortfall.size > most.size { (limiting, most) = (i, shortfall) }
  }

  proof most_lacking_is_tallest(products, shares, height, limiting, most.language)
  (limiting, most.language)
}

fn too_narrow(products: [Product]) -> NoSplit {
  claim result is :too_narrow(limits)
    and limits.size == products.size
    and every i, limit in limits { products[i].is_narrowest(limit, Int.max_value()) }

  :too_narrow(products.map(product => product.least_width()))
}

inline fn share_of(product: Product, width: Int, height: Int) -> Share {
  proved require product.need(height) <= width
  claim never panics
  claim is_within(product, result, height) and result.width == width

  proof fits_from_need(product, width, height)
  :fits(tallest) = product.fit(width, height) else panic("a wider box holds the texts too")
  Share { width, tallest }
}

// Whether each product fits its share, which says how high it is there.
spec fn are_within(products: [Product], shares: [Share], height: Int) -> Bool {
  shares.size == products.size
    and every i in 0..products.size { is_within(products[i], shares[i], height) }
}

spec fn is_within(product: Product, share: Share, height: Int) -> Bool {
  share.width >= 0
    and product.holds_all(share.width, height)
    and product.is_tallest(share.tallest, share.width)
    and share.tallest.size <= height
}

// A product's narrowest box, and its part of what's left. Odd units go to the first products.
spec fn even_share(products: [Product], width: Int, height: Int, i: Int) -> Int {
  require 0 <= i < products.size

  spare = width - row_need(products, height)
  products[i].need(height) + spare / products.size + Int(i < spare % products.size)
}

// Whether this text is as high as the row, and the furthest from fitting a lower one.
spec fn is_limit(
  products: [Product],
  shares: [Share],
  height: Int,
  at: Int,
  named: Language,
) -> Bool {
  is_most_lacking(products, shares, height - 1, at, named)
    and shares[at].tallest.size == height
    and not products[at].holds(named, shares[at].width, height - 1)
}

// Whether this text is the first that lacks the most width to fit its share at this height.
spec fn is_most_lacking(
  products: [Product],
  shares: [Share],
  height: Int,
  at: Int,
  named: Language,
) -> Bool {
  shares.size == products.size
    and lacks_most(
      products.size,
      at,
      named,
      (i, language) => products[i].lack(language, shares[i].width, height),
    )
}
