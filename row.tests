import random
import ./plain { PlainProduct }
import ./samples
import ./steps { Steps }
import ./words { Word }

type Row = List<PlainProduct> where 1 <= it.size <= 3

// French sets the limit for the first of these, and Italian for the second.
fn long_and_short() -> List<Product> {
  [samples.of_widths([4, 4], [4, 4, 4, 4], [4]), samples.of_widths([2], [2], [3, 3])]
}

fn widths(split: Split) -> List<Int> { split.shares.map(share => share.width) }

test "the longer product gets the wider box" {
  split = Split.best(long_and_short(), 12)
  expect split.height == 2 and widths(split) == [9, 3]
  expect split.limiting == 0 and split.language == :french
  expect Split.best(long_and_short(), 11).height == 4
}

test "what's left over is shared evenly, and the first product gets the odd unit" {
  expect widths(Split.best(long_and_short(), 17)) == [12, 5]
}

test "a product in larger type can set the height with fewer lines" {
  var products = long_and_short()
  products[1].line_height = 5
  split = Split.best(products, 12)
  expect split.height == 5 and widths(split) == [5, 7]
  expect split.limiting == 1
}

// No width gets this onto one line.
fn two_paragraphs() -> Steps { Steps.of(List.filled(2, Word { width: 5, after: :newline })) }

test "a product that the row has room to make lower isn't blamed for its height" {
  // The first would take one line in a box of 21, and the row could give it 25.
  short = samples.of_widths([5], [5], [5])
  products = [samples.of_widths([10, 10], [5], [5]), Product { ..short, italian: two_paragraphs() }]
  split = Split.best(products, 30)
  expect split.height == 2 and widths(split) == [18, 12]
  expect split.limiting == 1 and split.language == :italian
}

test "a language that the row has room to make lower isn't blamed for its height" {
  // German would take one line in a box of 21, and Italian only in one of 31.
  products = [samples.of_widths([10, 10], [5], [15, 15]), samples.of_widths([5], [5], [5])]
  split = Split.best(products, 28)
  expect split.height == 2 and widths(split) == [19, 9]
  expect split.limiting == 0 and split.language == :italian
}

test "of texts that set the height together, the one that lacks the most width is named" {
  // The row has 13 to spare. The first needs 11 of that to lose a line, and the second 12.
  products = [samples.of_widths([10, 10], [5], [5]), samples.of_widths([5], [11, 11], [5])]
  split = Split.best(products, 34)
  expect split.height == 2 and split.limiting == 1 and split.language == :french
}

test "a tie names the first product that's as high as the row, and its first language" {
  twin = samples.of_widths([1], [1, 0], [1, 0])
  expect Split.best([twin, twin], 2) is Split { height: 2, limiting: 0, language: :french, .. }

  // The odd unit takes the first product down to one line.
  expect Split.best([twin, twin], 3) is Split { height: 2, limiting: 1, language: :french, .. }

  empty = samples.of_widths([], [], [])
  expect Split.best([empty, empty], 0) is Split { height: 0, limiting: 0, language: :german, .. }
}

test "a product that's alone gets the whole row, and the split needn't name its tallest language" {
  cheese = samples.block(12, [90, 40], [60, 20, 80], [50, 50, 50])
  share = Share { width: 110, tallest: Limit { language: :german, size: 24 } }
  expect Split.best([cheese], 110)
    == Split { height: 24, shares: [share], limiting: 0, language: :french }
  expect Split.best([cheese], 89) fails :too_narrow(limits)
    and limits == [Limit { language: :german, size: 90 }]
}

test "a row that's too narrow names each product's widest language" {
  expect Split.best(long_and_short(), 6) fails e
    and "{e}" == "the row's products need widths of at least 4 (German), 3 (Italian)"
  expect Split.best(long_and_short(), Int.min_value()) fails :too_narrow(_)
}

test "a row needs a product" { expect Split.best([], 100) fails :no_products }

test "the widest and highest products that can be loaded overflow nothing" {
  split = Split.best(List.filled(3, samples.huge()), Int.max_value())
  expect split.height == (1 << 29) * Int(u32.max_value())
  expect widths(split).sum() == Int.max_value()
}

test "no other split is lower, and each product fits its share" (row: Row) {
  products = row.map(sample => sample.product())
  heights = row.map(sample => List.filled_by(61, width => sample.tallest(width)))
  for width in -1..=60 {
    split = Split.best(products, width) catch e {
      expect plain.height_by_trying(heights, width) is none
      expect e is :too_narrow(limits) and limits.sum(limit => limit.size) > width
      continue
    }

    expect split.height == plain.height_by_trying(heights, width)
    expect split.shares.size == row.size and widths(split).sum() == width
    for i, share in split.shares {
      expect row[i].holds_all(share.width, split.height)
      expect row[i].height(share.tallest.language, share.width) == share.tallest.size
    }

    limiting = split.shares[split.limiting]
    expect limiting.tallest.size == split.height
    expect row[split.limiting].height(split.language, limiting.width) == split.height
  }
}

fn has_the_plain_split(products: [Product], width: Int) -> Bool {
  split = Split.best(products, width) catch _ {
    return plain.product_split(products, width) is none
  }

  split == plain.product_split(products, width)
}

test "rows of made-up texts of any size are split as the plain version splits them" (seed: Int) {
  var rng = random.new(seed)
  products = samples.made_up_products(edit rng)
  least = products.sum(product => product.least_width().size)
  for width in [0, least - 1, least, least + 1, 2 * least, 9 * least, Int.max_value()] {
    expect has_the_plain_split(products, width)
  }
}

test "rows of a leaflet are split as the plain version splits them" (seed: Int) {
  var rng = random.new(seed)
  products = List.filled_by(2 + rng.below(5), _ => {
    size = if rng.below(8) == 0 { 300 } else { 5 + rng.below(60) }
    widths = List.filled_by(3, _ => List.filled_by(size, _ => u32(700 + rng.below(2001))))
    product = samples.of_widths(widths[0], widths[1], widths[2])
    Product { ..product, line_height: [u32(900), 1100, 1400][rng.below(3)] }
  })

  for width in [65_534, 65_535, 65_536] { expect has_the_plain_split(products, width) }
  for _ in 0..20 { expect has_the_plain_split(products, rng.below(90_000)) }
}

test "a row whose needs add up to more than an Int is refused" {
  widest = samples.widest()
  expect Split.best(List.filled(2, widest), Int.max_value()).height == 1
  expect Split.best(List.filled(each(3, 9), widest), each(0, Int.max_value())) fails :too_narrow(_)
}
