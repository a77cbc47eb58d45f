import random
import ./plain { PlainProduct, ample_product_height, ample_product_width }
import ./samples { made_up_text }

// German has the longest word, French the longest text, and Italian the worst breaks.
fn uneven() -> Product {
  Product { ..samples.of_widths([9, 4], [6, 2, 8], [5, 5, 5]), line_height: 12 }
}

fn limit(language: Language, size: Int) -> Limit { Limit { language, size } }

test "different languages set the limit at different heights" {
  expect uneven().narrowest_box(12) == limit(:french, 18)
  expect uneven().narrowest_box(35) == limit(:italian, 11)
  expect uneven().narrowest_box(36) == limit(:german, 9)
  expect uneven().narrowest_box(11) fails TooLow { language: :german, height: 12 }
}

test "a box that holds two languages doesn't fit" {
  expect uneven().fit(10, 36) == :fits(limit(:italian, 36))
  expect uneven().fit(10, 35) == :too_low(limit(:italian, 36))
  expect uneven().fit(8, 1000) == :too_narrow(limit(:german, 9))
}

test "a tie names German, and then French" {
  expect samples.of_widths([4], [4], [4]).narrowest_box(1) == limit(:german, 4)
  expect samples.of_widths([3], [4], [4]).narrowest_box(1) == limit(:french, 4)
}

test "empty texts fit an empty box, and nothing fits a negative one" {
  empty = samples.of_widths([], [], [])
  expect empty.fit(0, 0) is :fits(_)
  expect empty.fit(-1, 0) is :too_narrow(_) and empty.fit(0, -1) is :too_low(_)
  expect Product { ..empty, line_height: 12 }.narrowest_box(-1) fails TooLow { height: 0, .. }
}

test "the most extreme boxes" {
  tall = Product { ..uneven(), line_height: u32.max_value() }
  expect tall.fit(Int.max_value(), Int.max_value()) is :fits(_)
  expect tall.fit(Int.min_value(), Int.min_value()) is :too_narrow(_)
  expect tall.narrowest_box(Int.max_value()) == limit(:german, 9)
  expect tall.narrowest_box(Int.min_value()) fails TooLow { .. }
}

test "a refusal names the language" {
  expect uneven().lowest_box(8) fails e and "{e}" == "the German text needs a width of at least 9"
  expect uneven().narrowest_box(0) fails e
    and "{e}" == "the German text needs a height of at least 12"
}

test "a box fits exactly when the plain version fits all three texts in it" (
  sample: PlainProduct,
  any_height: u8,
) {
  product = sample.product()
  height = Int(any_height) % (ample_product_height + 1)
  for width in -1..=ample_product_width {
    fit = product.fit(width, height)
    expect (fit is :fits(_)) == sample.holds_all(width, height)
    match fit {
      :fits(tallest) | :too_low(tallest) => {
        expect sample.height(tallest.language, width) == tallest.size
        expect sample.holds_all(width, tallest.size)
        expect product.lowest_box(width) == tallest
      }
      :too_narrow(widest) => {
        expect width < widest.size and sample.holds_all(widest.size, ample_product_height)
        expect sample.height(widest.language, widest.size - 1) is none
        expect product.lowest_box(width) fails TooNarrow { language, width: needed }
          and limit(language, needed) == widest
      }
    }
  }
}

test "the narrowest box holds all three texts, and one unit less loses the one named" (
  sample: PlainProduct,
) {
  product = sample.product()
  for height in -1..=ample_product_height {
    widest = product.narrowest_box(height) catch e {
      expect height < e.height and sample.holds_all(ample_product_width, e.height)
      expect sample.height(e.language, ample_product_width) == e.height
      continue
    }

    expect sample.holds_all(widest.size, height)
    expect not sample.holds(widest.language, widest.size - 1, height)
  }
}

// The first language that needs the most, if each has a size.
fn most_of(sizes: [Int?]) -> Limit? {
  var known = List<Int>()
  for size in sizes { known.push(try size) }
  most = try known.max()
  limit(Language.all[try known.find(most)], most)
}

test "long and wide texts, which the small tables don't cover, set the right limits" (seed: Int) {
  var rng = random.new(seed)
  texts = List.filled_by(3, _ => made_up_text(rng.below(90), edit rng))
  steps = texts.map(words => Steps.of(words))
  product = Product { german: steps[0], french: steps[1], italian: steps[2], line_height: 7 }
  lists = steps.map(text => text.list())
  for step in lists.flatten() {
    for width in [step.width - 1, step.width] {
      tallest = most_of(texts.map(words => plain.count_lines(words, width).map(lines => 7 * lines)))
      expect product.tallest_at(width) == tallest
    }

    for height in [7 * step.lines - 1, 7 * step.lines] {
      needs = lists.map(list => list.last_where(other => 7 * other.lines <= height)?.width)
      expect product.narrowest_at(height) == most_of(needs)
    }
  }
}

test "each language has its own name" {
  expect Language.all.map(language => language.title) == ["German", "French", "Italian"]
}
