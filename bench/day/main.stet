// Times a day's work on a catalog of 2,000 products, measured in hundredths of a point.
//
// Every answer goes into a checksum, so that two builds can be compared. The times go to standard
// error. An argument gives the number of days.

import linesteps { Break, Fit, Limit, Product, Split, Steps, Word }
import random

const product_count = 2000
const font_changes = 5
const drag_count = 2000
const positions_per_drag = 200
const row_width = 54_000
const known_syllables = 4096

const breaks: [Break; 4] = [:hyphen(300), :space(250), :no_break(250), :newline]
const line_heights: [u32; 3] = [900, 1100, 1400]

// `id` is an index into a font's widths, and `after` is an index into `breaks`.
data Syllable { id: u16, after: u8 }

// A product's texts before they're measured.
data Wording {
  german: List<Syllable>,
  french: List<Syllable>,
  italian: List<Syllable>,
  line_height: u32,
}

// The row has the products `first..end`, and the divider is to the left of the one at `right`.
data Drag { first: Int, right: Int, end: Int, width: Int, height: Int, start: Int, stride: Int }

fn main() {
  days = if Env.args() is [count] { count.to_int() else panic("give a number of days") } else { 40 }

  var rng = random.new(1)
  catalog = List.filled_by(product_count, i => made_up_wording(i % 100 == 50, edit rng))
  fonts = List.filled_by(1 + font_changes, _ => {
    List.filled_by(known_syllables, _ => u32(700 + rng.below(2001)))
  })

  var checksum = 0, packing = 0s, loading = 0s, dragging = 0s
  for _ in 0..days {
    started = Clock.monotonic()
    var products = catalog.map(wording => packed(wording, fonts[0]))

    first_packed = Clock.monotonic()
    for edit product in products { save_and_load(edit product, edit checksum) }

    loaded = Clock.monotonic()
    for font in fonts[1..] {
      for i, wording in catalog {
        products[i] = packed(wording, font)
        mix(edit checksum, products[i].german.bytes.size)
      }
    }

    all_packed = Clock.monotonic()
    for _ in 0..drag_count {
      drag_divider(products, made_up_drag(edit rng), edit checksum)
    }

    packing += (first_packed - started) + (all_packed - loaded)
    loading += loaded - first_packed
    dragging += Clock.monotonic() - all_packed
  }

  Console.print("checksum {checksum}")
  Log.line("a day takes {(packing + loading + dragging).micros() / days} us")
  Log.line("  packing {packing.micros() / days} us")
  Log.line("  saving and loading {loading.micros() / days} us")
  Log.line("  dragging {dragging.micros() / days} us")
}

fn packed(wording: Wording, font: [u32]) -> Product {
  Product {
    german: Steps.of(measured(wording.german, font)),
    french: Steps.of(measured(wording.french, font)),
    italian: Steps.of(measured(wording.italian, font)),
    line_height: wording.line_height,
  }
}

fn measured(text: [Syllable], font: [u32]) -> List<Word> {
  text.map(syllable => Word { width: font[syllable.id], after: breaks[syllable.after] })
}

fn save_and_load(edit product: Product, edit checksum: Int) {
  product.german = reloaded(product.german, edit checksum)
  product.french = reloaded(product.french, edit checksum)
  product.italian = reloaded(product.italian, edit checksum)
}

fn reloaded(steps: Steps, edit checksum: Int) -> Steps {
  saved = copy steps.bytes
  mix(edit checksum, saved.sum(byte => Int(byte)))
  Steps.from_bytes(saved) catch e { panic("{e}") }
}

fn drag_divider(products: [Product], drag: Drag, edit checksum: Int) {
  // The products further left keep their even shares.
  even_share = drag.width / (drag.end - drag.first)
  left_edge = (drag.right - 1 - drag.first) * even_share
  for position in 0..positions_per_drag {
    left_width = drag.start + position * drag.stride
    ask_about_box(products[drag.right - 1], left_width, drag.height, edit checksum)
    ask_about_box(products[drag.right], 2 * even_share - left_width, drag.height, edit checksum)

    split = Split.best(
      products[drag.right..drag.end],
      drag.width - left_edge - left_width,
    ) catch _ {
      mix(edit checksum, -1)
      continue
    }

    mix(edit checksum, split.height + 3 * split.limiting + Int(split.language))
    for share in split.shares { mix(edit checksum, share.width +% digest(share.tallest)) }
  }
}

fn ask_about_box(product: Product, width: Int, height: Int, edit checksum: Int) {
  german = product.german.lines_at(width) else -1
  french = product.french.lines_at(width) else -1
  italian = product.italian.lines_at(width) else -1
  mix(edit checksum, german +% 3 *% french +% 9 *% italian)

  fit = match product.fit(width, height) {
    :fits(limit) => digest(limit)
    :too_low(limit) => digest(limit) +% 5
    :too_narrow(limit) => digest(limit) +% 10
  }

  narrowest = digest(product.narrowest_box(height)) catch e { e.height }
  mix(edit checksum, fit +% narrowest)
}

fn digest(limit: Limit) -> Int { limit.size +% Int(limit.language) }

fn mix(edit checksum: Int, answer: Int) { checksum = checksum *% 9 +% answer }

fn made_up_drag(edit rng: random.Rng) -> Drag {
  count = 2 + rng.below(5)
  first = rng.below(product_count - count + 1)
  width = row_width - 1000 + rng.below(2001)

  // The divider moves left or right by up to a fifth of a point at a time, through a place that's
  // within 20 points of an even split.
  stride = (5 + rng.below(16)) * if rng.below(2) == 0 { 1 } else { -1 }
  start = width / count - 2000 + rng.below(4001) - stride * positions_per_drag / 2
  right = first + 1 + rng.below(count - 1)
  height = 1100 * (count + rng.below(5))
  Drag { first, right, end: first + count, width, height, start, stride }
}

fn made_up_wording(has_small_print: Bool, edit rng: random.Rng) -> Wording {
  Wording {
    german: made_up_text(has_small_print, edit rng),
    french: made_up_text(has_small_print, edit rng),
    italian: made_up_text(has_small_print, edit rng),
    line_height: line_heights[rng.below(3)],
  }
}

fn made_up_text(has_small_print: Bool, edit rng: random.Rng) -> List<Syllable> {
  size = if has_small_print {
    300 + rng.below(701)
  } else if rng.below(4) == 0 {
    5 + rng.below(76)
  } else {
    15 + rng.below(21)
  }

  var text = List.filled_by(size, _ => {
    Syllable { id: u16(rng.below(known_syllables)), after: u8(rng.below(2)) }
  })

  for _ in 0..1 + rng.below(2) { text[rng.below(size)].after = 2 }
  for _ in 0..rng.below(3) { text[rng.below(size)].after = 3 }
  text
}
