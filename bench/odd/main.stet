// Times the package on input that's tiny, or unlike a leaflet's, so that tuning doesn't slow it.

import linesteps { Break, Product, Split, Steps, Word }
import random
import extra/timing

fn main() {
  var rng = random.new(1)

  kinds = [
    ("1 word", texts(500, 1, 700, 2000, edit rng)),
    ("3 words", texts(500, 3, 700, 2000, edit rng)),
    ("30 in characters", texts(500, 30, 1, 4, edit rng)),
    ("30 in 65,536ths", texts(500, 30, 460_000, 1_300_000, edit rng)),
    ("30 giant words", texts(500, 30, 1 << 30, 1 << 30, edit rng)),
    ("1,000 in characters", texts(8, 1000, 1, 4, edit rng)),
    ("1,000 in 65,536ths", texts(8, 1000, 460_000, 1_300_000, edit rng)),
    ("1,000 of one width", texts(8, 1000, 1000, 1, edit rng)),
    ("1,000 paragraphs", texts(8, 1000, 700, 2000, edit rng).map(words => one_to_a_line(words))),
    ("4,000 in characters", texts(2, 4000, 1, 4, edit rng)),
    ("4,000 in hundredths", texts(2, 4000, 700, 2000, edit rng)),
    ("50,000 in characters", texts(1, 50_000, 1, 4, edit rng)),
  ].map(((name, made)) => {
    products = made.map(words => {
      steps = Steps.of(words)
      Product { german: steps, french: steps, italian: steps, line_height: u32(1 + rng.below(20)) }
    })

    least = products.map(product => product.least_width().size).max() else 0
    boxes = List.filled_by(1024, _ => (rng.below(products.size), least + rng.below(9 * least)))

    saved = products.map(product => product.german.bytes)
    (name, timing.inputs(made), timing.inputs(saved), products.repeat(4), timing.inputs(boxes))
  })

  report = timing.run(timing.Options { time_per_case: 100ms, rounds: 20 }, (edit bench) => {
    for (name, made, saved, products, boxes) in kinds {
      bench.time("{name}: pack", made, words => Steps.of(words).bytes)
      bench.time("{name}: load", saved, bytes => Steps.from_bytes(bytes).bytes)
      bench.time("{name}: fit", boxes, ((i, width)) => products[i].fit(width, 100))
      bench.time("{name}: split", boxes, ((i, width)) => Split.best(products[i..i + 4], 4 * width))
    }

    (_, _, _, products, boxes) = kinds[2]
    bench.time("500 in a row", boxes, ((_, width)) => Split.best(products[..500], 500 * width))
  })

  Console.print(report.text())
}

fn texts(
  count: Size,
  size: Size,
  least: Int,
  spread: Int,
  edit rng: random.Rng,
) -> List<List<Word>> {
  space = u32(least.ceil_div(3))
  List.filled_by(count, _ => {
    List.filled_by(size, _ => {
      after: Break = if rng.below(2) == 0 { :space(space) } else { :hyphen(space) }
      Word { width: u32(least + rng.below(spread)), after }
    })
  })
}

fn one_to_a_line(words: [Word]) -> List<Word> {
  words.map(word => Word { ..word, after: :newline })
}
