// Times the package on made-up texts, measured in tenths of a point at a size of about 9 points.

import linesteps { Frame, Product, Split, Steps, Tile, TileSplit, Word }
import random
import extra/timing

fn main() {
  var rng = random.new(1)

  // A leaflet of 1,000 products, with 10 to 60 syllables in each language.
  texts = List.filled_by(3000, _ => made_up_text(10 + rng.below(51), edit rng))
  steps = texts.map(words => Steps.of(words))
  products = List.filled_by(1000, i => {
    Product {
      german: steps[3 * i],
      french: steps[3 * i + 1],
      italian: steps[3 * i + 2],
      line_height: 110,
    }
  })

  step_count = steps.sum(text => text.list().size)
  byte_count = steps.sum(text => text.bytes.size)
  Console.print("{texts.size} texts have {step_count} steps in {byte_count} bytes")

  long_text = made_up_text(10_000, edit rng)
  long_steps = Steps.of(long_text)
  Console.print(
    "10,000 syllables have {long_steps.list().size} steps in {long_steps.bytes.size} bytes\n"
  )

  all_texts = timing.inputs(texts)
  long_texts = timing.inputs([long_text])
  drags = timing.inputs(List.filled_by(4096, _ => (rng.below(996), 600 + rng.below(2400))))

  // Each product is a description, between a title and a line of small print.
  frame = Frame { fixed_height: 900, padding: 60, min_width: 850, max_width: 2500 }
  stacks = products.map(product => [short_block(160, edit rng), product, short_block(80, edit rng)])
  tiles = stacks.map(blocks => Tile(blocks, frame))
  all_stacks = timing.inputs(stacks)

  report = timing.run((edit bench) => {
    bench.time("pack a text", all_texts, words => Steps.of(words).bytes)
    bench.time("line count", drags, ((i, width)) => steps[i].lines_at(width))
    bench.time("fit of a box", drags, ((i, width)) => products[i].fit(width, 550))
    bench.time("narrowest box", drags, ((i, height)) => products[i].narrowest_box(height / 4))
    bench.time("split of 4", drags, ((i, width)) => Split.best(products[i..i + 4], 4000 + width))
    bench.time("make a tile", all_stacks, blocks => Tile(blocks, frame).least_height())
    bench.time("fit of a tile", drags, ((i, width)) => tiles[i].fit(width, 2000))
    bench.time("narrowest tile", drags, ((i, height)) => tiles[i].narrowest_box(1500 + height))
    bench.time(
      "split of 4 tiles",
      drags,
      ((i, width)) => TileSplit.best(tiles[i..i + 4], 4000 + width, 110),
    )
    bench.time(
      "the same on a grid",
      drags,
      ((i, width)) => TileSplit.best(tiles[i..i + 4], 4000 + width, 110, grid_step: 120),
    )
    bench.time("long: pack", long_texts, words => Steps.of(words).bytes)
    bench.time("long: line count", drags, ((_, width)) => long_steps.lines_at(width))
  })

  Console.print(report.text())
}

fn short_block(line_height: u32, edit rng: random.Rng) -> Product {
  steps = List.filled_by(3, _ => Steps.of(made_up_text(3 + rng.below(10), edit rng)))
  Product { german: steps[0], french: steps[1], italian: steps[2], line_height }
}

fn made_up_text(syllables: Size, edit rng: random.Rng) -> List<Word> {
  List.filled_by(syllables, _ => {
    width = u32(70 + rng.below(200))
    Word { width, after: if rng.below(2) == 0 { :space(25) } else { :hyphen(30) } }
  })
}
