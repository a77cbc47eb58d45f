// These see only what a program that imports the package does.

import linesteps { Damaged, Frame, Limit, Product, Split, Steps, Tile, TileSplit, Word }

fn text(widths: [u32]) -> Steps {
  Steps.of(widths.map(width => Word { width, after: :space(3) }))
}

test "the README's example" {
  cheese = Product {
    german: text([90, 40]),
    french: text([60, 20, 80]),
    italian: text([50, 50, 50]),
    line_height: 12,
  }

  expect cheese.narrowest_box(24) == Limit { language: :italian, size: 103 }
  expect cheese.fit(100, 24) == :too_low(Limit { language: :italian, size: 36 })

  milk = Product { german: text([45]), french: text([30]), italian: text([40]), line_height: 12 }
  split = Split.best([cheese, milk], 160)
  expect split.height == 24 and split.shares.map(share => share.width) == [109, 51]
}

fn block(line_height: u32, german: [u32], french: [u32], italian: [u32]) -> Product {
  Product { german: text(german), french: text(french), italian: text(italian), line_height }
}

test "the README's example of tiles" {
  title = block(14, [50, 40], [60], [30, 20])
  description = block(10, [30, 30], [40, 30, 40, 30], [35, 35, 35])
  cheese = Tile([title, description], Frame { fixed_height: 40, padding: 5 })
  expect cheese.fit(69, 500) is :too_narrow(limit)
    and "{limit.cause} needs {limit.size}" == "the French text of block 0 needs 70"

  frame = Frame { fixed_height: 40, padding: 5, min_width: 60, max_width: 70 }
  milk = Tile([block(10, [45], [30], [20, 20])], frame)

  split = TileSplit.best([cheese, milk], 210, gutter: 8)
  expect split.shares.map(share => share.width) == [132, 70]
  expect "{split.height} high, set by {split.cause}" == "74 high, set by the French text"

  on_grid = TileSplit.best([cheese, milk], 210, gutter: 8, grid_step: 16)
  expect on_grid.shares.map(share => share.width) == [136, 66]
}

test "a caller can save steps, and is told what's wrong with damaged ones" {
  saved = text([90, 40]).bytes
  expect Steps.from_bytes(saved).lines_at(132) == 2
  expect Steps.from_bytes(saved[..2]) fails e and "{e}" == "the packed steps are cut short"
  expect "{Damaged.out_of_range(3)}" == "the number at byte 3 of the packed steps is out of range"
  expect "{Damaged.trailing_bytes(5)}" == "there's more data after the last step, at byte 5"
}
