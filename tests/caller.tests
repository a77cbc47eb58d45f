// These see only what a program that imports the package does.

import linesteps { Damaged, Limit, Product, Split, Steps, Word }

fn text(widths: [u32]) -> Steps {
  Steps.of(widths.map(width => Word { width, after: :space(3) }))
}

test "the README's example" {
  cheese = Product {
    german: text([90, 40]),
    french: text([60, 20, 80]),
    italian: text([50, 50, 50]),
    line_height: 12,
  }

  expect cheese.narrowest_box(24) == Limit { language: :italian, size: 103 }
  expect cheese.fit(100, 24) == :too_low(Limit { language: :italian, size: 36 })

  milk = Product { german: text([45]), french: text([30]), italian: text([40]), line_height: 12 }
  split = Split.best([cheese, milk], 160)
  expect split.height == 24 and split.shares.map(share => share.width) == [109, 51]
}

test "a caller can save steps, and is told what's wrong with damaged ones" {
  saved = text([90, 40]).bytes
  expect Steps.from_bytes(saved).lines_at(132) == 2
  expect Steps.from_bytes(saved[..2]) fails e and "{e}" == "the packed steps are cut short"
  expect "{Damaged.out_of_range(3)}" == "the number at byte 3 of the packed steps is out of range"
  expect "{Damaged.trailing_bytes(5)}" == "there's more data after the last step, at byte 5"
}
