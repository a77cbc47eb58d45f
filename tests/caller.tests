// These see only what a program that imports the package does. test/readme.sh runs the README's
// examples.

import linesteps { Damaged, Steps, Word }

fn text(widths: [u32]) -> Steps {
  Steps.of(widths.map(width => Word { width, after: :space(3) }))
}

test "a caller can save steps, and is told what's wrong with damaged ones" {
  saved = text([90, 40]).bytes
  expect Steps.from_bytes(saved).lines_at(132) == 2
  expect Steps.from_bytes(saved[..2]) fails e and "{e}" == "the packed steps are cut short"
  expect "{Damaged.out_of_range(3)}" == "the number at byte 3 of the packed steps is out of range"
  expect "{Damaged.trailing_bytes(5)}" == "there's more data after the last step, at byte 5"
}
