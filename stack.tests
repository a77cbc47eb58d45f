import ./plain { PlainProduct, ample_product_height, ample_product_width }
import ./samples

type Blocks = List<PlainProduct> where it.size <= 3

test "blocks that wrap at the same width add up" {
  title = Product { ..samples.of_widths([4, 4], [], []), line_height: 14 }
  description = Product { ..samples.of_widths([2, 6], [], []), line_height: 10 }
  stack = Stack.of([title, description], :german, 0) else panic("these are low")
  expect [5, 6, 8, 9].map(width => stack.height_at(width)) == [none, 48, 48, 24]
  expect [23, 24, 47, 48].map(height => stack.narrowest_width(height)) == [none, 9, 9, 6]
}

test "a stack is as high as its blocks together, as the plain version wraps them" (blocks: Blocks) {
  language = each(Language.all)
  stack = Stack.of(blocks.map(block => block.product()), language, 0) else panic("these are low")
  heights = List.filled_by(ample_product_width + 1, width => plain.stacked(blocks, language, width))
  expect stack.height_at(-1) is none
  for width, height in heights { expect stack.height_at(width) == height }
  for height in -1..=3 * ample_product_height {
    expect stack.narrowest_width(height)
      == heights.find_where(at_width => at_width is some(needed) and needed <= height)
  }
}

test "blocks that could be too high for an Int make no stack" {
  huge = samples.huge()
  expect Stack.of(List.filled(4, huge), :french, 0) is some(stack)
    and stack.height_at(0) == 4 * (1 << 29) * Int(u32.max_value())
  expect Stack.of(List.filled(5, huge), :french, 0) is none
}
