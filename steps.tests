import random
import sim
import ./plain { encoded }
import ./samples { made_up_text }
import ./words { Break, max_width }

test "the format, worked by hand" {
  // The steps are at 17, 8, 5 and 2, with 1, 2, 3 and 6 lines.
  expect Steps.of(plain.spaced([2, 2, 2, 2, 2, 2])).bytes == [3, 1, 17, 16, 4, 5, 1]
  expect Steps.of(plain.spaced([300])).bytes == [0, 1, 0xac, 0x02]
  expect Steps.of([]).bytes == [0, 0, 0]
}

test "a hyphen that's wider than the rest of its word leaves only one step" {
  steps = Steps.of([Word { width: 40, after: :hyphen(30) }, Word { width: 10, after: :newline }])
  expect steps.list() == [Step { width: 50, lines: 1 }]
  expect steps.lines_at(49) is none
  expect steps.bytes == [0, 1, 50]
}

test "a blank line counts at every width, and a hyphen after the last word doesn't" {
  steps = Steps.of([
    Word { width: 30, after: :newline },
    Word { width: 0, after: :newline },
    Word { width: 20, after: :hyphen(50) },
  ])

  expect steps.list() == [Step { width: 30, lines: 3 }]
  expect steps.lines_at(29) is none and steps.narrowest_for(2) is none
}

test "packing keeps every step" (words: List<Word>) {
  found = find_critical_widths(words)
  steps = Steps.of(words).list()
  expect steps.size == Set.of(found.widths).size
  for step in steps {
    expect found.widths.find(step.width) == step.lines - found.fewest_lines
  }
}

test "the count at every width is the plain version's" (generated: List<Word>) {
  words = plain.shrunk(generated)
  steps = Steps.of(words)
  for width in -1..=plain.settled_width(words) {
    expect steps.lines_at(width) == plain.count_lines(words, width)
  }
}

test "the narrowest width is the first at which the plain count is low enough" (
  generated: List<Word>,
) {
  words = plain.shrunk(generated)
  steps = Steps.of(words)
  counts = List.filled_by(plain.settled_width(words), width => plain.count_lines(words, width))
  for lines in -1..=words.size + 1 {
    expect steps.narrowest_for(lines) == counts.find_where(count => count is some(n) and n <= lines)
  }
}

// These lie on each side of the limits of each table.
test "lookups are right at every step, whichever table has it" {
  size = each(1, 15, 16, 17, 23, 24, 25, 31, 32, 33, 34, 64, 65, 66, 200)
  least =
    each(0, 65_000, small.limit - 1, small.limit, small.limit + 1, Int(u32.max_value()), 1 << 40)
  fewest = each(0, 1, 31, 32)
  gain_in_3_steps = each(3, 4, 20)
  listed = List.filled_by(size, i => {
    left = size - 1 - i
    Step { width: least + left * left, lines: fewest + i * gain_in_3_steps / 3 }
  })

  steps = Steps.from_bytes(plain.bytes_of(listed))
  expect steps.list() == listed
  for i, step in listed {
    expect steps.lines_at(step.width) == step.lines
    expect steps.lines_at(step.width - 1) == listed.get(i + 1)?.lines
    expect steps.narrowest_for(step.lines) == step.width
    expect steps.narrowest_for(step.lines - 1) == listed.get(i - 1)?.width
  }

  expect steps.lines_at(Int.max_value()) == fewest and steps.lines_at(Int.min_value()) is none
  expect steps.narrowest_for(Int.max_value()) == least
  expect steps.narrowest_for(Int.min_value()) is none
}

test "a long text has the plain version's count at every width" {
  var rng = random.new(each(0..4))
  words = List.filled_by(300, i => {
    after: Break = match rng.below(10) {
      0 => :no_break(3)
      1..=4 => :hyphen(u32(rng.below(9)))
      else => if i % 100 == 99 { :newline } else { :space(3) }
    }

    Word { width: u32(rng.below(20)), after }
  })

  steps = Steps.of(words)
  expect steps.large is not none
  for width in 0..=300 * 22 {
    expect steps.lines_at(width) == plain.count_lines(words, width)
  }
}

test "the largest words and the most extreme questions" {
  most = u32.max_value()
  steps = Steps.of(List.filled(3, Word { width: most, after: :space(most) }))
  expect steps.narrowest_for(1) == 5 * Int(most)
  expect steps.narrowest_for(Int.max_value()) == Int(most)
  expect steps.narrowest_for(Int.min_value()) is none
  expect steps.lines_at(Int.max_value()) == 1 and steps.lines_at(Int.min_value()) is none
}

test "a made-up text packs to the plain version's bytes, and loads with the same tables" (
  seed: Int,
) {
  var rng = random.new(seed)
  steps = Steps.of(made_up_text(rng.below(400), edit rng))
  expect steps.bytes == plain.bytes_of(steps.list())
  expect Steps.from_bytes(steps.bytes) == steps
}

test "numbers that are longer than they need to be load, and are saved short" {
  expect Steps.from_bytes([0x81, 0, 1, 0x85, 0x80, 0, 0x80, 0]) == Steps.from_bytes([1, 1, 5, 0])
  expect Steps.from_bytes([0x81, 0, 1, 0x85, 0x80, 0, 0x80, 0]).bytes == [1, 1, 5, 0]
}

test "loading undoes saving" (words: List<Word>) {
  for steps in [Steps.of(words), Steps.of(plain.shrunk(words))] {
    expect Steps.from_bytes(steps.bytes) == steps
  }
}

test "bytes that are cut short anywhere, or go on too long, are refused" (words: List<Word>) {
  bytes = Steps.of(words).bytes
  for size in 0..bytes.size { expect Steps.from_bytes(bytes[..size]) fails :truncated }
  expect Steps.from_bytes(bytes + [0]) fails :trailing_bytes(at) and at == bytes.size
}

test "bytes with a flipped bit can load as other steps" {
  words = [Word { width: 90, after: :space(3) }, Word { width: 40, after: :space(3) }]
  expect Steps.of(words).bytes == [1, 1, 133, 1, 84]
  expect Steps.from_bytes([1, 1, 129, 1, 84]).list()
    == [Step { width: 129, lines: 1 }, Step { width: 86, lines: 2 }]
}

test "a width can fall to zero, but not below it" {
  expect Steps.from_bytes([1, 1, 5, 8]).lines_at(0) == 2
  expect Steps.from_bytes([1, 1, 5, 10]) fails :out_of_range(3)
  expect Steps.from_bytes([1, 1, 0, 0]) fails :out_of_range(3)
}

test "numbers load up to what the largest text could have" {
  largest = Steps.from_bytes(encoded([1, 1, max_width, 2 * max_width - 1, max_words - 3]))
  expect largest.lines_at(0) == max_words and largest.narrowest_for(1) == max_width

  expect Steps.from_bytes(encoded([0, max_words + 1, 5])) fails :out_of_range(1)
  expect Steps.from_bytes(encoded([0, 1, max_width + 1])) fails :out_of_range(2)
  expect Steps.from_bytes(encoded([1, 1, 5, 1, max_words - 2])) fails :out_of_range(3)
  expect Steps.from_bytes(List.filled(11, u8(0xff))) fails :out_of_range(0)
}

test "whatever loads has falling steps, and answers by them" (first: Step, rest: List<u8>) {
  // Random bytes would seldom have the right count, so each count is tried.
  for count in 0..=rest.size {
    header = encoded([count, first.lines.floor_mod(9), first.width.floor_mod(99_999)])
    loaded = Steps.from_bytes(header + rest) catch _ { continue }
    steps = loaded.list()
    expect steps.size == count + 1
    for i, step in steps {
      expect step.width >= 0
      expect i == 0 or (step.width < steps[i - 1].width and step.lines > steps[i - 1].lines)
      expect loaded.lines_at(step.width) == step.lines
      expect loaded.narrowest_for(step.lines) == step.width
    }
  }
}

// The gains lie on each side of what's kept by lines, and go up to the most that can be loaded.
test "a few bytes that stand for many lines don't take memory for each" {
  gain = each(2, 20, 40, 1000, 100_000, 100_000_002, max_words - 100)
  step_count = each(2, 3, 40)
  least = each(0, small.limit)
  bytes = plain.bytes_of(List.filled_by(step_count, i => {
    Step { width: least + step_count - i, lines: 1 + i + if i > 0 { gain - 1 } else { 0 } }
  }))

  expect sim.bytes_allocated(() => _ = Steps.from_bytes(bytes)) <= 100 + 64 * bytes.size
}

test "eight bytes that stand for 100 million lines load in a few hundred" {
  bytes: List<u8> = [1, 1, 5, 1, 128, 194, 215, 47]
  expect sim.bytes_allocated(() => _ = Steps.from_bytes(bytes)) <= 300
  expect Steps.from_bytes(bytes).lines_at(4) == 100_000_003
}

test "bytes that announce more steps than they hold don't take memory for them" {
  bytes = encoded([each(1000, max_words), 1, 5, 0])
  load = sim.bytes_allocated(() => { expect Steps.from_bytes(bytes) fails :truncated })
  expect load <= 100 + 64 * bytes.size
}
