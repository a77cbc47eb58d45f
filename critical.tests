import random
import ./plain
import ./samples { made_up_text }
import ./format { Step }
import ./steps { Steps }
import ./words { Break }

fn find_steps(words: [Word]) -> List<Step> { Steps.of(words).list() }

fn pairs(words: [Word]) -> List<(Int, Int)> {
  find_steps(words).map(step => (step.width, step.lines))
}

test "steps worked by hand" {
  expect pairs(plain.spaced([3, 4, 2])) == [(11, 1), (7, 2), (4, 3)]
  expect pairs(plain.spaced([5])) == [(5, 1)]
  expect pairs(plain.spaced([0])) == [(0, 1)]
  expect pairs([]) == [(0, 0)]
}

test "a text can lose several lines at one width" {
  expect pairs(plain.spaced([2, 2, 2, 2, 2, 2])) == [(17, 1), (8, 2), (5, 3), (2, 6)]
}

test "the steps are where the plain count changes" (generated: List<Word>) {
  words = plain.shrunk(generated)
  expect find_steps(words) == plain.steps_by_trying(words)
}

test "the steps are right for every text of three words from a small set" {
  breaks: List<Break> = [:space(0), :space(2), :hyphen(1), :hyphen(3), :no_break(1), :newline]
  var choices = List<Word>()
  for width in [u32(0), 1, 4] {
    for after in breaks { choices.push(Word { width, after }) }
  }

  for first in choices {
    for second in choices {
      for third in choices {
        expect find_steps([first, second, third]) == plain.steps_by_trying([first, second, third])
      }
    }
  }
}

// The count never rises with the width, so it's right everywhere if it is on each side of each
// step.
fn has_the_plain_steps(words: [Word]) -> Bool {
  var wider = Int.max_value()
  for step in find_steps(words) {
    if step.width > wider or plain.count_lines(words, wider) != step.lines { return false }
    if plain.count_lines(words, step.width) != step.lines { return false }
    wider = step.width - 1
    if plain.count_lines(words, wider) == step.lines { return false }
  }

  plain.count_lines(words, wider) is none
}

test "with words of any width, no step is misplaced or missed" (words: List<Word>) {
  expect has_the_plain_steps(words)
}

test "made-up texts have the plain version's steps" (seed: Int) {
  var rng = random.new(seed)
  expect has_the_plain_steps(made_up_text(rng.below(130), edit rng))
}

test "texts of every length up to 200 have the plain version's steps" {
  var rng = random.new(each(0..4))
  for size in 0..=200 { expect has_the_plain_steps(made_up_text(size, edit rng)) }
}

test "small print has the plain version's steps, whether it's swept or searched" {
  var rng = random.new(1)
  size = each(300, 1000, 1100)
  spread = each(1, 2001)
  words = List.filled_by(size, i => {
    after: Break = if rng.below(2) == 0 { :hyphen(300) } else { :space(250) }
    Word { width: u32(700 + rng.below(spread)), after: if i == 40 { :newline } else { after } }
  })

  expect has_the_plain_steps(words)
}
