import ./plain
import ./steps { Step, Steps }
import ./words { Break }

// Wraps the text at each width in turn, and notes where the count changes.
fn steps_by_trying(words: [Word]) -> List<Step> {
  var steps = List<Step>()
  for width in reverse 0..plain.ample_width(words) {
    lines = plain.count_lines(words, width) else continue
    if plain.count_lines(words, width - 1) != lines { steps.push(Step { width, lines }) }
  }

  steps
}

fn find_steps(words: [Word]) -> List<Step> { Steps.of(words).list() }

fn pairs(words: [Word]) -> List<(Int, Int)> {
  find_steps(words).map(step => (step.width, step.lines))
}

test "steps worked by hand" {
  expect pairs(plain.spaced([3, 4, 2])) == [(11, 1), (7, 2), (4, 3)]
  expect pairs(plain.spaced([5])) == [(5, 1)]
  expect pairs(plain.spaced([0])) == [(0, 1)]
  expect pairs([]) == [(0, 0)]
}

test "a text can lose several lines at one width" {
  expect pairs(plain.spaced([2, 2, 2, 2, 2, 2])) == [(17, 1), (8, 2), (5, 3), (2, 6)]
}

test "the steps are where the plain count changes" (generated: List<Word>) {
  words = plain.shrunk(generated)
  expect find_steps(words) == steps_by_trying(words)
}

test "the steps are right for every text of three words from a small set" {
  breaks: List<Break> = [:space(0), :space(2), :hyphen(1), :hyphen(3), :no_break(1), :newline]
  var choices = List<Word>()
  for width in [u32(0), 1, 4] {
    for after in breaks { choices.push(Word { width, after }) }
  }

  for first in choices {
    for second in choices {
      for third in choices {
        expect find_steps([first, second, third]) == steps_by_trying([first, second, third])
      }
    }
  }
}

test "with words of any width, no step is misplaced or missed" (words: List<Word>) {
  var wider = Int.max_value()
  for step in find_steps(words) {
    expect step.width <= wider
    expect plain.count_lines(words, wider) == step.lines
    expect plain.count_lines(words, step.width) == step.lines
    wider = step.width - 1
    expect plain.count_lines(words, wider) != step.lines
  }

  expect plain.count_lines(words, wider) is none
}
