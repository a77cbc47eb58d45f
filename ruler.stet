// Fills lines at one width, in time that depends on the number of lines and not of words.
//
// The text is laid along a ruler as one long line, with a stop wherever a line may end. A line that
// starts at `start` then ends at the last stop up to `start + width`.

import ./words { Word, max_words }

// A line that ends here reaches to `end`, with its hyphen, and the next one begins at `next_start`.
type Stop { end: Int, next_start: Int }

pub type Ruler {
  // These are in order of `end`. The first stands for the start of the text.
  stops: List<Stop>,
  // The index of each paragraph's last stop.
  paragraph_ends: List<u32>,
  // The ruler is cut into cells of 2^cell_bits units. This has the number of stops before each.
  stops_before: List<u32>,
  cell_bits: Int,
}

// What filling gave at some width. It gives the same at every width in `from..=to`. There are no
// `lines` if something sticks out of the box.
pub data Filling { lines: Int?, from: Int, to: Int }

pub fn Ruler.new(words: [Word]) -> Ruler {
  require words.size <= max_words

  var stops = List<Stop>(), paragraph_ends = List<u32>()
  stops.reserve(words.size + 1)
  stops.push(Stop { end: 0, next_start: 0 })

  var position = 0, paragraph_start = 1
  for i, word in words {
    position += word.width
    after = if i == words.size - 1 { :newline } else { word.after }
    stop = match after {
      :space(space) => Stop { end: position, next_start: position + space }
      :hyphen(hyphen) => Stop { end: position + hyphen, next_start: position }
      :newline => Stop { end: position, next_start: position }
      :no_break(space) => {
        position += space
        continue
      }
    }

    // A hyphen can reach past a later stop. A line with room for it has room for that stop too, so
    // it's never used, and dropping it keeps the stops in order.
    while stops.size > paragraph_start and stops[stops.size - 1].end >= stop.end { _ = stops.pop() }
    stops.push(stop)
    position = stop.next_start
    if after is :newline {
      paragraph_ends.push(u32(stops.size - 1))
      paragraph_start = stops.size
    }
  }

  // There are two to four cells for each stop, so a cell seldom has more than one.
  cell_bits = u64(position / (4 * stops.size)).bit_width()
  var stops_before = List.filled((position >> cell_bits) + 2, u32(0))
  for stop in stops { stops_before[(stop.end >> cell_bits) + 1] += 1 }
  for cell in 1..stops_before.size { stops_before[cell] += stops_before[cell - 1] }

  Ruler { stops, paragraph_ends, stops_before, cell_bits }
}

pub fn Ruler.fill(self, width: Int) -> Filling {
  require width >= 0

  var lines = 0, from = 0, to = Int.max_value(), at = 0
  for last in @paragraph_ends {
    paragraph_end = @stops[last].end
    var start = @stops[at].next_start
    while paragraph_end - start > width {
      reached = @last_stop_up_to(start + width)
      if reached <= at {
        return Filling { lines: none, from: 0, to: min(to, @stops[at + 1].end - start - 1) }
      }

      lines += 1
      from = max(from, @stops[reached].end - start)
      to = min(to, @stops[reached + 1].end - start - 1)
      at = reached
      start = @stops[at].next_start
    }

    lines += 1
    from = max(from, paragraph_end - start)
    at = last
  }

  Filling { lines, from, to }
}

// There has to be a stop beyond the position.
inline fn Ruler.last_stop_up_to(self, position: Int) -> Int {
  cell = position >> @cell_bits
  var beyond = Int(@stops_before[cell])

  // Whether the cell's first stop is passed is a coin toss, so it's counted without a branch.
  beyond += Int(@stops[beyond].end <= position)
  if @stops[beyond].end <= position {
    beyond += @stops[beyond..@stops_before[cell + 1]].partition_point(stop => stop.end <= position)
  }

  beyond - 1
}
