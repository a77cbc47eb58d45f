// A product's three texts, which share one box.
//
// Widths and heights are those of the text alone, so the caller subtracts padding and pictures.

part proofs/product

import ./needs { no_width }
import ./packed { steps_in }
import ./small
import ./steps { Steps }
import ./words { max_width, max_words }

// If several languages set a limit together, the first of them in this order is named.
pub table Language | title: Str {
  german           | "German"
  french           | "French"
  italian          | "Italian"
}

pub type LineHeight = u32 where it >= 1

// With the default line height, a height is a number of lines.
pub data Product { german: Steps, french: Steps, italian: Steps, line_height: LineHeight = 1 }

// The language that needs the most width or height, and how much that is.
pub data Limit { language: Language, size: Int }

pub type Fit =
  // All three texts fit. This has the tallest, and its height.
  | fits(Limit)
  // A text has too many lines. This has the tallest, and its height.
  | too_low(Limit)
  // A word sticks out. This has the text that needs the widest box however high it is, and that
  // width.
  | too_narrow(Limit)

// No box of that width is high enough. The language needs at least this width.
pub data TooNarrow { language: Language, width: Int }

// No box of that height is wide enough. The language needs at least this height.
pub data TooLow { language: Language, height: Int }

TooNarrow is Shown {
  fn text(self) -> Text {
    "the {@language.title} text needs a width of at least {@width}"
  }
}

TooLow is Shown {
  fn text(self) -> Text {
    "the {@language.title} text needs a height of at least {@height}"
  }
}

pub fn Product.steps(self, language: Language) -> read Steps {
  match language {
    :german => @german
    :french => @french
    :italian => @italian
  }
}

// Says whether a box holds all three texts, and which one sets the limit.
pub inline fn Product.fit(self, width: Int, height: Int) -> Fit {
  claim never panics
  claim terminates
  claim (result is :fits(_)) == @holds_all(width, height)
  claim if result is :fits(limit) | :too_low(limit) { @is_tallest(limit, width) }
  claim if result is :too_narrow(limit) {
    @is_narrowest(limit, Int.max_value())
      and any language: Language { @steps(language).lines_at(width) is none }
  }

  // Whatever is said to be too low does overflow, in the language that's named.
  claim if result is :too_low(limit) { not @holds(limit.language, width, height) }

  tallest = @tallest_at(width) else return :too_narrow(@least_width())
  if tallest.size <= height { :fits(tallest) } else { :too_low(tallest) }
}

// Returns the least height that holds all three texts at this width.
pub inline fn Product.lowest_box(self, width: Int) -> Limit fails TooNarrow {
  claim never panics
  claim terminates
  claim fails == any language: Language { @steps(language).lines_at(width) is none }
  claim if succeeds { @is_tallest(result, width) }
  claim if fails e {
    @is_narrowest(Limit { language: e.language, size: e.width }, Int.max_value())
  }

  @tallest_at(width) else {
    least = @least_width()
    fail TooNarrow { language: least.language, width: least.size }
  }
}

// Returns the least width that holds all three texts at this height.
pub inline fn Product.narrowest_box(self, height: Int) -> Limit fails TooLow {
  claim never panics
  claim terminates
  claim fails == any language: Language { @need_in(language, height) == no_width() }
  claim if succeeds { @is_narrowest(result, height) }
  claim if fails e {
    @is_tallest(Limit { language: e.language, size: e.height }, Int.max_value())
  }

  @narrowest_at(height) else {
    least = @least_height()
    fail TooLow { language: least.language, height: least.size }
  }
}

// Returns the width below which no box holds all three texts.
pub fn Product.least_width(self) -> Limit {
  claim never panics
  claim terminates
  claim @is_narrowest(result, Int.max_value())

  @narrowest_at(Int.max_value()) else panic("every text fits some box that's high enough")
}

// Returns the height below which no box holds all three texts.
pub fn Product.least_height(self) -> Limit {
  claim never panics
  claim terminates
  claim @is_tallest(result, Int.max_value())

  most = largest(@german.fewest_lines(), @french.fewest_lines(), @italian.fewest_lines())
  Limit { ..most, size: most.size * @line_height }
}

// Where the small tables have the answer, the three languages are looked up together.
internal inline fn Product.tallest_at(self, width: Int) -> Limit? {
  claim result == @tallest_of_each(width)

  if 0 <= width < small.limit {
    box = small.entry(width)
    lines = small.lines_at(box, k => @entry_for_lines(k))
    if 0 < lines < small.size {
      proof {
        steps.count_meets_table(@german, width, lines)
        steps.count_meets_table(@french, width, lines)
        steps.count_meets_table(@italian, width, lines)
      }

      language: Language = if @german.table[lines - 1] > box {
        :german
      } else if @french.table[lines - 1] > box {
        :french
      } else {
        :italian
      }

      return Limit { language, size: lines * @line_height }
    }
  }

  @tallest_of_each(width)
}

// This and `narrowest_of_each_for_lines` are seldom called, and `simd` keeps them from being
// inlined.
simd fn Product.tallest_of_each(self, width: Int) -> Limit? {
  most =
    largest(try @german.lines_at(width), try @french.lines_at(width), try @italian.lines_at(width))

  Limit { ..most, size: most.size * @line_height }
}

inline fn Product.narrowest_at(self, height: Int) -> Limit? {
  if height < 0 { none } else { @narrowest_for_lines(height / @line_height) }
}

inline fn Product.narrowest_for_lines(self, lines: Int) -> Limit? {
  claim result == @narrowest_of_each_for_lines(lines)

  if 0 <= lines < small.size {
    most = largest(@german.table[lines], @french.table[lines], @italian.table[lines])
    if most.size != small.beyond { return Limit { ..most, size: small.width(i16(most.size)) } }
  }

  @narrowest_of_each_for_lines(lines)
}

// This is `narrowest_for_lines` without the language.
internal inline fn Product.narrowest_width_for_lines(self, lines: Int) -> Int? {
  claim (result else no_width()) == @need_for_lines(lines)

  if 0 <= lines < small.size and @entry_for_lines(lines) != small.beyond {
    return small.width(@entry_for_lines(lines))
  }

  @narrowest_of_each_for_lines(lines)?.size
}

// The same from the small tables alone, with their limit in place of any wider width or none.
internal inline fn Product.small_narrowest_for_lines(self, lines: Int) -> Int {
  proved require 0 <= lines < small.size
  claim result == min(@need_for_lines(lines), small.limit)

  small.width(@entry_for_lines(lines))
}

simd fn Product.narrowest_of_each_for_lines(self, lines: Int) -> Limit? {
  largest(
    try @german.narrowest_for(lines),
    try @french.narrowest_for(lines),
    try @italian.narrowest_for(lines),
  )
}

// Returns the text that's furthest from fitting a box, and how much width it lacks. If no width
// will do, that's the largest Int.
internal inline fn Product.shortfall(self, width: Int, height: Int) -> Limit {
  proved require width >= 0
  claim never panics
  claim result.size == @lack(result.language, width, height)
  claim every language: Language {
    lack = @lack(language, width, height)
    if Int(language) < Int(result.language) { lack < result.size } else { lack <= result.size }
  }

  lines = height.floor_div(@line_height)
  largest(
    missing_width(@german, width, lines),
    missing_width(@french, width, lines),
    missing_width(@italian, width, lines),
  )
}

inline fn missing_width(text: Steps, width: Int, lines: Int) -> Int {
  proof needs.between_ends(steps_in(text.bytes), lines)
  needed = text.narrowest_for(lines) else return Int.max_value()
  needed - width
}

// The small tables' entry for all three texts together.
inline fn Product.entry_for_lines(self, lines: Int) -> i16 {
  max(max(@german.table[lines], @french.table[lines]), @italian.table[lines])
}

internal inline fn largest(german: Int, french: Int, italian: Int) -> Limit {
  var limit = Limit { language: :german, size: german }
  if french > limit.size { limit = Limit { language: :french, size: french } }
  if italian > limit.size { limit = Limit { language: :italian, size: italian } }
  limit
}

// Whether a box holds one language's text, going by that text's steps.
pub spec fn Product.holds(self, language: Language, width: Int, height: Int) -> Bool {
  @steps(language).lines_at(width) is some(lines) and lines * @line_height <= height
}

pub spec fn Product.holds_all(self, width: Int, height: Int) -> Bool {
  @holds(:german, width, height)
    and @holds(:french, width, height)
    and @holds(:italian, width, height)
}

// The least width for all three texts at this height, or `no_width()` if there's none.
pub spec fn Product.need(self, height: Int) -> Int {
  @need_for_lines(height.floor_div(@line_height))
}

pub spec fn Product.need_for_lines(self, lines: Int) -> Int {
  max(
    max(@german.need_for_lines(lines), @french.need_for_lines(lines)),
    @italian.need_for_lines(lines),
  )
}

// The least width for one language at this height.
pub spec fn Product.need_in(self, language: Language, height: Int) -> Int {
  @steps(language).need_for_lines(height.floor_div(@line_height))
}

// How much wider a box would have to be for one text, or the largest Int if no width will do.
pub spec fn Product.lack(self, language: Language, width: Int, height: Int) -> Int {
  need = @need_in(language, height)
  if need == no_width() { Int.max_value() } else { need - width }
}

// Whether, of a row of `count` products or tiles, this text lacks the most width, and is the first
// that does.
pub spec fn lacks_most(
  count: Int,
  at: Int,
  named: Language,
  lack_of: fn(Int, Language) -> Int,
) -> Bool {
  0 <= at < count and every i in 0..count {
    every language: Language {
      most = lack_of(at, named)
      lack = lack_of(i, language)
      if i < at or (i == at and Int(language) < Int(named)) { lack < most } else { lack <= most }
    }
  }
}

// Whether the limit's height is enough for all three texts, and just enough for its own and for no
// earlier language's.
pub spec fn Product.is_tallest(self, limit: Limit, width: Int) -> Bool {
  @holds_all(width, limit.size)
    and not @holds(limit.language, width, limit.size - 1)
    and every language: Language {
      Int(language) >= Int(limit.language) or @holds(language, width, limit.size - 1)
    }
}

// Whether the limit's width is what its own text needs, no text needs more, and each earlier
// language needs less.
pub spec fn Product.is_narrowest(self, limit: Limit, height: Int) -> Bool {
  @need_in(limit.language, height) == limit.size and every language: Language {
    need = @need_in(language, height)
    need <= limit.size and (Int(language) >= Int(limit.language) or need < limit.size)
  }
}
