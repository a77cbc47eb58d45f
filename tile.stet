// A product's whole tile: a stack of blocks, such as a title and a description, in a frame.
//
// Widths and heights are those of the tile, so they include its padding and its fixed height.

part proofs/tile

import ./needs { no_width }
import ./product { Language, Limit, Product, largest }
import ./stack { Stack, could_overflow, holds_words, text_height, words_width }

// The fixed height is for all that isn't text, such as a picture, a price and spacing. There's a
// padding on the left and another on the right, and the two widths include both.
pub data Frame {
  fixed_height: u32 = 0,
  padding: u32 = 0,
  min_width: u32 = 0,
  max_width: u32? = none,
}

// What sets one of a tile's sizes.
pub type Cause =
  // The tile would need that size without any text.
  | frame
  // This language's blocks need it together.
  | text(Language)
  // A word needs that width however high the tile is. This has its language, and the index of the
  // first block that needs so much.
  | word(Language, Int)

pub data TileLimit { cause: Cause, size: Int }

pub type TileFit =
  // The tile fits in all three languages. This has its height.
  | fits(TileLimit)
  // This has its height too.
  | too_low(TileLimit)
  // This has its least width.
  | too_narrow(TileLimit)
  // This has its maximum width.
  | too_wide(Int)

pub type NoTile =
  // This has the tile's least width, which is above its maximum.
  | too_narrow(TileLimit)
  // Its height could be more than an Int holds.
  | too_high

// A tile can't be that wide. These have its least width, and its maximum.
pub type WrongWidth = too_narrow(TileLimit) | too_wide(Int)

// No box of that height holds the tile, which needs at least this height.
pub data TileTooLow { cause: Cause, height: Int }

Cause is Shown {
  fn text(self) -> Text {
    match self {
      :frame => "the frame"
      :text(language) => "the {language.title} text"
      :word(language, block) => "the {language.title} text of block {block}"
    }
  }
}

NoTile is Shown {
  fn text(self) -> Text {
    match self {
      :too_narrow(least) => "{least.cause} needs a width of {least.size}, above the tile's maximum"
      :too_high => "the tile's height could overflow"
    }
  }
}

WrongWidth is Shown {
  fn text(self) -> Text {
    match self {
      :too_narrow(least) => "{least.cause} needs a width of at least {least.size}"
      :too_wide(most) => "the tile's maximum width is {most}"
    }
  }
}

TileTooLow is Shown {
  fn text(self) -> Text { "{@cause} needs a height of at least {@height}" }
}

pub type Tile {
  pub readonly blocks: List<Product>,
  pub readonly frame: Frame,
  // The least width, and what sets it.
  least: TileLimit,
  german: Stack,
  french: Stack,
  italian: Stack,
}
  claim is_least_width(@blocks, @frame, @least) and @frame.allows(@least.size)
  claim @german.is_of(@blocks, :german, @frame.fixed_height)
  claim @french.is_of(@blocks, :french, @frame.fixed_height)
  claim @italian.is_of(@blocks, :italian, @frame.fixed_height)

// Adds up the blocks' steps. Make the tile again when a block or its frame changes.
pub fn Tile.new(take blocks: List<Product>, frame: Frame = Frame {}) -> Tile fails NoTile {
  claim never panics
  claim terminates
  claim if succeeds {
    identical(result.blocks, old blocks) and result.frame == frame
  }

  claim if fails :too_narrow(limit) {
    is_least_width(old blocks, frame, limit) and not frame.allows(limit.size)
  }

  claim if fails :too_high {
    any language: Language { could_overflow(old blocks, language, frame.fixed_height) }
  }

  // A tile that's too narrow is refused as that, even if it's too high as well.
  claim if fails :too_high {
    any width: Int {
      frame.allows(width) and holds_all_words(old blocks, frame, width)
    }
  }

  words = largest(
    words_width(blocks, :german),
    words_width(blocks, :french),
    words_width(blocks, :italian),
  )

  least = width_limit(blocks, frame, words)
  if least.size > frame.maximum() { fail :too_narrow(least) }

  prove frame.allows(least.size) and holds_all_words(blocks, frame, least.size)
  german = Stack.of(blocks, :german, frame.fixed_height) else fail :too_high
  french = Stack.of(blocks, :french, frame.fixed_height) else fail :too_high
  italian = Stack.of(blocks, :italian, frame.fixed_height) else fail :too_high
  Tile { blocks, frame, least, german, french, italian }
}

// Says whether a box holds the tile in all three languages, and what sets the limit.
pub fn Tile.fit(self, width: Int, height: Int) -> TileFit {
  claim never panics
  claim terminates
  claim (result is :fits(_)) == @holds_all(width, height)
  claim if result is :fits(limit) | :too_low(limit) { @is_tallest(limit, width) }
  claim if result is :too_narrow(limit) { limit == @least_width() and width < limit.size }
  claim if result is :too_wide(most) { @frame.is_maximum(most) and width > most }

  if width < @least.size { return :too_narrow(@least) }
  if width > @frame.maximum() { return :too_wide(@frame.maximum()) }

  tallest = @tallest_at(width)
  if tallest.size <= height { :fits(tallest) } else { :too_low(tallest) }
}

// Returns the tile's height at this width.
pub fn Tile.lowest_box(self, width: Int) -> TileLimit fails WrongWidth {
  claim never panics
  claim terminates
  claim if succeeds { @is_tallest(result, width) }
  claim if fails :too_narrow(limit) { limit == @least_width() and width < limit.size }
  claim if fails :too_wide(most) { @frame.is_maximum(most) and width > most }

  if width < @least.size { fail :too_narrow(@least) }
  if width > @frame.maximum() { fail :too_wide(@frame.maximum()) }
  @tallest_at(width)
}

// Returns the least width that holds the tile at this height.
pub fn Tile.narrowest_box(self, height: Int) -> TileLimit fails TileTooLow {
  claim never panics
  claim terminates
  claim if succeeds {
    @is_narrowest(result, height) and result.size == @need(height)
  }

  claim fails == (@need(height) == no_width())
  claim if fails e {
    TileLimit { cause: e.cause, size: e.height } == @least_height() and height < e.height
  }

  proof fits_from_need(self, @frame.maximum(), height)
  text = @narrowest_inside(height) else {
    least = @least_height()
    fail TileTooLow { cause: least.cause, height: least.size }
  }

  box = width_limit(@blocks, @frame, text)
  proof holds_meets_need(self, box.size - 1, height)
  box
}

// Returns the width below which no box holds the tile.
pub fn Tile.least_width(self) -> TileLimit {
  claim never panics
  claim terminates
  claim is_least_width(@blocks, @frame, result) and @frame.allows(result.size)

  @least
}

// Returns the height below which no box holds the tile, which is its height at its maximum width.
pub fn Tile.least_height(self) -> TileLimit {
  claim never panics
  claim terminates
  claim @is_tallest(result, @frame.maximum())

  @tallest_at(@frame.maximum())
}

internal fn Tile.tallest_at(self, width: Int) -> TileLimit {
  require @least_width().size <= width <= @frame.maximum()
  claim never panics
  claim @is_tallest(result, width)

  proof fits_from_least_width(self, width)
  text_width = width - @frame.paddings()
  most = largest(
    @german.height_at(text_width) else panic("the least width has room for every word"),
    @french.height_at(text_width) else panic("the least width has room for every word"),
    @italian.height_at(text_width) else panic("the least width has room for every word"),
  )

  cause: Cause = if most.size == @frame.fixed_height { :frame } else { :text(most.language) }
  TileLimit { cause, size: most.size }
}

// This is `narrowest_box` without the cause.
internal inline fn Tile.narrowest_width(self, height: Int) -> Int? {
  claim never panics
  claim (result else no_width()) == @need(height)

  max((try @narrowest_inside(height)).size + @frame.paddings(), @frame.width_without_text())
}

// Returns the language that's furthest from fitting a box, and how much width it lacks. If no width
// up to the maximum will do, that's the largest Int.
internal fn Tile.shortfall(self, width: Int, height: Int) -> Limit {
  require width >= 0
  claim never panics
  claim result.size == @lack(result.language, width, height)
  claim every language: Language {
    lack = @lack(language, width, height)
    if Int(language) < Int(result.language) { lack < result.size } else { lack <= result.size }
  }

  largest(
    @missing_width(@german, width, height),
    @missing_width(@french, width, height),
    @missing_width(@italian, width, height),
  )
}

inline fn Tile.missing_width(self, stack: Stack, width: Int, height: Int) -> Int {
  needed = @narrowest_inside_of(stack, height) else return Int.max_value()
  needed + @frame.paddings() - width
}

inline fn Tile.narrowest_inside(self, height: Int) -> Limit? {
  largest(
    try @narrowest_inside_of(@german, height),
    try @narrowest_inside_of(@french, height),
    try @narrowest_inside_of(@italian, height),
  )
}

// Returns the width that one language needs between the paddings, or none if it's too high even at
// the maximum.
inline fn Tile.narrowest_inside_of(self, stack: Stack, height: Int) -> Int? {
  width = try stack.narrowest_width(height)
  if width + @frame.paddings() <= @frame.maximum() { width } else { none }
}

// Returns a tile's width and what sets it, given the language whose text needs the most.
fn width_limit(blocks: [Product], frame: Frame, text: Limit) -> TileLimit {
  size = text.size + frame.paddings()
  if size <= frame.width_without_text() {
    return TileLimit { cause: :frame, size: frame.width_without_text() }
  }

  match blocks.find_where(block => block.steps(text.language).lines_at(text.size - 1) is none) {
    some(block) => TileLimit { cause: :word(text.language, block), size }
    none => TileLimit { cause: :text(text.language), size }
  }
}

inline fn Frame.paddings(self) -> Int { 2 * Int(@padding) }

inline fn Frame.width_without_text(self) -> Int { max(Int(@min_width), @paddings()) }

// With no maximum, this is the largest Int.
internal inline fn Frame.maximum(self) -> Int {
  claim if @max_width is some(most) { result == most } else { result == Int.max_value() }

  if @max_width is some(most) { most } else { Int.max_value() }
}

pub spec fn Frame.allows(self, width: Int) -> Bool {
  width >= @min_width and if @max_width is some(most) { width <= most }
}

spec fn Frame.is_maximum(self, width: Int) -> Bool { @max_width is some(most) and most == width }

// The width that a tile needs without any text. The code has its own, in `width_without_text`.
spec fn Frame.bare_width(self) -> Int { max(Int(@min_width), 2 * @padding) }

// Whether a box holds one language's blocks together with the frame, going by each block's steps.
pub spec fn Tile.holds(self, language: Language, width: Int, height: Int) -> Bool {
  inside = width - 2 * @frame.padding
  holds_words(@blocks, language, inside)
    and @frame.fixed_height + text_height(@blocks, language, inside) <= height
}

pub spec fn Tile.holds_all(self, width: Int, height: Int) -> Bool {
  @frame.allows(width)
    and @holds(:german, width, height)
    and @holds(:french, width, height)
    and @holds(:italian, width, height)
}

spec fn holds_all_words(blocks: [Product], frame: Frame, width: Int) -> Bool {
  inside = width - 2 * frame.padding
  holds_words(blocks, :german, inside)
    and holds_words(blocks, :french, inside)
    and holds_words(blocks, :italian, inside)
}

// Whether the limit's height is enough for the tile, and is either the frame's alone, or just
// enough for its language and for no earlier one.
pub spec fn Tile.is_tallest(self, limit: TileLimit, width: Int) -> Bool {
  @holds_all(width, limit.size) and match limit.cause {
    :frame => limit.size == @frame.fixed_height
    :text(named) =>
      limit.size > @frame.fixed_height and @is_first_misfit(named, width, limit.size - 1)
    :word(_, _) => false
  }
}

// Whether the limit's width is enough for the tile, and is either the frame's alone, or just enough
// for its language and for no earlier one. A block is named if a word of that language needs it.
spec fn Tile.is_narrowest(self, limit: TileLimit, height: Int) -> Bool {
  inside = limit.size - 1 - 2 * @frame.padding
  @holds_all(limit.size, height) and match limit.cause {
    :frame => limit.size == @frame.bare_width()
    :text(named) => limit.size > @frame.bare_width()
      and @is_first_misfit(named, limit.size - 1, height)
      and holds_words(@blocks, named, inside)
    :word(named, block) => limit.size > @frame.bare_width()
      and @is_first_misfit(named, limit.size - 1, height)
      and is_first_to_stick_out(@blocks, block, named, inside)
  }
}

// Whether the limit's width is enough for the minimum and the words, and is either the frame's
// alone, or just enough for a word of its language and for none of an earlier one.
spec fn is_least_width(blocks: [Product], frame: Frame, limit: TileLimit) -> Bool {
  inside = limit.size - 1 - 2 * frame.padding
  holds_all_words(blocks, frame, limit.size) and match limit.cause {
    :frame => limit.size == frame.bare_width()
    :text(_) => false
    :word(named, block) => limit.size > frame.bare_width()
      and is_first_to_stick_out(blocks, block, named, inside)
      and every language: Language {
        Int(language) >= Int(named) or holds_words(blocks, language, inside)
      }
  }
}

spec fn Tile.is_first_misfit(self, named: Language, width: Int, height: Int) -> Bool {
  not @holds(named, width, height) and every language: Language {
    Int(language) >= Int(named) or @holds(language, width, height)
  }
}

spec fn is_first_to_stick_out(blocks: [Product], at: Int, language: Language, width: Int) -> Bool {
  0 <= at < blocks.size
    and holds_words(blocks[..at], language, width)
    and blocks[at].steps(language).count(width) is none
}

// The tile's least width at this height, or `no_width()` if there's none up to its maximum.
pub spec fn Tile.need(self, height: Int) -> Int {
  max(
    max(@frame.bare_width(), @need_in(:german, height)),
    max(@need_in(:french, height), @need_in(:italian, height)),
  )
}

// The same for one language, whatever the minimum is.
pub spec fn Tile.need_in(self, language: Language, height: Int) -> Int {
  inside = match language {
    :german => @german.need(height)
    :french => @french.need(height)
    :italian => @italian.need(height)
  }

  need = inside + 2 * @frame.padding
  if need <= @frame.maximum() { need } else { no_width() }
}

// How much wider a box would have to be for one language, or the largest Int if no width up to the
// maximum will do.
pub spec fn Tile.lack(self, language: Language, width: Int, height: Int) -> Int {
  need = @need_in(language, height)
  if need == no_width() { Int.max_value() } else { need - width }
}
