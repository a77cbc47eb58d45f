// A product's whole tile: a stack of blocks, such as a title and a description, in a frame.
//
// Widths and heights are those of the tile, so they include its padding and its fixed height.

import ./product { Language, Limit, Product, largest }
import ./stack { Stack, words_width }

// The fixed height is for all that isn't text, such as a picture, a price and spacing. There's a
// padding on the left and another on the right, and the two widths include both.
pub data Frame {
  fixed_height: u32 = 0,
  padding: u32 = 0,
  min_width: u32 = 0,
  max_width: u32? = none,
}

// What sets one of a tile's sizes.
pub type Cause =
  // The tile would need that size without any text.
  | frame
  // This language's blocks need it together.
  | text(Language)
  // A word needs that width however high the tile is. This has its language, and the index of the
  // first block that needs so much.
  | word(Language, Int)

pub data TileLimit { cause: Cause, size: Int }

pub type TileFit =
  // The tile fits in all three languages. This has its height.
  | fits(TileLimit)
  // This has its height too.
  | too_low(TileLimit)
  // This has its least width.
  | too_narrow(TileLimit)
  // This has its maximum width.
  | too_wide(Int)

pub type NoTile =
  // This has the tile's least width, which is above its maximum.
  | too_narrow(TileLimit)
  // Its height could be more than an Int holds.
  | too_high

// A tile can't be that wide. These have its least width, and its maximum.
pub type WrongWidth = too_narrow(TileLimit) | too_wide(Int)

// No box of that height holds the tile, which needs at least this height.
pub data TileTooLow { cause: Cause, height: Int }

Cause is Shown {
  fn text(self) -> Text {
    match self {
      :frame => "the frame"
      :text(language) => "the {language.title} text"
      :word(language, block) => "the {language.title} text of block {block}"
    }
  }
}

NoTile is Shown {
  fn text(self) -> Text {
    match self {
      :too_narrow(least) => "{least.cause} needs a width of {least.size}, above the tile's maximum"
      :too_high => "the tile's height could overflow"
    }
  }
}

WrongWidth is Shown {
  fn text(self) -> Text {
    match self {
      :too_narrow(least) => "{least.cause} needs a width of at least {least.size}"
      :too_wide(most) => "the tile's maximum width is {most}"
    }
  }
}

TileTooLow is Shown {
  fn text(self) -> Text { "{@cause} needs a height of at least {@height}" }
}

pub type Tile {
  pub readonly blocks: List<Product>,
  pub readonly frame: Frame,
  narrowest: TileLimit,
  german: Stack,
  french: Stack,
  italian: Stack,
}

// Adds up the blocks' steps. Make the tile again when a block or its frame changes.
pub fn Tile.new(take blocks: List<Product>, frame: Frame = Frame {}) -> Tile fails NoTile {
  words = largest(
    words_width(blocks, :german),
    words_width(blocks, :french),
    words_width(blocks, :italian),
  )

  narrowest = width_limit(blocks, frame, words)
  if narrowest.size > frame.widest() { fail :too_narrow(narrowest) }

  german = Stack.of(blocks, :german, frame.fixed_height) else fail :too_high
  french = Stack.of(blocks, :french, frame.fixed_height) else fail :too_high
  italian = Stack.of(blocks, :italian, frame.fixed_height) else fail :too_high
  Tile { blocks, frame, narrowest, german, french, italian }
}

// Says whether a box holds the tile in all three languages, and what sets the limit.
pub fn Tile.fit(self, width: Int, height: Int) -> TileFit {
  if width < @narrowest.size { return :too_narrow(@narrowest) }
  if width > @frame.widest() { return :too_wide(@frame.widest()) }

  tallest = @tallest_at(width)
  if tallest.size <= height { :fits(tallest) } else { :too_low(tallest) }
}

// Returns the tile's height at this width.
pub fn Tile.lowest_box(self, width: Int) -> TileLimit fails WrongWidth {
  if width < @narrowest.size { fail :too_narrow(@narrowest) }
  if width > @frame.widest() { fail :too_wide(@frame.widest()) }
  @tallest_at(width)
}

// Returns the least width that holds the tile at this height.
pub fn Tile.narrowest_box(self, height: Int) -> TileLimit fails TileTooLow {
  text = @widest_text(height) else {
    least = @least_height()
    fail TileTooLow { cause: least.cause, height: least.size }
  }

  width_limit(@blocks, @frame, text)
}

// Returns the width below which no box holds the tile.
pub fn Tile.least_width(self) -> TileLimit { @narrowest }

// Returns the height below which no box holds the tile, which is its height at its maximum width.
pub fn Tile.least_height(self) -> TileLimit { @tallest_at(@frame.widest()) }

// The width has to be at least the tile's least.
internal fn Tile.tallest_at(self, width: Int) -> TileLimit {
  text_width = width - @frame.paddings()
  most = largest(
    @german.height_at(text_width) else panic("the least width has room for every word"),
    @french.height_at(text_width) else panic("the least width has room for every word"),
    @italian.height_at(text_width) else panic("the least width has room for every word"),
  )

  cause: Cause = if most.size == @frame.fixed_height { :frame } else { :text(most.language) }
  TileLimit { cause, size: most.size }
}

// This is `narrowest_box` without the cause.
internal inline fn Tile.width_for(self, height: Int) -> Int? {
  max((try @widest_text(height)).size + @frame.paddings(), @frame.narrowest())
}

// Returns the language that's furthest from fitting a box, and how much width it lacks. If no width
// up to the maximum will do, that's the largest Int.
internal fn Tile.shortfall(self, width: Int, height: Int) -> Limit {
  largest(
    @missing_width(@german, width, height),
    @missing_width(@french, width, height),
    @missing_width(@italian, width, height),
  )
}

inline fn Tile.missing_width(self, stack: Stack, width: Int, height: Int) -> Int {
  needed = @text_width(stack, height) else return Int.max_value()
  needed + @frame.paddings() - width
}

inline fn Tile.widest_text(self, height: Int) -> Limit? {
  largest(
    try @text_width(@german, height),
    try @text_width(@french, height),
    try @text_width(@italian, height),
  )
}

// Returns the width that one language needs between the paddings, or none if it's too high even at
// the maximum.
inline fn Tile.text_width(self, stack: Stack, height: Int) -> Int? {
  width = try stack.narrowest_for(height)
  if width + @frame.paddings() <= @frame.widest() { width } else { none }
}

// Returns a tile's width and what sets it, given the language whose text needs the most.
fn width_limit(blocks: [Product], frame: Frame, text: Limit) -> TileLimit {
  size = text.size + frame.paddings()
  if size <= frame.narrowest() { return TileLimit { cause: :frame, size: frame.narrowest() } }

  match blocks.find_where(block => block.steps(text.language).lines_at(text.size - 1) is none) {
    some(block) => TileLimit { cause: :word(text.language, block), size }
    none => TileLimit { cause: :text(text.language), size }
  }
}

inline fn Frame.paddings(self) -> Int { 2 * Int(@padding) }

inline fn Frame.narrowest(self) -> Int { max(Int(@min_width), @paddings()) }

// With no maximum, this is the largest Int.
internal inline fn Frame.widest(self) -> Int {
  if @max_width is some(most) { most } else { Int.max_value() }
}
