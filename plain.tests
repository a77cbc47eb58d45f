// The plain versions that the tests compare the package with. They're written from the spec, to be
// obvious and not quick, and must never share code with what they check.
//
// None calls the package, apart from `product_split`, which checks only a row's search and relies
// on each product's own boxes. The methods `product` and `tile` make the real thing to compare.

import leb128
import ./format { Step }
import ./grid { Span }
import ./product { Language, Product }
import ./row { Share, Split }
import ./steps { Steps }
import ./tile { Cause, Frame, Tile, TileLimit }
import ./tile_row { TileShare, TileSplit }
import ./words { Break, Word }

// ---- Texts

// Fills lines word by word and counts them, or returns none if something sticks out of the box.
pub fn count_lines(words: [Word], width: Int) -> Int? {
  if width < 0 { return none }

  var lines = 0, done = 0
  while done < words.size {
    done += try words_on_line(words[done..], width)
    lines += 1
  }

  lines
}

// Adds words until one doesn't fit, and then goes back to the last place where the line could end.
fn words_on_line(words: [Word], width: Int) -> Int? {
  var used = 0, taken: Int? = none
  for i, word in words {
    used += word.width
    if used > width { break }
    if i == words.size - 1 { return words.size }

    match word.after {
      :newline => return i + 1
      :no_break(space) => used += space
      :hyphen(hyphen) => if used + hyphen <= width { taken = i + 1 }
      :space(space) => {
        taken = i + 1
        used += space
      }
    }
  }

  taken
}

// Cuts a text after each newline.
pub fn paragraphs(words: [Word]) -> List<List<Word>> {
  var cut = List<List<Word>>(), first = 0
  for i, word in words {
    if word.after is :newline or i == words.size - 1 {
      cut.push(copy words[first..i + 1])
      first = i + 1
    }
  }

  cut
}

// Words of these widths, with a space of 1 between them.
pub fn spaced(widths: [u32]) -> List<Word> { widths.map(width => Word { width, after: :space(1) }) }

// Makes a generated text small enough to try at every width, and likely to have ties.
pub fn shrunk(words: [Word]) -> List<Word> {
  words.map(word => {
    after: Break = match word.after {
      :space(space) => :space(space % 3)
      :hyphen(hyphen) => :hyphen(hyphen % 4)
      :no_break(space) => :no_break(space % 3)
      :newline => :newline
    }

    Word { width: word.width % 8, after }
  })
}

// A width beyond which a shrunk text no longer changes.
pub fn settled_width(words: [Word]) -> Int { 10 * words.size + 1 }

// Wraps the text at each width in turn, and notes where the count changes.
pub fn steps_by_trying(words: [Word]) -> List<Step> {
  var steps = List<Step>()
  for width in reverse 0..settled_width(words) {
    lines = count_lines(words, width) else continue
    if count_lines(words, width - 1) != lines { steps.push(Step { width, lines }) }
  }

  steps
}

// Writes the format a number at a time.
pub fn bytes_of(steps: [Step]) -> List<u8> {
  var numbers: List<Int> = [steps.size - 1, steps[0].lines, steps[0].width]
  for i in 1..steps.size {
    gap = steps[i - 1].width - steps[i].width
    gain = steps[i].lines - steps[i - 1].lines
    numbers.push((gap - 1) * 2 + Int(gain > 1))
    if gain > 1 { numbers.push(gain - 2) }
  }

  encoded(numbers)
}

pub fn encoded(numbers: [Int]) -> List<u8> {
  var bytes = List<u8>()
  for number in numbers { leb128.put(edit bytes, u64(number)) }
  bytes
}

test "a space counts inside a line, but not at its end" {
  words = spaced([3, 4, 2])
  expect [3, 4, 6, 7, 10, 11].map(width => count_lines(words, width)) == [none, 3, 3, 2, 2, 1]
}

test "a hyphen counts at the end of a line, but not inside it" {
  words = [Word { width: 4, after: :hyphen(1) }, Word { width: 3, after: :newline }]
  expect [4, 5, 6, 7].map(width => count_lines(words, width)) == [none, 2, 2, 1]
}

test "a word fits whole even if its first part and a hyphen wouldn't" {
  words = [Word { width: 4, after: :hyphen(3) }, Word { width: 1, after: :newline }]
  expect count_lines(words, 4) is none and count_lines(words, 5) == 1
}

test "a line never ends at a no-break space" {
  words = [Word { width: 3, after: :no_break(1) }, Word { width: 1, after: :newline }]
  expect count_lines(words, 4) is none and count_lines(words, 5) == 1
}

test "a newline always ends a line, and the last one doesn't start another" {
  words = [Word { width: 3, after: :newline }, Word { width: 0, after: :newline }]
  expect count_lines(words, 100) == 2
}

test "an empty text has no lines" {
  expect count_lines([], 0) == 0 and count_lines([], -1) is none
}

// ---- Products

// A generated text is kept short, since the tests try it in every box.
pub type Words = List<Word> where it.size <= 6
pub type SmallLineHeight = u32 where 1 <= it <= 3

// The plain version of a product keeps its words, and wraps them for each question.
pub data PlainProduct { german: Words, french: Words, italian: Words, line_height: SmallLineHeight }

// No generated product needs a box that's wider or higher than this.
pub const ample_product_width = 60
pub const ample_product_height = 18

pub fn PlainProduct.words(self, language: Language) -> List<Word> {
  shrunk(match language {
    :german => @german
    :french => @french
    :italian => @italian
  })
}

pub fn PlainProduct.product(self) -> Product {
  Product {
    german: Steps.of(@words(:german)),
    french: Steps.of(@words(:french)),
    italian: Steps.of(@words(:italian)),
    line_height: @line_height,
  }
}

// The height of a text, as the plain version wraps it.
pub fn PlainProduct.height(self, language: Language, width: Int) -> Int? {
  (try count_lines(@words(language), width)) * @line_height
}

pub fn PlainProduct.holds(self, language: Language, width: Int, height: Int) -> Bool {
  @height(language, width) is some(needed) and needed <= height
}

pub fn PlainProduct.holds_all(self, width: Int, height: Int) -> Bool {
  Language.all.all(language => @holds(language, width, height))
}

pub fn PlainProduct.tallest(self, width: Int) -> Int? {
  var tallest = 0
  for language in Language.all { tallest = max(tallest, try @height(language, width)) }
  tallest
}

// The height of several products' texts, one above another.
pub fn stacked(blocks: [PlainProduct], language: Language, width: Int) -> Int? {
  if width < 0 { return none }

  var height = 0
  for block in blocks { height += try block.height(language, width) }
  height
}

// ---- Tiles

// The plain version wraps every block word by word, and finds a limit by trying each size in turn.
pub data PlainTile { blocks: List<PlainProduct>, frame: Frame }

// No made-up tile needs a box that's wider or higher than this.
pub const ample_tile_width = 45
pub const ample_tile_height = 45

pub fn PlainTile.tile(self) -> Tile { Tile(@blocks.map(sample => sample.product()), @frame) }

pub fn PlainTile.is_above_maximum(self, width: Int) -> Bool {
  @frame.max_width is some(most) and width > most
}

// One language's height, whatever the minimum and the maximum are.
pub fn PlainTile.height_in(self, language: Language, width: Int) -> Int? {
  @frame.fixed_height + try stacked(@blocks, language, width - 2 * @frame.padding)
}

// The tile's height, whatever the maximum is.
pub fn PlainTile.tallest(self, width: Int) -> TileLimit? {
  if width < @frame.min_width { return none }

  var tallest = TileLimit { cause: :frame, size: @frame.fixed_height }
  for language in Language.all {
    height = try @height_in(language, width)
    if height > tallest.size { tallest = TileLimit { cause: :text(language), size: height } }
  }

  tallest
}

// The narrowest box for a height, whatever the maximum is.
pub fn PlainTile.narrowest(self, height: Int) -> TileLimit? {
  for width in 0..=ample_tile_width {
    if @tallest(width) is some(tallest) and tallest.size <= height {
      return TileLimit { cause: @misfit(width - 1, height), size: width }
    }
  }

  none
}

pub fn PlainTile.least_width(self) -> TileLimit {
  @narrowest(ample_tile_height) else panic("that's ample")
}

// What doesn't fit a box that's too narrow.
fn PlainTile.misfit(self, width: Int, height: Int) -> Cause {
  if PlainTile { blocks: [], frame: @frame }.tallest(width) is none { return :frame }

  for language in Language.all {
    for i, sample in @blocks {
      if sample.height(language, width - 2 * @frame.padding) is none { return :word(language, i) }
    }

    if @height_in(language, width) is some(needed) and needed > height { return :text(language) }
  }

  panic("the box isn't too narrow")
}

// ---- Rows

// Tries every way to split the width, and returns the height of the lowest.
pub fn height_by_trying(heights: [List<Int?>], width: Int) -> Int? {
  if width < 0 { return none }
  if heights.size == 1 { return heights[0][width] }

  var found = List<Int>()
  for share in 0..=width {
    first = heights[0][share] else continue
    rest = height_by_trying(heights[1..], width - share) else continue
    found.push(max(first, rest))
  }

  found.min()
}

// Deals a unit at a time, first to last and round again, passing over those that are full.
pub fn deal(spare: Int, rooms: [Int]) -> List<Int> {
  var parts = List.filled(rooms.size, 0), left = spare, turn = 0
  while left > 0 {
    if parts[turn] < rooms[turn] {
      parts[turn] += 1
      left -= 1
    }

    turn = (turn + 1) % rooms.size
  }

  parts
}

// Halves its way to the least height, asking each product for its narrowest box.
pub fn product_split(products: [Product], width: Int) -> Split? {
  var low = 0, high = Int.max_value()
  _ = try needs_of(products, width, high)
  while low < high {
    middle = low + (high - low) / 2
    if needs_of(products, width, middle) is none { low = middle + 1 } else { high = middle }
  }

  needs = try needs_of(products, width, high)
  var spare = width - needs.sum(), shares = List<Share>()
  for i, product in products {
    extra = spare.ceil_div(products.size - i)
    spare -= extra
    tallest = product.lowest_box(needs[i] + extra) catch e { panic("{e}") }
    shares.push(Share { width: needs[i] + extra, tallest })
  }

  // How much wider each text's share would have to be in a lower row.
  var lacks = List<Int>()
  for i, product in products {
    for language in Language.all {
      lower =
        product.steps(language).list().last_where(step => step.lines * product.line_height < high)
      lacks.push(lower.map(step => step.width - shares[i].width) else Int.max_value())
    }
  }

  text = try lacks.find(try lacks.max())
  Split { height: high, shares, limiting: text / 3, language: Language.all[text % 3] }
}

fn needs_of(products: [Product], width: Int, height: Int) -> List<Int>? {
  var needs = List<Int>()
  for product in products {
    needs.push(product.narrowest_box(height).size catch _ { return none })
  }

  if needs.sum(need => i128(need)) <= i128(width) { needs } else { none }
}

// The split of tiles that has this height.
pub fn tile_split(row: [PlainTile], room: Int, height: Int) -> TileSplit? {
  needs = row.filter_map(tile => tile.narrowest(height)?.size)
  rooms = List.filled_by(row.size, i => Int(row[i].frame.max_width else u32(room)) - needs[i])
  var shares = List<TileShare>()
  for i, extra in deal(room - needs.sum(), rooms) {
    shares.push(TileShare {
      width: needs[i] + extra,
      tallest: try row[i].tallest(needs[i] + extra),
    })
  }

  if row.find_where(tile => tile.frame.fixed_height == height) is some(limiting) {
    return TileSplit { height, shares, limiting, cause: :frame }
  }

  naming_most_lacking(row, shares, height)
}

fn naming_most_lacking(row: [PlainTile], shares: [TileShare], height: Int) -> TileSplit? {
  var lacks = List<Int>()
  for i, tile in row {
    for language in Language.all { lacks.push(lack_of(tile, language, shares[i].width, height)) }
  }

  text = try lacks.find(try lacks.max())
  TileSplit { height, shares, limiting: text / 3, cause: :text(Language.all[text % 3]) }
}

// How much a share would have to grow for one language to be lower than this height.
fn lack_of(tile: PlainTile, language: Language, share: Int, height: Int) -> Int {
  for growth in 0..=ample_tile_width {
    if tile.is_above_maximum(share + growth) { break }
    if tile.height_in(language, share + growth) is some(lower) and lower < height { return growth }
  }

  Int.max_value()
}

// ---- Grids

// The split on a grid, given the one without.
pub fn split_on_grid(row: [PlainTile], split: TileSplit, gutter: Int, step: Int) -> TileSplit? {
  ends = List.filled_by(row.size, i => split.shares[..i + 1].sum(share => share.width) + i * gutter)
  placings = all_that_fit(row, 0, ends, split.height, gutter, step)
  off_grid = placings.map(placing => {
    lefts = List.filled_by(row.size, i => placing[..i].sum(share => share.width) + i * gutter)
    lefts.count(left => left % step != 0)
  })

  shares = placings[try off_grid.find(try off_grid.min())]
  if split.cause is :text(named) {
    height = try row[split.limiting].height_in(named, shares[split.limiting].width)
    if height < split.height { return naming_most_lacking(row, shares, split.height) }
  }

  TileSplit { ..split, shares }
}

// Lists every way to place the dividers, in order of preference. The first tile begins at `left`,
// and `ends` has each tile's right edge without a grid.
fn all_that_fit(
  row: [PlainTile],
  left: Int,
  ends: [Int],
  height: Int,
  gutter: Int,
  step: Int,
) -> List<List<TileShare>> {
  if row.is_empty() { return [List<TileShare>()] }

  divider = ends[0] + gutter
  near = List.filled_by(2 * step - 1, i => divider - step + 1 + i)
  lines = near.filter(at => at % step == 0).sorted_by(at => (at - divider).abs())
  places: List<Int> = if row.size == 1 { [divider] } else { lines + [divider] }
  var placings = List<List<TileShare>>()
  for next in places {
    width = next - gutter - left
    tallest = row[0].tallest(width) else continue
    if tallest.size > height or row[0].is_above_maximum(width) { continue }

    for rest in all_that_fit(row[1..], next, ends[1..], height, gutter, step) {
      placings.push([TileShare { width, tallest }] + rest)
    }
  }

  placings
}

// Every way to move the edges so that the tiles fit, in the order that the dividers prefer.
pub fn moves_that_fit(spans: [Span], step: Int) -> List<List<Int>> {
  var begun: List<List<Int>> = [[0]]
  for i, tile in spans {
    var places: List<Int> = [0]
    if spans.get(i + 1) is some(next) and next.left % step != 0 {
      near = List.filled_by(2 * step - 1, k => k - step + 1)
      lines = near.filter(move => (next.left + move) % step == 0)
      places = lines.sorted_by(move => move.abs()) + [0]
    }

    begun = begun.flat_map(moves => {
      allowed = places.filter(move => -tile.can_lose <= move - moves[i] <= tile.can_gain)
      allowed.map(move => moves + [move])
    })
  }

  begun
}
