import random
import ./plain { ample_tile_height, ample_tile_width }
import ./samples { block, cheese, made_up_tile, milk, photo, tile_limit }

test "each language's blocks are added up before the tallest is chosen" {
  expect cheese().fit(90, 78) == :fits(tile_limit(:text(:german), 78))
  expect cheese().fit(90, 77) == :too_low(tile_limit(:text(:german), 78))
  expect cheese().french.height_at(80) == 74 and cheese().italian.height_at(80) == 74
}

test "a box that a word sticks out of names the word's block" {
  expect cheese().fit(69, 500) == :too_narrow(tile_limit(:word(:french, 0), 70))
}

test "the first language is named, and then its first block that needs so much" {
  blocks = [block(1, [8], [9], [9]), block(1, [9], [1], [1]), block(1, [9], [9], [1])]
  expect Tile(blocks).least_width() == tile_limit(:word(:german, 1), 9)
}

test "a frame allows only the widths from its minimum to its maximum" {
  expect milk().fit(59, 50) == :too_narrow(tile_limit(:frame, 60))
  expect milk().fit(70, 50) == :fits(tile_limit(:text(:german), 50))
  expect milk().fit(71, 50) == :too_wide(70)
  expect milk().fit(71, 0) == :too_wide(70)
}

test "the frame is named where the tile would need as much without any text" {
  expect cheese(min_width: 70).least_width() == tile_limit(:frame, 70)
  expect photo().lowest_box(50) == tile_limit(:frame, 90)

  blank = Tile([block(12, [], [], [])], Frame { padding: 4, min_width: 3 })
  expect blank.least_width() == tile_limit(:frame, 8)
    and blank.lowest_box(8) == tile_limit(:frame, 0)
}

test "different languages set the narrowest box at different heights" {
  expect cheese().narrowest_box(78) == tile_limit(:text(:french), 83)
  expect cheese().narrowest_box(74) == tile_limit(:text(:german), 103)
  expect cheese().narrowest_box(64) == tile_limit(:text(:french), 159)
  expect cheese().narrowest_box(63) fails TileTooLow { cause: :text(:german), height: 64 }
}

test "a narrowest box is never below the least width, and then names what sets that" {
  expect milk().narrowest_box(50) == tile_limit(:frame, 60)
  expect cheese().narrowest_box(Int.max_value()) == tile_limit(:word(:french, 0), 70)
}

test "a narrowest box can name a later block's word, and a refusal the first language" {
  tile = Tile([block(10, [20], [20], [20]), block(10, [20], [20], [50])], Frame { padding: 5 })
  expect tile.narrowest_box(20) == tile_limit(:word(:italian, 1), 60)
  expect tile.narrowest_box(19) fails TileTooLow { cause: :text(:german), height: 20 }
}

test "the least height is that at the maximum width" {
  expect cheese(max_width: 100).least_height() == tile_limit(:text(:german), 78)
  expect cheese(max_width: 100).narrowest_box(74) fails TileTooLow {
    cause: :text(:german),
    height: 78,
  }

  expect cheese(max_width: 103).narrowest_box(74) == tile_limit(:text(:german), 103)
  expect photo().narrowest_box(each(89, Int.min_value())) fails TileTooLow {
    cause: :frame,
    height: 90,
  }
}

test "a tile with nothing in it fits an empty box, and not a negative one" {
  expect Tile([]).fit(0, 0) == :fits(tile_limit(:frame, 0))
  expect Tile([]).fit(-1, 0) is :too_narrow(_) and Tile([]).fit(0, -1) is :too_low(_)
}

test "a tile whose least width is above its maximum can't be made" {
  expect cheese(max_width: 69) fails NoTile.too_narrow(least)
    and least == tile_limit(:word(:french, 0), 70)
  expect cheese(max_width: 70) succeeds
  expect Tile([], Frame { padding: 3, max_width: 5 }) fails :too_narrow(least)
    and least == tile_limit(:frame, 6)
}

// At its least width, this is as high as an Int can say.
fn highest(extra_height: u32 = 0) -> Tile {
  most = u32.max_value()
  frame = Frame { fixed_height: (1 << 31) - 1 + extra_height, padding: most, min_width: most }
  Tile(List.filled(4, samples.huge()), frame)
}

test "the largest sizes overflow nothing, and a tile that could be higher is refused" {
  paddings = 2 * Int(u32.max_value())
  expect highest().fit(Int.min_value(), Int.min_value())
    == :too_narrow(tile_limit(:frame, paddings))
  expect highest().lowest_box(paddings) == tile_limit(:text(:german), Int.max_value())
  expect highest().fit(Int.max_value(), Int.max_value()) is :fits(_)
  expect highest().narrowest_box(Int.max_value()) == tile_limit(:frame, paddings)
  expect highest(extra_height: 1) fails :too_high
}

test "a tile may have any number of blocks" {
  // Each of these wraps at a width of its own.
  tile = Tile(List.filled_by(10_000, i => block(1, [], [], [10_000, u32(i)])))
  expect tile.lowest_box(10_000) == tile_limit(:text(:italian), 20_000)
  expect tile.narrowest_box(15_000) == tile_limit(:text(:italian), 15_002)
}

test "a refusal says what needs how much" {
  expect cheese(max_width: 69) fails e
    and "{e}" == "the French text of block 0 needs a width of 70, above the tile's maximum"
  expect milk().lowest_box(59) fails e and "{e}" == "the frame needs a width of at least 60"
  expect milk().lowest_box(71) fails e and "{e}" == "the tile's maximum width is 70"
  expect milk().narrowest_box(49) fails e
    and "{e}" == "the German text needs a height of at least 50"
  expect "{NoTile.too_high}" == "the tile's height could overflow"
}

test "a tile fits the boxes that the plain version does, and names the same limits" (seed: Int) {
  var rng = random.new(seed)
  plain_tile = made_up_tile(edit rng)
  least = plain_tile.least_width()
  if plain_tile.is_above_maximum(least.size) {
    expect plain_tile.tile() fails :too_narrow(refused) and refused == least
    return
  }

  tile = plain_tile.tile()
  expect tile.least_width() == least
  for width in -1..=ample_tile_width {
    if plain_tile.is_above_maximum(width) {
      expect tile.fit(width, ample_tile_height) is :too_wide(most)
        and plain_tile.frame.max_width == u32(most)
      expect tile.lowest_box(width) fails :too_wide(most)
        and plain_tile.frame.max_width == u32(most)
    } else if plain_tile.tallest(width) is some(tallest) {
      expect tile.fit(width, tallest.size) == :fits(tallest)
      expect tile.fit(width, tallest.size - 1) == :too_low(tallest)
      expect tile.lowest_box(width) == tallest
    } else {
      expect tile.fit(width, ample_tile_height) == :too_narrow(least)
      expect tile.lowest_box(width) fails :too_narrow(refused) and refused == least
    }
  }
}

test "a tile has the plain version's narrowest box for each height" (seed: Int) {
  var rng = random.new(seed)
  plain_tile = made_up_tile(edit rng)
  if plain_tile.is_above_maximum(plain_tile.least_width().size) { return }

  tile = plain_tile.tile()
  least = tile.least_height()
  expect least == plain_tile.tallest(plain_tile.frame.max_width else ample_tile_width)
  for height in -1..=ample_tile_height {
    if plain_tile.narrowest(height) is some(box) and not plain_tile.is_above_maximum(box.size) {
      expect tile.narrowest_box(height) == box
    } else {
      expect tile.narrowest_box(height) fails e and tile_limit(e.cause, e.height) == least
    }
  }
}
