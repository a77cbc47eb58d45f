import random
import ./plain
import ./row { Split }
import ./samples { cheese, made_up_tiles, milk, outline, photo, tile_limit, tile_widths }
import ./tile { Frame }

test "each tile gets its narrowest box, and spare width up to its maximum" {
  expect outline([cheese(), milk()], 171) == ([103, 60], 74, 0, :text(:french))
  expect outline([cheese(), milk()], 170) == ([93, 69], 78, 0, :text(:german))
  expect outline([cheese(), milk()], 210) == ([132, 70], 74, 0, :text(:french))
}

test "the odd unit goes to the first tile, so its twin lacks more" {
  expect outline([cheese(), milk(), cheese()], 321) == ([118, 70, 117], 74, 2, :text(:french))
}

test "a frame sets the row's height once the texts are no higher" {
  expect outline([cheese(), photo()], 141) == ([83, 50], 90, 1, :frame)
  expect TileSplit.best([cheese(), photo()], 141, 8).shares.map(share => share.tallest)
    == [tile_limit(:text(:german), 78), tile_limit(:frame, 90)]
  expect outline([cheese(), photo()], 140) == ([82, 50], 94, 0, :text(:french))
}

test "the first frame that's as high as the row is named, before any text that is" {
  picture = Tile([], Frame { fixed_height: 78, max_width: 0 })
  expect outline([cheese(), picture, picture], 99) == ([83, 0, 0], 78, 1, :frame)
}

test "a text that would have to pass its tile's maximum is one that no width makes lower" {
  expect outline([cheese(), cheese(max_width: 100)], 190) == ([91, 91], 78, 1, :text(:german))
  expect outline([cheese(), cheese(max_width: 103)], 190) == ([91, 91], 78, 0, :text(:german))
}

test "a row that's too narrow names each tile's least width" {
  expect outline([cheese(), milk()], 138) == ([70, 60], 94, 0, :text(:french))
  expect outline([cheese(), milk()], each(137, Int.min_value())) fails NoTileSplit.too_narrow(least)
    and least == [tile_limit(:word(:french, 0), 70), tile_limit(:frame, 60)]
}

test "a row that's too wide says how much its tiles and gutters can fill" {
  expect outline([milk(), milk()], 148).0 == [70, 70]
  expect outline([milk(), milk()], each(149, Int.max_value())) fails NoTileSplit.too_wide(148)
}

test "there's no gutter at the ends, or unless one is given" {
  expect outline([photo()], 50).0 == [50]
  expect tile_widths(TileSplit.best([photo(), photo()], 100)) == [50, 50]
}

test "a refusal of a row says why" {
  expect TileSplit.best([], 100) fails e and e is :no_tiles and "{e}" == "the row has no tiles"
  expect TileSplit.best([cheese(), milk()], 0) fails e
    and "{e}"
      == "the row's tiles need widths of at least 70 (the French text of block 0), 60 (the frame)"
  expect TileSplit.best([milk()], 71) fails e
    and "{e}" == "the row's tiles and gutters can fill a width of at most 70"
}

test "the widest and highest tiles overflow nothing" {
  most = u32.max_value()
  huge = Tile(List.filled(4, samples.huge()), Frame { fixed_height: (1 << 31) - 1, padding: most })
  split = TileSplit.best(List.filled(3, huge), Int.max_value(), most)
  expect split.height == Int.max_value()
  expect tile_widths(split).sum() == Int.max_value() - 2 * Int(most)

  // Two of these leave just under 2^31 for a gutter.
  widest = Tile([samples.widest()])
  expect TileSplit.best([widest, widest], Int.max_value(), (1 << 31) - 1).height == 1
  expect TileSplit.best([widest, widest], Int.max_value(), 1 << 31) fails :too_narrow(_)
  expect TileSplit.best(List.filled(each(3, 9), widest), Int.max_value()) fails :too_narrow(_)
}

test "no other split is lower, and the plain version gives the same shares and names" (seed: Int) {
  var rng = random.new(seed)
  gutter = u32(rng.below(3))
  size = 1 + rng.below(3)
  row = made_up_tiles(size, edit rng)
  tiles = row.map(tile => tile.tile())
  least = row.map(tile => tile.least_width())
  heights = row.map(tile => {
    List.filled_by(61, width => if tile.is_above_maximum(width) {
      none
    } else {
      tile.tallest(width)?.size
    })
  })

  gutters = gutter * (size - 1)
  for room in -1..=60 {
    if plain.height_by_trying(heights, room) is some(height) {
      expect TileSplit.best(tiles, room + gutters, gutter) == plain.tile_split(row, room, height)
    } else if room < least.sum(each => each.size) {
      expect TileSplit.best(tiles, room + gutters, gutter) fails :too_narrow(limits)
        and limits == least
    } else {
      expect TileSplit.best(tiles, room + gutters, gutter) fails :too_wide(most)
        and most == gutters + row.filter_map(tile => tile.frame.max_width).sum(each => Int(each))
    }
  }
}

test "bare tiles of one block are split as their products are" (seed: Int) {
  var rng = random.new(seed)
  products = samples.made_up_products(edit rng)
  tiles = products.map(product => Tile([product]))
  least = products.sum(product => product.least_width().size)
  expect TileSplit.best(tiles, least - 1) fails :too_narrow(_)
  for width in [least, least + 1, 2 * least, 9 * least, Int.max_value()] {
    (split, expected) = (TileSplit.best(tiles, width), Split.best(products, width))
    expect split.height == expected.height
    expect split.shares.map(share => (share.width, share.tallest.size))
      == expected.shares.map(share => (share.width, share.tallest.size))
    if split.height > 0 {
      expect split.limiting == expected.limiting and split.cause == :text(expected.language)
    }
  }
}
