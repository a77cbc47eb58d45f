import ./sample_tiles { cheese, limit, milk, photo }
import ./samples
import ./tile { Frame }

fn widths(split: TileSplit) -> List<Int> { split.shares.map(share => share.width) }

// A split with a gutter of 8, as its widths, its height, and the tile and cause that set that.
fn outline(tiles: [Tile], width: Int) -> (List<Int>, Int, Int, Cause) {
  split = TileSplit.best(tiles, width, 8)
  (widths(split), split.height, split.limiting, split.cause)
}

test "each tile gets its narrowest box, and spare width up to its maximum" {
  expect outline([cheese(), milk()], 171) == ([103, 60], 74, 0, :text(:french))
  expect outline([cheese(), milk()], 170) == ([93, 69], 78, 0, :text(:german))
  expect outline([cheese(), milk()], 210) == ([132, 70], 74, 0, :text(:french))
}

test "the odd unit goes to the first tile, so its twin lacks more" {
  expect outline([cheese(), milk(), cheese()], 321) == ([118, 70, 117], 74, 2, :text(:french))
}

test "a frame sets the row's height once the texts are no higher" {
  expect outline([cheese(), photo()], 141) == ([83, 50], 90, 1, :frame)
  expect TileSplit.best([cheese(), photo()], 141, 8).shares.map(share => share.tallest)
    == [limit(:text(:german), 78), limit(:frame, 90)]
  expect outline([cheese(), photo()], 140) == ([82, 50], 94, 0, :text(:french))
}

test "the first frame that's as high as the row is named, before any text that is" {
  picture = Tile([], Frame { fixed_height: 78, max_width: 0 })
  expect outline([cheese(), picture, picture], 99) == ([83, 0, 0], 78, 1, :frame)
}

test "a text that would have to pass its tile's maximum is one that no width makes lower" {
  expect outline([cheese(), cheese(max_width: 100)], 190) == ([91, 91], 78, 1, :text(:german))
  expect outline([cheese(), cheese(max_width: 103)], 190) == ([91, 91], 78, 0, :text(:german))
}

test "a row that's too narrow names each tile's least width" {
  expect outline([cheese(), milk()], 138) == ([70, 60], 94, 0, :text(:french))
  expect outline([cheese(), milk()], each(137, Int.min_value())) fails NoTileSplit.too_narrow(least)
    and least == [limit(:word(:french, 0), 70), limit(:frame, 60)]
}

test "a row that's too wide says how much its tiles and gutters can fill" {
  expect outline([milk(), milk()], 148).0 == [70, 70]
  expect outline([milk(), milk()], each(149, Int.max_value())) fails NoTileSplit.too_wide(148)
}

test "there's no gutter at the ends, or unless one is given" {
  expect outline([photo()], 50).0 == [50]
  expect widths(TileSplit.best([photo(), photo()], 100)) == [50, 50]
}

test "a refusal of a row says why" {
  expect TileSplit.best([], 100) fails e and e is :no_tiles and "{e}" == "the row has no tiles"
  expect TileSplit.best([cheese(), milk()], 0) fails e
    and "{e}"
      == "the row's tiles need widths of at least 70 (the French text of block 0), 60 (the frame)"
  expect TileSplit.best([milk()], 71) fails e
    and "{e}" == "the row's tiles and gutters can fill a width of at most 70"
}

test "the widest and highest tiles overflow nothing" {
  most = u32.max_value()
  huge = Tile(List.filled(4, samples.huge()), Frame { fixed_height: (1 << 31) - 1, padding: most })
  split = TileSplit.best(List.filled(3, huge), Int.max_value(), most)
  expect split.height == Int.max_value()
  expect widths(split).sum() == Int.max_value() - 2 * Int(most)

  // Two of these leave just under 2^31 for a gutter.
  widest = Tile([samples.widest()])
  expect TileSplit.best([widest, widest], Int.max_value(), (1 << 31) - 1).height == 1
  expect TileSplit.best([widest, widest], Int.max_value(), 1 << 31) fails :too_narrow(_)
  expect TileSplit.best(List.filled(each(3, 9), widest), Int.max_value()) fails :too_narrow(_)
}
