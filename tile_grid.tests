import random
import ./plain
import ./samples { cheese, made_up_tiles, milk, outline, photo, poster, tile_limit, tile_widths }
import ./tile { Frame, TileLimit }
import ./tile_row { NoTileSplit }

// Each share's height and what sets it, with a gutter of 8.
fn heights_of(tiles: [Tile], width: Int, step: u32) -> List<TileLimit> {
  TileSplit.best(tiles, width, 8, step).shares.map(share => share.tallest)
}

test "a divider goes to the nearest grid line, and a step of 0 or 1 changes nothing" {
  twins = [cheese(), cheese()]
  expect TileSplit.best(twins, 230, 8, each(0, 1)) == TileSplit.best(twins, 230, 8)
  expect outline(twins, 230) == ([111, 111], 74, 0, :text(:french))
  expect outline(twins, 230, step: 10) == ([112, 110], 74, 0, :text(:french))
  expect outline(twins, 230, step: 25) == ([117, 105], 74, 0, :text(:french))
}

test "with no gutter, a divider is where its two tiles meet" {
  (step, expected) = each((u32(0), [115, 115]), (u32(10), [110, 120]), (u32(12), [120, 110]))
  split = TileSplit.best([cheese(), cheese()], 230, grid_step: step)
  expect tile_widths(split) == expected
  expect split is TileSplit { height: 74, limiting: 0, cause: :text(:french), .. }
}

test "a step may be wider than the row, whose left edge is a line" {
  expect outline([cheese(), cheese()], 230, step: 1000).0 == [111, 111]
  expect tile_widths(TileSplit.best([Tile([]), Tile([])], 100, grid_step: 1000)) == [0, 100]
}

test "a divider that's halfway goes left, and one that's on a line stays" {
  expect outline([cheese(), cheese()], 242, step: 10).0 == [112, 122]
  expect outline([cheese(), cheese()], 232, step: 10).0 == [112, 112]
}

test "a grid names the same text, even if another now lacks more" {
  expect outline([cheese(), milk(), cheese()], 321, step: 25)
    == ([117, 67, 121], 74, 2, :text(:french))
}

test "a share has its height at its new width, and a frame is still named" {
  row = [cheese(), poster()]
  expect outline(row, 177) == ([101, 68], 90, 1, :frame)
  expect heights_of(row, 177, 0) == [tile_limit(:text(:german), 78), tile_limit(:frame, 90)]
  expect outline(row, 177, step: 16) == ([104, 65], 90, 1, :frame)
  expect heights_of(row, 177, 16) == [tile_limit(:text(:french), 74), tile_limit(:frame, 90)]
}

test "if a grid makes the named text lower than the row, another is named" {
  twins = [cheese(), cheese()]
  expect outline(twins, 322) == ([157, 157], 74, 0, :text(:french))
  expect outline(twins, 322, step: 12) == ([160, 154], 74, 1, :text(:french))
  expect heights_of(twins, 322, 12)
    == [tile_limit(:text(:german), 64), tile_limit(:text(:french), 74)]
}

test "a grid leaves a row's ends and its refusals as they are" {
  expect outline([cheese()], 97, step: 10).0 == [97]
  expect outline([cheese(), milk()], 137, step: 10) fails NoTileSplit.too_narrow(least)
    and least == [tile_limit(:word(:french, 0), 70), tile_limit(:frame, 60)]
  expect outline([milk(), milk()], 149, step: 10) fails NoTileSplit.too_wide(148)
  expect outline([], 100, step: 10) fails NoTileSplit.no_tiles
}

test "a grid never makes a row higher" {
  // A Cheese needs 103 to be 74 high, and the nearest line would leave the first with 102.
  expect outline([cheese(), cheese()], 214, step: 10) == ([103, 103], 74, 0, :text(:french))
  expect dividers([cheese(), cheese()], 214, step: 10) == [111]
  expect outline([cheese(), cheese()], 222, step: 10) == ([107, 107], 74, 0, :text(:french))
  expect outline([cheese(), cheese()], 223, step: 22) == ([108, 107], 74, 1, :text(:french))
  expect outline([cheese(), cheese()], 229, step: 18) == ([118, 103], 74, 1, :text(:french))
}

test "a grid never takes a tile below its least width or above its maximum" {
  expect outline([cheese(), milk()], 138, step: 25).0 == [70, 60]
  expect outline([milk(), cheese()], 210, step: 10).0 == [62, 140]
  expect outline([milk(), milk()], 148, step: 10).0 == [70, 70]
}

// Each divider's position, with a gutter of 8.
fn dividers(tiles: [Tile], width: Int, step: u32 = 0) -> List<Int> {
  shares = outline(tiles, width, step).0
  List.filled_by(tiles.size - 1, i => shares[..i + 1].sum() + 8 * (i + 1))
}

test "a divider gives up its nearest line, if that lets the next one onto the grid" {
  row = [cheese(), milk(), milk()]
  expect dividers(row, 267) == [121, 198]
  expect outline(row, 267) == ([113, 69, 69], 74, 0, :text(:french))
  expect dividers(row, 267, step: 10) == [130, 200]
  expect outline(row, 267, step: 10) == ([122, 62, 67], 74, 0, :text(:french))
  expect dividers(row, 267, step: 12) == [132, 204]
  expect outline(row, 267, step: 12) == ([124, 64, 63], 74, 0, :text(:french))
}

test "as many dividers as can be are on the grid, though one can't be" {
  row = [cheese(), milk(), milk(), milk()]
  expect dividers(row, 344) == [121, 198, 275]
  expect dividers(row, 344, step: 10) == [130, 200, 275]
  expect outline(row, 344, step: 10) == ([122, 62, 67, 69], 74, 0, :text(:french))
}

test "of two placings with as many on the grid, the first divider takes its nearest line" {
  row = [cheese(), cheese(), milk(), milk()]
  expect dividers(row, 301) == [83, 165, 237]
  expect dividers(row, 301, step: 10) == [80, 170, 240]
  expect outline(row, 301, step: 10) == ([72, 82, 62, 61], 94, 1, :text(:french))
}

test "a divider stays, if its line would keep two others off the grid" {
  row = [poster(), poster(), milk(), cheese()]
  expect dividers(row, 300) == [67, 133, 209]
  expect dividers(row, 300, step: 25) == [67, 125, 200]
  expect outline(row, 300, step: 25) == ([59, 50, 67, 100], 90, 0, :frame)
}

test "the widest row and the largest step overflow nothing" {
  (most, widest) = (u32.max_value(), Int.max_value())
  split = TileSplit.best([poster(), poster(), photo()], widest, most, most)
  expect (split.shares[0].width + most) % most == 0
  expect tile_widths(split).sum() == widest - 2 * Int(most) and split.shares[2].width == 50
}

test "100,000 dividers move together, to the lines that the last tile allows" {
  // A photo and its gutter take two steps. Each divider is 14 past a line, but the last tile is
  // at its maximum.
  photos = List.filled(99_999, photo())
  row = [poster()] + photos + [Tile([], Frame { min_width: 55, max_width: 70 })]
  width = 93 + 99_999 * 58 + 8 + 70
  expect outline(row, width).0 == [93] + photos.map(_ => 50) + [70]
  expect outline(row, width, step: 29).0 == [108] + photos.map(_ => 50) + [55]
}

test "a grid gives the plain version's shares and names, and refuses the same rows" (seed: Int) {
  var rng = random.new(seed)
  gutter = u32(rng.below(3))
  row = made_up_tiles(1 + rng.below(5), edit rng)
  tiles = row.map(tile => tile.tile())
  for width in 0..=100 {
    step = u32(1 + rng.below(12))
    split = TileSplit.best(tiles, width, gutter) catch refusal {
      expect TileSplit.best(tiles, width, gutter, step) fails same and same == refusal
      continue
    }

    expect TileSplit.best(tiles, width, gutter, step)
      == plain.split_on_grid(row, split, gutter, step)
  }
}
