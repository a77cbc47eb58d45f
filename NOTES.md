# Notes

## Open questions about the spec
None.

## Rules that must always hold
1. A line count is what filling lines word by word gives at that width, at every integer width.
2. A product's box is said to fit exactly when its German, French and Italian texts all fit.
3. The language that's named is one that sets the limit. A split never names a text that the row has room to make lower, if there's another that it hasn't room for.
4. The narrowest box for a height fits, and a box one unit narrower doesn't.
5. A split's shares and any gutters add up to exactly the row's width, each product or tile fits its share, and no other split makes the row lower. That holds with a grid too: a grid never makes a row higher, even if dividers then stay off it.
6. Saved steps give the same answers when they're loaded, and bytes that are cut short or malformed are refused without a crash.
7. A tile is said to fit exactly when its frame allows the width and, in every language, all its blocks fit together with the frame.
8. Tiles of one block, with nothing in their frames, no gutter and no grid, get the same widths and heights as their products.
9. A grid step of 0 or 1 gives exactly the split that no grid does.
10. A grid moves no divider by a whole step or more.
11. A program that imports the package can be released, whichever of its calls it uses.
12. No other placing that fits at the same height, with each divider staying or moving to a line by less than a step, has more dividers on the grid.

## Other rules
- Where a word is wider than the box, there's no line count, and the box doesn't fit.
- A line ends at the last permitted break that fits, even if an earlier one doesn't: it takes "Kakao" where "Kaka-" is too wide. An editor that draws the text has to wrap by the same rule.
- Saved steps have no checksum, so a flipped bit can load as other steps. A paragraph has no limit of its own.
- If several languages set a limit together, German is named before French, and French before Italian.
- A split names the text whose share would have to grow the most for it to fit a lower row. One that no width makes lower comes before all others. In a tie, the first product is named, and then its first language. So it needn't be the language that its share names as tallest. Only one text is named, though shortening it alone may not be enough.
- A split gives each product its narrowest box for the row's height, and an equal part of what's left. Odd units go to the first products. A row with no products is refused.
- A height is the number of lines times the product's line height, which is 1 unless it's given.
- A text with no words has no lines. A blank line is a word of width 0 before a newline. The break after a text's last word is ignored.
- Nothing fits a negative width or height, not even an empty text.

### Tiles
- A tile is any number of blocks in a frame, and a block is a product. The frame has a fixed height, a padding on the left and on the right, and a minimum and a maximum width, which include the padding. Unless they're given, there's no maximum and the rest are 0. These sizes and a gutter are u32s, like a word's width.
- In one language, a tile's height is the fixed height plus that language's blocks, each filled at the tile's width less both paddings. The tile is as high as its tallest language.
- A limit names the frame if the tile would need that size without any text, even if a text needs it too. Otherwise it names a language.
- Where a word sets the least width, the limit also names that language's first block that needs so much. So does a narrowest box, if a word of its language needs that whole width.
- The least width covers the minimum, and both paddings with what the words need. A narrower box is too narrow, with that limit. One above the maximum is too wide, with the maximum, whatever its height.
- The least height is that at the maximum width, if there is one. A narrowest box for a lower height is refused, with that limit.
- A tile whose least width is above its maximum can't be made, and the refusal has that limit. Failing that, it's refused if some language's height wouldn't fit an Int at the least width that its own words allow.
- A row has a gutter between neighbors, 0 unless it's given, and none at the ends. Each tile gets its narrowest box for the row's height. Spare width goes as if dealt a unit at a time, first tile to last and round again, passing over those at their maximum.
- A split names the frame of the first tile whose fixed height alone is the row's height. If there's none, it names a tile and a language as a split of products does. One that would have to pass its maximum counts as one that no width makes lower.
- A row is refused if it's empty; as too narrow, with each tile's least width and what sets it; or as too wide, with the widest row that its tiles and gutters can fill.

### Grids
- A row of tiles may have a grid step, which is a u32. Its lines are at the multiples of the step from the row's left edge. A step of 0, or none, means no grid.
- A divider is at the left edge of the tile after it. The row is split or refused as without a grid, and then each divider takes its nearest line, takes the line on its other side, or stays. The left line is the nearest if it's halfway, and one that's on a line already stays there. Gutters keep their width, and the row's ends stay.
- Of the placings in which every tile fits at the row's height, one with the fewest dividers off the grid is taken. Among those, the dividers choose from left to right: the nearest line, then the other line, then staying.
- A share has its tile's height at its new width, and what sets that. The split names the same tile and cause as without a grid. If that's a text which is now lower than the row, it names the text that lacks the most width from its new share, with the same ties.
