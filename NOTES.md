# Notes

## Open questions about the spec
None.

## Rules that must always hold
1. A line count is what filling lines word by word gives at that width, at every integer width.
2. A box is said to fit exactly when it holds the German, the French and the Italian. For a tile, its frame has to allow the width, and each language's blocks have to fit together with the frame.
3. The language that's named is one that sets the limit. A split never names a text that the row has room to make lower, if there's another that it hasn't room for.
4. The narrowest box for a height fits, and a box one unit narrower doesn't.
5. A split's shares and any gutters add up to exactly the row's width, each product or tile fits its share, and no other split makes the row lower. That holds on a grid too, even if dividers then stay off it.
6. On a grid, each divider stays or moves to a line by less than a step, and no other such placing that fits at the same height has more dividers on the grid. A step of 0 or 1 gives exactly the split that no grid does.
7. Tiles of one block, with nothing in their frames, no gutter and no grid, get the same widths and heights as their products.
8. Saved steps give the same answers when they're loaded, and bytes that are cut short or malformed are refused without a crash.
9. A program that imports the package can be released, whichever of its calls it uses.

## Other rules
These are the ones that neither SPEC.md nor README.md gives.

- A line takes a later break that fits even if an earlier one doesn't: it takes "Kakao" where "Kaka-" is too wide. An editor that draws the text has to wrap by the same rule.
- A text with no words has no lines. A blank line is a word of width 0 before a newline. The break after a text's last word is ignored.
- A product's height is its number of lines times its line height, which is 1 unless it's given.
- Nothing fits a negative width or height, not even an empty text.
- A frame's sizes, a gutter and a grid step are u32s, like a word's width.
- A tile's least width covers its minimum, and both paddings with what the words need. A box above its maximum is too wide, whatever its height.
- A row has a gutter only between neighbors, and none at its ends. A row with no products is refused, like one with no tiles.
- A row's spare width goes as if dealt a unit at a time, first to last and round again, passing over any tile that's at its maximum.
- If several texts set a limit together, the first product or tile is named, and then German before French, and French before Italian.
- When a split names the text that lacks the most width to fit a lower row, one that no width makes lower comes before all others. So does one that would have to pass its tile's maximum. The text needn't be in the language that its share names as tallest. Only one is named, though shortening it alone may not be enough.
