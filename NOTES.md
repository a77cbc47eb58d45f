# Notes

## Open questions about the spec
- **What is the line count where a word is wider than the box?** The spec doesn't say. There is none, and the box doesn't fit, since a count would let a word that sticks out go to print.
- **What is the "best" split of a row?** It's taken to be the one that makes the row lowest, across all its products and languages. Width that's left over is shared evenly.
- **Which text sets a row's height, if several fill it?** It's taken to be the one that lacks the most width to fit a lower row. Shortening it alone may not be enough. The alternative is to list them all.
- **What if a hyphen is wider than the rest of its word,** so that "Kaka-" doesn't fit and "Kakao" does? The line takes "Kakao": it always ends at the last permitted break that fits. An editor that draws the text has to wrap by the same rule.
- **Must loading notice a flipped bit?** It doesn't, since the spec asks for a few bytes. Three in four such flips load, and about half of those undercount lines at some width. A checksum would add 2 to 4 bytes to a text's 42, and change the format.

## Rules that must always hold
1. A line count is what filling lines word by word gives at that width, at every integer width.
2. A box is said to fit exactly when its German, French and Italian texts all fit.
3. The language that's named is one that sets the limit. A split never names a text that the row has room to make lower, if there's another that it hasn't room for.
4. The narrowest box for a height holds all three texts, and a box one unit narrower doesn't.
5. A split uses exactly the row's width, each product fits its box, and no other split makes the row lower.
6. Saved steps give the same answers when they're loaded, and bytes that are cut short or malformed are refused without a crash.

## Other rules
- If several languages set a limit together, German is named before French, and French before Italian.
- A split names the text whose share would have to grow the most for it to fit a lower row. One that no width makes lower comes before all others. In a tie, the first product is named, and then its first language. So it needn't be the language that its share names as tallest.
- A split gives each product its narrowest box for the row's height, and an equal part of what's left. Odd units go to the first products. A row with no products is refused.
- A height is the number of lines times the product's line height, which is 1 unless it's given.
- A text with no words has no lines. A blank line is a word of width 0 before a newline. The break after a text's last word is ignored.
- Nothing fits a negative width or height, not even an empty text.
