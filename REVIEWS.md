# Reviews

## 2027-01-09, after the grid (343a58f)
**No bug was found.**

### For the owner to decide
The program does what README.md and NOTES.md say in each of these, but each could hurt a user. Cheese and Milk are the tiles of the grid's ticket, and their rows have a gutter of 8.

1. **On leaflet-like rows, most splits leave a divider off the grid.** NOTES.md asks whether a row should get higher to stay on the grid, and that's the usual case. The lowest split leaves little spare width, so few dividers can move without making the row higher. These are 100,000 rows of four of bench/main.stet's made-up tiles, 460 to 700 points wide, for each step:

   | Step, in points | 1 | 3 | 6 | 12 | 24 |
   |-|-|-|-|-|-|
   | Rows with a divider off the grid | 9% | 28% | 51% | 76% | 93% |

   So designers would still nudge most rows by hand, and the split has no field that says which. At 12 points, the nearest lines would make 77% of rows higher, by 11 points in 223 on average, and give a tile a width that it can't have in under 1%. Which matters more, the lowest row or the grid?
2. **A divider can stay off the grid though all could be on it, at the same height.** Cheese, Milk and Milk in a row of 267 have their dividers at 121 and 198. A step of 10 gives 120 and 198, for widths of 112, 70 and 69. At 130 and 200, the widths would be 122, 62 and 67. Those fit the same 74, and neither divider moves a whole step. This was about 1 in 500 of the random rows that had a divider off the grid. Should getting every divider on a line come before the first one's nearest line?
3. **One flipped bit in saved steps can make a box fit that doesn't.** Words of 90 and 40 with a space of 3 are saved as [1, 1, 133, 1, 84], and need 133 for one line. With 129 in place of 133, the bytes load, and a box of 129 by one line is said to fit. Of all the single flips in 1,000 texts of 30 syllables, 68% loaded. Is a checksum wanted?
4. **A huge paragraph is slow to pack in fine units.** 40,000 syllables took 0.2 s in tenths of a point, and 8.5 s in 12,700ths. 1,000 took 5 ms at most, so a leaflet's texts are safe. Will texts ever come from someone who isn't trusted?

### What was tried
- An optimized program that imports the package, against a separate model written from NOTES.md, with no difference: 230,000 line counts, 30,000 fits and narrowest boxes of tiles, 22,000 rows of products and 180,000 rows of tiles, with and without a grid. Half the texts were saved and loaded first.
- Those had every kind of break, empty texts, words of no width, hyphens wider than a word, widths around 65,535, words up to 3 billion wide, twin tiles, tiles of fixed width or with no blocks, rows at and just below their least width, the widest row and the largest step.
- Large input: 5 million words in a million paragraphs (0.4 s), a million equal words (0.7 s), a tile of 100,000 blocks (0.5 s), and a row of 100,000 tiles (under 0.8 s, at any step tried). Four tiles split in 2 to 3 µs on a grid.
- The demo, and an importer's `stet prove` and `stet release`, which pass. An importer can claim `never panics` of a split. But one that says `must not panic` is rejected, since that doesn't take the package's own claims into account.
