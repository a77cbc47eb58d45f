# Reviews

## 2027-01-09, a second look (89fd449)
**One bug was found.** No wrong answer was.

### Bug: a program that only asks for narrowest boxes, or only saves steps, can't be released
**Input.** Make a project with `stet new editor tool empty`, and in it run `stet add DIR leaflet/linesteps`, as README.md says. Put this in src/main.stet, and run `stet release`.

```stet
import leaflet/linesteps { Product, Steps, Word }

fn main() {
  text = Steps.of([Word { width: 90, after: :space(3) }, Word { width: 40, after: :newline }])
  cheese = Product { german: text, french: text, italian: text }
  Console.print("{cheese.narrowest_box(2).size}")
}
```

**The right answer** is a release that prints 90. SPEC.md asks for a package that other programs import, and the narrowest box is one of the three things that it names. The same program does release with the package as it was before tiles (ee52102).

**What it did.** It exits with 1 and builds no release. The errors are in the package, about tiles, which this program doesn't use:

```
deps/leaflet.linesteps/tile.stet:94: not proved: the prover wasn't run on it, because it assumes a claim that isn't confirmed
(the same for lines 95, 96 and 97)
release: FAILED: 4 claims aren't proved
```

`stet prove --thorough --fresh` fails in the same way, and did at 9346e58 too. `stet build` works, and its program prints 90.

I released one small program for each call, with steps from `Steps.of` and again from `Steps.from_bytes`. That made no difference, and 12 of the 32 failed:

| The program's only lookup | `stet release` |
|-|-|
| `steps.bytes`, `steps.list`, `steps.narrowest_for` | fails |
| A product's `narrowest_box`, `least_width` or `least_height` | fails |
| `steps.lines_at`, a product's `fit` or `lowest_box`, `Split.best` | passes |
| Each of a tile's five lookups, `TileSplit.best` | passes |

So it stops a tool that packs a catalog's texts ahead of time, and README.md's first example if it's cut off after the narrowest box. A full editor isn't affected, and nor is the program in test/importer.sh. Adding a call of `lines_at` to the program above gets it released, but nothing tells the user so. `stet prove deps` passes, and doesn't help. I didn't settle whether the package or the toolchain is at fault.

### What else was tried
The first review's four questions for the owner, below, are still open.

- Other builds of one importer: plain, `--dev`, `--min`, `--no-avx512`, a release, JavaScript and Wasm. All printed the same 50 MB, and valgrind reported nothing. A library that exports a split also releases and runs, as JavaScript and as Wasm. Arm wasn't tried.
- That output against a separate model, with no difference. It had 3,000 texts of up to 1,100 words, of lengths and widths around those at which packing changes its method, filled at and just below every critical width.
- It also had 30,000 saved steps that were made by hand and not from a text: padded numbers, widths near 2^62, and jumps of millions of lines. They were looked up, and split in 6,000 rows of products and 6,000 of tiles. On a grid, only the height, the sum, the fit and the size of each move were checked.
- The message of each kind of refusal, damaged bytes' offsets, a tile on either side of its height's overflow, and splits from several tasks that share a tile.
- Speed. The benchmarks meet README.md's times and its 2.4 MB. 100,000 products with very different line heights split in under 70 ms. Of nine patterns of words, steadily rising or falling widths packed slowest: 3 ms for 1,000 words, and 27 s for 100,000 in one paragraph. That's question 4 below.

## 2027-01-09, after the grid (343a58f)
**No bug was found.**

### For the owner to decide
The program does what README.md and NOTES.md say in each of these, but each could hurt a user. Cheese and Milk are the tiles of the grid's ticket, and their rows have a gutter of 8.

1. **On leaflet-like rows, most splits leave a divider off the grid.** NOTES.md asks whether a row should get higher to stay on the grid, and that's the usual case. The lowest split leaves little spare width, so few dividers can move without making the row higher. These are 100,000 rows of four of bench/main.stet's made-up tiles, 460 to 700 points wide, for each step:

   | Step, in points | 1 | 3 | 6 | 12 | 24 |
   |-|-|-|-|-|-|
   | Rows with a divider off the grid | 9% | 28% | 51% | 76% | 93% |

   So designers would still nudge most rows by hand, and the split has no field that says which. At 12 points, the nearest lines would make 77% of rows higher, by 11 points in 223 on average, and give a tile a width that it can't have in under 1%. Which matters more, the lowest row or the grid?
2. **A divider can stay off the grid though all could be on it, at the same height.** Cheese, Milk and Milk in a row of 267 have their dividers at 121 and 198. A step of 10 gives 120 and 198, for widths of 112, 70 and 69. At 130 and 200, the widths would be 122, 62 and 67. Those fit the same 74, and neither divider moves a whole step. This was about 1 in 500 of the random rows that had a divider off the grid. Should getting every divider on a line come before the first one's nearest line?
3. **One flipped bit in saved steps can make a box fit that doesn't.** Words of 90 and 40 with a space of 3 are saved as [1, 1, 133, 1, 84], and need 133 for one line. With 129 in place of 133, the bytes load, and a box of 129 by one line is said to fit. Of all the single flips in 1,000 texts of 30 syllables, 68% loaded. Is a checksum wanted?
4. **A huge paragraph is slow to pack in fine units.** 40,000 syllables took 0.2 s in tenths of a point, and 8.5 s in 12,700ths. 1,000 took 5 ms at most, so a leaflet's texts are safe. Will texts ever come from someone who isn't trusted?

### What was tried
- An optimized program that imports the package, against a separate model written from NOTES.md, with no difference: 230,000 line counts, 30,000 fits and narrowest boxes of tiles, 22,000 rows of products and 180,000 rows of tiles, with and without a grid. Half the texts were saved and loaded first.
- Those had every kind of break, empty texts, words of no width, hyphens wider than a word, widths around 65,535, words up to 3 billion wide, twin tiles, tiles of fixed width or with no blocks, rows at and just below their least width, the widest row and the largest step.
- Large input: 5 million words in a million paragraphs (0.4 s), a million equal words (0.7 s), a tile of 100,000 blocks (0.5 s), and a row of 100,000 tiles (under 0.8 s, at any step tried). Four tiles split in 2 to 3 µs on a grid.
- The demo, and an importer's `stet prove` and `stet release`, which pass. An importer can claim `never panics` of a split. But one that says `must not panic` is rejected, since that doesn't take the package's own claims into account.
