// Line counts at every width, for a leaflet that's printed in German, French and Italian.
//
// Make each text's `Steps` once, from its measured `Word`s. Put three of them in a `Product` to ask
// what fits a box, and give several products to `Split.best` to share out a row. A `Tile`
// is several such blocks of text in a `Frame`, and `TileSplit.best` shares out a row of those.

pub module

import ./format
import ./product
import ./row
import ./steps
import ./tile
import ./tile_row
import ./words

pub const max_words = words.max_words

pub type Word = words.Word
pub type Break = words.Break
pub type Step = format.Step
pub type Steps = steps.Steps
pub type Damaged = format.Damaged

pub type Language = product.Language
pub type LineHeight = product.LineHeight
pub type Product = product.Product
pub type Limit = product.Limit
pub type Fit = product.Fit
pub type TooNarrow = product.TooNarrow
pub type TooLow = product.TooLow

pub type Split = row.Split
pub type Share = row.Share
pub type NoSplit = row.NoSplit

pub type Frame = tile.Frame
pub type Tile = tile.Tile
pub type Cause = tile.Cause
pub type TileLimit = tile.TileLimit
pub type TileFit = tile.TileFit
pub type NoTile = tile.NoTile
pub type WrongWidth = tile.WrongWidth
pub type TileTooLow = tile.TileTooLow

pub type TileSplit = tile_row.TileSplit
pub type TileShare = tile_row.TileShare
pub type NoTileSplit = tile_row.NoTileSplit
