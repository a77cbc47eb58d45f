// A text as this package sees it: measured words, and the breaks that are permitted between them.

// The most words that a text can have. It keeps every sum of their widths within 64 bits.
pub const max_words = 1 << 29

// No text is wider than this, even if each word and each space is as wide as a u32 allows.
pub const max_width = max_words * 2 * Int(u32.max_value())

// A word, or the part of one between two places where it may be hyphenated. Its width is in any
// unit that the caller likes. What comes after a text's last word is ignored.
pub data Word { width: u32, after: Break }

pub type Break =
  // The line may end here. If it doesn't, a space this wide follows.
  | space(u32)
  // The line may end here. If it does, a hyphen this wide follows.
  | hyphen(u32)
  // The line can't end here, and a space this wide follows, as in "500 g".
  | no_break(u32)
  // The line has to end here.
  | newline
