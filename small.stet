// The small table that each text keeps: its least width for at most 0 lines, for at most 1, and so
// on. Most boxes have few lines and a width that fits 16 bits, and this answers for those with one
// load or one vector compare.

import masks
import ./critical { CriticalWidths }
import ./format { Step }

pub const size = 32

// Only widths below this can be looked up. The table has it in place of any that's wider, and where
// no width will do.
pub const limit = 65_535

// An entry is a width less 2^15, since x86 compares only signed numbers in one instruction.
pub type Table = [i16; size]

pub const beyond = i16.max_value()

pub inline fn entry(width: Int) -> i16 {
  require 0 <= width <= limit

  i16(width - (1 << 15))
}

pub inline fn width(entry: i16) -> Int { Int(entry) + (1 << 15) }

// Returns the line count at a width, given a table's entries, or `size` if it's not in the table.
pub inline fn lines_at(box: i16, entry_for: fn(masks.Lane32) -> i16) -> Int {
  masks.bitmask_x32(lines => entry_for(lines) > box).count_ones()
}

pub inline fn table_of_widths(found: CriticalWidths) -> Table {
  narrowest = entry(min(found.widths[found.widths.size - 1], limit))
  fewest = i16(min(found.fewest_lines, size))
  var table = [beyond; size]
  for lines in 0..size {
    table[lines] = if i16(lines) < fewest { beyond } else { narrowest }
  }

  for i, step_width in found.widths.first_items(size - fewest) {
    table[fewest + i] = entry(min(step_width, limit))
  }

  table
}

pub inline fn table_of_steps(steps: [Step]) -> Table {
  var table = [entry(min(steps[steps.size - 1].width, limit)); size]
  var lines = 0, wider = beyond
  for step in steps {
    while lines < min(step.lines, size) {
      table[lines] = wider
      lines += 1
    }

    wider = entry(min(step.width, limit))
  }

  table
}
