// The small table that each text keeps: its least width for at most 0 lines, for at most 1, and so
// on. Most boxes have few lines and a width that fits 16 bits, and this answers for those with one
// load or one vector compare.

import masks
import ./critical { CriticalWidths }
import ./format { Step }
import ./needs { need_for_lines }
import ./packed { is_falling }

pub const size = 32

// Only widths below this can be looked up. The table has it in place of any that's wider, and where
// no width will do.
pub const limit = 65_535

// An entry is a width less 2^15, since x86 compares only signed numbers in one instruction.
pub type Table = [i16; size]

pub const beyond = i16.max_value()

pub inline fn entry(width: Int) -> i16 {
  require 0 <= width <= limit

  i16(width - (1 << 15))
}

pub inline fn width(entry: i16) -> Int { Int(entry) + (1 << 15) }

// Whether the table has the steps' least widths.
pub spec fn is_table_of(table: Table, steps: [Step]) -> Bool {
  every lines in 0..size {
    Int(table[lines]) + (1 << 15) == min(need_for_lines(steps, lines), limit)
  }
}

// Returns the line count at a width, given a table's entries, or `size` if it's not in the table.
pub inline fn lines_at(box: i16, entry_for: fn(masks.Lane32) -> i16) -> Int {
  proved require every lines in 1..size { entry_for(lines) <= entry_for(lines - 1) }
  claim 0 <= result <= size
  claim result == 0 or entry_for(result - 1) > box
  claim result == size or entry_for(result) <= box

  too_wide = masks.bitmask_x32(lines => entry_for(lines) > box)
  proof low_bits_count(too_wide)
  too_wide.count_ones()
}

// If a mask's set bits are its lowest, their number is where they end.
proof fn low_bits_count(mask: u32) {
  require every k in 1..32 { has_bit(mask, k - 1) or not has_bit(mask, k) }
  claim every k in 0..32 { has_bit(mask, k) == (k < mask.count_ones()) } by bits
  claim mask.count_ones() <= 32
}

pub inline fn table_of_widths(found: CriticalWidths) -> Table {
  proved require found.is_sound()
  claim every lines in 0..size {
    width(result[lines]) == min(found.need_for_lines(lines), limit)
  }

  narrowest = entry(min(found.widths[found.widths.size - 1], limit))
  fewest = i16(min(found.fewest_lines, size))
  var table = [beyond; size]
  for lines in 0..size {
    table[lines] = if i16(lines) < fewest { beyond } else { narrowest }
  }

  for i, step_width in found.widths.first_items(size - fewest) {
    table[fewest + i] = entry(min(step_width, limit))
  }

  table
}

pub inline fn table_of_steps(steps: [Step]) -> Table {
  proved require is_falling(steps)
  claim is_table_of(result, steps)

  var table = [entry(min(steps[steps.size - 1].width, limit)); size]
  var lines = 0, wider = beyond
  for i, step in steps {
    invariant lines == if i == 0 { 0 } else { min(steps[i - 1].lines, size) }
    invariant width(wider) == if i == 0 { limit } else { min(steps[i - 1].width, limit) }
    invariant is_filled_up_to(table, steps, lines)

    while lines < min(step.lines, size) {
      proof if i == 0 {
        needs.before_first(steps, lines)
      } else {
        needs.at_step(steps, i - 1, lines)
      }

      table[lines] = wider
      lines += 1
    }

    wider = entry(min(step.width, limit))
  }

  prove every k in lines..size { need_for_lines(steps, k) == steps[steps.size - 1].width } by {
    needs.between_ends(steps, k)
  }

  table
}

// The entries from `lines` on still have the narrowest step's width.
spec fn is_filled_up_to(table: Table, steps: [Step], lines: Int) -> Bool {
  require steps.size > 0

  every k in 0..size {
    width(table[k])
      == min(if k < lines { need_for_lines(steps, k) } else { steps[steps.size - 1].width }, limit)
  }
}
