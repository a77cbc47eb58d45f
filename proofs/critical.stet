part of critical

// Each critical width that's above a box's width stands for one more line in that box.
spec fn count_above(widths: [Int], box: Int) -> Int { widths.count(width => width > box) }

// Whether these are the critical widths of the paragraphs `first..end`, above the text's least.
spec fn are_critical(ruler: Ruler, first: Int, end: Int, widths: [Int]) -> Bool {
  is_descending(widths)
    and (every width in widths { ruler.least_width < width <= max_width })
    and widths.size <= ruler.first_stop(end) - ruler.first_stop(first) - (end - first)
    and every box: Int {
      box < ruler.least_width
        or ruler.lines_before(end, box) - ruler.lines_before(first, box)
          == end - first + count_above(widths, box)
    }
}

// Whether these are all of one paragraph's critical widths above the floor.
spec fn are_all_of(paragraph: Paragraph, floor: Int, widths: [Int]) -> Bool {
  widths.size == paragraph.lines(floor) - 1
    and every i in 0..widths.size { is_critical(paragraph, i + 1, widths[i]) }
}

// In a descending list, the widths above a box come first.
proof fn above_come_first(widths: [Int], box: Int) {
  require is_descending(widths)
  decreases widths.size
  claim 0 <= count_above(widths, box) <= widths.size
  claim every i in 0..widths.size { (widths[i] > box) == (i < count_above(widths, box)) }

  if widths.size > 0 { above_come_first(widths[..widths.size - 1], box) }
}

proof fn paragraph_is_critical(ruler: Ruler, k: Int, widths: [Int]) {
  require ruler.is_sound(), 0 <= k <= ruler.newlines.size

  spec paragraph = ruler.paragraph(k)
  spec floor = ruler.least_width

  require paragraph.is_sound(floor), are_all_of(paragraph, floor, widths)

  claim are_critical(ruler, k, k + 1, widths)

  prove every j in 0..widths.size {
    every i in 0..j { widths[j] <= widths[i] }
  } by {
    paragraph.never_longer(floor, widths[i], widths[j] - 1)
  }

  prove every box: Int {
    box < floor or paragraph.lines(box) == 1 + count_above(widths, box)
  } by {
    above_come_first(widths, box)
    count = count_above(widths, box)
    paragraph.never_longer(floor, floor, box)
    if count > 0 { paragraph.never_longer(floor, box, widths[count - 1] - 1) }
    if count < widths.size { paragraph.never_longer(floor, widths[count], box) }
  }
}

// The swept widths that are at the ceiling are the first, and are those that the search finds.
proof fn ceiling_comes_first(paragraph: Paragraph, floor: Int, ceiling: Int, widths: [Int]) {
  require paragraph.is_sound(floor),
    sweep.is_swept(paragraph, floor, ceiling, widths),
    floor < ceiling <= max_width
  claim paragraph.lines(ceiling - 1) <= widths.size + 1
  claim every i in 0..widths.size {
    if i + 1 < paragraph.lines(ceiling - 1) {
      widths[i] == ceiling
    } else {
      widths[i] < ceiling and is_critical(paragraph, i + 1, widths[i])
    }
  } by {
    paragraph.never_longer(floor, widths[i], ceiling - 1)
  }

  paragraph.never_longer(floor, floor, ceiling - 1)
}

proof fn found_is_filling(
  ruler: Ruler,
  above: [Int],
  found: CriticalWidths,
  width: Int,
  lines: Int,
) {
  require are_critical(ruler, 0, found.fewest_lines, above),
    found.fewest_lines == ruler.newlines.size + 1
  require found.widths == above + [ruler.least_width], Int.min_value() <= width <= Int.max_value()
  claim (ruler.lines_at_width(width) is some(count) and count <= lines)
    == (found.need_for_lines(lines) <= width)

  above_come_first(above, width)
}
