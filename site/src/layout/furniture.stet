// The room that a page keeps for its heading, its guide and the numbers in its squares.
import ./format { Format, bold, plain }
import ./length { millimeter }
import ./measure
import ./shortening

pub const guide_lines = 3

// The usual space between one thing and the next.
pub fn gap(format: Format) -> Int { format.em(plain) * 2 / 3 }

// A heading shares its line with a space and the page's number, of up to five figures.
pub fn heading_width(format: Format) -> Int {
  format.body_width() - measure.width(format, bold, " 00000")
}

pub fn title_lines(format: Format, title: Str) -> List<Text> {
  shortening.abridge(format, bold, title, heading_width(format), 2)
}

// Where a page's contents begin, below a heading of this many lines.
pub fn below_heading(format: Format, lines: Int = 1) -> Int {
  lines * format.line_height(bold) + gap(format)
}

// A puzzle that's in several parts has a guide at the foot of each left-hand page.
pub fn guide_top(format: Format) -> Int {
  format.body_height() - guide_lines * format.line_height(plain)
}

// How far a number is from the side of its square.
pub fn number_inset(format: Format) -> Int { format.em(plain) / 10 }

// The numbers in a grid are type too, so they can't shrink. Instead the squares grow, until they
// hold the highest number and have room below it to write. This is by how many millimeters.
pub fn growth_for_numbers(format: Format, highest: Int) -> Size {
  for_number = measure.width(format, plain, "{highest}") + 2 * number_inset(format)
  for_writing = format.em(plain) * 17 / 10
  growth_to(format, max(for_number, for_writing))
}

// The same for a solution's squares, each of which holds a letter. A circle has to clear its
// corners.
pub fn growth_for_letters(format: Format, has_circles: Bool) -> Size {
  growth_to(format, if has_circles { format.em(bold) * 5 / 3 } else { format.line_height(bold) })
}

fn growth_to(format: Format, side: Int) -> Size {
  // The squares grow to this side, and not a millimeter more.
  claim (format.smallest_square + result) * millimeter >= side
  claim result == 0 or (format.smallest_square + result - 1) * millimeter < side

  Size(max(0, side.ceil_div(millimeter) - format.smallest_square))
}

test "squares grow only when their numbers need it" {
  expect growth_for_numbers(Format { smallest_type: 18, smallest_square: 12 }, 140) == 0
  expect growth_for_numbers(Format { smallest_type: 20, smallest_square: 12 }, 99) == 0
  expect growth_for_numbers(Format { smallest_type: 20, smallest_square: 12 }, 100) == 2
  expect growth_for_numbers(Format { smallest_type: 24, smallest_square: 12 }, 9) == 3
}
