// When a spread has room for a clue and its answer, worked out afresh from the page's size. The
// arranging stage is proved to find that room, so nothing here may call it or use its measurements
// of the page.
import ../puzzles/area { Area }
import ./format { Format }
import ./length { point }

// The answer spans `area`, in squares of this `side`. Set across the whole page, the clue is
// `clue_height` tall, and the By line and the note are `preamble` tall.
pub spec fn has_room(
  format: Format,
  title_lines: Int,
  preamble: Int,
  area: Area,
  side: Int,
  clue_height: Int,
) -> Bool {
  (width, height) = (format.body_width(), format.body_height())
  (rows, columns) = (area.bottom - area.top, area.right - area.left)
  line = format.smallest_type * point * 5 / 4
  gap = format.smallest_type * point * 2 / 3

  // The clue has ACROSS or DOWN over it. The left-hand page has the title, any preamble and three
  // lines of guide, and the right-hand one has a line of heading.
  clue = line * 3 / 2 + clue_height
  under_title = height - title_lines * line - gap
  if preamble > 0 and preamble > under_title - gap - 3 * line { return false }

  under_preamble = if preamble > 0 { under_title - preamble - gap } else { under_title }
  left_page = under_preamble - gap - 3 * line
  right_page = height - line - gap
  grid = rows * side
  if columns * side <= width {
    grid <= right_page and (clue <= left_page or grid + gap + clue <= right_page)
  } else {
    format.may_cross_fold
      and (columns + 1) / 2 * side <= width
      and grid <= left_page
      and grid + gap + clue <= under_preamble
  }
}
