import ../puzzles/collection { Draft }
import ../puzzles/made_up { clued, grid_text, open_grid, striped_grid }

const exact = Format { enlarges: false }

test "a small puzzle is whole on one spread" {
  made = plan(clued(open_grid(5, 5), 3), exact)
  expect made.job.cut == :whole and made.parts.size == 1
}

test "when only the clues are too many, the whole grid is repeated, from the top down" {
  // There are 76 clues, and a spread has room for about 30.
  puzzle = clued(striped_grid(15), 6)
  made = plan(puzzle, exact)
  expect made.job.cut == :repeated and made.parts.size == 3
  expect made.parts.all(part => part.area == puzzle.grid.area())
  expect made.part_of[0] == 0 and made.part_of.last() == 2

  // Filling the first two to the brim would leave the last one half bare.
  expect made.parts.all(part => 24 <= part.clues.size <= 27)
}

test "a grid that's too wide is divided into sections that overlap" {
  made = plan(clued(striped_grid(21), 1), exact)
  expect made.job.cut == :sections

  // Its quarters come in reading order.
  expect made.parts.map(part => (part.area.top == 0, part.area.left == 0))
    == [(true, true), (true, false), (false, true), (false, false)]
  expect made.parts.all(part => part.area.columns() <= 15 and part.panes.size == 1)
  expect made.parts.sum(part => part.area.rows() * part.area.columns()) > 21 * 21
}

test "with room for more clues, that grid needs only two sections" {
  made = plan(clued(striped_grid(21), 1), Format { ..exact, smallest_type: 10 })
  expect made.parts.map(part => (part.area.rows(), part.area.left == 0))
    == [(21, true), (21, false)]
}

test "a puzzle is unfit if an answer is taller than a page, and those answers are named" {
  // A page has room for 21 rows. Only the first column runs through all 22.
  puzzle = clued(grid_text(22, 3, (row, column) => row == 10 and column > 0), 1)
  expect plan(puzzle, exact) fails Unfit { clues: [21] }
  expect puzzle.clues[21].text == "Down1"
  expect plan(puzzle, Format { ..exact, smallest_square: 11 }).parts.size == 1
}

test "a puzzle is unfit if a clue is longer than a page" {
  expect plan(clued("AB", 600), exact) fails Unfit { clues: [0] }
}

test "spare room goes to larger type and squares, up to a limit, and never costs a spread" {
  small = clued(open_grid(5, 5), 3)
  expect plan(small, exact).job.scale == Scale { type_extra: 0, square_extra: 0 }
  expect plan(small, Format {}).job.scale == Scale { type_extra: 9, square_extra: 12 }

  // Nine squares of 20 mm are as many as 182 mm can take.
  expect plan(clued(open_grid(2, 9), 3), Format {}).job.scale.square_extra == 8

  large = clued(striped_grid(21), 1)
  expect plan(large, Format {}).part_of == plan(large, exact).part_of
}

type Side = Int where 2 <= it <= 24
type Words = Int where 1 <= it <= 30

test "any puzzle gets a plan with no empty part, or is unfit" (
  rows: Side,
  columns: Side,
  words: Words,
  seed: u8,
  format: Format,
) {
  text =
    grid_text(rows, columns, (row, column) => row > 0 and (row * row + 3 * column + seed) % 5 == 0)
  if not format.is_usable() { return }
  puzzle = clued(text, words)
  made = plan(puzzle, format) catch unfit {
    expect not unfit.clues.is_empty()
    return
  }

  expect made.parts.all(part => not part.clues.is_empty())
}

test "a clue is unfit only from the first line that there's no room for" {
  // The left-hand page has 273 mm, less 12.2 for the title, 28 for the guide and 11.9 for ACROSS,
  // which is 27 lines of 7.94. Under a row of squares there are 29. Each word here takes a line.
  lines = each(29, 30)
  made_up = puzzle.read(Draft {
    grid: "AB\nC#",
    clues: "Across\n1{" WWWWWWWWWWWWWWWWWWWW".repeat(lines)}\nDown\n1 Other",
  })

  expect misfits(made_up, exact).size == lines - 29
}
