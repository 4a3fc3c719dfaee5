import ../layout/format { Format }
import ../puzzles/area { Square }
import ../puzzles/collection { Draft }
import ../puzzles/made_up { clued_draft, striped_grid }
import ./bound { book_of, words_on }

const exact = Format { enlarges: false }

// A step, 23 columns wide, whose two long answers are joined by a short one.
fn bridge() -> Draft {
  clued_draft("ABCDEFGHIJKL###########\n###########M###########\n###########NOPQRSTUVWXY", 2)
}

test "each section's guide says where its answers are, and which page shares its squares" {
  made = book_of([bridge()], format: exact)
  expect words_on(draw(made, 4)).join(" | ")
    == "4 | Made up | Answers in rows 1–3, columns 1–12 | Marked squares are also in part 2 (page 6)."
  expect words_on(draw(made, 5)).join(" | ") == "5 | Part 1 of 2 · Solution on page 10"
  expect words_on(draw(made, 6)).join(" | ")
    == "6 | Made up | Answers in row 3, columns 12–23 | Marked squares are also in part 1 (page 4)."
  for number in [5, 7] {
    expect draw(made, number).tiles.filter(tile => tile.is_shared).map(tile => tile.square)
      == [some(Square { row: 2, column: 11 })]
  }
}

test "a guide's map is in proportion to the grid" {
  [whole, part] =
    draw(book_of([bridge()], format: exact), 6).patches else panic("a map has two patches")
  unit = whole.height / 3
  expect whole.width == 23 * unit and part.is_this_part and not whole.is_this_part
  expect (part.x, part.y - whole.y, part.width, part.height)
    == (11 * unit, 2 * unit, 12 * unit, unit)
}

test "an edge is dashed only where the grid carries on" {
  edges = draw(book_of([bridge()], format: exact), 7).strokes.filter(it => it.weight != :thin)

  // These are the top, the bottom, the left and the right.
  expect edges.map(edge => edge.weight) == [:dashed, :heavy, :dashed, :heavy]
}

test "in a repeated grid, just the squares that this spread's clues don't use are shaded" {
  made = book_of([clued_draft(striped_grid(15), 3)], format: exact)
  puzzle = made.plans[0].job.puzzle
  used =
    Set.of((made.clues_on(4) + made.clues_on(5)).flat_map(set => puzzle.clues[set.clue].squares))
  tiles = draw(made, 5).tiles
  expect tiles.size == 225 and tiles.any(tile => tile.fill == :shaded)
  for tile in tiles.filter(it => it.fill != :black) {
    expect (tile.fill == :white) == used.has(tile.square else panic("it's a puzzle's square"))
  }
}
