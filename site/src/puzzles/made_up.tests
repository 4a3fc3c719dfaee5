// Makes up puzzles of any size for tests.
import ./collection { Draft }
import ./grid { Direction }
import ./puzzle { Puzzle }

pub const farm = Draft {
  title: "On the Farm",
  grid: "CAT#\nO#OX\nWET#",
  clues: "Across\n1 Mouser\n3 Beast\n4 Soaked\nDown\n1 Dairy animal\n2 Toddler",
}

// A grid of letters, with a black square wherever `is_block` says.
pub fn grid_text(rows: Int, columns: Int, is_block: fn(Int, Int) -> Bool) -> Text {
  var text = ""
  for row in 0..rows {
    for column in 0..columns {
      text.add(if is_block(row, column) { "#" } else { "{Char(u8(65 + (row * 7 + column) % 26))}" })
    }

    text.add("\n")
  }

  text
}

// A clue of this many words for each of the grid's entries. A direction with none has no heading.
pub fn clue_text(grid_text: Str, words: Int) -> Text {
  entries = grid.read(grid_text).entries()
  var text = ""
  for direction in Direction.all.filter(way => entries.any(it => it.direction == way)) {
    text.add("{direction.label}\n")
    for entry in entries.filter(it => it.direction == direction) {
      text.add("{entry.number} {direction.label}{entry.number}{" word".repeat(words - 1)}\n")
    }
  }

  text
}

pub fn clued(grid_text: Str, words: Int) -> Puzzle {
  puzzle.read(Draft { title: "Made up", grid: grid_text, clues: clue_text(grid_text, words) })
}

// No black squares, so every answer runs from edge to edge.
pub fn open_grid(rows: Int, columns: Int) -> Text { grid_text(rows, columns, (_, _) => false) }

// Diagonal lines of black squares, so that no answer is longer than six letters.
pub fn striped_grid(side: Int) -> Text {
  grid_text(side, side, (row, column) => (row + 2 * column) % 7 == 0)
}
