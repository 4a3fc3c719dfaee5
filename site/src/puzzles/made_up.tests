// The puzzles that tests share: the farm, and made-up ones of any size.
import ./collection { Draft }
import ./grid { Direction }
import ./puzzle { Puzzle }

pub const farm = Draft {
  title: "On the Farm",
  grid: "CAT#\nO#OX\nWET#",
  clues: "Across\n1 Mouser\n3 Beast\n4 Soaked\nDown\n1 Dairy animal\n2 Toddler",
}

// The farm's grid, with another list of clues.
pub fn farm_clued(clues: Str) -> Draft { Draft { ..farm, clues } }

// The farm, with other words in place of some of its clues' own.
pub fn farm_with(words: Str, replacement: Str) -> Draft {
  farm_clued(farm.clues.replace(words, replacement))
}

// Each of these clues for the farm as it's printed, with the letters in its answer's squares.
pub fn answers(clues: Str) -> List<Text> {
  read = puzzle.read(farm_clued(clues))
  read.clues.map(clue => "{clue.label} {clue.text} = {read.grid.spell(clue.squares)}")
}

// The mistakes that the editor would be told to mend.
pub fn faults_in(draft: Draft) -> List<Text> {
  _ = puzzle.read(draft) catch faults { return faults.messages }
  []
}

// The choice that a generated number stands for.
pub fn pick<T: Copy>(choices: [T], drawn: u8) -> T { choices[Int(drawn) % choices.size] }

// A grid of letters, with a black square wherever `is_block` says.
pub fn grid_text(rows: Int, columns: Int, is_block: fn(Int, Int) -> Bool) -> Text {
  var text = ""
  for row in 0..rows {
    for column in 0..columns {
      text.add(if is_block(row, column) { "#" } else { "{Char(u8(65 + (row * 7 + column) % 26))}" })
    }

    text.add("\n")
  }

  text
}

// A clue of this many words for each of the grid's entries. A direction with none has no heading.
pub fn clue_text(grid_text: Str, words: Int) -> Text {
  entries = grid.read(grid_text).entries()
  var text = ""
  for direction in Direction.all.filter(way => entries.any(it => it.direction == way)) {
    text.add("{direction.label}\n")
    for entry in entries.filter(it => it.direction == direction) {
      text.add("{entry.number} {direction.label}{entry.number}{" word".repeat(words - 1)}\n")
    }
  }

  text
}

pub fn clued_draft(grid_text: Str, words: Int) -> Draft {
  Draft { title: "Made up", grid: grid_text, clues: clue_text(grid_text, words) }
}

pub fn clued(grid_text: Str, words: Int) -> Puzzle { puzzle.read(clued_draft(grid_text, words)) }

// No black squares, so every answer runs from edge to edge.
pub fn open_grid(rows: Int, columns: Int) -> Text { grid_text(rows, columns, (_, _) => false) }

// Diagonal lines of black squares, so that no answer is longer than six letters.
pub fn striped_grid(side: Int) -> Text {
  grid_text(side, side, (row, column) => (row + 2 * column) % 7 == 0)
}
