// Binds books for tests, and reads their pages.
import ../layout/format { Format }
import ../layout/marks { Line }
import ../layout/plan { plan }
import ../puzzles/collection { Draft }
import ../puzzles/puzzle
import ./book { Book, bind }
import ./front { PagesInFront }
import ./page { Page }
import ./solutions { Piece }

// An unfit puzzle is left out, as it is for the editor, but one that needs mending fails the test.
pub fn book_of(
  drafts: [Draft],
  format: Format = Format {},
  title: Str = "A book of tests",
  in_front: PagesInFront = 0,
) -> Book {
  plans = drafts.map(puzzle.read).filter_map(read => some(plan(read, format)) catch _ { none })
  bind(format, title, plans, in_front)
}

// A page's lines, apart from its clues and what's in its squares.
pub fn words_on(page: Page) -> List<Text> { page.lines.map(line => line.text) }

// The numbers and the letters of every list of answers.
pub fn answer_lines(pieces: [Piece]) -> List<Line> {
  pieces.flat_map(piece => if piece.content is :answers(block) { block.lines } else { [] })
}
