// The brief's rules as a solver meets them, page by page. They're proved of every book.
import ../layout/arrange { shows }
import ./book { Book }

// The page that's in view beside this one, when the book lies open.
spec fn facing(page: Int) -> Int {
  if page % 2 == 0 { page + 1 } else { page - 1 }
}

spec fn has_page(book: Book, page: Int) -> Bool { 0 <= page < 2 * book.spreads.size }

// A solver never turns a page to get from a clue to any square of its answer.
pub proof fn clue_is_beside_its_squares(book: Book, page: Int, puzzle: Int) {
  require has_page(book, page) and book.puzzle_on(page) == puzzle
  claim book.puzzle_on(facing(page)) == puzzle
  claim every set in book.clues_on(page) {
    every square in book.plans[puzzle].job.puzzle.clues[set.clue].squares {
      shows(book.panes_on(page), square) or shows(book.panes_on(facing(page)), square)
    }
  }
}

// No clue is left out to make a puzzle fit.
pub proof fn every_clue_is_printed(book: Book, puzzle: Int, clue: Int) {
  require 0 <= puzzle < book.plans.size and 0 <= clue < book.plans[puzzle].job.puzzle.clues.size
  claim any page in 1..=book.page_count() {
    book.puzzle_on(page) == puzzle and any set in book.clues_on(page) { set.clue == clue }
  }

  // The page is one of the two on the spread that has the clue's part.
  number = book.plans[puzzle].part_of[clue]
  part = book.plans[puzzle].parts[number]
  at = book.spreads.find(:part(puzzle, number)) else return
  index = part.clues.map(set => set.clue).find(clue) else return
  home = if part.clues[index].spot.side == :left { 2 * at } else { 2 * at + 1 }
  prove book.puzzle_on(home) == puzzle and book.clues_on(home).has(part.clues[index])
}

// A solution can't be seen from any puzzle, nor through its paper, nor by turning one page.
pub proof fn solution_is_out_of_sight(book: Book, page: Int, other: Int) {
  require has_page(book, page) and book.puzzle_on(page) is not none
  require not book.solutions_on(other).is_empty()
  claim other != page and other != facing(page)
  claim other > max(page, facing(page)) + 2
}
