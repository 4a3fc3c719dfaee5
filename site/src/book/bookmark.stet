// A place in the book that stays with the same puzzle when the pages are laid out again.
import ./book { Book }

pub type Bookmark = front(offset: Int) | part(id: Int, number: Int) | back(offset: Int)

// `ids` has the id of each of the book's puzzles.
pub fn at(book: Book, ids: [Int], spread: Int) -> Bookmark {
  match book.spreads[spread] {
    :front_matter => :front(spread - book.first_spread())
    :part(puzzle, number) => :part(ids[puzzle], number)
    :divider | :solutions => :back(spread - first_back_spread(book))
  }
}

// The nearest spread that the book still has. For a puzzle that's gone, that's the first puzzle's.
pub fn Bookmark.spread_in(self, book: Book, ids: [Int]) -> Int {
  first_puzzle = book.spreads.count(spread => spread == :front_matter)
  wanted = match self {
    :front(offset) => min(book.first_spread() + offset, first_puzzle - 1)
    :part(id, number) => if ids.find(id) is some(puzzle) {
      book.listings[puzzle].page / 2 + min(number, book.listings[puzzle].parts - 1)
    } else {
      first_puzzle
    }
    :back(offset) => first_back_spread(book) + offset
  }

  min(wanted, book.spreads.size - 1)
}

fn first_back_spread(book: Book) -> Int { book.spreads.find(:divider) else book.spreads.size }
