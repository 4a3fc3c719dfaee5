// Where the editor is on the page. None of it is saved.
import ./book/bookmark { Bookmark }
import ./desk

pub table Screen | label: Str {
  puzzles        | "Puzzles"
  fitting        | "Fitting"
  book           | "Book"
}

pub var screen = Screen.book

// A first visit opens at the largest sample, which shows the most.
pub var bookmark = Bookmark.part(4, 0)

var chosen_id: Int? = none

// The puzzle that's being worked on. It's the first, until another is chosen or if that one has
// gone.
pub live chosen = desk.items.first_where(item => item.id == @chosen_id) else desk.items.first()

pub fn show(screen: Screen) { @screen = screen }

pub fn choose(id: Int) { @chosen_id = id }

pub fn open_puzzle(id: Int) { (@screen, @chosen_id) = (:puzzles, id) }

pub fn open_book_at(place: Bookmark) { (@screen, @bookmark) = (:book, place) }
