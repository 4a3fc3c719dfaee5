// Where the editor is on the page. None of it is saved.
import ./book/bookmark { Bookmark }

// A first visit opens at the largest sample, which shows the most.
pub var bookmark = Bookmark.part(4, 0)

pub fn open_book_at(place: Bookmark) { @bookmark = place }
