import ../layout/format { Format }
import ../puzzles/sample
import ./edition { publish }

test "a bookmark finds the spread that it was left in" {
  book = publish(Format {}, "", sample.drafts(), pages_in_front: each(0, 7, 10)).book
  spread = each(book.first_spread()..book.spreads.size)
  expect at(book, [1, 2, 3, 4, 5], spread).spread_in(book, [1, 2, 3, 4, 5]) == spread
}

test "a bookmark stays with its puzzle, or else finds the nearest place" {
  roomy = publish(Format { paper: :a3 }, "", sample.drafts()).book
  expect roomy.spreads[Bookmark.part(4, 1).spread_in(roomy, [1, 2, 3, 4, 5])] == :part(3, 0)
  expect roomy.spreads[Bookmark.part(9, 1).spread_in(roomy, [1, 2, 3, 4, 5])] == :part(0, 0)
  expect Bookmark.front(5).spread_in(roomy, [1, 2, 3, 4, 5]) == 1
  expect Bookmark.back(50).spread_in(roomy, [1, 2, 3, 4, 5]) == roomy.spreads.size - 1
}
