import ../puzzles/made_up { clued_draft, open_grid, striped_grid }
import ./bound { book_of }

test "puzzles follow the contents, and a divider keeps them from their solutions" {
  book = book_of([
    clued_draft(open_grid(5, 5), 2), clued_draft("..\n..", 2), clued_draft(striped_grid(15), 3),
  ])
  expect book.spreads == [
    :front_matter, :front_matter, :part(0, 0), :part(1, 0), :part(2, 0), :part(2, 1), :divider,
    :solutions,
  ]
  expect book.listings.map(listing => (listing.page, listing.solution_page))
    == [(4, some(14)), (6, none), (8, some(15))]
  expect book.page_count() == 15
}

test "even a lone puzzle is two turns from its solution" {
  book = book_of([clued_draft("AB", 1)])
  expect book.listings.map(listing => (listing.page, listing.solution_page)) == [(4, some(8))]
  expect book.page_count() == 8
}

test "a book with no solutions ends at its last puzzle" {
  book = book_of([clued_draft("..", 1)])
  expect book.spreads.last() == Spread.part(0, 0) and book.page_count() == 5
}

test "our pages follow the publisher's and are counted alone, and a puzzle begins on the left" {
  (in_front, puzzle_page, count) = each((1, 6, 9), (2, 6, 8), (998, 1002, 8), (999, 1004, 9))
  book = book_of([clued_draft("AB", 1)], in_front: in_front)
  expect book.listings.map(listing => (listing.page, listing.solution_page))
    == [(puzzle_page, some(puzzle_page + 4))]
  expect (book.first_page(), book.last_page(), book.page_count())
    == (in_front + 1, puzzle_page + 4, count)
}
