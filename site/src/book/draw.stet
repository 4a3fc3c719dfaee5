// Works out what's printed on any page of a book.
import ../layout/format { bold }
import ../layout/furniture
import ../layout/measure
import ./book { Book }
import ./grids
import ./guide
import ./page { Page, notes, side_of }
import ./title_pages

pub fn draw(book: Book, number: Int) -> Page {
  match book.spreads[number / 2] {
    :front_matter => book.front_pages[number - 1]
    :part(puzzle, part) => puzzle_page(book, number, puzzle, part)
    :divider if side_of(number) == :left => notes(book.format, number)
    :divider => title_pages.before_solutions(book.format)
    :solutions => solutions_page(book, number)
  }
}

fn puzzle_page(book: Book, number: Int, puzzle: Int, part: Int) -> Page {
  (format, plan, listing) = (book.format, book.plans[puzzle], book.listings[puzzle])
  var page = Page { clues: book.clues_on(number) }
  if side_of(number) == :left {
    page.add_heading(format, number, furniture.title_lines(format, listing.title))
    if listing.parts > 1 { guide.add_guide(edit page, book, puzzle, part) }
  } else {
    wordings = right_headings(part, listing.parts, listing.solution_page)
    room = furniture.heading_width(format)
    page.add_heading(format, number, measure.first_to_fit(format, bold, wordings, room, 1))
  }

  for pane in book.panes_on(number) { grids.add_pane(edit page, plan, part, pane) }

  page
}

// The wordings for a right-hand page's heading, from the longest to the shortest.
fn right_headings(part: Int, parts: Int, solution_page: Int?) -> List<Text> {
  place = "Part {part + 1} of {parts}"
  page = solution_page else return [if parts > 1 { place } else { "" }]
  if parts > 1 { return ["{place} · Solution on page {page}", place] }
  ["Solution on page {page}", "Solution: p. {page}"]
}

fn solutions_page(book: Book, number: Int) -> Page {
  var page = Page {}
  page.add_heading(book.format, number, ["Solutions"])
  for piece in book.solutions_on(number) {
    top = piece.y + piece.heading.height
    page.add_block(piece.heading, piece.y)
    page.add_block(piece.answers, top)
    if piece.has_grid {
      grid = book.plans[piece.puzzle].job.puzzle.grid
      grids.add_solution(edit page, book.format, grid, top)
    }
  }

  page
}
