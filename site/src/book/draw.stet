// Works out what's printed on any page of a book.
import ../layout/format { bold }
import ../layout/furniture
import ../layout/plan { Plan }
import ../layout/shortening
import ./book { Book }
import ./grids { has_just_its_marks, has_pane, has_solution, is_in_solution }
import ./guide
import ./page { Page, Tile, lettered_tile, notes, side_of }
import ./solutions { Piece }
import ./title_pages

// Whether a page has the clues and the squares that the book places on it.
pub spec fn has_part(page: Page, book: Book, number: Int, puzzle: Int, part: Int) -> Bool {
  0 <= number < 2 * book.spreads.size
    and book.plans.get(puzzle) is some(plan)
    and page.is_numbered(number)
    and page.clues == book.clues_on(number)
    and has_preamble(page, plan, number)
    and every pane in book.panes_on(number) { has_pane(page.tiles, plan, part, pane) }
}

spec fn has_preamble(page: Page, plan: Plan, number: Int) -> Bool {
  if side_of(number) == :left { page.has_block(plan.job.preamble, plan.job.preamble_top()) }
}

// Whether the squares on a page have their numbers and circles, and give away no letter.
spec fn is_unsolved(page: Page, book: Book, puzzle: Int) -> Bool {
  book.plans.get(puzzle) is some(plan)
    and every tile in page.tiles { has_just_its_marks(tile, plan.job.puzzle.grid) }
}

pub spec fn has_piece(page: Page, book: Book, piece: Piece) -> Bool {
  top = piece.y + piece.heading.height
  page.has_block(piece.heading, piece.y) and match piece.content {
    :grid(_) => book.plans.get(piece.puzzle) is some(plan)
      and has_solution(page.tiles, book.format, plan.job.puzzle.grid, top)
    :answers(block) | :explanation(block) => page.has_block(block, top)
  }
}

spec fn is_in_piece(tile: Tile, book: Book, piece: Piece) -> Bool {
  piece.content is :grid(_)
    and book.plans.get(piece.puzzle) is some(plan)
    and is_in_solution(tile, book.format, plan.job.puzzle.grid, piece.y + piece.heading.height)
}

// Whether a page has the solutions that the book places on it, and no other square or circle.
spec fn has_pieces(page: Page, book: Book, number: Int) -> Bool {
  (every piece in book.solutions_on(number) { has_piece(page, book, piece) })
    and every tile in page.tiles {
      any piece in book.solutions_on(number) { is_in_piece(tile, book, piece) }
    }
}

pub fn draw(book: Book, number: Int) -> Page {
  require book.first_page() <= number < 2 * book.spreads.size
  claim match book.spreads[number / 2] {
    :front_matter => book.front_pages.get(number - book.first_page()) == result
    :part(puzzle, part) =>
      has_part(result, book, number, puzzle, part) and is_unsolved(result, book, puzzle)
    :divider => if side_of(number) == :left { result.is_numbered(number) }
    :solutions => result.is_numbered(number) and has_pieces(result, book, number)
  }

  match book.spreads[number / 2] {
    :front_matter => book.front_pages[number - book.first_page()]
    :part(puzzle, part) => puzzle_page(book, number, puzzle, part)
    :divider if side_of(number) == :left => notes(book.format, number)
    :divider => title_pages.before_solutions(book.format)
    :solutions => solutions_page(book, number)
  }
}

fn puzzle_page(book: Book, number: Int, puzzle: Int, part: Int) -> Page {
  proved require 1 <= number < 2 * book.spreads.size
  claim has_part(result, book, number, puzzle, part) and is_unsolved(result, book, puzzle)

  // Nothing on a puzzle's page comes from the code that draws a solution.
  claim grids.add_solution never called and lettered_tile never called

  (format, plan, listing) = (book.format, book.plans[puzzle], book.listings[puzzle])
  var page = Page { clues: book.clues_on(number) }
  if side_of(number) == :left {
    page.add_heading(format, number, furniture.title_lines(format, listing.title))
    page.add_block(plan.job.preamble, plan.job.preamble_top())
    if listing.parts > 1 { guide.add_guide(edit page, book, puzzle, part) }
  } else {
    wordings = right_headings(part, listing.parts, listing.solution_page)
    room = furniture.heading_width(format)
    page.add_heading(format, number, shortening.first_to_fit(format, bold, wordings, room, 1))
  }

  for pane in book.panes_on(number) {
    // A pane only adds unsolved squares, so the page keeps its number, its clues and its note.
    invariant page.is_numbered(number) and page.clues == book.clues_on(number)
    invariant is_unsolved(page, book, puzzle) and has_preamble(page, plan, number)

    grids.add_pane(edit page, plan, part, pane)
  }

  page
}

// The wordings for a right-hand page's heading, from the longest to the shortest.
fn right_headings(part: Int, parts: Int, solution_page: Int?) -> List<Text> {
  place = "Part {part + 1} of {parts}"
  page = solution_page else return [if parts > 1 { place } else { "" }]
  if parts > 1 { return ["{place} · Solution on page {page}", place] }
  ["Solution on page {page}", "Solution: p. {page}"]
}

fn solutions_page(book: Book, number: Int) -> Page {
  claim result.is_numbered(number) and has_pieces(result, book, number)

  var page = Page {}
  page.add_heading(book.format, number, ["Solutions"])
  for piece in book.solutions_on(number) { add_piece(edit page, book, piece) }

  page
}

fn add_piece(edit page: Page, book: Book, piece: Piece) {
  claim page.keeps(old page) and has_piece(page, book, piece)
  claim every tile in page.tiles { (old page.tiles).has(tile) or is_in_piece(tile, book, piece) }

  top = piece.y + piece.heading.height
  page.add_block(piece.heading, piece.y)
  match piece.content {
    :grid(extra) => {
      grid = book.plans[piece.puzzle].job.puzzle.grid
      grids.add_solution(edit page, book.format, grid, top, extra)
    }
    :answers(block) | :explanation(block) => page.add_block(block, top)
  }
}
