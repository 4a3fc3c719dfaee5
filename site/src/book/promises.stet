// The brief's rules as a solver meets them, page by page. They're proved of every book.
import ../layout/arrange { SetClue, is_legible, is_on_page, shows }
import ../layout/format { Format }
import ../layout/length { millimeter }
import ../layout/spelling { spell_all }
import ../puzzles/area { Square }
import ./book { Book, Spread, pieces_of }
import ./draw { draw, has_part, has_piece }
import ./front { is_in_contents }
import ./grids { has_pane, is_tile_for }
import ./page { Page, Tile }
import ./sharing { uses }
import ./solutions { give_explanation, give_solution, is_headed }

// The page that's in view beside this one, when the book lies open.
spec fn facing(page: Int) -> Int {
  if page % 2 == 0 { page + 1 } else { page - 1 }
}

spec fn has_page(book: Book, page: Int) -> Bool { 0 <= page < 2 * book.spreads.size }

// A solver never turns a page to get from a clue to any square of its answer.
pub proof fn clue_is_beside_its_squares(book: Book, page: Int, puzzle: Int) {
  require has_page(book, page) and book.puzzle_on(page) == puzzle
  claim book.puzzle_on(facing(page)) == puzzle
  claim every set in book.clues_on(page) {
    every square in book.plans[puzzle].job.puzzle.clues[set.clue].squares {
      shows(book.panes_on(page), square) or shows(book.panes_on(facing(page)), square)
    }
  }
}

// No clue is left out to make a puzzle fit.
pub proof fn every_clue_is_printed(book: Book, puzzle: Int, clue: Int) {
  require 0 <= puzzle < book.plans.size and 0 <= clue < book.plans[puzzle].job.puzzle.clues.size
  claim any page in book.first_page()..=book.last_page() {
    book.puzzle_on(page) == puzzle and any set in book.clues_on(page) { set.clue == clue }
  }

  // The page is one of the two on the spread that has the clue's part.
  number = book.plans[puzzle].part_of[clue]
  part = book.plans[puzzle].parts[number]
  at = book.spreads.find(:part(puzzle, number)) else return
  index = part.clues.map(set => set.clue).find(clue) else return
  home = if part.clues[index].spot.side == :left { 2 * at } else { 2 * at + 1 }
  prove book.puzzle_on(home) == puzzle and book.clues_on(home).has(part.clues[index])
}

// Whether a tile is this square, left white to write in, and wholly inside the margins.
spec fn is_open(tile: Tile, square: Square, format: Format) -> Bool {
  side = (format.smallest_square + tile.extra) * millimeter
  tile.square == square
    and tile.fill == :white
    and 0 <= tile.x <= format.body_width() - side
    and 0 <= tile.y <= format.body_height() - side
}

spec fn has_open(drawn: Page, square: Square, format: Format) -> Bool {
  any tile in drawn.tiles { is_open(tile, square, format) }
}

// A clue that's drawn can be read in full, and each square of each of its entries is drawn in view.
pub proof fn drawn_clue_can_be_answered(
  book: Book,
  page: Int,
  puzzle: Int,
  set: SetClue,
  entry: Int,
  square: Square,
) {
  require has_page(book, page) and page >= 2 and book.puzzle_on(page) == puzzle
  require draw(book, page).clues.has(set) and draw(book, facing(page)) returns _

  spec whole = book.plans[puzzle].job.puzzle
  claim is_legible(set, whole, book.format)
  claim if whole.clues[set.clue].entries.has(entry) and whole.entries[entry].squares.has(square) {
    has_open(draw(book, page), square, book.format)
      or has_open(draw(book, facing(page)), square, book.format)
  }

  // The clue is in this spread's part, so its squares are shown there, and aren't shaded.
  :part(_, part) = book.spreads[page / 2] else return
  plan = book.plans[puzzle]
  prove plan.parts[part].clues.has(set)
  clue = whole.clues[set.clue]
  if not (clue.entries.has(entry) and whole.entries[entry].squares.has(square)) { return }
  prove clue.squares.has(square) and plan.part_of[set.clue] == part
  clue_is_beside_its_squares(book, page, puzzle)
  used_square_is_open(draw(book, page), book, page, puzzle, part, square)
  used_square_is_open(draw(book, facing(page)), book, facing(page), puzzle, part, square)
}

proof fn used_square_is_open(
  drawn: Page,
  book: Book,
  page: Int,
  puzzle: Int,
  part: Int,
  square: Square,
) {
  require has_page(book, page) and book.spreads[page / 2] == Spread.part(puzzle, part)
  require has_part(drawn, book, page, puzzle, part) and uses(book.plans[puzzle], part, square)
  require book.plans[puzzle].job.puzzle.grid.is_white(square.row, square.column)
  claim if shows(book.panes_on(page), square) { has_open(drawn, square, book.format) }

  plan = book.plans[puzzle]
  pane = book.panes_on(page).first_where(it => it.area.has(square)) else return
  prove is_on_page(pane, plan.job.side(), book.format) and has_pane(drawn.tiles, plan, part, pane)
  stays_in_span(square.row - pane.area.top, pane.area.rows(), plan.job.side())
  stays_in_span(square.column - pane.area.left, pane.area.columns(), plan.job.side())
  prove every tile in drawn.tiles {
    if is_tile_for(tile, square, plan, part, pane) { is_open(tile, square, book.format) }
  }
}

proof fn stays_in_span(index: Int, count: Int, side: Int) {
  require 0 <= index < count and side >= 0
  claim 0 <= index * side <= count * side - side
}

// Wherever a clue is drawn, the left-hand page in view has all of its puzzle's By line and note,
// inside the margins.
pub proof fn note_is_beside_every_clue(book: Book, page: Int, puzzle: Int) {
  require has_page(book, page) and page >= 2 and book.puzzle_on(page) == puzzle

  spec job = book.plans[puzzle].job
  spec top = job.preamble_top()
  claim if draw(book, min(page, facing(page))) returns left { left.has_block(job.preamble, top) }
  claim spell_all(job.preamble.texts(), job.puzzle.theme.preamble())
  claim if book.format.is_usable() {
    every line in job.preamble.lines {
      line.is_within(
        book.format,
        0,
        -top,
        book.format.body_width(),
        book.format.body_height() - top,
      )
    }
  }
}

// Put after the publisher's pages, each of ours shows the number that it has in the volume. Only
// the cover, a blank page before it and the solutions' title page show none.
pub proof fn page_has_its_number_in_the_volume(book: Book, printed_before: Int) {
  require 0 <= printed_before < book.page_count()

  spec number = book.pages_in_front + printed_before + 1
  spec is_after_cover = printed_before > book.pages_in_front % 2
  spec is_title_page = book.spreads.get(number / 2) == Spread.divider and number % 2 == 1
  claim number == book.first_page() + printed_before and number <= book.last_page()
  claim if is_after_cover and not is_title_page and draw(book, number) returns drawn {
    drawn.is_numbered(number)
  }
}

// No puzzle, solution or explanation is put on a page of the publisher's, or left off the end.
pub proof fn nothing_is_outside_our_pages(book: Book, page: Int) {
  require has_page(book, page)
  require book.puzzle_on(page) is not none or not book.solutions_on(page).is_empty()
  claim book.pages_in_front < page <= book.pages_in_front + book.page_count()
}

// The contents have every puzzle, and the page that they give is where its first part is drawn.
pub proof fn contents_lead_to_the_puzzle(book: Book, puzzle: Int) {
  require 0 <= puzzle < book.plans.size

  spec listing = book.listings[puzzle]
  claim listing.title == book.plans[puzzle].job.puzzle.title
  claim listing.setter == book.plans[puzzle].job.puzzle.theme.setter
  claim is_in_contents(book.front_pages, listing)
  claim every index, front in book.front_pages { draw(book, book.first_page() + index) == front }
  claim book.spreads.get(listing.page / 2) == Spread.part(puzzle, 0)
  claim if draw(book, listing.page) returns drawn { drawn.is_numbered(listing.page) }

  // Every puzzle has a clue, and so it has a first part.
  plan = book.plans[puzzle]
  prove 0 <= plan.part_of[0] < plan.parts.size
}

// A puzzle whose grid is filled in has all of its solution and its explanation drawn, from the page
// that's listed.
pub proof fn every_solution_is_printed(book: Book, puzzle: Int) {
  require 0 <= puzzle < book.plans.size and book.plans[puzzle].job.puzzle.grid.is_solved()

  spec pieces = pieces_of(book.pieces, puzzle)
  claim give_solution(pieces, book.plans[puzzle].job.puzzle)
  claim give_explanation(pieces, book.plans[puzzle].job.puzzle)
  claim book.listings[puzzle].solution_page == pieces[0].page
  claim every piece in pieces {
    book.first_page() <= piece.page <= book.last_page()
      and is_headed(piece, book.listings[puzzle].page)
      and if draw(book, piece.page) returns drawn { has_piece(drawn, book, piece) }
  }
}

// Any other puzzle has neither among the solutions.
pub proof fn nothing_explains_an_empty_grid(book: Book, puzzle: Int) {
  require 0 <= puzzle < book.plans.size and not book.plans[puzzle].job.puzzle.grid.is_solved()
  claim pieces_of(book.pieces, puzzle).is_empty()
}

// A solution or an explanation can't be seen from any puzzle, nor through its paper, nor by turning
// one page.
pub proof fn solution_is_out_of_sight(book: Book, page: Int, other: Int) {
  require has_page(book, page) and book.puzzle_on(page) is not none
  require not book.solutions_on(other).is_empty()
  claim other != page and other != facing(page)
  claim other > max(page, facing(page)) + 2
}
