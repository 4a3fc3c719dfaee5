// The binding stage, which puts the puzzles' spreads in order between the contents and the
// solutions.
import ../layout/arrange { SetClue }
import ../layout/format { Format }
import ../layout/marks { Pane }
import ../layout/plan { Plan }
import ./front { Listing }
import ./page { Page, side_of }
import ./solutions { Piece }
import ./stack { Stack }

// What's on two facing pages. `puzzle` is a position among the book's plans.
pub type Spread = front_matter | part(puzzle: Int, number: Int) | divider | solutions

// Spread n is pages 2n and 2n + 1, so the first has only page 1.
pub type Book {
  pub readonly format: Format,
  pub readonly plans: List<Plan>,
  pub readonly spreads: List<Spread>,
  pub readonly front_pages: List<Page>,
  pub readonly pieces: List<Piece>,
  pub readonly listings: List<Listing>,
}
  // Every puzzle was planned for this book's page and minimums.
  claim every plan in @plans { plan.job.format == @format }
  claim @spreads.first() == Spread.front_matter
  // Every part of every puzzle has a spread.
  claim every puzzle, plan in @plans {
    every number in 0..plan.parts.size { @spreads.has(:part(puzzle, number)) }
  }
  claim every spread in @spreads {
    if spread is :part(puzzle, number) {
      0 <= puzzle < @plans.size and 0 <= number < @plans[puzzle].parts.size
    }
  }
  // There's a whole spread between any puzzle and any solution.
  claim every at, spread in @spreads {
    if spread is :part(_, _) {
      every piece in @pieces { piece.page >= 2 * (at + 2) }
    }
  }

pub fn bind(format: Format, title: Str, plans: [Plan]) -> Book {
  proved require every plan in plans { plan.job.format == format }
  claim result.plans == plans and result.format == format

  var listings = plans.map(plan => {
    Listing { title: plan.job.puzzle.title, parts: plan.parts.size, page: 0, solution_page: none }
  })

  var spreads = List.filled(front.pages(format, title, listings).size / 2 + 1, Spread.front_matter)
  for puzzle, plan in plans {
    listings[puzzle].page = 2 * spreads.size
    for number in 0..plan.parts.size { spreads.push(:part(puzzle, number)) }
  }

  pieces = lay_out_solutions(format, plans, edit listings, 2 * (spreads.size + 1))
  if pieces.last() is some(last) {
    spreads.push(:divider)
    while spreads.size <= last.page / 2 { spreads.push(:solutions) }
  }

  Book {
    format,
    plans,
    spreads,
    front_pages: front.pages(format, title, listings),
    pieces,
    listings,
  }
}

fn lay_out_solutions(
  format: Format,
  plans: [Plan],
  edit listings: List<Listing>,
  first_page: Int,
) -> List<Piece> {
  claim every piece in result { piece.page >= first_page }

  var stack = Stack(format, first_page), pieces = List<Piece>()
  for position, plan in plans {
    if not plan.job.puzzle.grid.is_solved() { continue }
    added =
      solutions.lay_out(edit stack, format, plan.job.puzzle, position, listings[position].page)
    listings[position].solution_page = added.first()?.page
    pieces.append(added)
  }

  pieces
}

pub fn Book.page_count(self) -> Int { @pieces.last()?.page else (2 * @spreads.size - 1) }

// The puzzle that's on a page, as a position among the plans.
pub fn Book.puzzle_on(self, page: Int) -> Int? {
  if @spreads[page / 2] is :part(puzzle, _) { puzzle } else { none }
}

// These three are all that a page draws of any puzzle.
pub fn Book.clues_on(self, page: Int) -> List<SetClue> {
  :part(puzzle, number) = @spreads[page / 2] else return []
  @plans[puzzle].parts[number].clues.filter(set => set.spot.side == side_of(page))
}

pub fn Book.panes_on(self, page: Int) -> List<Pane> {
  :part(puzzle, number) = @spreads[page / 2] else return []
  @plans[puzzle].parts[number].panes.filter(pane => pane.spot.side == side_of(page))
}

pub fn Book.solutions_on(self, page: Int) -> List<Piece> {
  @pieces.filter(piece => piece.page == page)
}
