// The binding stage, which puts the puzzles' spreads in order between the contents and the
// solutions.
import ../layout/arrange { SetClue }
import ../layout/format { Format }
import ../layout/marks { Pane }
import ../layout/plan { Plan }
import ./front { Front, Listing, PagesInFront, carry_on, is_in_contents }
import ./page { Page, side_of }
import ./solutions { Piece, give_explanation, give_solution, is_headed, run_between }
import ./stack { Stack }

// What's on two facing pages. `puzzle` is a position among the book's plans.
pub type Spread = front_matter | part(puzzle: Int, number: Int) | divider | solutions

// Pages and spreads are numbered as in the finished volume, where spread n is pages 2n and 2n + 1.
// The publisher's pages count as front matter, but `front_pages` has only ours.
pub type Book {
  pub readonly format: Format,
  pub readonly pages_in_front: PagesInFront,
  pub readonly plans: List<Plan>,
  pub readonly spreads: List<Spread>,
  pub readonly front_pages: List<Page>,
  pub readonly pieces: List<Piece>,
  pub readonly listings: List<Listing>,
}
  // Every puzzle was planned for this book's page and minimums.
  claim every plan in @plans { plan.job.format == @format }
  claim @spreads.first() == Spread.front_matter
  // Every part of every puzzle has a spread.
  claim every puzzle, plan in @plans {
    every number in 0..plan.parts.size { @spreads.has(:part(puzzle, number)) }
  }
  claim every spread in @spreads {
    if spread is :part(puzzle, number) {
      0 <= puzzle < @plans.size and 0 <= number < @plans[puzzle].parts.size
    }
  }
  // There's a whole spread between any puzzle and any solution or explanation.
  claim every at, spread in @spreads {
    if spread is :part(_, _) {
      every piece in @pieces { piece.page >= 2 * (at + 2) }
    }
  }
  // The contents list every puzzle, and all of their pages come before the first one.
  claim @listings.size == @plans.size
  claim every listing in @listings { is_in_contents(@front_pages, listing) }
  claim every page in 1..=@pages_in_front + @front_pages.size {
    @spreads.get(page / 2) == Spread.front_matter
  }
  // Ours follow the publisher's, and the puzzles follow ours, with no page missing in between.
  claim carry_on(@front_pages, @pages_in_front)
  claim every at, spread in @spreads {
    if spread == :front_matter { 2 * at + 1 <= @pages_in_front + @front_pages.size }
  }
  // A listing has the page where its puzzle begins, and the parts follow on from there.
  claim every puzzle, listing in @listings {
    describes(listing, @plans[puzzle]) and leads_to(listing, puzzle, @spreads)
  }
  // Each puzzle that has a solution has all of it and its explanation, from the page that's listed.
  claim every puzzle, listing in @listings {
    is_solution(pieces_of(@pieces, puzzle), @plans[puzzle], listing)
  }
  claim every piece in @pieces {
    1 <= piece.page <= @pieces[@pieces.size - 1].page
      and @spreads.get(piece.page / 2) == Spread.solutions
  }

spec fn describes(listing: Listing, plan: Plan) -> Bool {
  listing.title == plan.job.puzzle.title
    and listing.setter == plan.job.puzzle.theme.setter
    and listing.parts == plan.parts.size
}

spec fn leads_to(listing: Listing, puzzle: Int, spreads: [Spread]) -> Bool {
  listing.page >= 2 and listing.page % 2 == 0 and every number in 0..listing.parts {
    spreads.get(listing.page / 2 + number) is some(:part(shown, part))
      and shown == puzzle
      and part == number
  }
}

pub spec fn pieces_of(pieces: [Piece], puzzle: Int) -> [Piece] {
  pieces.filter(piece => piece.puzzle == puzzle)
}

spec fn is_solution(pieces: [Piece], plan: Plan, listing: Listing) -> Bool {
  listing.solution_page == pieces.first()?.page
    and (every piece in pieces { is_headed(piece, listing.page) })
    and if plan.job.puzzle.grid.is_solved() {
      give_solution(pieces, plan.job.puzzle) and give_explanation(pieces, plan.job.puzzle)
    } else {
      pieces.is_empty()
    }
}

pub fn bind(format: Format, title: Str, plans: [Plan], pages_in_front: PagesInFront) -> Book {
  proved require every plan in plans { plan.job.format == format }
  claim result.plans == plans and result.format == format
  claim result.pages_in_front == pages_in_front

  var listings = plans.map(plan => {
    Listing {
      title: plan.job.puzzle.title,
      setter: plan.job.puzzle.theme.setter,
      parts: plan.parts.size,
      page: 0,
      solution_page: none,
    }
  })

  opening = Front(format, title, listings, pages_in_front)
  var spreads = List.filled((pages_in_front + opening.pages.size) / 2 + 1, Spread.front_matter)
  add_puzzles(edit spreads, edit listings)
  pieces = lay_out_solutions(format, plans, edit listings, 2 * (spreads.size + 1))
  if pieces.last() is some(last) { add_solutions(edit spreads, last.page) }

  Book {
    format,
    pages_in_front,
    plans,
    spreads,
    front_pages: opening.with_contents(listings),
    pieces,
    listings,
  }
}

fn add_puzzles(edit spreads: List<Spread>, edit listings: List<Listing>) {
  proved require not spreads.is_empty() and every spread in spreads { spread == :front_matter }
  claim (old spreads).is_prefix_of(spreads) and listings.size == old listings.size
  claim every puzzle, listing in listings {
    listing == Listing { ..(old listings)[puzzle], page: listing.page }
      and leads_to(listing, puzzle, spreads)
  }

  claim every spread in spreads { is_listed(spread, old listings) }
  claim every at in old spreads.size..spreads.size { spreads[at] is :part(_, _) }

  for puzzle in 0..listings.size {
    listings[puzzle].page = 2 * spreads.size
    spreads.append(List.filled_by(listings[puzzle].parts, number => Spread.part(puzzle, number)))
  }
}

spec fn is_listed(spread: Spread, listings: [Listing]) -> Bool {
  if spread is :part(puzzle, number) {
    0 <= puzzle < listings.size and 0 <= number < listings[puzzle].parts
  }
}

fn add_solutions(edit spreads: List<Spread>, last_page: Int) {
  claim (old spreads).is_prefix_of(spreads) and spreads.size > last_page / 2
  claim every at in old spreads.size..spreads.size {
    spreads[at] == if at == old spreads.size { :divider } else { :solutions }
  }

  spreads.push(:divider)
  while spreads.size <= last_page / 2 { spreads.push(:solutions) }
}

fn lay_out_solutions(
  format: Format,
  plans: [Plan],
  edit listings: List<Listing>,
  first_page: Int,
) -> List<Piece> {
  proved require listings.size == plans.size
  claim every piece in result { piece.page >= first_page }
  claim every piece in result { piece.page <= result[result.size - 1].page }
  claim listings.size == old listings.size
  claim every puzzle, listing in listings {
    listing == Listing { ..(old listings)[puzzle], solution_page: listing.solution_page }
      and is_solution(pieces_of(result, puzzle), plans[puzzle], listing)
  }

  var stack = Stack(format, first_page), pieces = List<Piece>()
  for position, plan in plans {
    invariant run_between(pieces, first_page, stack.page) and listings.size == plans.size

    added = if plan.job.puzzle.grid.is_solved() {
      solutions.lay_out(edit stack, format, plan.job.puzzle, position, listings[position].page)
    } else {
      []
    }

    listings[position].solution_page = added.first()?.page
    proof pieces_stay_apart(pieces, added, position)
    pieces.append(added)
  }

  pieces
}

proof fn pieces_stay_apart(earlier: [Piece], added: [Piece], position: Int) {
  require every piece in earlier { piece.puzzle < position }
  require every piece in added { piece.puzzle == position }
  claim pieces_of(earlier + added, position) == added
  claim every done in 0..position { pieces_of(earlier + added, done) == pieces_of(earlier, done) }
}

// These leave out the publisher's pages.
pub fn Book.first_page(self) -> Int { @pages_in_front + 1 }
pub fn Book.last_page(self) -> Int { @pieces.last()?.page else (2 * @spreads.size - 1) }
pub fn Book.page_count(self) -> Int { @last_page() - @pages_in_front }
pub fn Book.first_spread(self) -> Int { @first_page() / 2 }

// The puzzle that's on a page, as a position among the plans.
pub fn Book.puzzle_on(self, page: Int) -> Int? {
  if @spreads[page / 2] is :part(puzzle, _) { puzzle } else { none }
}

// These three are all that a page draws of any puzzle.
pub fn Book.clues_on(self, page: Int) -> List<SetClue> {
  :part(puzzle, number) = @spreads[page / 2] else return []
  @plans[puzzle].parts[number].clues.filter(set => set.spot.side == side_of(page))
}

pub fn Book.panes_on(self, page: Int) -> List<Pane> {
  :part(puzzle, number) = @spreads[page / 2] else return []
  @plans[puzzle].parts[number].panes.filter(pane => pane.spot.side == side_of(page))
}

pub fn Book.solutions_on(self, page: Int) -> List<Piece> {
  @pieces.filter(piece => piece.page == page)
}
