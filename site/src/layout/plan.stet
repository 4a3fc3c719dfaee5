// Runs the stages for one puzzle, and ends with a plan for its spreads or with why there's none.
import ../puzzles/puzzle { Puzzle }
import ./arrange { Cut, Job, Part, Scale, are_headed, is_legible, is_on_page, is_self_contained }
import ./divide { divide }
import ./format { Format }
import ./furniture
import ./wrapping { keeps_words_whole }

pub type Plan {
  pub readonly job: Job,
  pub readonly parts: List<Part>,
  // For each of the puzzle's clues, the position of its part.
  pub readonly part_of: List<Int>,
}
  // Every clue is in one part, and in no other.
  claim @part_of.size == @job.puzzle.clues.size
  claim every clue, home in @part_of {
    0 <= home < @parts.size
      and every number, part in @parts { has_clue(part, clue) == (number == home) }
  }
  // Each part shows all the squares of its clues' answers, within the margins.
  claim every part in @parts { is_self_contained(part, @job.puzzle) }
  claim every part in @parts {
    every pane in part.panes { is_on_page(pane, @job.side(), @job.format) }
  }
  // Each clue has all of its words, within the margins.
  claim every part in @parts {
    every set in part.clues { is_legible(set, @job.puzzle, @job.format) }
  }
  claim @job.has_room_for_preamble()
  // Every column of clues begins with ACROSS or DOWN.
  claim every part in @parts { are_headed(part.clues, @job.puzzle) }

pub spec fn has_clue(part: Part, clue: Int) -> Bool { part.clues.map(set => set.clue).has(clue) }

// The positions of the clues that can't share a spread with their answers, even alone.
pub data Unfit { clues: List<Int> }

// Whether these are all clues of the puzzle that a spread has no room for, by room.stet's sums.
pub spec fn have_no_room(puzzle: Puzzle, format: Format, clues: [Int]) -> Bool {
  if smallest_job(puzzle, format, :sections) returns job {
    every clue in clues { 0 <= clue < puzzle.clues.size and not job.has_room_for(clue) }
  }
}

pub fn plan(puzzle: Puzzle, format: Format) -> Plan {
  claim if succeeds { result.job.puzzle == puzzle and result.job.format == format }

  // A puzzle is only given up for a clue that doesn't fit on a spread by itself.
  claim if fails { not can_fit(puzzle, format) }
  claim if fails unfit {
    not unfit.clues.is_empty() and have_no_room(puzzle, format, unfit.clues)
  }

  job = smallest_job(puzzle, format, :sections)
  for cut in Cut.all {
    found = plan_as(job.with_cut(cut)) else continue
    return if format.enlarges { enlarged(found) } else { found }
  }

  clues = misfits(puzzle, format)
  if clues.is_empty() { panic("a puzzle can always have a spread for each clue") }
  fail Unfit { clues }
}

// Whether there's a plan, without the search for one. A puzzle that's whole needs no room for a
// guide, so it may fit though it has misfits.
pub fn can_fit(puzzle: Puzzle, format: Format) -> Bool {
  job = smallest_job(puzzle, format, :sections)
  misfits_in(job).is_empty() or plan_as(job.with_cut(:whole)) is not none
}

// The puzzle, measured at the smallest type and squares that are allowed.
pub fn smallest_job(puzzle: Puzzle, format: Format, cut: Cut) -> Job {
  claim result.puzzle == puzzle and result.format == format and result.cut == cut
  claim result.scale.type_extra == 0

  highest = puzzle.entries.last()?.number else 1
  scale = Scale { type_extra: 0, square_extra: furniture.growth_for_numbers(format, highest) }
  Job(puzzle, format, scale, cut)
}

pub fn misfits(puzzle: Puzzle, format: Format) -> List<Int> {
  claim have_no_room(puzzle, format, result)

  misfits_in(smallest_job(puzzle, format, :sections))
}

fn misfits_in(job: Job) -> List<Int> {
  all_clues(job.puzzle).filter(clue => job.set([clue]) is none)
}

pub fn all_clues(puzzle: Puzzle) -> List<Int> { List.filled_by(puzzle.clues.size, clue => clue) }

fn plan_as(job: Job) -> Plan? {
  if job.cut == :whole { return set_parts(job, List.filled(job.puzzle.clues.size, 0)) }
  if job.cut == :repeated and not fits_one_page(job) { return none }
  if all_clues(job.puzzle).any(clue => job.arrangement_for([clue]) is none) { return none }
  set_parts(job, divide(job))
}

fn fits_one_page(job: Job) -> Bool {
  (rows, columns) = job.reach(false)
  job.puzzle.grid.area().rows() <= rows and job.puzzle.grid.area().columns() <= columns
}

// Grows the squares and the type by turns, for as long as every spread keeps its arrangement and
// its whole words. Squares can double, and type can grow by half, so that the puzzles still look
// like one book.
fn enlarged(smallest: Plan) -> Plan {
  claim result.job.puzzle == smallest.job.puzzle and result.job.format == smallest.job.format

  format = smallest.job.format
  var best = smallest, squares_can_grow = true, type_can_grow = true
  while squares_can_grow or type_can_grow {
    squares_can_grow = squares_can_grow
      and best.job.scale.square_extra < format.smallest_square
      and best.try_job(best.job.with_larger_squares())
    type_can_grow = type_can_grow
      and best.job.scale.type_extra < format.smallest_type / 2
      and best.try_job(best.job.with_larger_type())
  }

  best
}

// Sets the same parts again for another job. Returns false if any would have to be rearranged, or
// if a word would be broken.
fn Plan.try_job(edit self, job: Job) -> Bool {
  other = set_parts(job, @part_of) else return false
  if other.parts.map(part => part.arrangement) != @parts.map(part => part.arrangement) {
    return false
  }

  if job.scale.type_extra != @job.scale.type_extra and not other.keeps_words_of(self) {
    return false
  }

  self = other
  true
}

// Whether every word that's whole in another plan of the same parts is whole in this one.
fn Plan.keeps_words_of(self, other: Plan) -> Bool {
  puzzle = @job.puzzle
  others = other.parts.flat_map(part => part.clues)
  for index, set in @parts.flat_map(part => part.clues) {
    text = puzzle.clues[set.clue].text
    if not keeps_words_whole(set.block.texts(), others[index].block.texts(), text) { return false }
  }

  preamble = puzzle.theme.preamble().join(" ")
  keeps_words_whole(@job.preamble.texts(), other.job.preamble.texts(), preamble)
}

// The only place where a plan is made. Whatever was proposed, it keeps the rules or gives none.
fn set_parts(job: Job, part_of: [Int]) -> Plan? {
  claim if result is some(made) { made.job == job }

  if part_of.size != job.puzzle.clues.size or part_of.any(home => home < 0) { return none }
  last = try part_of.max()
  var parts = List<Part>()
  for number in 0..=last { parts.push(try job.set(members(part_of, number))) }

  Plan { job, parts, part_of }
}

// The clues that are in one part.
fn members(part_of: [Int], number: Int) -> List<Int> {
  claim every clue, home in part_of { result.has(clue) == (home == number) }

  var found = List<Int>()
  for clue, home in part_of {
    if home == number { found.push(clue) }
  }

  found
}
