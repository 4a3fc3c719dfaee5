// Says why a puzzle is unfit, and finds changes that would make it fit.
import ../puzzles/names { answer_name }
import ../puzzles/puzzle { Puzzle }
import ./arrange { Job }
import ./format { Format, MarginMillimeters, Paper, SquareMillimeters, TypePoints }
import ./plan { can_fit, misfits, plan, smallest_job }

// Why these clues can't share a spread with their answers. Clues that have one answer may have one
// reason, which is given once.
pub fn reasons(puzzle: Puzzle, format: Format, clues: [Int]) -> List<Text> {
  preamble = preamble_name(puzzle) else return plain_reasons(puzzle, format, clues)

  bare = puzzle.without_preamble()
  hopeless = if can_fit(bare, format) { [] } else { misfits(bare, format) }
  others = plain_reasons(bare, format, hopeless)
  verdict = if hopeless.is_empty() { ["It would fit without {preamble}."] } else { [] }
  job = smallest_job(puzzle, format, :whole)
  if not job.has_room_for_preamble() {
    lines = job.preamble.lines.size.with_noun("line", "lines")
    return ["There's no room on the page for the {lines} of {preamble}."] + verdict + others
  }

  // Only the first few reasons are shown, so these come last.
  crowded = clues
    .filter(index => not hopeless.has(index))
    .map(index => answer_name(puzzle, puzzle.clues[index]))
    .map(name => "With {preamble}, there's no room for {name} and its squares.")
  verdict + others + Set.of(crowded).keys()
}

fn preamble_name(puzzle: Puzzle) -> Str? {
  match (puzzle.theme.setter.is_empty(), puzzle.theme.note.is_empty()) {
    (true, true) => none
    (true, false) => "the note"
    (false, true) => "the By line"
    (false, false) => "the By line and the note"
  }
}

fn plain_reasons(puzzle: Puzzle, format: Format, clues: [Int]) -> List<Text> {
  job = smallest_job(puzzle, format, :sections)
  Set.of(clues.map(index => reason(job, index))).keys()
}

fn reason(job: Job, index: Int) -> Text {
  clue = job.puzzle.clues[index]
  if not job.trials([index]).is_empty() {
    return "The clue for {clue.name} is too long for a spread with its answer."
  }

  name = answer_name(job.puzzle, clue)
  crosses_fold = job.needs_fold([index])
  (rows, columns) = job.reach(crosses_fold)
  squares = "With {job.format.square_millimeters(job.scale.square_extra)} mm squares"
  holder = if crosses_fold { "a spread" } else { "a page" }
  if clue.area.columns() > columns {
    "{name} spans {clue.area.columns()} columns. {squares}, {holder} has room for {columns}."
  } else {
    "{name} spans {clue.area.rows()} rows. {squares}, {holder} has room for {rows}."
  }
}

pub data Remedy { label: Text, format: Format }

// The least change of each kind that lets the puzzle fit. The editor decides whether to make one.
pub fn remedies(puzzle: Puzzle, format: Format) -> List<Remedy> {
  claim every remedy in result { (plan(puzzle, remedy.format) never fails _) }

  kinds = [
    [
      Remedy {
        label: "Let long answers cross the fold",
        format: Format { ..format, may_cross_fold: true },
      },
    ],
    larger_papers(format),
    narrower_margins(format),
    smaller_squares(format),
    smaller_type(format),
  ]
  kinds.filter_map(kind => kind.first_where(remedy => can_fit(puzzle, remedy.format)))
}

fn larger_papers(format: Format) -> List<Remedy> {
  Paper.all
    .filter(paper => paper != :custom)
    .map(paper => Remedy { label: "Use {paper.label}", format: Format { ..format, paper } })
    .filter(remedy => surface(remedy.format) > surface(format) and remedy.format.is_usable())
    .sorted_by(remedy => surface(remedy.format))
}

fn surface(format: Format) -> Int { format.page().0 * format.page().1 }

fn narrower_margins(format: Format) -> List<Remedy> {
  below(format.margin).filter_map(size => {
    margin = try MarginMillimeters.of(size)
    Remedy { label: "Narrow the margins to {size} mm", format: Format { ..format, margin } }
  })
}

fn smaller_squares(format: Format) -> List<Remedy> {
  below(format.smallest_square).filter_map(size => {
    smallest_square = try SquareMillimeters.of(size)
    Remedy { label: "Allow {size} mm squares", format: Format { ..format, smallest_square } }
  })
}

fn smaller_type(format: Format) -> List<Remedy> {
  below(format.smallest_type).filter_map(size => {
    smallest_type = try TypePoints.of(size)
    Remedy { label: "Allow {size} pt type", format: Format { ..format, smallest_type } }
  })
}

// The numbers below this one, counting down.
fn below(number: Int) -> List<Int> { List.filled_by(number, step => number - 1 - step) }
