// Shows what each stage found for one puzzle, so that the editor can see why it came out as it did.
import ../book/front { Listing }
import ../book/sharing { Sharing }
import ../layout/arrange { Job }
import ../layout/format { plain }
import ../layout/galley { Galley }
import ../layout/length { millimeter }
import ../layout/plan { Plan, all_clues, smallest_job }
import ../puzzles/area { Square }

// `on.open` has the part that was chosen.
pub view Stages(plan: Plan, listing: Listing, on.open: Int) {
  live job = smallest_job(plan.job.puzzle, plan.job.format, :whole)

  <div class="stages">
    <section aria-label="Measure"><h3><i>"1"</i>"Measure"</h3><Measured job={@job}/></section>
    <section aria-label="Arrange"><h3><i>"2"</i>"Arrange"</h3><Arranged job={@job}/></section>
    <section aria-label="Divide" class="divide">
      <h3><i>"3"</i>"Divide"</h3>
      <Divided plan={plan} first_page={listing.page} on.open={on.open(value)}/>
    </section>
  </div>
}

view Measured(job: Job) {
  <p>
    "At {job.format.smallest_type} pt, the {job.puzzle.clues.size.with_noun("clue takes", "clues take")}:"
  </p>
  <ul>
    for galley in job.galleys key galley.columns {
      <li>
        "{line_count(job, galley).with_noun("line", "lines")} in {galley.columns.with_noun("column", "columns")} of {galley.width / millimeter} mm"
      </li>
    }
  </ul>
  if not job.preamble.lines.is_empty() {
    <p>"By and Note take {job.preamble.lines.size.with_noun("line", "lines")} of every spread."</p>
  }
}

fn line_count(job: Job, galley: Galley) -> Int {
  galley.clues.sum(block => block.height) / job.format.line_height(plain)
}

view Arranged(job: Job) {
  live trials = job.trials(all_clues(job.puzzle))

  total = job.puzzle.clues.size

  if @trials.is_empty() {
    (rows, columns) = job.reach(false)
    area = job.puzzle.grid.area()
    <p>
      "With {job.side() / millimeter} mm squares, a page has room for a grid of {columns} × {rows}. This one is {area.columns()} × {area.rows()}, so it can't be shown whole."
    </p>
    return
  }

  // The first that has room for every clue is taken, so those after it are never tried.
  last = @trials.find_where(trial => trial.placed == total) else (@trials.size - 1)

  <ul class="trials">
    for index, trial in @trials[..=last] key index {
      <li class.fits={trial.placed == total}>
        <span>
          "{trial.arrangement.shape.label}, in {trial.arrangement.columns.with_noun("column", "columns")}"
        </span>
        <progress max={total} value={trial.placed} aria-hidden="true"></progress>
        <b>"{trial.placed} of {total} fit"</b>
      </li>
    }
  </ul>
}

view Divided(plan: Plan, first_page: Int, on.open: Int) {
  live sharing = Sharing(plan)

  shared = @sharing.shared_squares().with_noun("square is", "squares are")

  <p>
    match plan.job.cut {
      :whole => "There's no need, since it fits on one spread."
      :repeated => "The grid fits a page but its clues don't fit beside it, so it's repeated. {shared} shared, and shown here in yellow."
      :sections => "The grid is cut into overlapping sections, each with its own clues. {shared} shared, and shown here in yellow."
    }
  </p>
  <div class="parts">
    for number, part in plan.parts key number {
      page = first_page + 2 * number
      <button class="plain" aria-label="Open part {number + 1}" on.click={on.open(number)}>
        <PartMap plan={plan} sharing={@sharing} number={number}/>
        <b>"Pages {page}–{page + 1}"</b>
        <small>{part.clues.size.with_noun("clue", "clues")}</small>
      </button>
    }
  </div>
}

// The whole grid, with the squares of one part's answers in color and a frame around what it shows.
view PartMap(plan: Plan, sharing: Sharing, number: Int) {
  grid = plan.job.puzzle.grid
  shown = plan.parts[number].area
  squares = grid.area().squares()
  used = squares.filter(square => sharing.users_of(square).has(number))

  <svg viewBox="-0.3 -0.3 {grid.area().right}.6 {grid.area().bottom}.6" aria-hidden="true">
    <path class="unused" d={outline(squares.filter(square => grid.at(square) is not :block))}/>
    <path class="used" d={outline(used)}/>
    <path class="copied" d={outline(used.filter(square => sharing.users_of(square).size > 1))}/>
    <path class="rings" d={rings(squares.filter(square => grid.is_circled(square)))}/>
    <rect x={shown.left} y={shown.top} width={shown.columns()} height={shown.rows()}/>
  </svg>
}

fn outline(squares: [Square]) -> Text {
  squares.map(square => "M{square.column} {square.row}h1v1h-1z").join("")
}

// Each circle is two half turns, from its top.
fn rings(squares: [Square]) -> Text {
  squares.map(it => "M{it.column}.5 {it.row}.1a.4 .4 0 0 0 0 .8a.4 .4 0 0 0 0-.8").join("")
}
