// The arranging stage, which sets some of a puzzle's clues on one spread with the squares that they
// need. Whichever clues it's given, it takes the squares from them, so it can't leave any out.
import ../puzzles/area { Area, Square }
import ../puzzles/grid { Direction }
import ../puzzles/puzzle { Puzzle }
import ./flow { Frame, Item }
import ./format { Format, Style }
import ./furniture
import ./galley { Galley, is_preamble_of, reads_as }
import ./marks { Block, Line, Pane, Spot }
import ./room

// How a puzzle is shared out. It's whole on one spread, or else each of several spreads repeats the
// whole grid or shows a section of it.
pub type Cut = whole | repeated | sections

// How much larger than the minimums a puzzle is set, in points and in millimeters.
pub data Scale { type_extra: Size, square_extra: Size }

// These are tried in order.
pub table Shape | label: Str {
  facing        | "Clues facing the grid"
  wrapped       | "Clues facing the grid and under it"
  across_fold   | "Grid across the fold, with clues under it"
}

pub data Arrangement { shape: Shape, columns: Int }

// An arrangement that was tried, and how many of the clues it had room for.
pub data Trial { arrangement: Arrangement, placed: Int }

// `clue` is a position among the puzzle's clues. The first of each direction has a heading, and so
// has the first in each column.
pub data SetClue { clue: Int, spot: Spot, heading: Line?, block: Block }

// Where a clue goes, and whether there's a heading above it.
data Place { spot: Spot, is_headed: Bool }

// The area of the grid that some clues need, and where it goes on their spread.
data PlacedGrid { area: Area, crosses_fold: Bool, panes: List<Pane> }

// One spread's worth of a puzzle.
pub data Part { arrangement: Arrangement, area: Area, panes: List<Pane>, clues: List<SetClue> }

// A puzzle that's been measured at one scale.
pub type Job {
  pub readonly puzzle: Puzzle,
  pub readonly format: Format,
  pub readonly scale: Scale,
  pub readonly cut: Cut,
  pub readonly galleys: List<Galley>,
  // The By line and the note, which go under the title on every spread.
  pub readonly preamble: Block,
  title_lines: Size,
}
  // Clues grow by half at most.
  claim 2 * @scale.type_extra <= @format.smallest_type
  claim @title_lines <= 2 and not @galleys.is_empty()
  claim every index, galley in @galleys {
    galley.columns == index + 1 and galley.is_of(@puzzle, @format)
  }
  claim is_preamble_of(@preamble, @puzzle, @format)

pub fn Job.new(puzzle: Puzzle, format: Format, scale: Scale, cut: Cut) -> Job {
  proved require 2 * scale.type_extra <= format.smallest_type

  galleys = galley.measure_clues(puzzle, format, scale.type_extra)
  preamble = galley.measure_preamble(puzzle, format, scale.type_extra)
  title_lines = furniture.title_lines(format, puzzle.title).size
  Job { puzzle, format, scale, cut, galleys, preamble, title_lines }
}

pub fn Job.with_cut(self, cut: Cut) -> Job { Job { ..self, cut } }

pub fn Job.with_larger_squares(self) -> Job {
  Job { ..self, scale: Scale { ..@scale, square_extra: @scale.square_extra + 1 } }
}

pub fn Job.with_larger_type(self) -> Job {
  proved require @scale.type_extra < @format.smallest_type / 2

  Job(@puzzle, @format, Scale { ..@scale, type_extra: @scale.type_extra + 1 }, @cut)
}

// Whether every square of each clue's answer is in one of the part's panes.
pub spec fn is_self_contained(part: Part, puzzle: Puzzle) -> Bool {
  every set in part.clues {
    0 <= set.clue < puzzle.clues.size
      and every square in puzzle.clues[set.clue].squares { shows(part.panes, square) }
  }
}

pub spec fn shows(panes: [Pane], square: Square) -> Bool {
  any pane in panes { pane.area.has(square) }
}

// Whether a pane, with squares of this side, is wholly within its page's margins.
pub spec fn is_on_page(pane: Pane, side: Int, format: Format) -> Bool {
  0 <= pane.spot.x
    and pane.spot.x + pane.area.columns() * side <= format.body_width()
    and 0 <= pane.spot.y
    and pane.spot.y + pane.area.rows() * side <= format.body_height()
}

// Whether a clue is set in full, with every line inside the margins of any page that can make a
// book.
pub spec fn is_legible(set: SetClue, puzzle: Puzzle, format: Format) -> Bool {
  (x, y) = (set.spot.x, set.spot.y)
  puzzle.clues.get(set.clue) is some(clue)
    and reads_as(set.block, clue)
    and if format.is_usable() {
      every line in set.block.lines {
        line.is_within(format, -x, -y, format.body_width() - x, format.body_height() - y)
      }
    }
}

// Whether each clue is straight under its direction's heading, or else follows a clue of the same
// direction in the same column.
pub spec fn are_headed(clues: [SetClue], puzzle: Puzzle) -> Bool {
  every index, set in clues {
    puzzle.clues.get(set.clue) is some(clue) and match set.heading {
      some(line) => line.text == heading_for(clue.direction)
      none => clues.get(index - 1) is some(above)
        and share_column(above.spot, set.spot)
        and puzzle.clues.get(above.clue)?.direction == clue.direction
    }
  }
}

spec fn share_column(first: Spot, second: Spot) -> Bool {
  first.side == second.side and first.x == second.x
}

table heading_for(direction: Direction) -> Str {
  :across => "ACROSS"
  :down   => "DOWN"
}

// Whether a spread has room for this clue by itself, if it was measured in the smallest type.
pub spec fn Job.has_room_for(self, index: Int) -> Bool {
  @puzzle.clues.get(index) is some(clue)
    and room.has_room(
      @format,
      @title_lines,
      @preamble.height,
      clue.area,
      @side(),
      @galleys[0].clues[index].height,
    )
}

spec fn Job.must_set(self, chosen: [Int]) -> Bool {
  @cut == :sections and @scale.type_extra == 0 and chosen.size == 1 and @has_room_for(chosen[0])
}

// Sets the chosen clues in the first arrangement that has room for them all. They're positions
// among the puzzle's clues, in order.
pub fn Job.set(self, chosen: [Int]) -> Part? {
  claim if result is some(part) { part.clues.map(set => set.clue) == chosen }
  claim if result is some(part) { is_self_contained(part, @puzzle) }
  claim if result is some(part) { are_headed(part.clues, @puzzle) }
  claim if result is not none { @has_room_for_preamble() }
  claim if result is some(part) {
    every set in part.clues { is_legible(set, @puzzle, @format) }
  }

  claim if result is some(part) {
    every pane in part.panes { is_on_page(pane, @side(), @format) }
  }

  // It doesn't give up on a lone clue that there's room for.
  claim if @must_set(chosen) { result is not none }

  PlacedGrid { area, crosses_fold, panes } = try @place_grid(chosen)
  arrangement = try @first_arrangement(chosen, area, crosses_fold)
  places = @pour(chosen, area, arrangement)
  clues = List.filled_by(chosen.size, index => @set_clue(chosen[index], places[index], arrangement))
  Part { arrangement, area, panes, clues }
}

// The arrangement that `set` would use. This is quicker, for a search to ask.
pub fn Job.arrangement_for(self, chosen: [Int]) -> Arrangement? {
  placed = try @place_grid(chosen)
  @first_arrangement(chosen, placed.area, placed.crosses_fold)
}

// Every arrangement of these clues, or none at all if their squares alone are too many.
pub fn Job.trials(self, chosen: [Int]) -> List<Trial> {
  PlacedGrid { area, crosses_fold, .. } = @place_grid(chosen) else return []
  @arrangements(crosses_fold)
    .map(arrangement => Trial { arrangement, placed: @pour(chosen, area, arrangement).size })
}

// There's none if the squares that these clues need are too many for a spread.
fn Job.place_grid(self, chosen: [Int]) -> PlacedGrid? {
  area = @area_for(chosen)
  crosses_fold = @needs_fold(chosen)
  PlacedGrid { area, crosses_fold, panes: try @panes_for(area, crosses_fold) }
}

pub fn Job.side(self) -> Int { @format.square(@scale.square_extra) }

// The most rows and columns of squares that a spread can show.
pub fn Job.reach(self, crosses_fold: Bool) -> (Int, Int) {
  columns = @format.body_width() / @side()
  rows = (@grid_bottom(crosses_fold) - @grid_top(crosses_fold)) / @side()
  (rows, if crosses_fold { 2 * columns } else { columns })
}

spec fn Job.is_too_wide(self, area: Area) -> Bool {
  (area.right - area.left) * @side() > @format.body_width()
}

// A fold through a grid is a nuisance, so it's only for an answer that's wider than a page.
pub fn Job.needs_fold(self, chosen: [Int]) -> Bool {
  claim if chosen is [index] and @puzzle.clues.get(index) is some(clue) {
    result == (@format.may_cross_fold and @is_too_wide(clue.area))
  }

  (_, columns) = @reach(false)
  @format.may_cross_fold and chosen.any(index => @puzzle.clues[index].area.columns() > columns)
}

fn Job.area_for(self, chosen: [Int]) -> Area {
  claim every index in chosen {
    0 <= index < @puzzle.clues.size and result.covers(@puzzle.clues[index].area)
  }

  claim if @cut == :sections and chosen is [index] { result == @puzzle.clues[index].area }

  var area = if @cut == :sections { @puzzle.clues[chosen[0]].area } else { @puzzle.grid.area() }
  for index in chosen { area = area.joined(@puzzle.clues[index].area) }

  area
}

// A grid goes on the right-hand page, where it's easier to write in a bound book.
fn Job.panes_for(self, area: Area, crosses_fold: Bool) -> List<Pane>? {
  claim if result is some(panes) {
    every square: Square { area.has(square) == shows(panes, square) }
  }

  claim if result is some(panes) {
    every pane in panes { is_on_page(pane, @side(), @format) }
  }

  claim if area.columns() >= 0
      and @grid_top(crosses_fold) + area.rows() * @side() <= @grid_bottom(crosses_fold) {
    widest = if crosses_fold { (area.columns() + 1) / 2 } else { area.columns() }
    (result is not none) == (widest * @side() <= @format.body_width())
  }

  (y, width) = (@grid_top(crosses_fold), @format.body_width())
  if y + area.rows() * @side() > @grid_bottom(crosses_fold) { return none }

  if not crosses_fold {
    spare = width - area.columns() * @side()
    if spare < 0 { return none }
    return [Pane { spot: Spot { side: :right, x: spare / 2, y }, area }]
  }

  fold = area.left + area.columns() / 2
  (left, right) = (Area { ..area, right: fold }, Area { ..area, left: fold })
  if max(left.columns() * @side(), right.columns() * @side()) > width { return none }
  [
    Pane { spot: Spot { side: :left, x: width - left.columns() * @side(), y }, area: left },
    Pane { spot: Spot { side: :right, x: 0, y }, area: right },
  ]
}

fn Job.grid_bottom(self, crosses_fold: Bool) -> Int {
  if crosses_fold { @left_bottom() } else { @format.body_height() }
}

fn Job.grid_top(self, crosses_fold: Bool) -> Int {
  if crosses_fold { @left_top() } else { furniture.below_heading(@format) }
}

pub fn Job.preamble_top(self) -> Int { furniture.below_heading(@format, @title_lines) }

// Whether the left-hand page has room for the By line and the note, above any guide.
pub fn Job.has_room_for_preamble(self) -> Bool {
  @preamble.height == 0 or @preamble_top() + @preamble.height <= @left_bottom()
}

fn Job.left_top(self) -> Int {
  @preamble_top()
    + if @preamble.height == 0 { 0 } else { @preamble.height + furniture.gap(@format) }
}

fn Job.left_bottom(self) -> Int {
  if @cut == :whole { return @format.body_height() }
  furniture.guide_top(@format) - furniture.gap(@format)
}

// The arrangement that has the most room for a single clue.
spec fn roomiest(crosses_fold: Bool) -> Arrangement {
  Arrangement { shape: if crosses_fold { :across_fold } else { :wrapped }, columns: 1 }
}

fn Job.arrangements(self, crosses_fold: Bool) -> List<Arrangement> {
  claim result.has(roomiest(crosses_fold))

  Shape.all
    .filter(shape => (shape == :across_fold) == crosses_fold)
    .flat_map(shape => @galleys.map(galley => Arrangement { shape, columns: galley.columns }))
}

fn Job.first_arrangement(self, chosen: [Int], area: Area, crosses_fold: Bool) -> Arrangement? {
  claim if @must_set(chosen)
      and area == @puzzle.clues[chosen[0]].area
      and crosses_fold == @is_too_wide(area) {
    result is not none
  }

  if not @has_room_for_preamble() { return none }
  @arrangements(crosses_fold).first_where(it => @pour(chosen, area, it).size == chosen.size)
}

// Whether a clue, and any heading over it, would be inside the margins here.
spec fn Job.has_room_at(self, place: Place, clue: Int, arrangement: Arrangement) -> Bool {
  spot = place.spot
  @galleys.get(arrangement.columns - 1) is some(measured)
    and measured.clues.get(clue) is some(block)
    and spot.y >= (if place.is_headed { @heading_height() } else { 0 })
    and spot.y + block.height <= @format.body_height()
    and if @format.is_usable() { 0 <= spot.x <= @format.body_width() - measured.width }
}

// Where each clue goes, for as many as there's room for.
fn Job.pour(self, chosen: [Int], area: Area, arrangement: Arrangement) -> List<Place> {
  claim result.size <= chosen.size
  claim if area.rows() >= 0 {
    every index, place in result { @has_room_at(place, chosen[index], arrangement) }
  }

  claim every index, place in result {
    place.is_headed
      or (not @opens_list(chosen, index) and share_column(result[index - 1].spot, place.spot))
  }

  claim if @must_set(chosen)
      and area == @puzzle.clues[chosen[0]].area
      and arrangement == roomiest(@is_too_wide(area)) {
    result.size == 1
  }

  blocks = @galleys[arrangement.columns - 1].clues
  items = List.filled_by(chosen.size, index => {
    Item { height: blocks[chosen[index]].height, opens_list: @opens_list(chosen, index) }
  })

  frames = @frames(area, arrangement)
  gap = Size(@format.em(@heading_style()) / 3)
  flow.pour(items, frames, gap, Size(@heading_height())).map(slot => Place {
    spot: Spot { side: frames[slot.frame].side, x: frames[slot.frame].x, y: slot.y },
    is_headed: slot.is_headed,
  })
}

fn Job.frames(self, area: Area, arrangement: Arrangement) -> List<Frame> {
  proved require 1 <= arrangement.columns <= galley.most_columns
  claim every frame in result {
    frame.bottom <= @format.body_height() and if area.rows() >= 0 { frame.top >= 0 }
  }

  claim if @format.is_usable() {
    every frame in result {
      0 <= frame.x <= @format.body_width() - galley.column_width(@format, arrangement.columns)
    }
  }

  crosses_fold = arrangement.shape == :across_fold
  below_grid = @grid_top(crosses_fold) + area.rows() * @side() + furniture.gap(@format)
  top = if crosses_fold { below_grid } else { @left_top() }
  var pages: List<Frame> = [Frame { side: :left, x: 0, top, bottom: @left_bottom() }]
  if arrangement.shape != :facing {
    pages.push(Frame { side: :right, x: 0, top: below_grid, bottom: @format.body_height() })
  }

  pitch = galley.column_width(@format, arrangement.columns) + galley.column_gap(@format)
  pages.flat_map(page => List.filled_by(arrangement.columns, at => Frame { ..page, x: at * pitch }))
}

fn Job.heading_style(self) -> Style { Style { extra: @scale.type_extra, is_bold: true } }

fn Job.heading_height(self) -> Int { @format.line_height(@heading_style()) * 3 / 2 }

fn Job.opens_list(self, chosen: [Int], index: Int) -> Bool {
  index == 0 or @direction(chosen[index]) != @direction(chosen[index - 1])
}

fn Job.direction(self, clue: Int) -> Direction { @puzzle.clues[clue].direction }

fn Job.set_clue(self, clue: Int, place: Place, arrangement: Arrangement) -> SetClue {
  claim result.clue == clue
  claim if @has_room_at(place, clue, arrangement) { is_legible(result, @puzzle, @format) }

  heading = Line {
    y: -@format.line_height(@heading_style()) * 6 / 5,
    style: @heading_style(),
    text: heading_for(@direction(clue)),
  }

  SetClue {
    clue,
    spot: place.spot,
    heading: if place.is_headed { heading } else { none },
    block: @galleys[arrangement.columns - 1].clues[clue],
  }
}
