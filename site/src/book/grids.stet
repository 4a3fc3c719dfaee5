// Draws a puzzle's empty grid, or a solution's filled one.
import ../layout/format { Format, Style }
import ../layout/furniture
import ../layout/length { millimeter }
import ../layout/marks { Line, Pane }
import ../layout/plan { Plan }
import ../puzzles/area { Area }
import ../puzzles/grid { Grid }
import ./page { Fill, Page, Stroke, Tile, lettered_tile }
import ./sharing { Sharing }

// Where a grid carries on, its lines run this far past the edge.
const overshoot = 2 * millimeter

pub fn add_pane(edit page: Page, plan: Plan, part: Int, pane: Pane) {
  (format, puzzle, side) = (plan.job.format, plan.job.puzzle, plan.job.side())
  sharing = Sharing(plan)
  numbers = puzzle.grid.numbers()
  for square in pane.area.squares() {
    x = pane.spot.x + (square.column - pane.area.left) * side
    y = pane.spot.y + (square.row - pane.area.top) * side
    users = sharing.users_of(square)
    page.tiles.push(Tile {
      x,
      y,
      extra: plan.job.scale.square_extra,
      fill: fill_for(puzzle.grid.at(square) is :block, users, part),
      is_shared: users.has(part) and users.size > 1,
      label: numbers.get(square).map(number => number_line(format, x, y, side, number)),
      square,
    })
  }

  add_edges(edit page, pane.area, puzzle.grid.area(), pane.spot.x, pane.spot.y, side)
}

fn fill_for(is_block: Bool, users: [Int], part: Int) -> Fill {
  if is_block { :black } else if users.is_empty() or users.has(part) { :white } else { :shaded }
}

// A number grows with its square, once that leaves plenty of room to write. Digits have nothing
// above them in their line, so the line can begin a little above the square.
fn number_line(format: Format, x: Int, y: Int, side: Int, number: Int) -> Line {
  style = Style { extra: format.extra_to_reach(side * 2 / 5) }
  Line {
    x: x + furniture.number_inset(format),
    y: y - format.em(style) / 8,
    style,
    text: "{number}",
  }
}

pub fn add_solution(edit page: Page, format: Format, grid: Grid, top: Int) {
  extra = furniture.growth_for_letters(format)
  side = format.square(extra)
  for square in grid.area().squares() {
    (x, y) = (square.column * side, top + square.row * side)
    page.tiles.push(match grid.at(square) {
      :letter(letter) => lettered_tile(format, x, y, extra, letter)
      else => Tile { x, y, extra, fill: :black }
    })
  }

  add_edges(edit page, grid.area(), grid.area(), 0, top, side)
}

// The grid's own edges are heavy, and those where it was cut are dashed.
fn add_edges(edit page: Page, area: Area, whole: Area, left: Int, top: Int, side: Int) {
  (right, bottom) = (left + area.columns() * side, top + area.rows() * side)
  along_top = List.filled_by(area.columns() + 1, index => left + index * side)
  along_side = List.filled_by(area.rows() + 1, index => top + index * side)
  add_edge(edit page, along_top.map(x => (x, top)), (0, -1), area.top > whole.top)
  add_edge(edit page, along_top.map(x => (x, bottom)), (0, 1), area.bottom < whole.bottom)
  add_edge(edit page, along_side.map(y => (left, y)), (-1, 0), area.left > whole.left)
  add_edge(edit page, along_side.map(y => (right, y)), (1, 0), area.right < whole.right)
}

// `corners` are those of the squares along the edge.
fn add_edge(edit page: Page, corners: [(Int, Int)], outward: (Int, Int), is_cut: Bool) {
  (from, to) = (corners[0], corners[corners.size - 1])
  page.strokes.push(Stroke { from, to, weight: if is_cut { :dashed } else { :heavy } })
  if not is_cut { return }
  for (x, y) in corners {
    page.strokes.push(Stroke {
      from: (x, y),
      to: (x + outward.0 * overshoot, y + outward.1 * overshoot),
    })
  }
}
