// Draws a puzzle's empty grid, or a solution's filled one.
import ../layout/format { Format, Style }
import ../layout/furniture
import ../layout/length { millimeter }
import ../layout/marks { Line, Pane }
import ../layout/plan { Plan }
import ../puzzles/area { Area, Square }
import ../puzzles/grid { Grid }
import ./page { Fill, Page, Stroke, Tile, lettered_tile }
import ./sharing { Sharing, uses }

// Where a grid carries on, its lines run this far past the edge.
const overshoot = 2 * millimeter

// Whether a tile is this square, in its place in the pane and at the plan's size. If one of the
// part's answers runs through it, it has to be white.
pub spec fn is_tile_for(tile: Tile, square: Square, plan: Plan, part: Int, pane: Pane) -> Bool {
  side = (plan.job.format.smallest_square + tile.extra) * millimeter
  tile.square == square
    and tile.extra == plan.job.scale.square_extra
    and tile.x == pane.spot.x + (square.column - pane.area.left) * side
    and tile.y == pane.spot.y + (square.row - pane.area.top) * side
    and (tile.fill != :black) == plan.job.puzzle.grid.is_white(square.row, square.column)
    and if uses(plan, part, square) { tile.fill != :shaded }
}

pub spec fn has_pane(tiles: [Tile], plan: Plan, part: Int, pane: Pane) -> Bool {
  every square: Square {
    if pane.area.has(square) {
      any tile in tiles { is_tile_for(tile, square, plan, part, pane) }
    }
  }
}

// Whether a tile has its square's number and circle, if it has those, and nothing else in it.
pub spec fn has_just_its_marks(tile: Tile, grid: Grid) -> Bool {
  tile.square is some(square)
    and is_labeled(tile, grid.numbers().get(square))
    and tile.is_circled == grid.is_circled(square)
}

spec fn is_labeled(tile: Tile, number: Int?) -> Bool {
  match number {
    some(it) => tile.label?.text == "{it}"
    none => tile.label is none
  }
}

pub fn add_pane(edit page: Page, plan: Plan, part: Int, pane: Pane) {
  claim page.keeps(old page) and has_pane(page.tiles, plan, part, pane)
  claim every tile in page.tiles {
    (old page.tiles).has(tile) or has_just_its_marks(tile, plan.job.puzzle.grid)
  }

  grid = plan.job.puzzle.grid
  (sharing, numbers) = (Sharing(plan), grid.numbers())
  tiles = pane.area.squares().map(square => {
    tile_for(square, plan, part, pane, sharing.users_of(square), numbers.get(square))
  })

  page.tiles.append(tiles)
  add_edges(edit page.strokes, pane.area, grid.area(), pane.spot.x, pane.spot.y, plan.job.side())
}

fn tile_for(square: Square, plan: Plan, part: Int, pane: Pane, users: [Int], number: Int?) -> Tile {
  claim result.square == square and is_labeled(result, number)
  claim result.is_circled == plan.job.puzzle.grid.is_circled(square)
  claim if users.has(part) == uses(plan, part, square) {
    is_tile_for(result, square, plan, part, pane)
  }

  side = plan.job.side()
  x = pane.spot.x + (square.column - pane.area.left) * side
  y = pane.spot.y + (square.row - pane.area.top) * side
  Tile {
    x,
    y,
    extra: plan.job.scale.square_extra,
    fill: fill_for(plan.job.puzzle.grid.at(square) is :block, users, part),
    is_shared: users.has(part) and users.size > 1,
    is_circled: plan.job.puzzle.grid.is_circled(square),
    label: number.map(it => number_line(plan.job.format, x, y, side, it)),
    square,
  }
}

fn fill_for(is_block: Bool, users: [Int], part: Int) -> Fill {
  if is_block { :black } else if users.is_empty() or users.has(part) { :white } else { :shaded }
}

// A number grows with its square, once that leaves plenty of room to write. Digits have nothing
// above them in their line, so the line can begin a little above the square.
fn number_line(format: Format, x: Int, y: Int, side: Int, number: Int) -> Line {
  style = Style { extra: format.extra_to_reach(side * 2 / 5) }
  Line {
    x: x + furniture.number_inset(format),
    y: y - format.em(style) / 8,
    style,
    text: "{number}",
  }
}

// Whether a tile is in this square's place in a solution, with its letter and its circle if it has
// those.
spec fn is_solved_tile(tile: Tile, square: Square, format: Format, grid: Grid, top: Int) -> Bool {
  side = (format.smallest_square + tile.extra) * millimeter
  tile.x == square.column * side
    and tile.y == top + square.row * side
    and tile.is_circled == grid.is_circled(square)
    and if grid.at(square) is :letter(letter) {
      tile.label?.text == "{letter}" and tile.fill == :white
    }
}

pub spec fn has_solution(tiles: [Tile], format: Format, grid: Grid, top: Int) -> Bool {
  every square: Square {
    if grid.is_white(square.row, square.column) {
      any tile in tiles { is_solved_tile(tile, square, format, grid, top) }
    }
  }
}

pub spec fn is_in_solution(tile: Tile, format: Format, grid: Grid, top: Int) -> Bool {
  any square: Square {
    grid.area().has(square) and is_solved_tile(tile, square, format, grid, top)
  }
}

pub fn add_solution(edit page: Page, format: Format, grid: Grid, top: Int, extra: Size) {
  claim page.keeps(old page) and has_solution(page.tiles, format, grid, top)
  claim every tile in page.tiles {
    (old page.tiles).has(tile) or is_in_solution(tile, format, grid, top)
  }

  tiles = grid.area().squares().map(square => solved_tile(square, format, grid, top, extra))
  page.tiles.append(tiles)
  add_edges(edit page.strokes, grid.area(), grid.area(), 0, top, format.square(extra))
}

fn solved_tile(square: Square, format: Format, grid: Grid, top: Int, extra: Size) -> Tile {
  claim is_solved_tile(result, square, format, grid, top)

  side = format.square(extra)
  (x, y) = (square.column * side, top + square.row * side)
  tile = match grid.at(square) {
    :letter(letter) => lettered_tile(format, x, y, extra, letter)
    else => Tile { x, y, extra, fill: :black }
  }

  Tile { ..tile, is_circled: grid.is_circled(square) }
}

// The grid's own edges are heavy, and those where it was cut are dashed.
fn add_edges(edit strokes: List<Stroke>, area: Area, whole: Area, left: Int, top: Int, side: Int) {
  (right, bottom) = (left + area.columns() * side, top + area.rows() * side)
  along_top = List.filled_by(area.columns() + 1, index => left + index * side)
  along_side = List.filled_by(area.rows() + 1, index => top + index * side)
  add_edge(edit strokes, along_top.map(x => (x, top)), (0, -1), area.top > whole.top)
  add_edge(edit strokes, along_top.map(x => (x, bottom)), (0, 1), area.bottom < whole.bottom)
  add_edge(edit strokes, along_side.map(y => (left, y)), (-1, 0), area.left > whole.left)
  add_edge(edit strokes, along_side.map(y => (right, y)), (1, 0), area.right < whole.right)
}

// `corners` are those of the squares along the edge.
fn add_edge(edit strokes: List<Stroke>, corners: [(Int, Int)], outward: (Int, Int), is_cut: Bool) {
  (from, to) = (corners[0], corners[corners.size - 1])
  strokes.push(Stroke { from, to, weight: if is_cut { :dashed } else { :heavy } })
  if not is_cut { return }
  for (x, y) in corners {
    strokes.push(Stroke {
      from: (x, y),
      to: (x + outward.0 * overshoot, y + outward.1 * overshoot),
    })
  }
}
