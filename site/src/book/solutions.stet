// Lays out the solutions. They keep the same minimums as the puzzles, so a grid that's too large
// for a page isn't shrunk. Its answers are listed instead.
import ../layout/format { Format, bold, plain }
import ../layout/furniture
import ../layout/galley
import ../layout/marks { Block, Line }
import ../layout/measure
import ../puzzles/grid { Direction }
import ../puzzles/puzzle { Puzzle }
import ./stack { Stack }

// A solution, or as much of one as goes under one heading. `puzzle` is a position among the book's.
// With `has_grid`, the filled grid goes just below the block.
pub data Piece { puzzle: Int, page: Int, y: Int, block: Block, has_grid: Bool }

// One line of a list of answers. A line that carries on a long answer has no number.
data Row { number: Text, letters: Text }

const most_columns = 4

// `puzzle_page` is where the puzzle itself begins, which its heading mentions.
pub fn lay_out(
  edit stack: Stack,
  format: Format,
  puzzle: Puzzle,
  position: Int,
  puzzle_page: Int,
) -> List<Piece> {
  claim stack.page >= old stack.page and every piece in result { piece.page >= old stack.page }

  block = heading(format, puzzle.title, "Puzzle on page {puzzle_page}")
  side = format.square(furniture.growth_for_letters(format))
  height = block.height + puzzle.grid.area().rows() * side
  if height > stack.page_height() or puzzle.grid.area().columns() * side > format.body_width() {
    var pieces = List<Piece>()
    for direction in Direction.all {
      title = heading(format, puzzle.title, "{direction.label}, from page {puzzle_page}")
      pieces.append(list_answers(edit stack, format, answers(puzzle, direction), title, position))
    }

    return pieces
  }

  stack.make_room(height)
  piece = Piece { puzzle: position, page: stack.page, y: stack.y, block, has_grid: true }
  stack.advance(height + format.line_height(plain))
  [piece]
}

fn heading(format: Format, title: Str, detail: Str) -> Block {
  var block = Block {}
  block.add(format, bold, measure.abridge(format, bold, title, format.body_width(), 2))
  block.add(format, plain, measure.wrap(format, plain, detail, format.body_width()))
  block.height += furniture.gap(format) / 2
  block
}

fn answers(puzzle: Puzzle, direction: Direction) -> List<Row> {
  puzzle.entries
    .filter(entry => entry.direction == direction)
    .map(entry => Row { number: "{entry.number}", letters: puzzle.grid.spell(entry.squares) })
}

// Runs the answers down as many columns as they leave room for. A list is only split if it's longer
// than a page, and then its heading is repeated.
fn list_answers(
  edit stack: Stack,
  format: Format,
  answers: [Row],
  title: Block,
  position: Int,
) -> List<Piece> {
  claim stack.page >= old stack.page and every piece in result { piece.page >= old stack.page }

  number_width = answers.map(row => measure.width(format, bold, row.number)).max() else return []
  indent = number_width + format.em(plain) / 2
  rows = answers.flat_map(row => broken(row, format, format.body_width() - indent))
  widest = rows.map(row => measure.width(format, plain, row.letters)).max() else 0
  gap = galley.column_gap(format)
  columns = ((format.body_width() + gap) / (indent + widest + gap)).clamp(1, most_columns)
  pitch = galley.column_width(format, columns) + gap
  leading = format.line_height(plain)

  var pieces = List<Piece>(), done = 0
  while done < rows.size {
    wanted = (rows.size - done).ceil_div(columns)
    stack.make_room(min(title.height + wanted * leading, stack.page_height()))
    depth = min(wanted, (stack.room() - title.height) / leading)
    shown = rows[done..min(rows.size, done + depth * columns)]
    var block = title
    for index, row in shown {
      (x, y) = (index / depth * pitch, title.height + index % depth * leading)
      block.lines.push(Line { x: x + number_width, y, style: bold, text: row.number, anchor: :end })
      block.lines.push(Line { x: x + indent, y, style: plain, text: row.letters })
    }

    block.height += depth * leading
    pieces.push(Piece { puzzle: position, page: stack.page, y: stack.y, block, has_grid: false })
    stack.advance(block.height + leading)
    done += shown.size
  }

  pieces
}

fn broken(row: Row, format: Format, room: Int) -> List<Row> {
  var rows =
    measure.wrap(format, plain, row.letters, room).map(letters => Row { number: "", letters })
  rows[0].number = row.number
  rows
}
