// Follows the circles that the editor typed as far as the figures that are drawn.
import ../layout/format { Format, Style }
import ../layout/length { point }
import ../layout/measure
import ../puzzles/area { Square }
import ../puzzles/collection { Draft }
import ../puzzles/made_up { clued_draft, grid_text }
import ../puzzles/sample
import ./book { Book }
import ./bound { answer_lines, book_of }
import ./draw { draw }
import ./drawing { Drawing, DrawnTile, Points }

fn tiles_in(book: Book) -> List<DrawnTile> {
  List
    .filled_by(book.page_count(), at => Drawing(book.format, draw(book, at + 1)))
    .flat_map(drawn => drawn.tiles)
}

// Sunday Jumbo alone in a book, with circles in its first row.
fn circled_jumbo(first_row: Str) -> Book {
  jumbo = sample.drafts()[3]
  grid = jumbo.grid.replace("CHEETAH#OASIS#PANTHER", first_row)
  book_of([Draft { ..jumbo, grid }])
}

test "squares are circled in every part that shows them, white or shaded, and no others are" {
  tiles = tiles_in(circled_jumbo("CHEETAH#(OAS)IS#PANTHER"))
  circled = [8, 9, 10].map(column => some(Square { row: 0, column }))
  for drawn in tiles {
    expect (drawn.ring is not none) == circled.has(drawn.tile.square)
  }

  fills = tiles.filter(drawn => drawn.ring is not none).map(drawn => drawn.tile.fill)
  expect fills.size == 6 and fills.has(:white) and fills.has(:shaded)
}

test "a solution that's a list has each run of circled letters in brackets" {
  (row, oasis, storm) = each(
    ("CHEETAH#(OAS)IS#PANTHER", "5 (OAS)IS", "7 STORM"),
    ("CHEETAH#(O)(AS)I(S)#PANTHER", "5 (OAS)I(S)", "7 (S)TORM"),
  )
  lines = answer_lines(circled_jumbo(row).pieces)
  answers = lines.map(line => line.text).chunks(2).map(pair => pair.join(" "))
  expect answers.filter(it => it.contains("(") or it.starts_with("7 "))
    == [oasis, "5 (O)TTER", "6 (S)COOTER", storm]
}

fn number(figure: Points) -> F64 { F64(figure.units) / 1000.0 }

// Checks that a circle is inside its square, and clear of the dot and of the number or the letter.
fn check_ring(drawn: DrawnTile, format: Format) {
  ring = drawn.ring else return
  (x, y, half) = (number(ring.x), number(ring.y), number(ring.thickness) / 2.0)
  expect number(ring.radius) + half < number(drawn.side) / 2.0

  inside = number(ring.radius) - half
  if drawn.dot is some(dot) {
    expect (number(dot.x) - x).hypot(number(dot.y) - y) + number(dot.radius) < inside
  }

  label = drawn.label else return
  style = Style { extra: Size(label.font_size - format.smallest_type), is_bold: label.is_bold }
  width = F64(measure.width(format, style, label.text)) / F64(point)
  if drawn.tile.square is none {
    // Capitals are under three quarters of an em tall.
    for height in [number(label.y), number(label.y) - 0.75 * F64(label.font_size)] {
      expect (width / 2.0).hypot(height - y) < inside
    }
  } else {
    clearing = ring.clearing else panic("the circle runs through the number")
    right = clearing.x + clearing.width
    expect number(label.x) + width < number(right) and right < drawn.x + drawn.side
    expect label.y < clearing.y + clearing.height < drawn.y + drawn.side
    expect number(clearing.x) <= x - number(ring.radius) - half
    expect number(clearing.y) <= y - number(ring.radius) - half
  }
}

type Length = Int where 2 <= it <= 12

test "in any format, just the chosen squares are circled, and what's in them stays clear" (
  rows: Length,
  columns: Length,
  chosen: u16,
  format: Format,
) {
  set_time_limit(120s)
  if not format.is_usable() { return }

  // The first of the alphabet are circled by the bits that were drawn. W is the widest letter.
  var grid = grid_text(rows, columns, (row, column) => (row + 2 * column) % 5 == 4)
  plain = grid.lines().map(line => "{line}")
  letters = List.filled_by(16, bit => u8(65 + bit)).filter(it => (chosen >> (it - 65)) & 1 == 1)
  for letter in letters { grid = grid.replace("{Char(letter)}", "(W)") }

  book = book_of([clued_draft(grid, 2)], format: format)
  tiles = tiles_in(book)
  for drawn in tiles {
    check_ring(drawn, format)
    square = drawn.tile.square else continue
    expect (drawn.ring is not none) == letters.has(plain[square.row][square.column])
  }

  // Apart from the puzzle's own squares, only its solution has circles.
  solved = tiles.filter(drawn => drawn.tile.square is none and drawn.ring is not none)
  has_grid = book.pieces.any(piece => piece.content is :grid(_))
  expect solved.map(drawn => drawn.label?.text else "").join("")
    == "W".repeat(if has_grid { grid.bytes.count(it => it == '(') } else { 0 })
}
