import random

fn listed(text: Str) -> List<Text> {
  grid = read(text)
  grid.entries().map(entry => "{entry.number} {entry.direction.label} {grid.spell(entry.squares)}")
}

test "entries are numbered in reading order, and a lone square isn't one" {
  expect listed("CAT#\nO#OX\nWET#")
    == ["1 Across CAT", "1 Down COW", "2 Down TOT", "3 Across OX", "4 Across WET"]
}

test "spaces, blank lines, small letters and other black squares are accepted" {
  expect listed("\n c a t ■\r\no\t*\to\tx\n\nwet█\n") == listed("CAT#\nO#OX\nWET#")
}

test "an accent stays with its letter" { expect listed("e\u{301}te\u{301}") == ["1 Across ÉTÉ"] }

test "a dot is black among letters, and empty beside # or by itself" {
  corner = Square { row: 0, column: 0 }
  expect read(".AB").at(corner) == :block
  expect read(".__").at(corner) == :block
  expect read(".A#").at(corner) == :blank
  expect read("...").at(corner) == :blank
}

test "a grid is solved only when every white square has a letter" {
  expect read("AB\n#C").is_solved()
  expect not read("AB\n#.").is_solved() and read("AB\n#.").has_letters()
  expect not read("..\n#.").has_letters()
}

test "a grid that can't be read says where it went wrong" {
  expect read(" \n") fails GridProblem.empty
  expect read("ABC\nAB") fails GridProblem.ragged(2, 2, 3)
  expect read("ABC\nA7C") fails GridProblem.stray(2, '7')
  expect read("A".repeat(51)) fails GridProblem.too_large
  expect read("A\n".repeat(51)) fails GridProblem.too_large
  expect read("{"A".repeat(50)}\n".repeat(50)).entries().size == 100
}

type Side = Int where 1 <= it <= 7

test "any grid's numbers count the squares where an answer starts, in reading order" (
  rows: Side,
  columns: Side,
  seed: u32,
) {
  var chance = random.new(seed)
  lines = List.filled_by(
    rows,
    _ => List.filled_by(columns, _ => if chance.below(4) == 0 { "#" } else { "A" }).join(""),
  )
  framed = (["#".repeat(columns)] + lines + ["#".repeat(columns)]).map(line => "#{line}#")
  var expected = List<(Square, Int)>()
  for row in 0..rows {
    for column in 0..columns {
      across = framed[row + 1][column..column + 3]
      down = framed[row..row + 3].map(line => "{Char(line[column + 1])}").join("")
      if across == "#AA" or down == "#AA" {
        expected.push((Square { row, column }, expected.size + 1))
      }
    }
  }

  grid = read(lines.join("\n"))
  expect grid.numbers().map((square, number) => (square, number)) == expected
  expect grid.entries().all(entry => expected.has((entry.squares[0], entry.number)))
}

// The grid, with an O for each circled square.
fn circles_in(text: Str) -> Text {
  grid = read(text)
  marks = grid.area().squares().map(square => if grid.is_circled(square) { "O" } else { "-" })
  marks.chunks(grid.area().columns()).map(row => row.join("")).join("\n")
}

test "round brackets circle the squares between them, and aren't squares themselves" {
  expect circles_in("(CA)T#\nO#O(X)\n( W )(E)T#") == "OO--\n---O\nOO--"
  expect listed("(CA)T#\nO#O(X)\n(W)(E)T#") == listed("CAT#\nO#OX\nWET#")
  expect circles_in("(..).#\n.#.(.)\n...#") == "OO--\n---O\n----"
  expect circles_in("(A)".repeat(50)) == "O".repeat(50)
  expect read("(A)".repeat(51)) fails GridProblem.too_large
  expect read("(A)BC\n(AB)") fails GridProblem.ragged(2, 2, 3)
}

test "brackets that are unmatched, nested or empty, or hold a black square, are a mistake" {
  (row, mistake) = each(
    ("(CAT#", BracketMistake.unmatched),
    ("CA)T#", BracketMistake.unmatched),
    ("((C)A)T#", BracketMistake.nested),
    ("C()AT#", BracketMistake.empty),
    ("()", BracketMistake.empty),
    ("CA(T#)", BracketMistake.around_block),
  )
  expect read("{row}\nO#OX\nWET#") fails GridProblem.brackets(1, mistake)
  expect read("WET#\n\nO#OX\n{row}") fails GridProblem.brackets(3, mistake)
}

test "a dot can't be circled where it's black, and brackets don't run on to the next row" {
  expect read("CA(T.)") fails GridProblem.brackets(1, :around_block)
  expect read("CA(T\nO)OX") fails GridProblem.brackets(1, :unmatched)
}

type Stretch = black | plain | circled
type Letters = Int where 1 <= it <= 3

test "in any row, just the squares in brackets are circled, and one more bracket is a mistake" (
  stretches: List<(Stretch, Letters)>,
  place: u8,
) {
  var row = "A", expected = "-"
  for (stretch, letters) in stretches[..min(stretches.size, 16)] {
    squares = (if stretch == :black { "#" } else { "A" }).repeat(letters)
    row.add(if stretch == :circled { "({squares})" } else { squares })
    expected.add((if stretch == :circled { "O" } else { "-" }).repeat(letters))
  }

  above = "A".repeat(expected.size)
  expect circles_in("{above}\n{row}") == "{"-".repeat(expected.size)}\n{expected}"
  at = Int(place) % (row.size + 1)
  expect read("{above}\n{row[..at]}{each("(", ")")}{row[at..]}") fails GridProblem.brackets(2, _)
}
