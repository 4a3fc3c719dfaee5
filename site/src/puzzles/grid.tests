fn listed(text: Str) -> List<Text> {
  grid = read(text)
  grid.entries().map(entry => "{entry.number} {entry.direction.label} {grid.spell(entry.squares)}")
}

test "entries are numbered in reading order, and a lone square isn't one" {
  expect listed("CAT#\nO#OX\nWET#")
    == ["1 Across CAT", "1 Down COW", "2 Down TOT", "3 Across OX", "4 Across WET"]
}

test "spaces, blank lines, small letters and other black squares are accepted" {
  expect listed("\n c a t ■\r\no\t*\to\tx\n\nwet█\n") == listed("CAT#\nO#OX\nWET#")
}

test "an accent stays with its letter" { expect listed("e\u{301}te\u{301}") == ["1 Across ÉTÉ"] }

test "a dot is black among letters, and empty beside # or by itself" {
  corner = Square { row: 0, column: 0 }
  expect read(".AB").at(corner) == :block
  expect read(".__").at(corner) == :block
  expect read(".A#").at(corner) == :blank
  expect read("...").at(corner) == :blank
}

test "a grid is solved only when every white square has a letter" {
  expect read("AB\n#C").is_solved()
  expect not read("AB\n#.").is_solved() and read("AB\n#.").has_letters()
  expect not read("..\n#.").has_letters()
}

test "a grid that can't be read says where it went wrong" {
  expect read(" \n") fails GridProblem.empty
  expect read("ABC\nAB") fails GridProblem.ragged(2, 2, 3)
  expect read("ABC\nA7C") fails GridProblem.stray(2, '7')
  expect read("A".repeat(51)) fails GridProblem.too_large
  expect read("A\n".repeat(51)) fails GridProblem.too_large
  expect read("{"A".repeat(50)}\n".repeat(50)).entries().size == 100
}
