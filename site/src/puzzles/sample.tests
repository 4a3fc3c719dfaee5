import ./puzzle

test "the samples are sound puzzles, with solutions" {
  puzzles = drafts().map(puzzle.read)
  expect puzzles.map(it => (it.grid.area().rows(), Int(it.clues.size)))
    == [(7, 8), (11, 20), (15, 30), (21, 62), (7, 8)]
  expect puzzles.all(it => it.grid.is_solved())
}

test "the fifth has a setter, a note, circles and an explanation of them" {
  themed = puzzle.read(drafts()[4])
  (theme, grid) = (themed.theme, themed.grid)
  circled = grid.spell(grid.area().squares().filter(square => grid.is_circled(square)))
  expect circled == "SATURN" and theme.explanation[0].contains(circled)
  expect theme.setter == "Cassini" and theme.note.size == 2
}
