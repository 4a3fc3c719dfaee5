import ./puzzle

test "the samples are sound puzzles, with solutions" {
  puzzles = drafts().map(puzzle.read)
  expect puzzles.map(it => (it.grid.area().rows(), Int(it.clues.size)))
    == [(7, 8), (11, 20), (15, 30), (21, 62)]
  expect puzzles.all(it => it.grid.is_solved())
}
