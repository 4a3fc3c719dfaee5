import ../puzzles/made_up { clued, open_grid, striped_grid }
import ./bound { answer_lines }

fn pieces_for(puzzles: [Puzzle], format: Format = Format {}) -> List<Piece> {
  var stack = Stack(format, 20), pieces = List<Piece>()
  for position, puzzle in puzzles {
    pieces.append(lay_out(edit stack, format, puzzle, position, 4))
  }

  pieces
}

test "small grids share a page, and one that doesn't fit there starts the next" {
  pieces = pieces_for([7, 11, 15].map(side => clued(open_grid(side, side), 1)))
  expect pieces.map(piece => (piece.puzzle, piece.page, piece.content is :grid(_)))
    == [(0, 20, true), (1, 20, true), (2, 21, true)]
}

test "a grid that's too large for a page has every answer listed, once and in order" {
  puzzle = clued(striped_grid(21), 1)
  pieces = pieces_for([puzzle], format: Format { paper: :a5 })
  expect pieces.size > 2 and pieces.all(piece => piece.content is :answers(_))
  expect pieces[0].heading.lines[1].text == "Across, from page 4"
  printed = answer_lines(pieces).map(line => line.text)
  expect printed == puzzle.clues.flat_map(clue => [clue.label, puzzle.grid.spell(clue.squares)])
}

test "an answer that's longer than a line goes on to the next" {
  pieces =
    pieces_for([clued(open_grid(1, 26), 1)], format: Format { paper: :a5, smallest_type: 24 })
  expect pieces.size == 1
  expect answer_lines(pieces).map(line => line.text) == ["1", "ABCDEFGHIJKLMNOPQRS-", "", "TUVWXYZ"]
}
