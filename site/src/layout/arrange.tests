import ../puzzles/made_up { clued, open_grid }
import ./length { millimeter }

fn job_for(puzzle: Puzzle, cut: Cut, format: Format = Format {}) -> Job {
  Job(puzzle, format, Scale { type_extra: 0, square_extra: 0 }, cut)
}

fn set_whole(rows: Int, columns: Int, words: Int, format: Format = Format {}) -> Part? {
  job = job_for(clued(open_grid(rows, columns), words), :whole, format: format)
  job.set(List.filled_by(rows + columns, index => index))
}

test "a few clues face their grid, which is in the middle of the right-hand page" {
  part = set_whole(5, 5, 2) else panic("it fits")
  expect part.arrangement == Arrangement { shape: :facing, columns: 1 }
  expect part.panes.map(pane => (pane.spot.side, pane.spot.x)) == [(:right, 61 * millimeter)]
  expect part.clues.all(set => set.spot.side == :left)
  expect part.clues.filter_map(set => set.heading?.text) == ["ACROSS", "DOWN"]
}

test "more clues take a second column, then the room under the grid, and then don't fit" {
  expect set_whole(15, 15, 2)?.arrangement == Arrangement { shape: :facing, columns: 2 }
  expect set_whole(14, 15, 7)?.arrangement == Arrangement { shape: :wrapped, columns: 1 }
  expect set_whole(15, 15, 7)?.arrangement == Arrangement { shape: :wrapped, columns: 2 }
  expect set_whole(15, 15, 20) is none
}

test "clues that run on into another column, or under the grid, have their heading again" {
  words = each(2, 7)
  part = set_whole(14, 15, words) else panic("it fits")

  // The first column has room for 23 clues, and the first 14 run across.
  expect part.clues.filter_map(set => (set.clue, (try set.heading).text))
    == [(0, "ACROSS"), (14, "DOWN"), (23, "DOWN")]
}

test "an answer that's wider than a page crosses the fold, if that's allowed" {
  part = set_whole(3, 17, 2) else panic("it fits")
  expect part.panes.map(pane => (pane.spot.side, pane.area.left, pane.area.right))
    == [(:left, 0, 8), (:right, 8, 17)]
  expect set_whole(3, 17, 2, format: Format { may_cross_fold: false }) is none
  expect set_whole(2, 31, 1) is none
}

test "a section has just the rows and columns that its answers run through" {
  job = job_for(clued(open_grid(4, 30), 2), :sections)
  part = job.set([6, 9]) else panic("it fits")  // These are the Down clues for columns 2 and 5.
  expect part.area == Area { top: 0, left: 2, bottom: 4, right: 6 }
}

test "trials say how many clues each arrangement had room for" {
  // Each clue is one line of 7.94 mm and a gap of 2.12, and each heading is 11.91 mm. That makes 23
  // clues in the 260.8 mm of a left-hand page, and 6 in the 76.6 mm under the grid.
  job = job_for(clued(open_grid(15, 15), 2), :whole)
  expect job.trials(List.filled_by(30, index => index)).map(trial => trial.placed)
    == [23, 30, 29, 30]
}
