import ../puzzles/collection { Draft }
import ../puzzles/made_up { clued, open_grid }
import ../puzzles/puzzle

fn first_reason(puzzle: Puzzle, format: Format) -> Text {
  reasons(puzzle, format, misfits(puzzle, format))[0]
}

fn labels(puzzle: Puzzle, format: Format) -> List<Text> {
  remedies(puzzle, format).map(remedy => remedy.label)
}

test "an answer that's too tall" {
  puzzle = clued(open_grid(22, 1), 1)
  expect first_reason(puzzle, Format {})
    == "1 Down spans 22 rows. With 12 mm squares, a page has room for 21."

  // 22 squares take 264 mm, and the heading takes 12.2 of the page's 297, or 8.8 at 13 points.
  expect labels(puzzle, Format {}) == [
    "Use Tabloid (11 × 17 in)",
    "Narrow the margins to 10 mm",
    "Allow 11 mm squares",
    "Allow 13 pt type",
  ]
}

test "an answer that's too wide for a page, or for a spread" {
  unfolded = Format { may_cross_fold: false }
  expect first_reason(clued(open_grid(1, 16), 1), unfolded)
    == "1 Across spans 16 columns. With 12 mm squares, a page has room for 15."
  expect labels(clued(open_grid(1, 16), 1), unfolded)[0] == "Let long answers cross the fold"
  expect first_reason(clued(open_grid(1, 31), 1), Format {})
    == "1 Across spans 31 columns. With 12 mm squares, a spread has room for 30."
}

test "when the squares were raised for their numbers, it's the type that has to give" {
  puzzle = clued(open_grid(21, 1), 1)
  format = Format { smallest_type: 24 }
  expect first_reason(puzzle, format)
    == "1 Down spans 21 rows. With 15 mm squares, a page has room for 17."
  expect labels(puzzle, format) == ["Use Tabloid (11 × 17 in)", "Allow 20 pt type"]
}

// Why this clue is unfit, in a grid whose entries are 1 and 3 Across, and 1 and 2 Down.
fn reason_for(clue: Str) -> Text {
  grid = "ABC\nD#E\nFGH"
  others = ["1a", "3a", "1d", "2d"].filter(it => it[0] != clue[0]).map(it => "{it} Other")
  read =
    puzzle.read(Draft { grid, clues: "Down\n{clue}{" word".repeat(600)}\n{others.join("\n")}" })
  first_reason(read, Format {})
}

test "a link's directions are each named once" {
  (numbers, name) = each(
    ("2, 1", "2, 1 Down"),
    ("2, 1 Down", "2, 1 Down"),
    ("2 Down, 1", "2, 1 Down"),
    ("2, 3", "2 Down, 3 Across"),
    ("3 Across, 1 Across, 2 Down", "3 Across, 1 Across, 2 Down"),
  )
  expect reason_for(numbers) == "The clue for {name} is too long for a spread with its answer."
}

test "any unfit link is named so that each number is followed by its own direction" {
  names = ["1 Across", "3 Across", "1 Down", "2 Down"]
  (first, second) = (each("3 Across", "2 Down"), names[each(0..4)])
  if first == second { return }
  spelled = "{first}, {second}"
  written = each(spelled, spelled.replace(" Across", "a").replace(" Down", "d"))
  name = reason_for(written).trim_prefix("The clue for ").cut_text(" is too long").0
  expect name == if first[2..] == second[2..] { "{first[..1]}, {second}" } else { spelled }
}

test "a clue that's too long" {
  expect first_reason(clued("AB", 600), Format {})
    == "The clue for 1 Across is too long for a spread with its answer."
}
