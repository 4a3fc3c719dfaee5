import ../puzzles/collection { Draft }
import ../puzzles/made_up { clue_text, clued, farm, grid_text, open_grid }
import ../puzzles/puzzle

fn first_reason(puzzle: Puzzle, format: Format) -> Text {
  reasons(puzzle, format, misfits(puzzle, format))[0]
}

fn labels(puzzle: Puzzle, format: Format) -> List<Text> {
  remedies(puzzle, format).map(remedy => remedy.label)
}

test "an answer that's too tall" {
  puzzle = clued(open_grid(22, 1), 1)
  expect first_reason(puzzle, Format {})
    == "1 Down spans 22 rows. With 12 mm squares, a page has room for 21."

  // 22 squares take 264 mm, and the heading takes 12.2 of the page's 297, or 8.8 at 13 points.
  expect labels(puzzle, Format {}) == [
    "Use Tabloid (11 × 17 in)",
    "Narrow the margins to 10 mm",
    "Allow 11 mm squares",
    "Allow 13 pt type",
  ]
}

test "an answer that's too wide for a page, or for a spread" {
  unfolded = Format { may_cross_fold: false }
  expect first_reason(clued(open_grid(1, 16), 1), unfolded)
    == "1 Across spans 16 columns. With 12 mm squares, a page has room for 15."
  expect labels(clued(open_grid(1, 16), 1), unfolded)[0] == "Let long answers cross the fold"
  expect first_reason(clued(open_grid(1, 31), 1), Format {})
    == "1 Across spans 31 columns. With 12 mm squares, a spread has room for 30."
}

test "when the squares were raised for their numbers, it's the type that has to give" {
  puzzle = clued(open_grid(21, 1), 1)
  format = Format { smallest_type: 24 }
  expect first_reason(puzzle, format)
    == "1 Down spans 21 rows. With 15 mm squares, a page has room for 17."
  expect labels(puzzle, format) == ["Use Tabloid (11 × 17 in)", "Allow 20 pt type"]
}

// Why this clue is unfit, in a grid whose entries are 1 and 3 Across, and 1 and 2 Down.
fn reason_for(clue: Str) -> Text {
  grid = "ABC\nD#E\nFGH"
  others = ["1a", "3a", "1d", "2d"].filter(it => it[0] != clue[0]).map(it => "{it} Other")
  read =
    puzzle.read(Draft { grid, clues: "Down\n{clue}{" word".repeat(600)}\n{others.join("\n")}" })
  first_reason(read, Format {})
}

test "a link's directions are each named once" {
  (numbers, name) = each(
    ("2, 1", "2, 1 Down"),
    ("2, 1 Down", "2, 1 Down"),
    ("2 Down, 1", "2, 1 Down"),
    ("2, 3", "2 Down, 3 Across"),
    ("3 Across, 1 Across, 2 Down", "3 Across, 1 Across, 2 Down"),
  )
  expect reason_for(numbers) == "The clue for {name} is too long for a spread with its answer."
}

test "any unfit link is named so that each number is followed by its own direction" {
  names = ["1 Across", "3 Across", "1 Down", "2 Down"]
  (first, second) = (each("3 Across", "2 Down"), names[each(0..4)])
  if first == second { return }
  spelled = "{first}, {second}"
  written = each(spelled, spelled.replace(" Across", "a").replace(" Down", "d"))
  name = reason_for(written).trim_prefix("The clue for ").cut_text(" is too long").0
  expect name == if first[2..] == second[2..] { "{first[..1]}, {second}" } else { spelled }
}

test "a clue that's too long" {
  expect first_reason(clued("AB", 600), Format {})
    == "The clue for 1 Across is too long for a spread with its answer."
}

fn all_reasons(draft: Draft, format: Format = Format {}) -> List<Text> {
  read = puzzle.read(draft)
  _ = plan(read, format) catch unfit { return reasons(read, format, unfit.clues) }
  []
}

fn note_of(lines: Int) -> Text { "Listen\n".repeat(lines) }

test "a note that's too long for the page is named, and each change that's offered makes it fit" {
  draft = Draft { ..farm, note: note_of(40) }
  expect all_reasons(draft) == [
    "There's no room on the page for the 40 lines of the note.",
    "It would fit without the note.",
  ]

  // At 14 points, 40 lines take 247 mm and the title takes 9.5, of 273.
  offered = remedies(puzzle.read(draft), Format {})
  expect offered.map(remedy => remedy.label) == ["Use Tabloid (11 × 17 in)", "Allow 14 pt type"]
  for remedy in offered { expect all_reasons(draft, format: remedy.format) == [] }
}

test "a note can fill the page of a puzzle that needs no guide, and the least change allows for that" {
  // Under the title there's 260.8 mm, and a line takes 7.94.
  expect all_reasons(Draft { ..farm, note: note_of(32) }) == []
  longer = Draft { ..farm, note: note_of(32), setter: "Tabby" }
  expect all_reasons(longer)[1] == "It would fit without the By line and the note."
  expect labels(puzzle.read(longer), Format {}).has("Narrow the margins to 11 mm")
}

test "a note that leaves a clue no room is named with that clue" {
  // The grid fills the right-hand page, and the note leaves under two lines of the left.
  draft = Draft { grid: open_grid(21, 1), clues: "1d Long", note: note_of(31) }
  expect all_reasons(draft) == [
    "It would fit without the note.",
    "With the note, there's no room for 1 Down and its squares.",
  ]

  folded = Draft { grid: open_grid(1, 16), clues: "1a Wide", note: note_of(28) }
  expect all_reasons(Draft { ..folded, clues: "1a {"Wide ".repeat(40)}" }) == [
    "It would fit without the note.",
    "With the note, there's no room for 1 Across and its squares.",
  ]
}

test "a puzzle that's unfit anyway doesn't blame its setter or its note" {
  tall = Draft { grid: open_grid(22, 1), clues: "1d Long", setter: "Tabby" }
  spans = "1 Down spans 22 rows. With 12 mm squares, a page has room for 21."
  expect all_reasons(tall) == [spans]
  expect all_reasons(Draft { ..tall, setter: "Tabby ".repeat(360) })
    == ["There's no room on the page for the 41 lines of the By line.", spans]
}

test "two clues that name the same entries in another order have one reason" {
  grid = grid_text(23, 2, (row, _) => 0 < row < 22)
  expect all_reasons(Draft { grid, clues: "Across\n1, 2 One way\n2, 1 The other" })
    == ["1, 2 Across spans 23 rows. With 12 mm squares, a page has room for 21."]
}

// How an entry is made part of the first one's answer, if it is.
type Joining = apart | linked | pointing | both

test "however an answer is joined up, one reason is about its size, and names all of its entries" {
  // 1 Across is at the top, and 2, 3 and 4 Across are at the foot.
  rows = each(21, 23)
  grid = grid_text(rows, 2, (row, _) => not [0, rows - 5, rows - 3, rows - 1].has(row))
  joinings = [Joining.all[each(0..4)], Joining.all[each(0..4)], Joining.all[each(1..4)]]
  var numbers = "1", others = "", answer: List<Text> = ["1"]
  for at, joining in joinings {
    number = "{at + 2}"
    if joining != :apart { answer.push(number) }
    if joining is :linked | :both { numbers.add(", {number}") }
    if joining == :apart { others.add("{number} Other\n") }
    if joining is :pointing | :both { others.add("{number} See 1\n") }
  }

  // A page has room for 21 rows, but then a note of 27 lines leaves none for their clue.
  note = note_of(if rows == 21 { 27 } else { each(0, 1) })
  found =
    all_reasons(Draft { grid, clues: "Across\n{numbers}{" long".repeat(50)}\n{others}", note })
  about_entries = found.filter(it => it.contains("Across"))
  expect about_entries.size == 1
  reason = about_entries[0]
  names = reason.cut_text(" Across").0.trim_prefix("With the note, there's no room for ")
  expect names.split_text(", ").list().sorted() == answer.map(it => it[..])
  expect reason.contains(if rows == 21 { "its squares" } else { "spans 23 rows" })
}

type Side = Int where 2 <= it <= 10
type Lines = Int where 1 <= it <= 45

test "the reasons say that a puzzle would fit without its note just if it would" (
  rows: Side,
  columns: Side,
  lines: Lines,
  format: Format,
) {
  set_time_limit(120s)
  if not format.is_usable() { return }
  grid = grid_text(rows, columns, (row, column) => row > 0 and (row * row + 3 * column) % 7 == 0)
  bare = Draft { grid, clues: clue_text(grid, 3) }
  noted = Draft { ..bare, note: "Listen closely.\n".repeat(lines) }
  found = all_reasons(noted, format: format)
  expect can_fit(puzzle.read(noted), format) == found.is_empty()
  if found.is_empty() { return }
  expect found[..min(2, found.size)].has("It would fit without the note.")
    == all_reasons(bare, format: format).is_empty()
}
